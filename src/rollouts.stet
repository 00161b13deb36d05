// Applying a release, which makes all of its changes in one step, and the history's record of that.
import calls { Seen }
import server/backend { Tx, User }
import ../share/roles { Role }
import ./access
import ./history { Event }
import ./previews { quoted }
import ./promises { default_with, package_value, package_value_with, value_for, value_with }
import ./register { Release, Setting }
import ./release_changes { Change, MarkedChange, pending }
import ./release_previews { Basis, Reach }
import ./state { State }

// `changes` are as they stood just before, and `reaches` has each setting that changed.
pub data Rollout { release_id: Text, changes: List<MarkedChange>, reaches: List<Reach> }

export mutation apply(user: User, edit db: State, edit tx: Tx, seen: Seen<Basis>) {
  // It's applied just when a developer or an admin sends its current preview, it's still open,
  // every change can be made, and some change is left to make.
  spec release_id = seen.value.version.id
  claim if succeeds {
    (old db).releases.row(release_id) is some(release)
      and release_previews.basis(old db, release_id, release) == seen.value
  }

  claim if (old db).releases.row(release_id) is some(release)
      and release_previews.basis(old db, release_id, release) returns current
      and current == seen.value {
    succeeds == (user.role >= Role.developer.rank and promises.is_ready(old db, release))
  }

  // Each client on the preview gets the value that it showed, and no other value changes.
  claim if succeeds {
    every reach in seen.value.reaches {
      every shift in reach.shifts {
        every id in shift.client_ids {
          value_for(old db, id, reach.key) == shift.before
            and value_for(db, id, reach.key) == shift.after
        }
      }
    }
  }

  claim if succeeds {
    every id: Text {
      every key: Text {
        promises.lists_as_reached(seen.value.reaches, id, key)
          == (value_for(db, id, key) != value_for(old db, id, key))
      }
    }
  }

  // No client's row changes, so nor does any exception.
  claim identical(db.clients, (old db).clients)

  // The history gets exactly the clients that have a new value.
  claim if succeeds {
    every id: Text {
      promises.says_reached(db, (old db).history.size(), id)
        == any key: Text { value_for(db, id, key) != value_for(old db, id, key) }
    }
  }

  release = access.release_to_change(db, user, seen.value.version.id)
  current = release_previews.basis(db, seen.value.version.id, release)
  seen.check_unchanged(
    current,
    message: "Nothing was saved, since the preview had gone out of date. Look at it again.",
  )

  changes = release.changes.map(change => change.marked(db))
  if changes.any(change => change.mark.blocks) {
    fail calls.invalid("This release has a change that can't be made.")
  }

  due = pending(db, release.changes)
  if due.is_empty() {
    fail calls.invalid("This release has nothing left to change.")
  }

  reached = release_previews.reached(db, due).map(setup => setup.named())
  carry_out(edit db, due)
  applied = Release { ..release, revision: release.revision + 1, applied_in: db.history.size() }
  db.releases.put(current.version.id, applied)
  history.record(edit db, tx, Event {
    summary: "applied the release {release.name}",
    note: release.note,
    reached,
    rollout: Rollout { release_id: current.version.id, changes, reaches: current.reaches },
  })
}

fn carry_out(edit db: State, due: [Change]) {
  for (key, setting) in release_previews.changed_settings(db, due) {
    planned = release_previews.change_to(due, key, none)
    default = if planned is some(:default(value)) { value } else { setting.default }
    db.settings.put(key, Setting { ..setting, default, revision: setting.revision + 1 })
  }

  for change in due {
    :package(proposed) = change.proposal else continue
    _ = db.packages.update(proposed.package_id, package => package.vary(change.key, proposed.value))
  }
}

// What it changed, in a sentence for each default or package value. With no key, that's all of
// them.
pub fn Rollout.told_of_setting(self, key: Text?) -> List<Text> {
  made = @changes.filter(it => it.mark is :pending and (key is none or it.change.key == key))
  made.map(it => {
    subject: Text = if it.package is some(name) {
      "{it.title} in {name}"
    } else {
      "The default of {it.title}"
    }

    Text("{subject} went from {quoted(it.replaces)} to {quoted(it.change.proposal.value())}.")
  })
}

// What it changed for one client, in a sentence for each setting.
pub fn Rollout.told_of_client(self, id: Str) -> List<Text> {
  @reaches.filter_map(reach => {
    shift = try reach.shifts.first_where(it => it.client_ids.has(id))
    title = try @changes.first_where(it => it.change.key == reach.key)?.title
    Text("{title} went from {quoted(shift.before)} to {quoted(shift.after)}.")
  })
}

pub fn Rollout.ids_reached_by(self, key: Str) -> Set<Text> {
  shifts = @reaches.first_where(reach => reach.key == key)?.shifts else []
  Set.of(shifts.flat_map(shift => shift.client_ids))
}
