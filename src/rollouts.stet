// Applying a release, which makes all of its changes in one step, and the history's record of that.
import calls { Seen }
import server/backend { Tx, User }
import ../share/roles { Role }
import ./access
import ./history { Event }
import ./promises { default_with, package_value, package_value_with, value_for, value_with }
import ./register { Release, Setting }
import ./release_changes { Change, MarkedChange, pending }
import ./release_previews { Basis, Reach }
import ./rollout_proofs
import ./state { State }

// `changes` are as they stood just before, and `reaches` has each setting that changed.
pub data Rollout { release_id: Text, changes: List<MarkedChange>, reaches: List<Reach> }

export mutation apply(user: User, edit db: State, edit tx: Tx, seen: Seen<Basis>) {
  // It's applied just when a developer or an admin sends its current preview, it's still open,
  // every change can be made, and some change is left to make.
  spec release_id = seen.value.version.id
  claim if succeeds {
    (old db).releases.row(release_id) is some(release)
      and release_previews.basis(old db, release_id, release) == seen.value
  }

  claim if (old db).releases.row(release_id) is some(release)
      and release_previews.basis(old db, release_id, release) returns current
      and current == seen.value {
    succeeds
      == (user.role >= Role.developer.rank
        and release.applied_in is none
        and promises.are_ready(old db, release.changes))
  }

  // Each client on the preview gets the value that it showed, and no other value changes.
  claim if succeeds {
    every reach in seen.value.reaches {
      every shift in reach.shifts {
        every id in shift.client_ids {
          value_for(old db, id, reach.key) == shift.before
            and value_for(db, id, reach.key) == shift.after
        }
      }
    }
  }

  claim if succeeds {
    every id: Text {
      every key: Text {
        promises.lists_as_reached(seen.value.reaches, id, key)
          == (value_for(db, id, key) != value_for(old db, id, key))
      }
    }
  }

  // No client's row changes, so nor does any exception.
  claim identical(db.clients, (old db).clients)

  // The history gets exactly the clients that have a new value.
  claim if succeeds {
    every id: Text {
      promises.says_reached(db, (old db).history.size(), id)
        == any key: Text { value_for(db, id, key) != value_for(old db, id, key) }
    }
  }

  // The proofs of the rules in state.stet rest on these.
  claim if succeeds { promises.changes_no_value_silently(old db, db) }
  claim if succeeds { rollout_proofs.is_rollout(old db, db) }

  release = access.release_to_change(db, user, seen.value.version.id)
  current = release_previews.basis(db, seen.value.version.id, release)
  seen.check_unchanged(
    current,
    message: "Nothing was saved, since the preview had gone out of date. Look at it again.",
  )

  check_ready(db, release.changes)
  event = event_for(db, release, current)
  carry_out(edit db, release.changes)
  applied = Release { ..release, revision: release.revision + 1, applied_in: db.history.size() }
  db.releases.put(current.version.id, applied)
  history.record(edit db, tx, event)
}

fn check_ready(db: State, changes: [Change]) {
  claim succeeds == promises.are_ready(db, changes)

  if changes.any(change => change.mark(db).blocks) {
    fail calls.invalid("This release has a change that can't be made.")
  }

  if not changes.any(change => change.mark(db) is :pending) {
    fail calls.invalid("This release has nothing left to change.")
  }
}

fn event_for(db: State, release: Release, basis: Basis) -> Event {
  claim result.reached is some(reached) and every id: Text {
    reached.any(client => client.id == id)
      == promises.is_reached_by(db, pending(db, release.changes), id)
  }

  changes = release.changes.map(change => change.marked(db))
  Event {
    summary: "applied the release {release.name}",
    note: release.note,
    reached: release_previews.reached(db, pending(db, release.changes)).map(it => it.named()),
    rollout: Rollout { release_id: basis.version.id, changes, reaches: basis.reaches },
  }
}

fn carry_out(edit db: State, changes: [Change]) {
  proved require promises.are_ready(db, changes)
  proved require changes.all(one => changes.all(other => one == other or not one.overlaps(other)))
  claim every id: Text {
    every key: Text {
      value_for(db, id, key) == value_with(old db, pending(old db, changes), id, key)
    }
  }

  // Every change is then true, and no other default or package value is different.
  claim every change in changes {
    promises.is_possible(db, change) and promises.is_in_force(db, change)
  }

  claim rollout_proofs.has_only_planned(old db, db, pending(old db, changes))

  due = pending(db, changes)
  prove every change in changes {
    found = match change.proposal {
      :default(_) => promises.default_change(due, change.key)
      :package(proposed) => promises.package_change(due, proposed.package_id, change.key)
    }

    found == change or (found is none and promises.is_in_force(db, change))
  }

  change_settings(edit db, due)
  change_packages(edit db, due)
}

// Each setting's revision goes up once, however many of the changes are to it.
fn change_settings(edit db: State, due: [Change]) {
  claim every key: Text {
    if due.any(change => change.key == key) {
      is_revised(old db, db, due, key)
    } else {
      identical(db.settings.row(key), (old db).settings.row(key))
    }
  }

  changed = release_previews.changed_settings(db, due)
  for done, (key, setting) in changed {
    invariant every other: Text {
      if changed[..done].any(it => it.0 == other) {
        is_revised(old db, db, due, other)
      } else {
        identical(db.settings.row(other), (old db).settings.row(other))
      }
    }

    planned = release_previews.change_to(due, key, none)
    default = if planned is some(:default(value)) { value } else { setting.default }
    db.settings.put(key, Setting { ..setting, default, revision: setting.revision + 1 })
  }
}

spec fn is_revised(before: State, after: State, due: [Change], key: Text) -> Bool {
  earlier = before.settings.row(key) else return after.settings.row(key) is none
  after.settings.row(key) is some(later)
    and later.default == default_with(before, due, key)
    and later.kind == earlier.kind
    and later.revision == earlier.revision + 1
}

fn change_packages(edit db: State, due: [Change]) {
  claim promises.has_same_packages(db, old db)
  claim every id: Text {
    every key: Text {
      db.packages.row(id) is none
        or package_value(db, id, key) == package_value_with(old db, due, id, key)
    }
  }

  for done, change in due {
    invariant promises.has_same_packages(db, old db)
    invariant every id: Text {
      every key: Text {
        db.packages.row(id) is none
          or package_value(db, id, key)
            == if due[..done].any(it => it.key == key and it.package_id() == id) {
              package_value_with(old db, due, id, key)
            } else {
              package_value(old db, id, key)
            }
      }
    }

    id = change.package_id() else continue
    value = release_previews.change_to(due, change.key, id)?.value()
    _ = db.packages.update(id, package => package.vary(change.key, value))
  }
}

pub fn Rollout.ids_reached_by(self, key: Str) -> Set<Text> {
  shifts = @reaches.first_where(reach => reach.key == key)?.shifts else []
  Set.of(shifts.flat_map(shift => shift.client_ids))
}
