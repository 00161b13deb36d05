// Reading and drafting releases. A release is several changes that rollouts.stet will make
// together. A draft changes no value, and isn't in the history.
import calls { Edit, Seen }
import fields { Fields }
import time
import extra/text_order
import server/backend { Tx, User }
import ./access
import ./account
import ./history { Entry }
import ./names { free_name }
import ./promises
import ./proposals { Effect }
import ./register { Description, max_changes, Name, Named, Release }
import ./release_changes { Change, MarkedChange, pending }
import ./release_previews { Basis, Reach, Version }
import ./state { State }

pub data ReleaseDetails { name: Name, note: Description = "", planned_on: time.Date? = none }

fn ReleaseDetails.new(release: Release) -> ReleaseDetails {
  ReleaseDetails { name: release.name, note: release.note, planned_on: release.planned_on }
}

// `reached` counts the clients that it would reach, and `own` those that are the reader's.
pub data OpenRelease { key id: Text, name: Text, planned_on: time.Date?, reached: Int, own: Int? }

// The earliest day comes first and the undated last, and then they go by name.
export query open(user: User, db: State) -> List<OpenRelease> {
  still_open = db.releases.all().to_list().filter(((_, release)) => release.applied_in is none)
  var listed = still_open.map(((id, release)) => {
    reached = release_previews.reached(db, pending(db, release.changes)).map(setup => setup.client)
    Release { name, planned_on, .. } = release
    OpenRelease {
      id,
      name,
      planned_on,
      reached: reached.size,
      own: access.count_own(user, reached),
    }
  })

  text_order.sort_by(edit listed, release => release.name)
  listed.sort_by(release => {
    if release.planned_on is some(day) { (0, day.year, day.month, day.day) } else { (1, 0, 1, 1) }
  })

  listed
}

pub data PastRelease is Fields { key id: Text, name: Text, applied_at: Moment }

// The latest comes first.
export query past(_: User, db: State) -> List<PastRelease> {
  numbered = db.releases.all().to_list().filter_map(((id, it)) => (try it.applied_in, id, it.name))
  numbered.sorted_by(((number, _, _)) => -number).map(((number, id, name)) => {
    applied_at = db.history.read(number, entry => entry.at) else panic("the history keeps it")
    PastRelease { id, name, applied_at }
  })
}

// `effects` is the list for the setting `key`, which is none if nothing would change. `may_change`
// has the ids of the clients that the reader may change. `history_size` lets the page tell whether
// anyone else changed the register during its own save.
pub data ReleasePreview {
  basis: Basis,
  reached: Int,
  key: Text?,
  effects: List<Effect>,
  may_change: List<Text>,
  history_size: Int,
}

pub data Applied { at: Moment, author: Text, clients: List<Named>, reaches: List<Reach> }

// It has a preview while it's open, and `applied` afterward.
pub data ShownRelease {
  version: Version,
  details: ReleaseDetails,
  changes: List<MarkedChange>,
  preview: ReleasePreview? = none,
  applied: Applied? = none,
}

// One list can take 12.5 MB, so a preview has only that of `key`, or else the first.
export query one(user: User, db: State, id: Text, key: Text = "") -> ShownRelease {
  release = access.release(db, id)
  (version, details) = (Version { id, revision: release.revision }, ReleaseDetails(release))
  number = release.applied_in else {
    changes = release.changes.map(change => change.marked(db))
    return ShownRelease { version, details, changes, preview: preview(db, user, id, release, key) }
  }

  Entry { at, author_id, event } = db.history.get(number) else panic("the history keeps it")
  (some(clients), some(rollout)) = (event.reached, event.rollout) else panic("it's a release's")
  applied = Applied {
    at,
    author: account.name_of(db, author_id),
    clients,
    reaches: rollout.reaches,
  }

  ShownRelease { version, details, changes: rollout.changes, applied }
}

fn preview(db: State, user: User, id: Str, release: Release, wanted: Str) -> ReleasePreview {
  // The list and the basis that's sent back to apply it are true of the same changes.
  spec planned = pending(db, release.changes)
  claim promises.are_true_reaches(result.basis.reaches, db, planned)
  claim if result.key is some(key) {
    result.effects.map(effect => effect.client.id) == promises.ids_concerned_by(db, planned, key)
      and every effect in result.effects {
        promises.is_labeled_truly(effect, db, key)
          and promises.is_foretold_truly(effect, db, planned, key)
      }
  }

  due = pending(db, release.changes)
  changed = release_previews.changed_settings(db, due)
  chosen = changed.first_where(((key, _)) => key == wanted) else changed.first()
  changeable = db.clients.all().to_list().filter(((_, it)) => access.may_change_client(user, it))
  ReleasePreview {
    basis: release_previews.basis(db, id, release),
    reached: release_previews.reached(db, due).size,
    key: chosen.map(((key, _)) => key),
    effects: chosen.map(((key, setting)) => release_previews.effects(db, due, key, setting))
      else [],
    may_change: changeable.map(((client_id, _)) => client_id),
    history_size: db.history.size(),
  }
}

export mutation add(user: User, edit db: State, edit tx: Tx, details: ReleaseDetails) -> Text {
  access.permit(user, :change_settings)
  id = tx.new_id()
  name = free_name(db, :release, id, details.name)
  db.releases.insert(id, Release { name, note: details.note, planned_on: details.planned_on })
  id
}

export mutation update(
  user: User,
  edit db: State,
  id: Text,
  change: Edit<ReleaseDetails>,
) -> ReleaseDetails {
  saved = access.release_to_change(db, user, id)
  ReleaseDetails { name, note, planned_on } = change.over(ReleaseDetails(saved))
  edited = Release { ..saved, name: free_name(db, :release, id, name), note, planned_on }
  revise(edit db, id, saved, edited)
  ReleaseDetails(edited)
}

export mutation add_change(user: User, edit db: State, id: Text, change: Change) {
  saved = access.release_to_change(db, user, id)
  change.proposal.check(db, change.key)
  var changes = copy saved.changes
  if changes.find_where(other => other.overlaps(change)) is some(at) {
    changes[at] = change
  } else if changes.size < max_changes {
    changes.push(change)
  } else {
    fail calls.invalid("A release can have at most {max_changes} changes.")
  }

  revise(edit db, id, saved, Release { ..saved, changes })
}

export mutation drop_change(user: User, edit db: State, id: Text, seen: Seen<Change>) {
  saved = access.release_to_change(db, user, id)
  current = saved.changes.first_where(change => change.overlaps(seen.value))
    else fail calls.not_found("That change isn't in the release.")

  seen.check_unchanged(current)
  changes = saved.changes.filter(change => change != current)
  revise(edit db, id, saved, Release { ..saved, changes })
}

// Saving a release as it was mustn't spoil anyone's preview.
fn revise(edit db: State, id: Str, saved: Release, edited: Release) {
  if edited != saved {
    db.releases.put(id, Release { ..edited, revision: saved.revision + 1 })
  }
}

export mutation discard(user: User, edit db: State, seen: Seen<Version>) {
  id = seen.value.id
  seen.check_unchanged(Version { id, revision: access.release_to_change(db, user, id).revision })
  db.releases.remove(id)
}
