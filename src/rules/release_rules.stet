// The rules in state.stet about drafting a release and applying it.
import ../register { Release }
import ../release_previews
import ../rollout_proofs { is_rollout }
import ../state { State }
import ./differences {
  applied_id, leaves_clients_alone, leaves_releases_alone, leaves_settings_alone, new_entry,
  released,
}

pub fn only_drafts(before: State, after: State) -> Bool {
  leaves_releases_alone(before, after)
    or applied_id(before, after) is not none
    or (leaves_settings_alone(before, after)
      and leaves_clients_alone(before, after)
      and after.history.size() == before.history.size())
}

pub fn raises_release_revisions(before: State, after: State) -> Bool {
  after.releases.all_changes(before.releases, (_, was, now) => {
    (some(earlier), some(later)) = (was, now) else return true
    later == earlier or later.revision > earlier.revision
  })
}

// A release is marked as applied just when the history says that it was, and then all of its
// changes are true. No other release changes along with it.
pub fn applies_releases_whole(before: State, after: State) -> Bool {
  claim if is_rollout(before, after) { result }

  applied = applied_id(before, after)
  is_recorded_if_marked = after.releases.all_changes(before.releases, (id, _, now) => {
    if applied is none { now?.applied_in is none } else { applied == id }
  })

  id = applied else return is_recorded_if_marked
  (some(earlier), some(later)) = (before.releases.get(id), after.releases.get(id)) else return false
  is_recorded_if_marked
    and earlier.applied_in is none
    and later == Release { ..earlier, revision: later.revision, applied_in: before.history.size() }
    and earlier.changes.all(change => change.mark(after) is :already_true)
    and leaves_clients_alone(before, after)
}

pub fn records_who_releases_reach(before: State, after: State) -> Bool {
  if applied_id(before, after) is none { return true }
  event = new_entry(before, after)?.event else return false
  rollout = event.rollout else return false
  due = released(before, after)
  rollout.reaches == release_previews.reaches(before, due)
    and event.reached == release_previews.reached(before, due).map(setup => setup.named())
}
