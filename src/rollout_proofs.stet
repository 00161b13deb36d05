// What applying a release does to the State. The proofs of the rules in rules/ start from this,
// which keeps them short. Nothing here runs.
import ./promises { package_value }
import ./proposals { PackageValue }
import ./register { Release }
import ./release_changes { Change, pending }
import ./state { State }

pub spec fn is_rollout(before: State, after: State) -> Bool {
  opaque

  number = before.history.size()
  id = after.history.row(number)?.event.rollout?.release_id else return false
  (some(earlier), some(later)) = (before.releases.row(id), after.releases.row(id)) else return false
  after.history.size() > number
    and earlier.applied_in is none
    and later == Release { ..earlier, revision: later.revision, applied_in: number }
    and after.releases.differs_only_at(before.releases, id)
    and identical(after.clients, before.clients)
    and has_only_planned(before, after, pending(before, earlier.changes))
    and every change in earlier.changes {
      promises.is_possible(after, change) and promises.is_in_force(after, change)
    }
}

// Whether the only defaults and package values that differ are those of these changes, with values
// that are allowed, and their settings have new revisions.
pub spec fn has_only_planned(before: State, after: State, due: [Change]) -> Bool {
  promises.has_same_packages(after, before) and every key: Text {
    has_only_planned_default(before, after, due, key)
      and every id: Text { has_only_planned_value(before, after, due, id, key) }
  }
}

spec fn has_only_planned_default(before: State, after: State, due: [Change], key: Text) -> Bool {
  if identical(after.settings.row(key), before.settings.row(key)) { return true }
  (some(earlier), some(later)) =
    (before.settings.row(key), after.settings.row(key)) else return false

  due.any(change => change.key == key)
    and later.kind == earlier.kind
    and later.revision == earlier.revision + 1
    and (later.default == earlier.default
      or (due.has(Change { key, proposal: :default(later.default) })
        and later.default.is_trimmed()))
}

spec fn has_only_planned_value(
  before: State,
  after: State,
  due: [Change],
  package_id: Text,
  key: Text,
) -> Bool {
  value = package_value(after, package_id, key)
  if value == package_value(before, package_id, key) { return true }
  (some(earlier), some(later)) =
    (before.settings.row(key), after.settings.row(key)) else return false

  due.has(Change { key, proposal: :package(PackageValue { package_id, value }) })
    and later.revision > earlier.revision
    and if value is some(own) { later.kind.allows(own) and own.is_trimmed() }
}
