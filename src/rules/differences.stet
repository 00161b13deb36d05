// What differs between the State before a change and after it, for the rules in this folder.
import ../../share/values { Value }
import ../history { Entry }
import ../release_changes { Change }
import ../state { State }

pub fn leaves_settings_alone(before: State, after: State) -> Bool {
  after.settings.all_changes(before.settings, (_, _, _) => false)
    and after.packages.all_changes(before.packages, (_, _, _) => false)
}

pub fn leaves_clients_alone(before: State, after: State) -> Bool {
  after.clients.all_changes(before.clients, (_, _, _) => false)
}

pub fn leaves_releases_alone(before: State, after: State) -> Bool {
  after.releases.all_changes(before.releases, (_, _, _) => false)
}

pub fn new_entry(before: State, after: State) -> Entry? { after.history.get(before.history.size()) }

pub fn applied_id(before: State, after: State) -> Text? {
  if after.history.size() == before.history.size() { return none }
  (try new_entry(before, after)?.event.rollout).release_id
}

// The pending changes of the release that's being applied, if one is.
pub fn released(before: State, after: State) -> List<Change> {
  id = applied_id(before, after) else return []
  release_changes.pending(before, before.releases.get(id)?.changes else [])
}

pub fn differ_only_at<V: Owned + Copy + Equal>(
  one: Map<Text, V>,
  other: Map<Text, V>,
  key: Str,
) -> Bool {
  claim result == every each: Text { each == key or one.get(each) == other.get(each) }

  one.all((each, value) => each == key or other.get(each) == value)
    and other.all((each, _) => each == key or one.has(each))
}

// Tests each key that's in just one of them, or has another value in each.
pub fn all_differences(
  one: Map<Text, Value>,
  other: Map<Text, Value>,
  rule: fn(Text) -> Bool,
) -> Bool {
  one.all((key, value) => other.get(key) == value or rule(key))
    and other.all((key, _) => one.has(key) or rule(key))
}
