// The rules in state.stet about what the history has to say of each change.
import ../history { Event }
import ../proposals { PackageValue, Proposal }
import ../register { Named, Package, Setting }
import ../release_changes { Change }
import ../rollout_proofs { is_rollout }
import ../state { State }
import ./differences {
  all_differences, applied_id, differ_only_at, leaves_clients_alone, leaves_settings_alone,
  new_entry, released,
}

// The entry names each client and setting that was edited or removed, so it shows in their history.
// Any other client that gains an exception has an entry of its own.
pub fn is_recorded(before: State, after: State, user_id: Str) -> Bool {
  entry = new_entry(before, after)
    else return leaves_settings_alone(before, after) and leaves_clients_alone(before, after)

  Event { key, client_id, rollout, .. } = entry.event
  named = clients_named_since(after, before.history.size(), key)
  after.history.all_new_values(before.history, added => added.author_id, id => id == user_id)
    and after.clients.all_changes(before.clients, (id, was, now) => {
      was is none
        or client_id == id
        or (now is not none and was?.exceptions != now?.exceptions and named.has(id))
    })
    and after.settings.all_changes(before.settings, (id, was, _) => {
      was is none or key == id or (rollout is some(made) and made.reaches.any(it => it.key == id))
    })
}

// The clients that have an entry about this key, from this number on.
fn clients_named_since(db: State, first: Int, key: Text?) -> List<Text> {
  claim every number: Int {
    if number >= first and db.history.row(number) is some(entry) and entry.event.key == key {
      if entry.event.client_id is some(id) { result.has(id) }
    }
  }

  entries = db.history.all().from(first).values()
  entries.filter(it => it.event.key == key).filter_map(it => it.event.client_id)
}

// Every client loses a value when a setting is removed, and gets one back when its key is used
// again.
pub fn records_who_loses_or_regains(before: State, after: State) -> Bool {
  after.settings.all_changes(before.settings, (key, was, now) => {
    if was is not none and now is not none { return true }
    if was is none and history.mentions(before, key) == 0 { return true }
    everyone = before.clients.all().to_list().map(((id, client)) => Named { id, name: client.name })
    event = new_entry(before, after)?.event
    everyone.is_empty() or (event?.key == key and event?.reached == everyone)
  })
}

// The clients that are recorded come from the preview that the developer saw, so this also stops a
// default whose preview has the wrong ones.
pub fn records_who_defaults_reach(before: State, after: State) -> Bool {
  claim if is_rollout(before, after) { result }

  after.settings.all_changes(before.settings, (key, was, now) => {
    (some(earlier), some(later)) = (was, now) else return true
    later.default == earlier.default
      or released(before, after).has(Change { key, proposal: :default(later.default) })
      or records_reach(before, after, key, earlier, :default(later.default))
  })
}

pub fn records_who_package_values_reach(before: State, after: State) -> Bool {
  claim if is_rollout(before, after) { result }

  if applied_id(before, after) is none { return changes_packages_as_recorded(before, after) }
  due = released(before, after)
  after.packages.all_changes(before.packages, (package_id, was, now) => {
    (some(earlier), some(later)) = (was, now) else return true
    differs_as_planned(package_id, earlier, later, due)
  })
}

fn differs_as_planned(package_id: Str, earlier: Package, later: Package, due: [Change]) -> Bool {
  claim result == every key: Text {
    value = later.values.get(key)
    earlier.values.get(key) == value
      or due.has(Change { key, proposal: :package(PackageValue { package_id, value }) })
  }

  all_differences(earlier.values, later.values, key => {
    value = later.values.get(key)
    due.has(Change { key, proposal: :package(PackageValue { package_id, value }) })
  })
}

// Outside a release, packages change only at the key that the new entry names, in one of three
// ways.
fn changes_packages_as_recorded(before: State, after: State) -> Bool {
  entry = new_entry(before, after)
  after.packages.all_changes(before.packages, (package_id, was, now) => {
    (some(earlier), some(later)) = (was, now) else return true
    if later.values == earlier.values { return true }
    recorded = entry else return false
    key = recorded.event.key else return false
    proposed = PackageValue { package_id, value: later.values.get(key) }
    differ_only_at(earlier.values, later.values, key)
      and (goes_with_its_setting(after, key)
        or clears_leftover(before, recorded.event, key, earlier, later)
        or saves_package_value(before, after, key, proposed))
  })
}

// `records_who_loses_or_regains` says how a setting's removal is recorded.
fn goes_with_its_setting(after: State, key: Str) -> Bool { not after.settings.has(key) }

// A leftover reaches nobody, so there's no need to read every client for each that's cleared.
fn clears_leftover(
  before: State,
  event: Event,
  key: Str,
  earlier: Package,
  later: Package,
) -> Bool {
  setting = before.settings.get(key) else return false
  earlier.values.get(key) == setting.default
    and later.values.get(key) is none
    and event.reached is some([])
}

fn saves_package_value(before: State, after: State, key: Str, saved: PackageValue) -> Bool {
  setting = before.settings.get(key) else return false
  records_reach(before, after, key, setting, :package(saved))
}

fn records_reach(before: State, after: State, key: Str, setting: Setting, saved: Proposal) -> Bool {
  entry = new_entry(before, after) else return false
  effects = saved.effects(before, key, setting)
  entry.event.key == key and entry.event.reached == proposals.reached(effects)
}
