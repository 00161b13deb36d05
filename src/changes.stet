// Questions about one change to the State. The rules in state.stet are made of these.
import ../share/roles { Role }
import ../share/texts { is_visible, name_key }
import ../share/values { Value }
import ./history { Entry, Event }
import ./proposals { PackageValue, Proposal }
import ./register { Client, Named, Package, Release, Setting }
import ./release_changes { Change }
import ./release_previews
import ./rollout_proofs { is_rollout }
import ./setups
import ./state { State }

// Two who already look alike may keep their names.
pub fn gives_only_free_names(before: State, after: State) -> Bool {
  after.names.all_changes(before.names, (id, was, now) => {
    name = now else return true
    if was == name { return true }
    everyone = after.names.all().to_list()
    everyone.all(((other_id, other)) => other_id == id or name_key(other) != name_key(name))
  })
}

// One that was saved with nothing to see may stay.
pub fn gives_only_visible_texts(before: State, after: State) -> Bool {
  after.names.all_new_values(before.names, it => it, it => is_visible(it))
    and after.settings.all_new_values(before.settings, it => it.title, it => is_visible(it))
    and after.packages.all_new_values(before.packages, it => it.name, it => is_visible(it))
    and after.releases.all_new_values(before.releases, it => it.name, it => is_visible(it))
    and after.clients.all_new_values(before.clients, it => it.name, it => is_visible(it))
    and after.clients.all_changes(before.clients, (_, was, now) => {
      later = now else return true
      later.exceptions.all((key, exception) => {
        is_visible(exception.reason)
          or (was is some(earlier) and earlier.exceptions.get(key)?.reason == exception.reason)
      })
    })
}

pub fn leaves_settings_alone(before: State, after: State) -> Bool {
  after.settings.all_changes(before.settings, (_, _, _) => false)
    and after.packages.all_changes(before.packages, (_, _, _) => false)
}

fn leaves_clients_alone(before: State, after: State) -> Bool {
  after.clients.all_changes(before.clients, (_, _, _) => false)
}

pub fn leaves_releases_alone(before: State, after: State) -> Bool {
  after.releases.all_changes(before.releases, (_, _, _) => false)
}

pub fn only_drafts(before: State, after: State) -> Bool {
  leaves_releases_alone(before, after)
    or applied_id(before, after) is not none
    or (leaves_settings_alone(before, after)
      and leaves_clients_alone(before, after)
      and after.history.size() == before.history.size())
}

// A release is marked as applied just when the history says that it was, and then all of its
// changes are true. No other release changes along with it.
pub fn applies_releases_whole(before: State, after: State) -> Bool {
  claim if is_rollout(before, after) { result }

  applied = applied_id(before, after)
  is_recorded_if_marked = after.releases.all_changes(before.releases, (id, _, now) => {
    if applied is none { now?.applied_in is none } else { applied == id }
  })

  id = applied else return is_recorded_if_marked
  (some(earlier), some(later)) = (before.releases.get(id), after.releases.get(id)) else return false
  is_recorded_if_marked
    and earlier.applied_in is none
    and later == Release { ..earlier, revision: later.revision, applied_in: before.history.size() }
    and earlier.changes.all(change => change.mark(after) is :already_true)
    and leaves_clients_alone(before, after)
}

pub fn records_who_releases_reach(before: State, after: State) -> Bool {
  if applied_id(before, after) is none { return true }
  event = new_entry(before, after)?.event else return false
  rollout = event.rollout else return false
  due = released(before, after)
  rollout.reaches == release_previews.reaches(before, due)
    and event.reached == release_previews.reached(before, due).map(setup => setup.named())
}

fn applied_id(before: State, after: State) -> Text? {
  if after.history.size() == before.history.size() { return none }
  (try new_entry(before, after)?.event.rollout).release_id
}

// The pending changes of the release that's being applied, if one is.
fn released(before: State, after: State) -> List<Change> {
  id = applied_id(before, after) else return []
  release_changes.pending(before, before.releases.get(id)?.changes else [])
}

pub fn raises_release_revisions(before: State, after: State) -> Bool {
  after.releases.all_changes(before.releases, (_, was, now) => {
    (some(earlier), some(later)) = (was, now) else return true
    later == earlier or later.revision > earlier.revision
  })
}

// A client has to be theirs both before and after, so they can't take one, give one away or remove
// one.
pub fn touches_only_own_clients(before: State, after: State, user_id: Str, role: Role) -> Bool {
  after.clients.all_changes(before.clients, (_, was, now) => {
    role is :manager
      and (was is none or (was is some(earlier) and earlier.manager_id == user_id))
      and now is some(later)
      and later.manager_id == user_id
  })
}

// An exception changes only on purpose: by itself, in a change that's recorded under its setting.
// Removing a client is the only way to lose several. One change may give several clients one, but
// only with the value that each has already.
pub fn lets_exceptions_survive(before: State, after: State) -> Bool {
  after.clients.all_changes(before.clients, (id, was, now) => {
    earlier = was else return true
    later = now else return leaves_settings_alone(before, after)
    if later.exceptions == earlier.exceptions { return true }
    entry = new_entry(before, after) else return false
    entry.event.key is some(key)
      and (entry.event.client_id == id or gains_own_value(before, id, earlier, later, key))
      and differ_only_at(earlier.exceptions, later.exceptions, key)
      and later == Client { ..earlier, exceptions: later.exceptions }
      and leaves_settings_alone(before, after)
  })
}

fn gains_own_value(db: State, id: Str, earlier: Client, later: Client, key: Str) -> Bool {
  setting = db.settings.get(key) else return false
  not earlier.exceptions.has(key)
    and later.exceptions.get(key)?.value == setups.of(db, id, earlier).layers(key, setting).value()
}

pub fn moves_only_on_purpose(before: State, after: State) -> Bool {
  after.clients.all_changes(before.clients, (_, was, now) => {
    (some(earlier), some(later)) = (was, now) else return true
    later.package_id == earlier.package_id
      or (later == Client { ..earlier, package_id: later.package_id }
        and leaves_settings_alone(before, after))
  })
}

pub fn signs_exceptions(before: State, after: State, user_id: Str) -> Bool {
  after.clients.all_changes(before.clients, (_, was, now) => {
    later = now else return true
    later.exceptions.all((key, exception) => {
      exception.author_id == user_id
        or (was is some(earlier) and earlier.exceptions.get(key) == exception)
    })
  })
}

// The entry names each client and setting that was edited or removed, so it shows in their history.
// Any other client that gains an exception has an entry of its own.
pub fn is_recorded(before: State, after: State, user_id: Str) -> Bool {
  entry = new_entry(before, after)
    else return leaves_settings_alone(before, after) and leaves_clients_alone(before, after)

  Event { key, client_id, rollout, .. } = entry.event
  named = clients_named_since(after, before.history.size(), key)
  after.history.all_new_values(before.history, added => added.author_id, id => id == user_id)
    and after.clients.all_changes(before.clients, (id, was, now) => {
      was is none
        or client_id == id
        or (now is not none and was?.exceptions != now?.exceptions and named.has(id))
    })
    and after.settings.all_changes(before.settings, (id, was, _) => {
      was is none or key == id or (rollout is some(made) and made.reaches.any(it => it.key == id))
    })
}

// The clients that have an entry about this key, from this number on.
fn clients_named_since(db: State, first: Int, key: Text?) -> List<Text> {
  claim every number: Int {
    if number >= first and db.history.row(number) is some(entry) and entry.event.key == key {
      if entry.event.client_id is some(id) { result.has(id) }
    }
  }

  entries = db.history.all().from(first).values()
  entries.filter(it => it.event.key == key).filter_map(it => it.event.client_id)
}

// The clients that are recorded come from the preview that the developer saw, so this also stops a
// default whose preview has the wrong ones.
pub fn records_who_defaults_reach(before: State, after: State) -> Bool {
  claim if is_rollout(before, after) { result }

  after.settings.all_changes(before.settings, (key, was, now) => {
    (some(earlier), some(later)) = (was, now) else return true
    later.default == earlier.default
      or released(before, after).has(Change { key, proposal: :default(later.default) })
      or records_reach(before, after, key, earlier, :default(later.default))
  })
}

pub fn records_who_package_values_reach(before: State, after: State) -> Bool {
  claim if is_rollout(before, after) { result }

  if applied_id(before, after) is none { return records_one_package_value(before, after) }
  due = released(before, after)
  after.packages.all_changes(before.packages, (package_id, was, now) => {
    (some(earlier), some(later)) = (was, now) else return true
    differs_as_planned(package_id, earlier, later, due)
  })
}

// A setting that's removed takes its packages' values with it, which has its own rule below.
fn records_one_package_value(before: State, after: State) -> Bool {
  entry = new_entry(before, after)
  after.packages.all_changes(before.packages, (package_id, was, now) => {
    (some(earlier), some(later)) = (was, now) else return true
    if later.values == earlier.values { return true }
    key = entry?.event.key else return false
    if not differ_only_at(earlier.values, later.values, key) { return false }
    if not after.settings.has(key) { return true }
    setting = before.settings.get(key) else return false
    proposed = PackageValue { package_id, value: later.values.get(key) }

    // A leftover reaches nobody, so there's no need to read every client for each that's cleared.
    is_leftover = proposed.value is none and earlier.values.get(key) == setting.default
    (is_leftover and entry?.event.reached is some([]))
      or records_reach(before, after, key, setting, :package(proposed))
  })
}

fn differs_as_planned(package_id: Str, earlier: Package, later: Package, due: [Change]) -> Bool {
  claim result == every key: Text {
    value = later.values.get(key)
    earlier.values.get(key) == value
      or due.has(Change { key, proposal: :package(PackageValue { package_id, value }) })
  }

  all_differences(earlier.values, later.values, key => {
    value = later.values.get(key)
    due.has(Change { key, proposal: :package(PackageValue { package_id, value }) })
  })
}

fn records_reach(before: State, after: State, key: Str, setting: Setting, saved: Proposal) -> Bool {
  entry = new_entry(before, after) else return false
  effects = saved.effects(before, key, setting)
  entry.event.key == key and entry.event.reached == proposals.reached(effects)
}

// Every client loses a value when a setting is removed, and gets one back when its key is used
// again.
pub fn records_who_loses_or_regains(before: State, after: State) -> Bool {
  after.settings.all_changes(before.settings, (key, was, now) => {
    if was is not none and now is not none { return true }
    if was is none and history.mentions(before, key) == 0 { return true }
    everyone = before.clients.all().to_list().map(((id, client)) => Named { id, name: client.name })
    event = new_entry(before, after)?.event
    everyone.is_empty() or (event?.key == key and event?.reached == everyone)
  })
}

// A preview carries its setting's revision, so this spoils it for good, even if the value is
// changed back, or the setting is removed and added again.
pub fn raises_revisions(before: State, after: State) -> Bool {
  claim if is_rollout(before, after) { result }

  for_settings = after.settings.all_changes(before.settings, (key, was, now) => {
    later = now else return true
    earlier = was else {
      is_first_use = history.mentions(before, key) == 0
      return is_first_use or later.revision >= before.history.size()
    }

    later == earlier or later.revision > earlier.revision
  })

  for_settings and after.packages.all_changes(before.packages, (_, was, now) => {
    (some(earlier), some(later)) = (was, now) else return true
    all_differences(earlier.values, later.values, key => {
      revised = after.settings.get(key) else return true
      before.settings.get(key) is some(setting) and revised.revision > setting.revision
    })
  })
}

// So a new setting's revision is above any that its key has had. A proof starts from any rows at
// all, so this excuses one that was wrong already. No release starts with such a row.
pub fn keeps_revisions_in_history(before: State, after: State) -> Bool {
  after.settings.all_changes(before.settings, (_, was, now) => {
    later = now else return true
    later.revision < after.history.size()
      or (was is some(earlier) and earlier.revision >= before.history.size())
  })
}

fn new_entry(before: State, after: State) -> Entry? { after.history.get(before.history.size()) }

fn differ_only_at<V: Owned + Copy + Equal>(
  one: Map<Text, V>,
  other: Map<Text, V>,
  key: Str,
) -> Bool {
  claim result == every each: Text { each == key or one.get(each) == other.get(each) }

  one.all((each, value) => each == key or other.get(each) == value)
    and other.all((each, _) => each == key or one.has(each))
}

// Tests each key that's in just one of them, or has another value in each.
fn all_differences(one: Map<Text, Value>, other: Map<Text, Value>, rule: fn(Text) -> Bool) -> Bool {
  one.all((key, value) => other.get(key) == value or rule(key))
    and other.all((key, _) => one.has(key) or rule(key))
}

// One that was saved with spaces at its ends may stay.
pub fn gives_only_trimmed_values(before: State, after: State) -> Bool {
  claim if is_rollout(before, after) { result }

  defaults_are =
    after.settings.all_new_values(before.settings, it => it.default, it => it.is_trimmed())
  defaults_are and after.packages.all_changes(before.packages, (_, was, now) => {
    later = now else return true
    later.values.all((key, value) => {
      (was is some(earlier) and earlier.values.get(key) == value) or value.is_trimmed()
    })
  })
}

pub fn keeps_values_allowed(before: State, after: State) -> Bool {
  claim if is_rollout(before, after) { result }

  packages_fit = after.packages.all_changes(before.packages, (_, was, now) => {
    later = now else return true
    later.values.all((key, value) => {
      (was is some(earlier) and earlier.values.get(key) == value) or allows(after, key, value)
    })
  })

  exceptions_fit = after.clients.all_changes(before.clients, (_, was, now) => {
    later = now else return true
    later.exceptions.all((key, exception) => {
      (was is some(earlier) and earlier.exceptions.get(key) == exception)
        or allows(after, key, exception.value)
    })
  })

  // This covers the values that were left as they were.
  settings_fit = after.settings.all_changes(before.settings, (key, was, now) => {
    was is none or was?.kind == now?.kind or allows_all_overrides(after, key)
  })

  packages_fit and exceptions_fit and settings_fit
}

fn allows_all_overrides(db: State, key: Str) -> Bool {
  in_packages = db.packages.all().values().all(package => {
    if package.values.get(key) is some(value) { allows(db, key, value) } else { true }
  })

  in_packages and db.clients.all().values().all(client => {
    if client.exceptions.get(key) is some(own) { allows(db, key, own.value) } else { true }
  })
}

fn allows(db: State, key: Str, value: Value) -> Bool {
  db.settings.get(key) is some(setting) and setting.kind.allows(value)
}

pub fn keeps_packages_in_use(before: State, after: State) -> Bool {
  chosen_exist = after.clients.all_new_values(
    before.clients,
    client => client.package_id,
    chosen => {
      if chosen is some(id) { after.packages.has(id) } else { true }
    },
  )

  chosen_exist and after.packages.all_changes(before.packages, (id, _, now) => {
    now is not none or after.clients.all().values().all(client => client.package_id != id)
  })
}
