// The rules in state.stet about which values can be saved, and the revisions that go with them.
import ../../share/values { Value }
import ../history
import ../rollout_proofs { is_rollout }
import ../state { State }
import ./differences { all_differences }

// One that was saved with spaces at its ends may stay.
pub fn gives_only_trimmed_values(before: State, after: State) -> Bool {
  claim if is_rollout(before, after) { result }

  defaults_are =
    after.settings.all_new_values(before.settings, it => it.default, it => it.is_trimmed())
  defaults_are and after.packages.all_changes(before.packages, (_, was, now) => {
    later = now else return true
    later.values.all((key, value) => {
      (was is some(earlier) and earlier.values.get(key) == value) or value.is_trimmed()
    })
  })
}

pub fn keeps_values_allowed(before: State, after: State) -> Bool {
  claim if is_rollout(before, after) { result }

  packages_fit = after.packages.all_changes(before.packages, (_, was, now) => {
    later = now else return true
    later.values.all((key, value) => {
      (was is some(earlier) and earlier.values.get(key) == value) or allows(after, key, value)
    })
  })

  exceptions_fit = after.clients.all_changes(before.clients, (_, was, now) => {
    later = now else return true
    later.exceptions.all((key, exception) => {
      (was is some(earlier) and earlier.exceptions.get(key) == exception)
        or allows(after, key, exception.value)
    })
  })

  // This covers the values that were left as they were.
  settings_fit = after.settings.all_changes(before.settings, (key, was, now) => {
    was is none or was?.kind == now?.kind or allows_all_overrides(after, key)
  })

  packages_fit and exceptions_fit and settings_fit
}

fn allows_all_overrides(db: State, key: Str) -> Bool {
  in_packages = db.packages.all().values().all(package => {
    if package.values.get(key) is some(value) { allows(db, key, value) } else { true }
  })

  in_packages and db.clients.all().values().all(client => {
    if client.exceptions.get(key) is some(own) { allows(db, key, own.value) } else { true }
  })
}

fn allows(db: State, key: Str, value: Value) -> Bool {
  db.settings.get(key) is some(setting) and setting.kind.allows(value)
}

// A preview carries its setting's revision, so this spoils it for good, even if the value is
// changed back, or the setting is removed and added again.
pub fn raises_revisions(before: State, after: State) -> Bool {
  claim if is_rollout(before, after) { result }

  for_settings = after.settings.all_changes(before.settings, (key, was, now) => {
    later = now else return true
    earlier = was else {
      is_first_use = history.mentions(before, key) == 0
      return is_first_use or later.revision >= before.history.size()
    }

    later == earlier or later.revision > earlier.revision
  })

  for_settings and after.packages.all_changes(before.packages, (_, was, now) => {
    (some(earlier), some(later)) = (was, now) else return true
    all_differences(earlier.values, later.values, key => {
      revised = after.settings.get(key) else return true
      before.settings.get(key) is some(setting) and revised.revision > setting.revision
    })
  })
}

// So a new setting's revision is above any that its key has had. A proof starts from any rows at
// all, so this excuses one that was wrong already. No version of the server starts with such a row.
pub fn keeps_revisions_in_history(before: State, after: State) -> Bool {
  after.settings.all_changes(before.settings, (_, was, now) => {
    later = now else return true
    later.revision < after.history.size()
      or (was is some(earlier) and earlier.revision >= before.history.size())
  })
}
