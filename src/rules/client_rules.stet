// The rules in state.stet about a client's manager, package and exceptions.
import ../../share/roles { Role }
import ../register { Client }
import ../setups
import ../state { State }
import ./differences { differ_only_at, leaves_settings_alone, new_entry }

// A client has to be theirs both before and after, so they can't take one, give one away or remove
// one.
pub fn touches_only_own_clients(before: State, after: State, user_id: Str, role: Role) -> Bool {
  after.clients.all_changes(before.clients, (_, was, now) => {
    role is :manager
      and (was is none or (was is some(earlier) and earlier.manager_id == user_id))
      and now is some(later)
      and later.manager_id == user_id
  })
}

pub fn moves_only_on_purpose(before: State, after: State) -> Bool {
  after.clients.all_changes(before.clients, (_, was, now) => {
    (some(earlier), some(later)) = (was, now) else return true
    later.package_id == earlier.package_id
      or (later == Client { ..earlier, package_id: later.package_id }
        and leaves_settings_alone(before, after))
  })
}

pub fn keeps_packages_in_use(before: State, after: State) -> Bool {
  chosen_exist = after.clients.all_new_values(
    before.clients,
    client => client.package_id,
    chosen => {
      if chosen is some(id) { after.packages.has(id) } else { true }
    },
  )

  chosen_exist and after.packages.all_changes(before.packages, (id, _, now) => {
    now is not none or after.clients.all().values().all(client => client.package_id != id)
  })
}

pub fn signs_exceptions(before: State, after: State, user_id: Str) -> Bool {
  after.clients.all_changes(before.clients, (_, was, now) => {
    later = now else return true
    later.exceptions.all((key, exception) => {
      exception.author_id == user_id
        or (was is some(earlier) and earlier.exceptions.get(key) == exception)
    })
  })
}

// An exception changes only on purpose: by itself, in a change that's recorded under its setting.
// Removing a client is the only way to lose several. One change may give several clients one, but
// only with the value that each has already.
pub fn lets_exceptions_survive(before: State, after: State) -> Bool {
  after.clients.all_changes(before.clients, (id, was, now) => {
    earlier = was else return true
    later = now else return leaves_settings_alone(before, after)
    if later.exceptions == earlier.exceptions { return true }
    entry = new_entry(before, after) else return false
    entry.event.key is some(key)
      and (entry.event.client_id == id or gains_own_value(before, id, earlier, later, key))
      and differ_only_at(earlier.exceptions, later.exceptions, key)
      and later == Client { ..earlier, exceptions: later.exceptions }
      and leaves_settings_alone(before, after)
  })
}

fn gains_own_value(db: State, id: Str, earlier: Client, later: Client, key: Str) -> Bool {
  setting = db.settings.get(key) else return false
  not earlier.exceptions.has(key)
    and later.exceptions.get(key)?.value == setups.of(db, id, earlier).layers(key, setting).value()
}
