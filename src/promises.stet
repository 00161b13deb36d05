// What the brief promises, in the words that claims use. These read the saved rows directly, and
// share no code with what works out values and previews, so that one slip can't change both.
import ../share/values { Value }
import ./proposals { Effect }
import ./state { State }

// A client's final value. It's none if there's no such client, or no such setting.
pub spec fn value_for(db: State, client_id: Text, key: Text) -> Value? {
  client = try db.clients.row(client_id)
  setting = try db.settings.row(key)
  if client.exceptions.get(key) is some(exception) { return exception.value }
  if client.package_id is some(id)
      and db.packages.row(id) is some(package)
      and package.values.get(key) is some(value) {
    return value
  }

  setting.default
}

pub spec fn has_exception(db: State, client_id: Text, key: Text) -> Bool {
  db.clients.row(client_id) is some(client) and client.exceptions.has(key)
}

// Whether a line of a preview told the truth about a change to one setting.
pub spec fn came_true(effect: Effect, before: State, after: State, key: Text) -> Bool {
  id = effect.client.id
  value_for(before, id, key) == effect.before
    and value_for(after, id, key) == effect.after
    and (effect.outcome is :reached) == (effect.before != effect.after)
    and (effect.outcome is :opted_out) == has_exception(before, id, key)
}

pub spec fn package_value(db: State, package_id: Text, key: Text) -> Value? {
  (try db.packages.row(package_id)).values.get(key)
}
