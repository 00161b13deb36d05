// What the brief promises, in the words that claims use. These read the saved rows directly, and
// share no code with what works out values and previews, so that one slip can't change both.
import ../share/layers { Source }
import ../share/values { Value }
import ./final_values { FinalValue, Terms }
import ./history { Event }
import ./proposals { Effect, Proposal }
import ./register { Exception }
import ./release_changes { Change }
import ./release_previews { Reach }
import ./state { State }
import ./tallies { Tally }

// A client's final value. It's none if there's no such client, or no such setting.
pub spec fn value_for(db: State, client_id: Text, key: Text) -> Value? {
  client = try db.clients.row(client_id)
  setting = try db.settings.row(key)
  if client.exceptions.get(key) is some(exception) { return exception.value }
  if client.package_id is some(id)
      and db.packages.row(id) is some(package)
      and package.values.get(key) is some(value) {
    return value
  }

  setting.default
}

pub spec fn has_exception(db: State, client_id: Text, key: Text) -> Bool {
  db.clients.row(client_id) is some(client) and client.exceptions.has(key)
}

// What the form for a client's exception starts with.
pub spec fn terms_of(db: State, client_id: Text, key: Text) -> Terms? {
  own = try (try db.clients.row(client_id)).exceptions.get(key)
  Terms { typed: own.value.written(), reason: own.reason, review_on: own.review_on }
}

pub spec fn has_as_entered(db: State, client_id: Text, key: Text, entered: Terms) -> Bool {
  db.settings.row(key) is some(setting)
    and db.clients.row(client_id) is some(client)
    and client.exceptions.get(key) is some(own)
    and setting.kind.parse(entered.typed) == own.value
    and own.reason == entered.reason
    and own.review_on == entered.review_on
}

pub spec fn package_value(db: State, package_id: Text, key: Text) -> Value? {
  (try db.packages.row(package_id)).values.get(key)
}

pub spec fn is_allowed(db: State, key: Text, value: Value) -> Bool {
  db.settings.row(key) is some(setting) and setting.kind.allows(value)
}

// Where `value_for` gets a client's value from.
pub spec fn source_for(db: State, client_id: Text, key: Text) -> Source {
  if has_exception(db, client_id, key) { return :exception }
  if db.clients.row(client_id) is some(client)
      and client.package_id is some(id)
      and package_value(db, id, key) is not none {
    return :package
  }

  :default
}

pub spec fn client_ids(db: State) -> [Text] { db.clients.entries().map(((id, _)) => id) }

pub spec fn setting_keys(db: State) -> [Text] { db.settings.entries().map(((key, _)) => key) }

// Whether a row has the true value and source, what that value beats, and the right names and
// reason.
pub spec fn is_shown_truly(row: FinalValue, db: State) -> Bool {
  (id, key) = (row.client.id, row.key)
  client = db.clients.row(id) else return false
  setting = db.settings.row(key) else return false
  value = value_for(db, id, key) else return false
  row.layers.value() == value
    and row.written == value.written()
    and row.source == source_for(db, id, key)
    and row.layers.default == setting.default
    and row.layers.package
      == (if client.package_id is some(on) { package_value(db, on, key) } else { none })
    and row.package?.name
      == (if client.package_id is some(on) { db.packages.row(on)?.name } else { none })
    and row.client.name == client.name
    and row.title == setting.title
    and row.exception?.terms.reason == client.exceptions.get(key)?.reason
}

// Whether a tally counts every client once, under the source of its value.
pub spec fn is_counted_truly(tally: Tally, db: State, key: Text) -> Bool {
  ids = client_ids(db)
  tally.clients == ids.size
    and tally.by_package == ids.count(id => source_for(db, id, key) is :package)
    and tally.by_exception == ids.count(id => source_for(db, id, key) is :exception)
    and tally.overriding == tally.by_package + tally.by_exception
    and tally.is_mostly_overridden == (2 * tally.overriding > ids.size)
}

// Whether a proposal is for a setting and a package that exist, and for a new value that's allowed.
pub spec fn is_real_change(db: State, key: Text, proposal: Proposal) -> Bool {
  setting = db.settings.row(key) else return false
  if proposal.value() is some(value) and not value.is_trimmed() { return false }
  match proposal {
    :default(value) => setting.kind.allows(value) and value != setting.default
    :package(proposed) => {
      if proposed.value is some(value) and not setting.kind.allows(value) { return false }
      db.packages.row(proposed.package_id) is some(package)
        and proposed.value != package.values.get(key)
    }
  }
}

// Whether a change is for a setting and a package that exist, and for a value that's allowed.
pub spec fn is_possible(db: State, change: Change) -> Bool {
  setting = db.settings.row(change.key) else return false
  if change.proposal is :package(proposed) and db.packages.row(proposed.package_id) is none {
    return false
  }

  value = change.proposal.value() else return true
  setting.kind.allows(value) and value.is_trimmed()
}

// Whether the default, or the package's value, is what a change asks for.
pub spec fn is_in_force(db: State, change: Change) -> Bool {
  match change.proposal {
    :default(value) => db.settings.row(change.key)?.default == value
    :package(proposed) => db.packages.row(proposed.package_id) is some(package)
      and package.values.get(change.key) == proposed.value
  }
}

// A default concerns every client, and a package's value those that are on it.
pub spec fn concerned_ids(db: State, proposal: Proposal) -> [Text] {
  concerned = db.clients.entries().filter(((_, client)) => match proposal {
    :default(_) => true
    :package(proposed) => client.package_id == proposed.package_id
  })

  concerned.map(((id, _)) => id)
}

// Whether a line of a preview told the truth about a change to one setting.
pub spec fn came_true(effect: Effect, before: State, after: State, key: Text) -> Bool {
  id = effect.client.id
  value_for(before, id, key) == effect.before and value_for(after, id, key) == effect.after
}

// Whether a line of a preview says rightly that its client would change, or else why it wouldn't.
pub spec fn is_marked_truly(effect: Effect, db: State, key: Text, proposal: Proposal) -> Bool {
  source = source_for(db, effect.client.id, key)
  value_for(db, effect.client.id, key) == effect.before
    and (effect.outcome is :reached) == (effect.before != effect.after)
    and (effect.outcome is :opted_out) == (source is :exception)
    and (effect.outcome is :held_by_package) == (proposal is :default(_) and source is :package)
    and (effect.outcome is :opted_out | :held_by_package
      or offered(db, key, proposal) == effect.after)
}

// What a proposal gives a client that nothing holds back.
spec fn offered(db: State, key: Text, proposal: Proposal) -> Value? {
  match proposal {
    :default(value) => value
    :package(proposed) => proposed.value else (try db.settings.row(key)).default
  }
}

// Whether a line of a preview has its client's own name, and its own reason for opting out.
pub spec fn is_labeled_truly(effect: Effect, db: State, key: Text) -> Bool {
  db.clients.row(effect.client.id) is some(client)
    and effect.client.name == client.name
    and effect.reason == (client.exceptions.get(key)?.reason else "")
}

// Whether this entry of the history lists the client among those that a new value reached.
pub spec fn says_reached(db: State, number: Int, client_id: Text) -> Bool {
  db.history.row(number) is some(entry)
    and entry.event.reached is some(reached)
    and reached.any(client => client.id == client_id)
}

// Whether the history has ever named this key. It names each setting that has been removed.
pub spec fn was_used(db: State, key: Text) -> Bool {
  any number: Int {
    db.history.row(number) is some(entry) and is_about_setting(entry.event, key)
  }
}

pub spec fn is_about_setting(event: Event, key: Text) -> Bool {
  event.key == key or (event.rollout is some(rollout) and rollout.reaches.any(it => it.key == key))
}

// Whether each client whose value a change alters, takes away or brings back is named in the
// history's new entry. Only its first value for a key that has never been used needs no mention.
pub spec fn changes_no_value_silently(before: State, after: State) -> Bool {
  number = before.history.size()
  every id: Text {
    every key: Text {
      if before.clients.row(id) is not none and after.clients.row(id) is not none {
        value_for(after, id, key) == value_for(before, id, key)
          or (before.settings.row(key) is none and not was_used(before, key))
          or says_reached(after, number, id)
          or (after.history.row(number) is some(entry) and entry.event.client_id == id)
      }
    }
  }
}

pub spec fn default_change(changes: [Change], key: Text) -> Change? {
  changes.first_where(it => it.key == key and it.proposal is :default(_))
}

pub spec fn package_change(changes: [Change], id: Text, key: Text) -> Change? {
  changes.first_where(it => {
    it.key == key and it.proposal is :package(proposed) and proposed.package_id == id
  })
}

// What a setting's default would be once these changes were all made.
pub spec fn default_with(db: State, changes: [Change], key: Text) -> Value? {
  planned = default_change(changes, key)
  if planned is some(change) { change.proposal.value() } else { db.settings.row(key)?.default }
}

// The same for a package's value.
pub spec fn package_value_with(db: State, changes: [Change], id: Text, key: Text) -> Value? {
  planned = package_change(changes, id, key)
  if planned is some(change) { change.proposal.value() } else { package_value(db, id, key) }
}

// The same for a client's final value.
pub spec fn value_with(db: State, changes: [Change], client_id: Text, key: Text) -> Value? {
  client = try db.clients.row(client_id)
  if db.settings.row(key) is none { return none }
  if client.exceptions.get(key) is some(exception) { return exception.value }
  if client.package_id is some(id) and package_value_with(db, changes, id, key) is some(value) {
    return value
  }

  default_with(db, changes, key)
}

pub spec fn is_reached_by(db: State, changes: [Change], client_id: Text) -> Bool {
  any key: Text {
    value_with(db, changes, client_id, key) != value_for(db, client_id, key)
  }
}

pub spec fn is_concerned_by(db: State, changes: [Change], client_id: Text, key: Text) -> Bool {
  client = db.clients.row(client_id) else return false
  default_change(changes, key) is not none
    or (client.package_id is some(id) and package_change(changes, id, key) is not none)
}

pub spec fn ids_concerned_by(db: State, changes: [Change], key: Text) -> [Text] {
  client_ids(db).filter(id => is_concerned_by(db, changes, id, key))
}

// Whether a line of a release's preview has the true values, and says rightly that its client would
// change, or else why it wouldn't.
pub spec fn is_foretold_truly(effect: Effect, db: State, changes: [Change], key: Text) -> Bool {
  id = effect.client.id
  is_packaged = db.clients.row(id)?.package_id is some(on)
    and package_value_with(db, changes, on, key) is not none
  value_for(db, id, key) == effect.before
    and value_with(db, changes, id, key) == effect.after
    and (effect.outcome is :reached) == (effect.before != effect.after)
    and (effect.outcome is :opted_out) == has_exception(db, id, key)
    and (effect.outcome is :reached | :opted_out
      or (effect.outcome is :held_by_package)
        == (default_change(changes, key) is not none and is_packaged))
}

// Whether there's one for each setting that would change, and each is true.
pub spec fn are_true_reaches(reaches: [Reach], db: State, changes: [Change]) -> Bool {
  reaches.map(it => it.key) == setting_keys(db).filter(key => changes.any(it => it.key == key))
    and every reach in reaches { is_true_reach(reach, db, changes) }
}

// Whether it has just the clients whose value would change, with their true values, and just those
// that have opted out.
pub spec fn is_true_reach(reach: Reach, db: State, changes: [Change]) -> Bool {
  key = reach.key
  has_true_values = every shift in reach.shifts {
    every id in shift.client_ids {
      value_for(db, id, key) == shift.before and value_with(db, changes, id, key) == shift.after
    }
  }

  has_true_values and every id: Text {
    reach.shifts.any(shift => shift.client_ids.has(id))
        == (value_with(db, changes, id, key) != value_for(db, id, key))
      and reach.opted_out_ids.has(id)
        == (is_concerned_by(db, changes, id, key) and has_exception(db, id, key))
  }
}

pub spec fn lists_as_reached(reaches: [Reach], client_id: Text, key: Text) -> Bool {
  reaches.any(reach => reach.key == key and reach.shifts.any(it => it.client_ids.has(client_id)))
}

// Whether each of a release's changes can be made, and one of them isn't true yet.
pub spec fn are_ready(db: State, changes: [Change]) -> Bool {
  changes.all(change => is_possible(db, change))
    and changes.any(change => is_real_change(db, change.key, change.proposal))
}

pub spec fn exception_of(db: State, client_id: Text, key: Text) -> Exception? {
  (try db.clients.row(client_id)).exceptions.get(key)
}

// Whether every client has the final values that it had, and every exception that it had.
pub spec fn keeps_values_and_exceptions(before: State, after: State) -> Bool {
  every id: Text {
    every key: Text {
      value_for(after, id, key) == value_for(before, id, key)
        and (exception_of(before, id, key) is none
          or exception_of(after, id, key) == exception_of(before, id, key))
    }
  }
}

pub spec fn has_same_packages(db: State, was: State) -> Bool {
  every id: Text {
    (db.packages.row(id) is none) == (was.packages.row(id) is none)
  }
}

pub spec fn is_leftover(db: State, package_id: Text, key: Text) -> Bool {
  db.settings.row(key) is some(setting) and package_value(db, package_id, key) == setting.default
}

// Whether a client gets its value from a leftover.
pub spec fn uses_leftover(db: State, client_id: Text, key: Text) -> Bool {
  source_for(db, client_id, key) is :package
    and value_for(db, client_id, key) == db.settings.row(key)?.default
}
