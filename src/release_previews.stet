// What a release would do to each client, comparing today with all of its changes made. Here `due`
// is always a release's pending changes.
import json { Json }
import ../share/layers { Layers }
import ../share/values { Value }
import ./promises { value_for, value_with }
import ./proposals { Effect, Proposal }
import ./register { Release, Setting }
import ./release_changes { Change, pending }
import ./setups { Setup }
import ./state { State }

// The clients whose value would go from `before` to `after`.
pub data Shift { before: Value, after: Value, client_ids: List<Text> }

// One setting's list, without its names and reasons. There's at most one shift for each change.
pub data Reach { key: Text, shifts: List<Shift>, opted_out_ids: List<Text> }

pub data Version { id: Text, revision: Int }

// All that can spoil a preview, and nothing else. It's sent back in place of the lists, which could
// be 20 times too large for a request. `setting_revisions` has one for each change.
pub data Basis is Json { version: Version, setting_revisions: List<Int?>, reaches: List<Reach> }

pub fn basis(db: State, id: Str, release: Release) -> Basis {
  claim result.version == Version { id, revision: release.revision }
  claim result.setting_revisions == release.changes.map(it => db.settings.row(it.key)?.revision)
  claim promises.are_true_reaches(result.reaches, db, pending(db, release.changes))

  Basis {
    version: Version { id, revision: release.revision },
    setting_revisions: release.changes.map(change => db.settings.get(change.key)?.revision),
    reaches: reaches(db, pending(db, release.changes)),
  }
}

pub fn reaches(db: State, due: [Change]) -> List<Reach> {
  claim promises.are_true_reaches(result, db, due)
  claim every key: Text {
    result.any(it => it.key == key)
      == (db.settings.row(key) is not none and due.any(change => change.key == key))
  }

  claim every id: Text {
    every key: Text {
      promises.lists_as_reached(result, id, key)
        == (value_with(db, due, id, key) != value_for(db, id, key))
    }
  }

  prove every id: Text {
    every key: Text {
      due.any(change => change.key == key) or value_with(db, due, id, key) == value_for(db, id, key)
    }
  }

  changed_settings(db, due).map(((key, setting)) => reach(db, due, key, setting))
}

fn reach(db: State, due: [Change], key: Str, setting: Setting) -> Reach {
  claim result.key == key
  claim if db.settings.row(key) == setting { promises.is_true_reach(result, db, due) }

  listed = effects(db, due, key, setting)
  prove every id: Text {
    listed.any(it => it.client.id == id) == promises.is_concerned_by(db, due, id, key)
  }

  prove every id: Text {
    promises.is_concerned_by(db, due, id, key)
      or value_with(db, due, id, key) == value_for(db, id, key)
  }

  opted_out_ids = listed.filter(it => it.outcome is :opted_out).map(it => it.client.id)
  Reach { key, shifts: shifts(listed.filter(it => it.outcome is :reached)), opted_out_ids }
}

fn shifts(reached: [Effect]) -> List<Shift> {
  claim every shift in result {
    every id in shift.client_ids {
      reached.any(
        it => it.client.id == id and it.before == shift.before and it.after == shift.after
      )
    }
  }

  claim every effect in reached { result.any(shift => shift.client_ids.has(effect.client.id)) }

  var found = Map<(Value, Value), List<Text>>()
  for effect in reached {
    found.get_or_insert((effect.before, effect.after), []).push(effect.client.id)
  }

  found.map(((before, after), client_ids) => Shift { before, after, client_ids })
}

// One setting's list.
pub fn effects(db: State, due: [Change], key: Str, setting: Setting) -> List<Effect> {
  // Each client that any change to this setting concerns has one line, and no other client has any.
  claim result.map(effect => effect.client.id) == promises.ids_concerned_by(db, due, key)
  claim every effect in result { promises.is_labeled_truly(effect, db, key) }
  claim if db.settings.row(key) == setting {
    every effect in result { promises.is_foretold_truly(effect, db, due, key) }
  }

  is_new_default = change_to(due, key, none) is not none
  concerned = setups.all(db).filter(setup => {
    is_new_default or change_to(due, key, setup.client.package_id) is not none
  })

  prove concerned.map(setup => setup.id) == promises.ids_concerned_by(db, due, key)
  concerned.map(setup => effect_on(db, due, setup, key, setting))
}

fn effect_on(db: State, due: [Change], setup: Setup, key: Str, setting: Setting) -> Effect {
  claim result.client.id == setup.id
  claim if is_current(setup, db) { promises.is_labeled_truly(result, db, key) }
  claim if is_current(setup, db) and db.settings.row(key) == setting {
    promises.is_foretold_truly(result, db, due, key)
  }

  before = setup.layers(key, setting)
  after = layers_after(due, setup, key, before)
  Effect(db, setup, key, before, after, change_to(due, key, none) is not none)
}

spec fn is_current(setup: Setup, db: State) -> Bool {
  db.clients.row(setup.id) is some(client) and identical(setup, setups.of(db, setup.id, client))
}

// The clients that would get a new value for any setting, each once.
pub fn reached(db: State, due: [Change]) -> List<Setup> {
  claim result.map(setup => setup.id)
    == promises.client_ids(db).filter(id => promises.is_reached_by(db, due, id))

  // This follows from the claim above, but `rollouts.event_for` is only proved from this form of
  // it.
  claim every id: Text {
    result.any(setup => setup.id == id) == promises.is_reached_by(db, due, id)
  }

  changed = changed_settings(db, due)
  everyone = setups.all(db)
  proof filter_same(
    everyone,
    setup => is_reached_by_any(db, due, setup, changed),
    setup => promises.is_reached_by(db, due, setup.id),
  )

  prove identical(everyone.map(setup => setup.id), promises.client_ids(db))
  everyone.filter(setup => is_reached_by_any(db, due, setup, changed))
}

fn is_reached_by_any(db: State, due: [Change], setup: Setup, changed: [(Text, Setting)]) -> Bool {
  claim if is_current(setup, db) and are_changed_settings(changed, db, due) {
    result == promises.is_reached_by(db, due, setup.id)
  }

  prove every key: Text {
    due.any(change => change.key == key)
      or value_with(db, due, setup.id, key) == value_for(db, setup.id, key)
  }

  changed.any(((key, setting)) => is_reached(db, due, setup, key, setting))
}

pub fn is_reached(db: State, due: [Change], setup: Setup, key: Str, setting: Setting) -> Bool {
  claim if is_current(setup, db) and db.settings.row(key) == setting {
    result == (value_with(db, due, setup.id, key) != value_for(db, setup.id, key))
  }

  before = setup.layers(key, setting)
  before.value() != layers_after(due, setup, key, before).value()
}

pub fn changed_settings(db: State, due: [Change]) -> List<(Text, Setting)> {
  claim are_changed_settings(result, db, due)

  db.settings.all().to_list().filter(((key, _)) => due.any(change => change.key == key))
}

spec fn are_changed_settings(listed: [(Text, Setting)], db: State, due: [Change]) -> Bool {
  listed.all(it => db.settings.row(it.0) == it.1) and every key: Text {
    listed.any(it => it.0 == key)
      == (db.settings.row(key) is not none and due.any(change => change.key == key))
  }
}

fn layers_after(due: [Change], setup: Setup, key: Str, before: Layers) -> Layers {
  var after = copy before
  if change_to(due, key, none) is some(:default(value)) { after.default = value }
  if change_to(due, key, setup.client.package_id) is some(:package(proposed)) {
    after.package = proposed.value
  }

  after
}

// With no package, it's the change to the default.
pub fn change_to(due: [Change], key: Str, package_id: Text?) -> Proposal? {
  claim if package_id is none { result == promises.default_change(due, key)?.proposal }
  claim if package_id is some(id) { result == promises.package_change(due, id, key)?.proposal }

  due.first_where(change => change.key == key and change.package_id() == package_id)?.proposal
}
