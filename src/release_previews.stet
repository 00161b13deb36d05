// What a release would do to each client, comparing today with all of its changes made. Here `due`
// is always a release's pending changes.
import ../share/layers { Layers }
import ../share/values { Value }
import ./promises { value_for, value_with }
import ./proposals { Effect, Proposal }
import ./register { Release, Setting }
import ./release_changes { Change, pending }
import ./setups { Setup }
import ./state { State }

// The clients whose value would go from `before` to `after`.
pub data Shift { before: Value, after: Value, client_ids: List<Text> }

// One setting's list, without its names and reasons. There's at most one shift for each change.
pub data Reach { key: Text, shifts: List<Shift>, opted_out_ids: List<Text> }

pub data Version { id: Text, revision: Int }

// All that can spoil a preview, and nothing else. It's sent back in place of the lists, which could
// be 20 times too large for a request. `setting_revisions` has one for each change.
pub data Basis { version: Version, setting_revisions: List<Int?>, reaches: List<Reach> }

pub fn basis(db: State, id: Str, release: Release) -> Basis {
  claim result.version == Version { id, revision: release.revision }
  claim result.setting_revisions == release.changes.map(it => db.settings.row(it.key)?.revision)
  claim promises.are_true_reaches(result.reaches, db, pending(db, release.changes))

  Basis {
    version: Version { id, revision: release.revision },
    setting_revisions: release.changes.map(change => db.settings.get(change.key)?.revision),
    reaches: reaches(db, pending(db, release.changes)),
  }
}

pub fn reaches(db: State, due: [Change]) -> List<Reach> {
  claim promises.are_true_reaches(result, db, due)

  changed_settings(db, due).map(((key, setting)) => reach(db, due, key, setting))
}

fn reach(db: State, due: [Change], key: Str, setting: Setting) -> Reach {
  claim result.key == key
  claim if db.settings.row(key) == setting { promises.is_true_reach(result, db, due) }

  listed = effects(db, due, key, setting)
  opted_out_ids = listed.filter(it => it.outcome is :opted_out).map(it => it.client.id)
  Reach { key, shifts: shifts(listed.filter(it => it.outcome is :reached)), opted_out_ids }
}

fn shifts(reached: [Effect]) -> List<Shift> {
  var found = Map<(Value, Value), List<Text>>()
  for effect in reached {
    found.get_or_insert((effect.before, effect.after), []).push(effect.client.id)
  }

  found.map(((before, after), client_ids) => Shift { before, after, client_ids })
}

// One setting's list.
pub fn effects(db: State, due: [Change], key: Str, setting: Setting) -> List<Effect> {
  // Each client that any change to this setting concerns has one line, and no other client has any.
  claim result.map(effect => effect.client.id) == promises.ids_concerned_by(db, due, key)
  claim every effect in result { promises.is_labeled_truly(effect, db, key) }
  claim if db.settings.row(key) == setting {
    every effect in result { promises.is_foretold_truly(effect, db, due, key) }
  }

  is_new_default = change_to(due, key, none) is not none
  concerned = setups.all(db).filter(setup => {
    is_new_default or change_to(due, key, setup.client.package_id) is not none
  })

  concerned.map(setup => {
    before = setup.layers(key, setting)
    Effect(db, setup, key, before, layers_after(due, setup, key, before), is_new_default)
  })
}

// The clients that would get a new value for any setting, each once.
pub fn reached(db: State, due: [Change]) -> List<Setup> {
  claim result.map(setup => setup.id) == promises.client_ids(db).filter(id => {
    any key: Text { value_with(db, due, id, key) != value_for(db, id, key) }
  })

  changed = changed_settings(db, due)
  setups.all(db).filter(setup => changed.any(((key, setting)) => {
    before = setup.layers(key, setting)
    before.value() != layers_after(due, setup, key, before).value()
  }))
}

pub fn changed_settings(db: State, due: [Change]) -> List<(Text, Setting)> {
  db.settings.all().to_list().filter(((key, _)) => due.any(change => change.key == key))
}

pub fn layers_after(due: [Change], setup: Setup, key: Str, before: Layers) -> Layers {
  var after = copy before
  if change_to(due, key, none) is some(:default(value)) { after.default = value }
  if change_to(due, key, setup.client.package_id) is some(:package(proposed)) {
    after.package = proposed.value
  }

  after
}

// With no package, it's the change to the default.
pub fn change_to(due: [Change], key: Str, package_id: Text?) -> Proposal? {
  due.first_where(change => change.key == key and change.package_id() == package_id)?.proposal
}
