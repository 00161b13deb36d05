// A proposed default or package value, and what it would do to each client.
import calls
import fields { Fields }
import ../share/layers { Layers }
import ../share/texts { with_full_stop }
import ../share/values { Value }
import ./access
import ./account
import ./promises
import ./register { Client, Named, Setting }
import ./setups { Setup }
import ./state { State }

// With no value, the package would follow the default again.
pub data PackageValue is Fields { package_id: Text, value: Value? }

pub type Proposal = default(Value) | package(PackageValue)

pub Proposal is Fields

pub fn Proposal.value(self) -> Value? {
  match self {
    :default(value) => value
    :package(proposed) => proposed.value
  }
}

// Refuses a setting or a package that isn't there, and a value that can't be saved.
pub fn Proposal.check(self, db: State, key: Str) {
  setting = access.setting(db, key)
  if @value() is some(value) and not setting.kind.allows(value) {
    fail calls.invalid(with_full_stop("This setting only takes {setting.kind.description()}"))
  }

  if @value() is some(value) and not value.is_trimmed() {
    fail calls.invalid("A text can't begin or end with a space.")
  }

  if self is :package(proposed) { _ = access.package(db, proposed.package_id) }
}

pub type Outcome =
  | reached          // Its value would change.
  | opted_out        // Its own exception decides.
  | held_by_package  // Its package decides, so a default doesn't get through.
  | unchanged        // Nothing holds it back, but it has that value already.

pub data Effect is Fields {
  client: Named,
  package: Text,
  manager: Text,
  before: Value,
  after: Value,
  outcome: Outcome,
  reason: Text,  // for its exception, if it has one
}

// There's one for each client that the proposal concerns.
pub fn Proposal.effects(self, db: State, key: Str, setting: Setting) -> List<Effect> {
  // This follows from the next claim. It's here because `previews.save` takes three times as long
  // to prove without it.
  claim every id: Text {
    if db.clients.row(id) is some(client) and @concerns(client) {
      result.any(effect => effect.client.id == id)
    }
  }

  claim result.map(effect => effect.client.id) == promises.concerned_ids(db, self)
  claim every effect in result { promises.is_labeled_truly(effect, db, key) }
  claim if db.settings.row(key) == setting {
    every effect in result { promises.is_marked_truly(effect, db, key, self) }
  }

  concerned = setups.all(db).filter(setup => @concerns(setup.client))
  prove concerned.map(setup => setup.id) == promises.concerned_ids(db, self)
  concerned.map(setup => @effect_on(db, setup, key, setting))
}

pub fn reached(effects: [Effect]) -> List<Named> {
  claim every id: Text {
    result.any(client => client.id == id)
      == effects.any(effect => effect.client.id == id and effect.outcome is :reached)
  }

  effects.filter(effect => effect.outcome is :reached).map(effect => effect.client)
}

fn Proposal.concerns(self, client: Client) -> Bool {
  match self {
    :default(_) => true
    :package(proposed) => client.package_id == proposed.package_id
  }
}

fn Proposal.effect_on(self, db: State, setup: Setup, key: Str, setting: Setting) -> Effect {
  before = setup.layers(key, setting)
  after = match self {
    :default(value) => Layers { ..before, default: value }
    :package(proposed) => Layers { ..before, package: proposed.value }
  }

  Effect(db, setup, key, before, after, self is :default(_))
}

pub fn Effect.new(
  db: State,
  setup: Setup,
  key: Str,
  before: Layers,
  after: Layers,
  is_new_default: Bool,
) -> Effect {
  Effect {
    client: setup.named(),
    package: setup.package?.name else "",
    manager: account.name_of(db, setup.client.manager_id else ""),
    before: before.value(),
    after: after.value(),
    outcome: outcome(before, after, is_new_default),
    reason: setup.client.exceptions.get(key)?.reason else "",
  }
}

fn outcome(before: Layers, after: Layers, is_new_default: Bool) -> Outcome {
  claim (result is :reached) == (before.value() != after.value())

  if before.value() != after.value() { return :reached }
  match after.source() {
    :exception => :opted_out
    :package if is_new_default => :held_by_package
    else => :unchanged
  }
}
