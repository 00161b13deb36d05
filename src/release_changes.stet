// One change in a release, and how it stands against the register as it is now.
import fields { Fields }
import ../share/values { Value }
import ./promises
import ./proposals { Proposal }
import ./state { State }

pub data Change is Fields { key: Text, proposal: Proposal }

// It's none for a default.
pub fn Change.package_id(self) -> Text? {
  if @proposal is :package(proposed) { proposed.package_id } else { none }
}

// Whether both are to the same default, or to the same package's value.
pub fn Change.overlaps(self, other: Change) -> Bool {
  @key == other.key and @package_id() == other.package_id()
}

pub table Mark | label: Str                      | blocks: Bool {
  pending      | "To be made"                    | false
  already_true | "Already true, so it's skipped" | false
  no_setting   | "Its setting is gone"           | true
  no_package   | "Its package is gone"           | true
  not_allowed  | "Its value isn't allowed"       | true
}

pub fn Change.mark(self, db: State) -> Mark {
  claim (result is :pending) == promises.is_real_change(db, @key, @proposal)
  claim (result is :pending | :already_true) == promises.is_possible(db, self)
  claim if result is :already_true { promises.is_in_force(db, self) }
  claim if promises.is_possible(db, self) and promises.is_in_force(db, self) {
    result is :already_true
  }

  setting = db.settings.get(@key) else return :no_setting
  if @package_id() is some(id) and not db.packages.has(id) { return :no_package }
  if @proposal.value() is some(value) and not (setting.kind.allows(value) and value.is_trimmed()) {
    return :not_allowed
  }

  if @proposal.value() == @replaces(db) { :already_true } else { :pending }
}

// The changes that a release's preview shows, and that applying it would make.
pub fn pending(db: State, changes: [Change]) -> List<Change> {
  claim result == changes.filter(it => promises.is_real_change(db, it.key, it.proposal))

  changes.filter(change => change.mark(db) is :pending)
}

fn Change.replaces(self, db: State) -> Value? {
  match @proposal {
    :default(_) => db.settings.get(@key)?.default
    :package(proposed) => (try db.packages.get(proposed.package_id)).values.get(@key)
  }
}

// The title of a setting that's gone is its key. `replaces` is none for a package that follows the
// default.
pub data MarkedChange is Fields {
  change: Change,
  mark: Mark,
  title: Text,
  package: Text?,
  replaces: Value?,
}

pub fn Change.marked(self, db: State) -> MarkedChange {
  MarkedChange {
    change: self,
    mark: @mark(db),
    title: db.settings.get(@key)?.title else @key,
    package: if @package_id() is some(id) { db.packages.get(id)?.name } else { none },
    replaces: @replaces(db),
  }
}
