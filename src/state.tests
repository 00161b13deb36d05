// These tests break each rule on purpose. The mutations never do, so nothing else would notice if a
// rule were weakened or removed.
import ../share/values { Range, Value }
import ./history { Event }
import ./proposals { PackageValue }
import ./register { Exception, Name, Named }
import ./release_changes { Change }
import ./release_previews
import ./rollouts { Rollout }

const bakery: Named = Named { id: "bakery", name: "Bakery" }
const cafe: Named = Named { id: "cafe", name: "Cafe" }
const deli: Named = Named { id: "deli", name: "Deli" }

fn minutes(default: Int, most: Int = 60, revision: Int = 0) -> Setting {
  kind = values.Kind.number(Range { least: 1, most })
  Setting { title: "Timeout", description: "", kind, default: :number(default), revision }
}

// The timeout is 15 by default and 30 in Pro. Ola's bakery is on Pro, with an exception of 45.
// Her deli is on Pro too, and her cafe has neither. Only the bakery overrides the retries, and only
// Pro varies the limit.
fn sample_state() -> State {
  var sample = State {}
  sample.settings.insert("timeout", minutes(15))
  sample.settings.insert("retries", minutes(3))
  sample.settings.insert("limit", minutes(1))
  sample.packages.insert("pro", Package { name: "Pro" })
  sample.clients.insert("bakery", Client { name: "Bakery", manager_id: "ola", package_id: "pro" })
  sample.clients.insert("cafe", Client { name: "Cafe", manager_id: "ola" })
  sample.clients.insert("deli", Client { name: "Deli", manager_id: "ola", package_id: "pro" })
  record(edit sample, 0, [], key: "delay")
  vary(edit sample, 30)
  vary(edit sample, 10, key: "limit")
  except(edit sample, 45, "ola")
  except(edit sample, 3, "ola", key: "retries")
  sample
}

fn vary(edit db: State, number: Int?, key: Str = "timeout") {
  _ = db.packages.update("pro", package => package.vary(key, number.map(it => Value.number(it))))
}

fn except(edit db: State, number: Int, author_id: Str, key: Str = "timeout") {
  exception = Exception {
    value: :number(number),
    reason: "Agreed",
    author_id,
    saved_at: Moment.epoch(),
  }

  edit_bakery(edit db, client => client.set_exception(key, exception))
}

fn drop_exception(edit db: State, key: Str) {
  edit_bakery(edit db, client => client.set_exception(key, none))
}

fn record(edit db: State, number: Int, reached: List<Named>, key: Str = "timeout") {
  event = Event { summary: "changed it", key, reached }
  db.history.put(number, Entry { at: Moment.epoch(), author_id: "ada", event })
}

fn edit_bakery(edit db: State, change: fn(edit Client)) { _ = db.clients.update("bakery", change) }

fn about(client_id: Text?, key: Text?) -> Event { Event { summary: "changed it", key, client_id } }

fn to_all(key: Str) -> Event {
  Event { summary: "changed it", key, reached: [bakery, cafe, deli] }
}

const usual_event: Event = about("bakery", "timeout")

// Returns the name of the rule that stops this edit, or "" if none does. The edit is recorded as
// `event`, unless it adds an entry of its own or removes one.
fn broken_rule(
  user_id: Str,
  role: Role,
  make_edit: fn(edit State),
  event: Event? = usual_event,
  before: State = sample_state(),
) -> Text {
  var after = copy before, tx = saved_state.fake_tx(user_id, Moment.epoch(), role.rank)
  make_edit(edit after)
  if after.history.size() == 1 and event is some(usual) {
    after.history.put(1, Entry { at: tx.now, author_id: user_id, event: usual })
  }

  saved_state.run_rules(before, after, edit tx)
  if tx.broken_rule is some(rule) { "{rule.text()}" } else { "" }
}

test "only an admin can set someone else's name" {
  rule = "only an admin can set someone else's name"
  expect broken_rule("ada", :admin, db => db.names.put("ola", "Ola")) == ""
  expect broken_rule("darek", :developer, db => db.names.put("ola", "Ola")) == rule
}

test "nobody is given a name that looks like a colleague's" {
  rule = "nobody is given a name that looks like a colleague's"
  var before = sample_state()
  for (id, name) in [("ola", "Ola"), ("twin", "Ola"), ("ewa", "Ewa")] { before.names.put(id, name) }

  (id, name, is_taken) = each(
    ("new", " OLA ", true),
    ("ewa", "O\u{200b}la", true),
    ("new", "Ola K.", false),
    ("ewa", "EWA", false),
    ("twin", "Ola", false),
  )
  expect broken_rule("ada", :admin, db => db.names.put(id, name), before: before)
    == if is_taken { rule } else { "" }
}

// Gives one kind of row this name, title or reason.
fn give_text(edit db: State, kind: Str, text: Name) {
  match kind {
    "colleague" => db.names.put("ewa", text)
    "setting" => db.settings.put("pause", Setting { ..minutes(1), title: text })
    "package" => db.packages.put("mini", Package { name: text })
    "release" => db.releases.put("spring", Release { name: text })
    "client" => edit_bakery(edit db, client => { client.name = text })
    else => edit_bakery(edit db, client => {
      saved = client.exceptions.get("timeout") else panic("it has one")
      client.set_exception("timeout", Exception { ..saved, reason: text })
    })
  }
}

test "a new name, title or reason has something that can be seen" {
  rule = "a new name, title or reason has something that can be seen"
  kind = each("colleague", "setting", "package", "release", "client", "reason")
  expect broken_rule("ola", :admin, db => give_text(edit db, kind, "\u{e0041}")) == rule
  expect broken_rule("ola", :admin, db => give_text(edit db, kind, "A\u{200b}")) != rule

  // This register was saved before the rule, and the row is now saved again.
  var before = sample_state()
  give_text(edit before, kind, "\u{7f}")
  expect broken_rule("ola", :admin, db => give_text(edit db, kind, "\u{7f}"), before: before)
    != rule
  expect broken_rule("ola", :admin, db => give_text(edit db, kind, "\u{9f}"), before: before)
    == rule
}

test "account managers can't change settings or packages" {
  rule = "account managers can't change settings or packages"
  expect broken_rule("darek", :developer, db => db.settings.put("pause", minutes(1))) == ""
  expect broken_rule("ola", :manager, db => db.settings.put("pause", minutes(1))) == rule
  expect broken_rule("ola", :manager, db => vary(edit db, 20)) == rule
}

const spring: Release = Release { name: "Spring" }

test "account managers can't change releases" {
  rule = "account managers can't change releases"
  expect broken_rule("darek", :developer, db => db.releases.put("spring", spring), event: none)
    == ""
  expect broken_rule("ola", :manager, db => db.releases.put("spring", spring), event: none) == rule
}

test "drafting a release changes nothing else, and isn't in the history" {
  along_with = each("setting", "package", "client", "entry")
  broken = broken_rule("ada", :admin, db => {
    db.releases.put("spring", spring)
    match along_with {
      "setting" => db.settings.put("pause", minutes(1))
      "package" => vary(edit db, 20)
      "client" => except(edit db, 5, "ada")
      else => record(edit db, 1, [])
    }
  }, event: none)

  expect broken == "drafting a release changes nothing else, and isn't in the history"
}

test "a release's revision goes up with any change to it" {
  rule = "a release's revision goes up with any change to it"
  var before = sample_state()
  before.releases.put("spring", spring)
  revision = each(0, 1)
  edited = Release { ..spring, note: "Soon", revision }
  expect broken_rule(
    "ada",
    :admin,
    db => db.releases.put("spring", edited),
    event: none,
    before: before,
  ) == if revision == 0 { rule } else { "" }
}

// Spring would make the timeout 20 by default, and have Pro follow that.
fn with_spring(applied_in: Int? = none) -> State {
  var sample = sample_state()
  planned = [
    Change { key: "timeout", proposal: :default(:number(20)) },
    Change { key: "timeout", proposal: :package(PackageValue { package_id: "pro", value: none }) },
  ]

  sample.releases.put("spring", Release { ..spring, changes: planned, applied_in })
  sample
}

// Applies Spring as it should be, and then makes a slip.
fn broken_by_release(slip: fn(edit State, edit Event)) -> Text {
  before = with_spring()
  reaches = release_previews.reaches(before, before.releases.get("spring")?.changes else [])
  broken_rule("ada", :admin, db => {
    db.settings.put("timeout", minutes(20, revision: 1))
    vary(edit db, none)
    _ = db.releases.update("spring", it => { (it.revision, it.applied_in) = (1, some(1)) })
    rollout = Rollout { release_id: "spring", changes: [], reaches }
    var event = Event { summary: "applied it", reached: [cafe, deli], rollout }
    slip(edit db, edit event)
    db.history.put(1, Entry { at: Moment.epoch(), author_id: "ada", event })
  }, before: before)
}

test "a release that has been applied is never edited or discarded" {
  is_edit = each(true, false)
  broken = broken_rule(
    "ada",
    :admin,
    db => {
      if is_edit {
        db.releases.put("spring", Release { ..spring, revision: 1 })
      } else {
        db.releases.remove("spring")
      }
    },
    event: none,
    before: with_spring(applied_in: 0),
  )

  expect broken == "a release that has been applied is never edited or discarded"
}

test "a release is applied once and whole, and changes no client's row" {
  rule = "a release is applied once and whole, and changes no client's row"
  expect broken_by_release((_, _) => {}) == ""
  expect broken_by_release((db, _) => vary(edit db, 30)) == rule
  expect broken_by_release((db, _) => db.settings.put("timeout", minutes(15, revision: 1))) == rule
  expect broken_by_release((db, _) => drop_exception(edit db, "timeout")) == rule
  expect broken_by_release((db, _) => {
    _ = db.releases.update("spring", it => { it.applied_in = none })
  }) == rule

  expect broken_by_release((db, _) => db.releases.put("summer", spring)) == rule

  marked = Release { ..spring, applied_in: 0 }
  expect broken_rule("ada", :admin, db => db.releases.put("spring", marked), event: none) == rule
}

test "a release is recorded with exactly the clients that it reaches, and their values" {
  rule = "a release is recorded with exactly the clients that it reaches, and their values"
  expect broken_by_release((_, event) => { event.reached = [cafe] }) == rule
  expect broken_by_release((_, event) => {
    if edit event.rollout is some(rollout) { rollout.reaches[0].shifts[0].before = :number(30) }
  }) == rule
}

test "a release's record covers only its own changes, and it raises its settings' revisions" {
  expect broken_by_release((db, _) => db.settings.put("retries", minutes(4, revision: 1)))
    == "a new default is recorded with exactly the clients that it reaches"
  expect broken_by_release((db, _) => vary(edit db, 5, key: "limit"))
    == "a package's new value is recorded with exactly the clients that it reaches"
  expect broken_by_release((db, _) => db.settings.put("timeout", minutes(20)))
    == "a setting's revision goes up with any change to it, or to a package's value for it"
}

test "a client is changed only by its account manager or an admin" {
  rule = "a client is changed only by its account manager or an admin"
  expect broken_rule("ola", :manager, db => except(edit db, 5, "ola")) == ""
  expect broken_rule("ada", :admin, db => except(edit db, 5, "ada")) == ""
  expect broken_rule("piotr", :manager, db => except(edit db, 5, "piotr")) == rule
  expect broken_rule("ola", :developer, db => except(edit db, 5, "ola")) == rule
  expect broken_rule("ola", :manager, db => db.clients.remove("bakery")) == rule

  piotrs = Client { name: "Bakery", manager_id: "piotr", package_id: "pro" }
  expect broken_rule("piotr", :manager, db => db.clients.put("new", piotrs)) == ""
  expect broken_rule("ola", :manager, db => db.clients.put("new", piotrs)) == rule
  expect broken_rule(each("ola", "piotr"), :manager, db => db.clients.put("bakery", piotrs)) == rule
}

test "no change takes the register past its limit of clients" {
  rule = "no change takes the register past its limit of clients"
  expect broken_by_client("new", size: 1499) == ""
  expect broken_by_client("new", size: each(1500, 1600)) == rule
  expect broken_by_client("bakery", size: 1600) == ""
}

// Adds or renames a client in a register that has `size` of them.
fn broken_by_client(id: Str, size: Int = 3) -> Text {
  var before = sample_state()
  for number in 3..size {
    before.clients.insert("{number}", Client { name: "Gym", manager_id: none })
  }

  client = before.clients.get(id) else Client { name: "Gym", manager_id: none }
  broken_rule(
    "ada",
    :admin,
    db => db.clients.put(id, Client { ..client, name: "Spa" }),
    before: before,
  )
}

test "an exception survives any change to something else" {
  along_with = each("default", "package value", "move", "rename", "hand-over")
  broken = broken_rule("ada", :admin, db => {
    drop_exception(edit db, "timeout")
    match along_with {
      "default" => db.settings.put("timeout", minutes(45))
      "package value" => vary(edit db, 45)
      "move" => edit_bakery(edit db, client => { client.package_id = none })
      "rename" => edit_bakery(edit db, client => { client.name = "Patisserie" })
      else => edit_bakery(edit db, client => { client.manager_id = "piotr" })
    }
  })

  expect broken == "an exception survives any change to something else"
}

test "only the exception that the history names can go" {
  rule = "an exception survives any change to something else"
  expect broken_rule("ola", :manager, db => drop_exception(edit db, "timeout")) == ""
  expect broken_rule("ola", :manager, db => {
    for key in ["timeout", "retries"] { drop_exception(edit db, key) }
  }) == rule

  event = each(about("bakery", "retries"), about("bakery", none), about("cafe", "timeout"))
  expect broken_rule("ola", :manager, db => drop_exception(edit db, "timeout"), event: event)
    == rule
}

// Gives the cafe and then a second client an exception, with an entry for each of `recorded`.
fn broken_by_exceptions(second: Str, number: Int, recorded: [Text]) -> Text {
  broken_rule("ada", :admin, db => {
    for (id, kept) in [("cafe", 15), (second, number)] {
      own = Exception {
        value: :number(kept),
        reason: "Asked",
        author_id: "ada",
        saved_at: Moment.epoch(),
      }

      _ = db.clients.update(id, client => client.set_exception("timeout", own))
    }

    for at, id in recorded {
      db.history.put(1 + at, Entry {
        at: Moment.epoch(),
        author_id: "ada",
        event: about(id, "timeout"),
      })
    }
  })
}

test "several clients only gain an exception at once with the value that each has, and an entry" {
  rule = "an exception survives any change to something else"
  expect broken_by_exceptions("deli", 30, ["cafe", "deli"]) == ""
  expect broken_by_exceptions("deli", 15, ["cafe", "deli"]) == rule
  expect broken_by_exceptions("bakery", 45, ["cafe", "bakery"]) == rule
  expect broken_by_exceptions("deli", 30, ["cafe"])
    == "each change to the register is recorded, in the name of whoever made it"
}

test "a client keeps its package through any change to something else" {
  rule = "a client keeps its package through any change to something else"
  along_with = each("nothing", "rename", "hand-over", "new package")
  broken = broken_rule("ada", :admin, db => {
    edit_bakery(edit db, client => { client.package_id = none })
    match along_with {
      "rename" => edit_bakery(edit db, client => { client.name = "Patisserie" })
      "hand-over" => edit_bakery(edit db, client => { client.manager_id = "piotr" })
      "new package" => db.packages.put("mini", Package { name: "Mini" })
      else => {}
    }
  })

  expect broken == if along_with == "nothing" { "" } else { rule }
}

test "an exception is in the name of whoever saved it" {
  rule = "an exception is in the name of whoever saved it"
  expect broken_rule("ada", :admin, db => except(edit db, 5, "ola")) == rule
}

test "every value is one that its setting allows" {
  rule = "every value is one that its setting allows"
  expect broken_rule("ada", :admin, db => except(edit db, 61, "ada")) == rule
  expect broken_rule(
    "ada",
    :admin,
    db => except(edit db, 5, "ada", key: "unknown"),
    event: about("bakery", "unknown"),
  ) == rule
  expect broken_by_package_value("timeout", 61, [deli]) == rule
  expect broken_rule(
    "ada",
    :admin,
    db => db.settings.put("timeout", minutes(15, most: 45, revision: 1)),
  ) == ""
  expect broken_rule(
    "ada",
    :admin,
    db => db.settings.put("timeout", minutes(15, most: 44, revision: 1)),
  ) == rule
  expect broken_rule("ada", :admin, db => db.settings.remove("timeout"), event: to_all("timeout"))
    == rule
}

test "a setting has to go on allowing a package's value" {
  rule = "every value is one that its setting allows"
  expect broken_by_setting("limit", minutes(1, most: 10, revision: 1)) == ""
  expect broken_by_setting("limit", minutes(1, most: 9, revision: 1)) == rule

  removal = to_all("limit")
  expect broken_rule("ada", :admin, db => db.settings.remove("limit"), event: removal) == rule
}

test "a client's package exists" {
  rule = "a client's package exists"
  lost = Client { name: "Gym", manager_id: none, package_id: "gone" }
  expect broken_rule("ada", :admin, db => db.clients.put("gym", lost)) == rule
  expect broken_rule("ada", :admin, db => db.packages.remove("pro")) == rule
}

test "a new default is recorded with exactly the clients that it reaches" {
  rule = "a new default is recorded with exactly the clients that it reaches"
  expect broken_by_new_default([cafe]) == ""
  expect broken_by_new_default([]) == rule
  expect broken_by_new_default([bakery, cafe]) == rule
  expect broken_rule("ada", :admin, db => db.settings.put("timeout", minutes(20))) == rule
}

fn broken_by_new_default(said_to_reach: List<Named>, revision: Int = 1) -> Text {
  broken_rule("ada", :admin, db => {
    db.settings.put("timeout", minutes(20, revision: revision))
    record(edit db, 1, said_to_reach)
  })
}

test "a package's new value is recorded with exactly the clients that it reaches" {
  rule = "a package's new value is recorded with exactly the clients that it reaches"
  (key, number) = each(("timeout", some(20)), ("timeout", none), ("retries", some(5)))
  expect broken_by_package_value(key, number, [deli]) == ""
  expect broken_by_package_value(key, number, []) == rule
  expect broken_by_package_value(key, number, [cafe, deli]) == rule
  expect broken_rule("ada", :admin, db => vary(edit db, number, key: key)) == rule
}

test "a package's value can only go with a record of nobody if it repeats the default" {
  rule = "a package's new value is recorded with exactly the clients that it reaches"
  var before = sample_state()
  (was, now, said_to_reach, is_allowed) = each<(Int, Int?, List<Named>, Bool)>(
    (15, none, [], true),
    (15, none, [deli], false),
    (15, 20, [], false),
    (30, none, [], false),
  )
  vary(edit before, was)
  broken = broken_rule("ada", :admin, db => {
    vary(edit db, now)
    db.settings.put("timeout", minutes(15, revision: 1))
    record(edit db, 1, said_to_reach)
  }, before: before)

  expect broken == if is_allowed { "" } else { rule }
}

test "one package value's record doesn't cover another's" {
  broken = broken_rule("ada", :admin, db => {
    vary(edit db, 20)
    vary(edit db, 5, key: "retries")
    record(edit db, 1, [deli])
  })

  expect broken == "a package's new value is recorded with exactly the clients that it reaches"
}

fn broken_by_package_value(
  key: Str,
  number: Int?,
  said_to_reach: List<Named>,
  revision: Int = 1,
) -> Text {
  broken_rule("ada", :admin, db => {
    vary(edit db, number, key: key)
    _ = db.settings.update(key, setting => { setting.revision = revision })
    record(edit db, 1, said_to_reach, key: key)
  })
}

test "a new default or package value has no spaces at its ends" {
  rule = "a new default or package value has no spaces at its ends"
  padded = Value.text(each(" Sale", "Sale ", "Sale\u{a0}", "\n"))
  expect broken_by_setting("banner", banner(padded)) == rule
  expect broken_by_setting("banner", banner(:text("Sale  now"))) == ""

  // This register was saved before the rule, and a colleague now edits the setting.
  var before = sample_state()
  before.settings.put("banner", banner(padded))
  before.packages.put("mini", mini_with(padded))
  (value, is_allowed) =
    each<(Value, Bool)>((padded, true), (:text("Sale"), true), (:text(" Hej"), false))
  broken = broken_rule("ada", :admin, db => {
    db.settings.put("banner", Setting { ..banner(padded), title: "Top", revision: 1 })
    db.packages.put("mini", mini_with(value))
    record(edit db, 1, [], key: "banner")
  }, before: before)

  expect broken == if is_allowed { "" } else { rule }
}

fn banner(default: Value) -> Setting {
  Setting { title: "Banner", description: "", kind: :text, default }
}

fn mini_with(banner_text: Value) -> Package {
  var mini = Package { name: "Mini" }
  mini.vary("banner", banner_text)
  mini
}

test "a setting that's removed, or added again, is recorded with every client" {
  rule = "a setting that's removed, or added again, is recorded with every client"
  key = each("limit", "delay")
  expect broken_by_removal_or_return(key, to_all(key)) == ""

  expect broken_by_removal_or_return(key, about(none, key)) == rule
  expect broken_by_removal_or_return(key, Event { ..to_all(key), reached: [bakery, deli] }) == rule
  expect broken_by_removal_or_return("delay", to_all("retries")) == rule

  // This key has never been used.
  expect broken_by_removal_or_return("pause", about(none, "pause")) == ""
}

fn broken_by_removal_or_return(key: Str, event: Event) -> Text {
  broken_rule(
    "ada",
    :admin,
    db => if db.settings.has(key) {
      vary(edit db, none, key: key)
      db.settings.remove(key)
    } else {
      db.settings.put(key, minutes(1, revision: 1))
    },
    event: event,
  )
}

test "a setting's revision goes up with any change to it, or to a package's value for it" {
  rule = "a setting's revision goes up with any change to it, or to a package's value for it"
  expect broken_by_new_default([cafe], revision: 0) == rule
  expect broken_by_package_value("timeout", 20, [deli], revision: 0) == rule
  expect broken_by_setting("timeout", minutes(15, revision: -1)) == rule

  edited = each(
    Setting { ..minutes(15), title: "Timeout in seconds" },
    Setting { ..minutes(15), description: "In seconds" },
    minutes(15, most: 900),
  )
  expect broken_by_setting("timeout", edited) == rule
  expect broken_by_setting("timeout", Setting { ..edited, revision: 1 }) == ""

  // The history has an earlier setting with this key.
  expect broken_by_setting("delay", minutes(1, revision: 0)) == rule
  expect broken_by_setting("pause", minutes(1, revision: 0)) == ""
}

test "a revision is below the size of the history" {
  rule = "a revision is below the size of the history"
  expect broken_by_new_default([cafe], revision: 2) == rule
  expect broken_by_setting("delay", minutes(1, revision: 2)) == rule
}

fn broken_by_setting(key: Str, setting: Setting) -> Text {
  broken_rule("ada", :admin, db => db.settings.put(key, setting), event: to_all(key))
}

test "each change to the register is recorded, in the name of whoever made it" {
  rule = "each change to the register is recorded, in the name of whoever made it"
  (mini, gym) = (Package { name: "Mini" }, Client { name: "Gym", manager_id: none })
  expect broken_rule("ada", :admin, db => db.settings.put("pause", minutes(1)), event: none) == rule
  expect broken_rule("ada", :admin, db => db.packages.put("mini", mini), event: none) == rule
  expect broken_rule("ada", :admin, db => db.clients.put("gym", gym), event: none) == rule
  expect broken_rule("ada", :admin, db => db.names.put("ola", "Ola"), event: none) == ""

  // The entry is about the bakery and the timeout.
  expect broken_rule("ada", :admin, db => db.clients.remove("bakery")) == ""
  expect broken_rule("ada", :admin, db => db.clients.remove("cafe")) == rule
  expect broken_rule(
    "ada",
    :admin,
    db => db.settings.put("retries", minutes(3, most: 9, revision: 1)),
  ) == rule

  // `record` signs as Ada.
  expect broken_rule("ewa", :admin, db => record(edit db, 1, [])) == rule
}

test "the history is never rewritten" {
  rule = "the history is never rewritten"
  expect broken_rule("ada", :admin, db => db.history.remove(0)) == rule
  expect broken_rule("ada", :admin, db => record(edit db, 0, [cafe])) == rule
}
