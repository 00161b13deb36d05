// These tests break each rule on purpose. The mutations never do, so nothing else would notice if a
// rule were weakened or removed.
import ../share/values { Range }

fn minutes(default: Int, most: Int = 60) -> Setting {
  kind = values.Kind.number(Range { least: 1, most })
  Setting { title: "Timeout", description: "", kind, default: :number(default) }
}

fn sample_state() -> State {
  var sample = State {}
  sample.settings.insert("timeout", minutes(15))
  sample
}

// Returns the name of the rule that stops this edit, or "" if none does.
fn broken_rule(user_id: Str, role: Role, make_edit: fn(edit State)) -> Text {
  before = sample_state()
  var after = copy before, tx = saved_state.fake_tx(user_id, Moment.epoch(), role.rank)
  make_edit(edit after)
  saved_state.run_rules(before, after, edit tx)
  if tx.broken_rule is some(rule) { "{rule.text()}" } else { "" }
}

test "only an admin can set someone else's name" {
  rule = "only an admin can set someone else's name"
  expect broken_rule("ada", :admin, db => db.names.put("ola", "Ola")) == ""
  expect broken_rule("darek", :developer, db => db.names.put("ola", "Ola")) == rule
}

test "account managers can't change settings or packages" {
  rule = "account managers can't change settings or packages"
  expect broken_rule("darek", :developer, db => db.settings.put("delay", minutes(1))) == ""
  expect broken_rule("ola", :manager, db => db.settings.put("delay", minutes(1))) == rule
}
