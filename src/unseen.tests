// A new reason, title or name has to have something that can be seen.
import calls { Edit }
import test_tabs { css }
import server/backend
import server/saved_state
import server/scenarios
import ./actions {
  add_package, add_setting, draft, edit_setting, except, removal_of, rename_client, rename_package,
  reuse_of,
}
import ./clients
import ./cluttered { with_many_packages }
import ./exceptions
import ./final_values { Terms }
import ./names
import ./opt_outs { Tick, Ticked }
import ./people
import ./reads { final_value }
import ./register { Client, Exception, Name, Package, Setting }
import ./releases { ReleaseDetails }
import ./state { State }
import ./summer { Summer, in_summer }

with scenarios, test_tabs

const no_reason = "Give a reason, in up to 500 characters."
const no_name = "Enter a name of up to 80 characters."

test "an exception needs a reason that can be seen, also to keep today's value" {
  reason = each("\u{200b}", "\u{0}", "\u{2060} \u{200d}")
  in_summer(summer => {
    team = summer.team
    var tab = team.ola.open_tab("/clients/{team.kino}")
    tab.click("Override Timeout for Kino")
    tab.type("Value", "5")
    tab.type("Reason", reason)
    tab.click("Save exception")
    expect tab.texts(css(".field-error")) == [no_reason]

    tab = team.ola.open_tab("/releases/{summer.id}")
    for label in ["Select Kino", "Keep today's value"] { tab.click(label) }
    tab.type("Reason", reason)
    tab.click("Save exceptions")
    expect tab.texts(css(".field-error")) == [no_reason]
    expect final_value(team.ola, team.kino, "timeout").exception is none

    tab.type("Reason", "Umowa\u{200b}")
    tab.click("Save exceptions")
    expect final_value(team.ola, team.kino, "timeout").exception?.terms.reason == "Umowa\u{200b}"
  })
}

test "a setting's title can't be a zero-width space, or a client's name a NUL" {
  with_many_packages(team => {
    expect add_setting(team.darek, "delay", "\u{200b}", :switch, "On") fails e
      and e.message == no_name
    expect team.ola.send(Server.clients.add("\u{0}", none)) fails e and e.message == no_name
  })
}

// Spaces, control characters, joiners, marks of direction, fillers, selectors and tags.
const unseen: List<Text> = [
  "\u{0}", "\u{7}", "\u{1b}", "\u{7f}", "\u{9f}", "\u{ad}", "\u{34f}", "\u{61c}", "\u{115f}",
  "\u{180e}", "\u{200b}", "\u{200d}", "\u{202e}", "\u{2060}", "\u{2800}", "\u{3164}", "\u{fe0f}",
  "\u{feff}\u{2060}", "\u{fff9}", "\u{e0041}", "\u{200b} \u{a0}\u{3000}\n\u{0}",
]

test "every route refuses a text with nothing to see, and takes it with a letter added" {
  set_time_limit(2m)
  in_summer(summer => {
    (team, admin) = (summer.team, summer.team.admin)
    admin.send(removal_of(admin, "blik"))
    for blank in unseen {
      for route in Route.all {
        // A colleague's name has a type that refuses these, so a test can't send them.
        if route is :invite and blank.is_blank() { continue }
        expect send_text(summer, route, blank) fails e
          and e.kind is :invalid
          and e.message == route.refusal
      }
    }

    for route in Route.all { send_text(summer, route, "\u{200b}{Int(route)}\u{0}") }
    expect final_value(admin, team.kino, "timeout").exception is not none
  })
}

table Route     | refusal: Str {
  add_client    | no_name
  rename_client | no_name
  add_package   | no_name
  edit_package  | no_name
  add_release   | no_name
  edit_release  | no_name
  add_setting   | no_name
  add_used_key  | no_name
  edit_setting  | no_name
  invite        | "Enter a name of up to 100 characters."
  exception     | no_reason
  keep_value    | no_reason
}

fn send_text(summer: Summer, route: Route, text: Str) {
  (team, admin) = (summer.team, summer.team.admin)
  name = Name.of(Text(text)) else panic("the type lets it through")
  match route {
    :add_client => _ = admin.send(Server.clients.add(name, none))
    :rename_client => rename_client(admin, team.zoo, name)
    :add_package => _ = add_package(admin, name)
    :edit_package => rename_package(admin, team.pro, name)
    :add_release => _ = draft(admin, name, [])
    :edit_release => {
      change = Edit.of(ReleaseDetails { name: "Summer" }, ReleaseDetails { name })
      _ = admin.send(Server.releases.update(summer.id, change))
    }
    :add_setting => add_setting(admin, "delay", name, :switch, "On")
    :add_used_key => admin.send(reuse_of(admin, "blik", name, :switch, "On"))
    :edit_setting => edit_setting(admin, "timeout", it => { it.title = name })
    :invite => _ = admin.send(Server.people.invite(name, "ewa@example.com", :manager))
    :exception => except(admin, team.apteka, "timeout", "20", reason: name)
    :keep_value => {
      ticks: List<Tick> = [Tick { client_id: team.kino, value: :number(45) }]
      admin.send(
        Server.opt_outs.save(Ticked { release_id: summer.id, key: "timeout", ticks }, name)
      )
    }
  }
}

test "a reason or a name that was saved with nothing to see stops no other change" {
  blank = "\u{200b}"
  var db = State {}, tx = saved_state.fake_tx("ola", Moment.epoch())
  db.settings.put("blik", Setting {
    title: blank,
    description: "",
    kind: :switch,
    default: :switch(true),
  })

  var kino = Client { name: blank, manager_id: "ola" }
  kino.set_exception("blik", Exception {
    value: :switch(true),
    reason: blank,
    author_id: "ola",
    saved_at: tx.now,
  })

  db.clients.put("kino", kino)

  change =
    Edit<Terms?>.of(Terms { typed: "On", reason: blank }, Terms { typed: "Off", reason: blank })
  saved = exceptions.save(backend.fake_user("ola"), edit db, edit tx, "kino", "blik", change)
  expect saved == Terms { typed: "Off", reason: blank }

  // A package's or a release's name is sent along with its description, and so is a title.
  db.packages.put("pro", Package { name: blank })
  db.packages.put("plus", Package { name: "\u{2060}" })
  expect names.free_name(db, :package, "pro", blank) == blank
  register.check_visible<Name>(blank, blank, none)
}

test "the forms show that refusal at the title" {
  is_new = each(true, false)
  with_many_packages(team => {
    tab = team.darek.open_tab(if is_new { "/settings" } else { "/settings/blik" })
    tab.click(if is_new { "New setting" } else { "Edit" })
    if is_new {
      for (field, text) in [("Key", "delay"), ("First default", "On")] { tab.type(field, text) }
    }

    tab.type("Title", "\u{200b}")
    tab.click(if is_new { "Add setting" } else { "Save" })
    expect tab.texts(css(".field-error")) == [no_name]
  })
}
