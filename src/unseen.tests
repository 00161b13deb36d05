// A new reason, title or name has to have something that can be seen.
import test_tabs { css }
import server/scenarios
import ./agency { add_setting, except, final_value }
import ./clients
import ./cluttered { with_leftovers }
import ./summer { in_summer }

with scenarios, test_tabs

const no_reason = "Give a reason, in up to 500 characters."
const no_name = "Enter a name of up to 80 characters."

test "an exception needs a reason that can be seen, also to keep today's value" {
  reason = each("\u{200b}", "\u{0}", "\u{2060} \u{200d}")
  in_summer(summer => {
    team = summer.team
    var tab = team.ola.open_tab("/clients/{team.kino}")
    tab.click("Override Timeout for Kino")
    tab.type("Value", "5")
    tab.type("Reason", reason)
    tab.click("Save exception")
    expect tab.texts(css(".field-error")) == [no_reason]

    tab = team.ola.open_tab("/releases/{summer.id}")
    for label in ["Select Kino", "Keep today's value"] { tab.click(label) }
    tab.type("Reason", reason)
    tab.click("Save exceptions")
    expect tab.texts(css(".field-error")) == [no_reason]
    expect final_value(team.ola, team.kino, "timeout").exception is none

    tab.type("Reason", "Umowa\u{200b}")
    tab.click("Save exceptions")
    expect final_value(team.ola, team.kino, "timeout").exception?.terms.reason == "Umowa\u{200b}"
  })
}

test "a setting's title can't be a zero-width space, or a client's name a NUL" {
  with_leftovers(team => {
    expect add_setting(team.darek, "delay", "\u{200b}", :switch, "On") fails e
      and e.message == no_name
    expect team.ola.send(Server.clients.add("\u{0}", none)) fails e and e.message == no_name
  })
}
