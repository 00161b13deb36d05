// What has been read of a preview outlasts Back, Forward and the reader's own saves.
import calls { Edit }
import test_tabs { BrowserTab, css }
import server/scenarios { wait }
import ./agency { change, move, rows }
import ./clients
import ./cluttered { with_leftovers }
import ./summer { in_summer }

with scenarios, test_tabs

test "after Back, a release that an admin has edited is applied only at the second press" {
  in_summer(summer => {
    tab = summer.open()
    expect rows(tab, ".outcome-reached") == ["Kino | 45 → 60 | Ola"]
    tab.click("Kino")
    summer.plan(99)
    tab.back()
    expect not summer.press_apply(tab) and summer.timeouts() == ["45", "45"]
    expect rows(tab, ".outcome-reached") == ["Kino | 45 → 99 | Ola"]
    expect summer.press_apply(tab) and summer.timeouts() == ["99", "45"]
  })
}

test "a move stops the next press of Apply, whether he has stayed or come Back" {
  has_left = each(true, false)
  in_summer(summer => {
    tab = summer.open()
    if has_left { tab.click("Kino") }
    move(summer.team.ola, summer.team.zoo, none)
    if has_left { tab.back() }
    expect not summer.press_apply(tab) and summer.timeouts() == ["45", "45"]
    expect summer.press_apply(tab) and summer.timeouts() == ["60", "60"]
  })
}

test "after Back, a client's new name doesn't stop Apply" {
  in_summer(summer => {
    tab = summer.open()
    tab.click("Kino")
    _ = summer.team.ola.send(Server.clients.rename(summer.team.kino, Edit.of("Kino", "Teatr")))
    tab.back()
    expect summer.press_apply(tab) and summer.timeouts() == ["60", "45"]
  })
}

test "an admin's edit that lands while he saves the note stops Apply" {
  in_summer(summer => {
    tab = summer.open()
    tab.click("Edit")
    tab.type("Note", "Longer forms.")
    tab.set_network(each(:late_request(1500ms), :late_reply(1500ms)))
    tab.click("Save")
    summer.plan(99)
    expect not summer.press_apply(tab) and summer.timeouts() == ["45", "45"]
    expect tab.texts(css("hgroup p")) == ["Longer forms."]
    expect summer.press_apply(tab) and summer.timeouts() == ["99", "45"]
  })
}

fn preview_sixty(tab: BrowserTab) {
  tab.click("Change the default")
  tab.type("New value", "60")
  expect rows(tab, ".outcome-reached") == ["Kino | 45 → 60 | Ola"]
}

test "after Back, a default's spoiled preview is out of date until it's refreshed" {
  in_summer(summer => {
    tab = summer.team.darek.open_tab("/settings/timeout")
    preview_sixty(tab)
    tab.click("Kino")
    move(summer.team.ola, summer.team.zoo, none)
    tab.back()
    wait(3s)
    expect tab.is_visible("This preview is out of date. Something has changed for Zoo.")
    expect tab.texts(css(".save-bar button")) == ["Refresh preview"]
    expect rows(tab, ".outcome-reached") == ["Kino | 45 → 60 | Ola"]

    tab.click("Refresh preview")
    expect rows(tab, ".outcome-reached") == ["Kino | 45 → 60 | Ola", "Zoo | 45 → 60 | Ola"]
    tab.click("Save, and change 2 clients")
    expect summer.timeouts() == ["60", "60"]
  })
}

test "after Back, it's still the value he typed, even if a colleague has saved another" {
  with_leftovers(team => {
    tab = team.darek.open_tab("/settings/timeout")
    preview_sixty(tab)
    tab.click("Kino")
    change(team.admin, "timeout", :default(:number(50)))
    tab.back()
    wait(3s)
    expect tab.value("New value") == "60"
    expect tab.has_text(css(".save-bar"), "Someone has edited this setting")
  })
}
