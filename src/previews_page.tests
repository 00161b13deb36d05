import test_tabs { css }
import server/scenarios { becomes_true, wait }
import ./actions { add_setting, change, except }
import ./agency { at_agency, pro_timeout }
import ./cluttered { with_many_packages }
import ./reads { rows, timeouts }
import ./settings

with scenarios, test_tabs

test "a preview lists who would change, who opted out and why, and who a package holds" {
  at_agency(team => {
    change(team.darek, "timeout", pro_timeout(team, 30))
    except(team.ola, team.apteka, "timeout", "45", reason: "Long forms")
    except(team.ola, team.bistro, "timeout", "15", reason: "In the contract")
    tab = team.darek.open_tab("/settings/timeout")
    tab.click("Change the default")
    expect tab.count(css(".save-bar button")) == 0
    tab.type("New value", "200")
    expect tab.is_visible("Enter a whole number from 1 to 120 to see who it would reach.")

    tab.type("New value", "20")
    expect tab.texts(css(".stats dd")) == ["1", "2", "1", "0"]
    expect rows(tab, ".outcome-reached") == ["Zoo | 15 → 20 | Piotr"]
    expect rows(tab, ".outcome-opted_out")
      == ["Apteka | 45 | Pro | Ola | Long forms", "Bistro | 15 | Ola | In the contract"]
    expect rows(tab, ".outcome-held_by_package") == ["Kino | 30 | Pro | Piotr"]

    tab.click("Save, and change 1 client")
    expect rows(tab) == [
      "Apteka | 45 | Exception | Long forms Ola, Mar 1, 2027 · Beats Pro (30) and the default (20)",
      "Bistro | 15 | Exception | In the contract Ola, Mar 1, 2027 · Beats the default (20)",
      "Kino | 30 | Package | Set by the Pro package Beats the default (20)",
      "Zoo | 20 | Default",
    ]
  })
}

// This measures the text, so it runs in Chromium.
test "values that differ only in their spaces don't look the same" {
  at_agency(team => {
    add_setting(team.darek, "banner", "Banner", :text, "Sale   now")
    tab = team.darek.open_tab("/settings/banner/default")
    tab.type("New value", "Sale  now")
    with_three = tab.bounding_box(css("hgroup .value")).width
    tab.click("Save, and change 4 clients")
    tab.click("Change the default")
    expect tab.bounding_box(css("hgroup .value")).width < with_three
  })
}

test "a preview that falls behind says why, and has to be refreshed" {
  at_agency(team => {
    tab = team.darek.open_tab("/settings/timeout/default?to=20")
    expect tab.is_visible("Save, and change 4 clients")
    except(team.piotr, team.zoo, "timeout", "15")
    warning = "This preview is out of date. Something has changed for Zoo."
    expect becomes_true(5s, () => tab.is_visible(warning))
    expect tab.texts(css(".save-bar button")) == ["Refresh preview"]

    wait(1s)
    tab.click("Refresh preview")
    tab.click("Save, and change 3 clients")
    expect timeouts(team.darek) == ["20", "20", "20", "15"]
  })
}

test "a save that an exception overtakes on the way is refused" {
  at_agency(team => {
    tab = team.darek.open_tab("/settings/timeout/default?to=20")
    tab.set_network(:late_request(3s))
    tab.click("Save, and change 4 clients")
    except(team.piotr, team.zoo, "timeout", "5")
    wait(15s)
    expect tab.has_text(css("body"), "Nothing was saved, since this preview has gone out of date.")
    expect tab.is_visible("Refresh preview") and timeouts(team.darek) == ["15", "15", "15", "5"]
  })
}

test "a save whose reply is lost is reported as saved, and not as out of date" {
  at_agency(team => {
    tab = team.darek.open_tab("/settings/timeout/default?to=20")
    tab.set_network(each(:lost_request(1), :lost_reply(1)))
    tab.click("Save, and change 4 clients")
    expect becomes_true(45s, () => tab.is_visible("Saved. It reached 4 clients."))
    expect timeouts(team.darek) == ["20", "20", "20", "20"]
  })
}

test "a developer varies a setting in a package, and then has it follow the default again" {
  at_agency(team => {
    tab = team.darek.open_tab("/settings/pay.blik")
    tab.click("Change the value in Pro")
    tab.type("New value", "On")
    tab.click("Save, and change 2 clients")
    expect tab.texts(css(".stats .value")) == ["Off", "On"]
    tab.click("Packages")
    expect tab.texts(css(".card li")) == ["BLIK On"]
    tab.click("Pro")
    expect rows(tab) == ["BLIK pay.blik | Off | On | Change"]

    tab.click("Change BLIK")
    expect tab.is_visible("BLIK, whose default is Off. In Pro it's now On.")
    tab.click("Follow the default")
    expect rows(tab) == ["Apteka | On → Off | Pro | Ola", "Kino | On → Off | Pro | Piotr"]
    tab.click("Save, and change 2 clients")
    expect tab.texts(css("td .badge")) == ["Default", "Default", "Default", "Default"]
  })
}

test "an account manager can try a default out, but isn't offered Save" {
  at_agency(team => {
    tab = team.ola.open_tab("/settings/timeout")
    tab.click("Preview another default")
    tab.type("New value", "20")
    expect tab.texts(css(".save-bar")) == ["This is only a preview. A developer has to save it."]
  })
}

test "a preview counts the clients that have changed if they're many, and a note has a limit" {
  with_many_packages(team => {
    tab = team.darek.open_tab("/settings/timeout/default")
    tab.type("New value", "60")
    for id in [team.kino, team.zoo, team.lis, team.sowa] { except(team.ola, id, "timeout", "5") }
    wait(5s)
    expect tab.is_visible("This preview is out of date. Something has changed for 4 clients.")

    tab.click("Refresh preview")
    tab.type("Note for the history", "a".repeat(501))
    tab.click("Save, and change 0 clients")
    expect tab.is_visible("Keep the note to 500 characters.")
    expect team.ola.send(Server.settings.one("timeout")).default == :number(45)

    tab.type("Note for the history", "a".repeat(500))
    tab.click("Save, and change 0 clients")
    expect tab.is_visible("Saved. It reached 0 clients.")
  })
}
