import test_tabs { css }
import server/scenarios
import ./account { signed_in }
import ./actions { add_setting, removal_of }
import ./agency { at_agency }
import ./main { play }
import ./reads { rows }

with scenarios

test "a new register has no settings" with test_tabs {
  play(() => {
    tab = signed_in("admin").open_tab("/settings")
    expect tab.has_text(css("main"), "There are no settings yet.")
  })
}

test "a developer adds a setting with options, edits it and removes it" with test_tabs {
  at_agency(team => {
    tab = team.darek.open_tab("/settings")
    tab.click("New setting")
    tab.type("Key", "app.language")
    tab.type("Title", "Language")
    tab.type("Kind", "One of a list")
    tab.paste("Options", "pl, en,")
    tab.type("First default", "en")
    tab.click("Add setting")
    tab.reload()
    expect tab.has_text(css("main hgroup"), "app.language takes one of pl, en.")
    expect tab.texts(css(".stats .value"))[0] == "en"

    tab.click("Edit")
    tab.paste("Options", "uk,")
    tab.click("Save")
    expect tab.has_text(css("main hgroup"), "one of pl, en, uk.")

    tab.click("Remove")
    tab.click("Remove setting")
    expect tab.texts(css("td a")) == ["BLIK", "Timeout"]
  })
}

test "a new setting's mistakes are explained beside their fields" with test_tabs {
  at_agency(team => {
    tab = team.darek.open_tab("/settings")
    tab.click("New setting")
    tab.type("Key", "Time out")
    tab.type("Title", "Delay")
    tab.type("Kind", "Whole number")
    tab.type("First default", "101")
    tab.click("Add setting")
    expect tab.has_text(css(".field-error"), "Start with a letter")
    tab.type("Key", "timeout")
    tab.click("Add setting")
    expect tab.texts(css(".field-error")) == ["Another setting has that key."]
    tab.type("Key", "delay")
    tab.click("Add setting")
    expect tab.texts(css(".field-error")) == ["Enter a whole number from 0 to 100."]
  })
}

test "a setting has to go on allowing its default" {
  at_agency(team => {
    details = team.darek.send(Server.settings.one("timeout")).details
    change = Edit.of(details, Details { ..details, kind: :switch })
    expect team.darek.send(Server.settings.update("timeout", change)) fails e
      and e.message == "The default is 15, so that has to stay allowed."
  })
}

test "an account manager sees the settings, but can't change them" with test_tabs {
  at_agency(team => {
    tab = team.ola.open_tab("/settings")
    expect rows(tab) == ["BLIK pay.blik | Off | 0 of 4", "Timeout timeout | 15 | 0 of 4"]
    expect not tab.is_visible("New setting")
    tab.click("BLIK")
    expect not tab.is_visible("Edit") and not tab.is_visible("Remove")

    blik = team.ola.send(Server.settings.one("pay.blik"))
    change = Edit.of(blik.details, Details { title: "Mine" })
    expect add_setting(team.ola, "x", "X", :text, "") fails e and e.kind is :forbidden
    expect team.ola.send(Server.settings.update(blik.key, change)) fails e and e.kind is :forbidden
    expect team.ola.send(removal_of(team.ola, blik.key)) fails e
      and e.message == "Only developers and admins can change settings and packages."
  })
}

test "a list needs two options" with test_tabs {
  at_agency(team => {
    tab = team.darek.open_tab("/settings/pay.blik")
    tab.click("Edit")
    tab.type("Kind", "One of a list")
    tab.paste("Options", "pl,")
    tab.click("Save")
    expect tab.texts(css(".field-error"))
      == ["Give 2 to 30 different options, each of up to 60 characters."]
  })
}
