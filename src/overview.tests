import calls { Edit }
import test_tabs { css }
import time
import server/scenarios { becomes_true, wait }
import ../share/values { Kind, Range, Value }
import ./account { signed_in }
import ./actions { add_setting, change, except }
import ./agency { at_agency, pro_timeout }
import ./clients
import ./cluttered { with_many_packages }
import ./exceptions
import ./final_values { Terms }
import ./main { play }
import ./people
import ./reads { final_value, rows }
import ./settings

with scenarios, test_tabs

test "a default is pointed out once more than half of the clients override it" {
  at_agency(team => {
    change(team.darek, "timeout", pro_timeout(team, 30))
    tab = team.darek.open_tab("/")
    expect tab.is_visible("None. Every default reaches at least half of the clients.")

    except(team.ola, team.bistro, "timeout", "5")
    expect becomes_true(5s, () => tab.is_visible("3 of 4 override it"))
    expect tab.texts(css(".stats dd")) == ["4", "2", "1"]
    expect tab.texts(css(".overridden p")) == ["The default is 15, but 30 is used by 2 clients."]
    expect tab.attribute(css(".tally .from-exception"), "style")?.contains("25%") == true
    expect tab.attribute(css(".tally .from-package"), "style")?.contains("50%") == true

    wait(1s)
    tab.click("Preview that as the default")
    expect rows(tab, ".outcome-reached") == ["Zoo | 15 → 30 | Piotr"]
    tab.click("Settings")
    expect rows(tab)
      == ["BLIK pay.blik | Off | 0 of 4", "Timeout timeout | 15 | 3 of 4 Most clients"]
  })
}

test "an empty text that most clients use can be previewed as the default" {
  at_agency(team => {
    add_setting(team.darek, "banner", "Banner", :text, "Sale")
    for client in [team.apteka, team.bistro, team.kino] { except(team.admin, client, "banner", "") }
    tab = team.darek.open_tab("/")
    tab.click("Preview that as the default")
    expect rows(tab, ".outcome-reached") == ["Zoo | Sale → empty | Piotr"]
  })
}

test "whatever value is suggested, its link saves just that value" (drawn: Value) {
  set_time_limit(2m)
  (kind, default): (Kind, Str) = match drawn {
    :switch(is_on) => (:switch, if is_on { "Off" } else { "On" })
    :number(number) => (
      :number(Range { least: min(number, 0), most: max(number, 1) }),
      if number == 0 { "1" } else { "0" },
    )
    :color(rgb) => (:color, if rgb == 0 { "#ffffff" } else { "#000000" })
    :text(_) => (:text, "The first default")
  }

  // The register trims a text, and refuses one that's too long.
  suggested = kind.parse(drawn.written()) else return
  at_agency(team => {
    add_setting(team.darek, "trial", "Trial", kind, default)
    for client in [team.apteka, team.bistro, team.kino] {
      except(team.admin, client, "trial", suggested.written())
    }

    tab = team.darek.open_tab("/")
    tab.click("Preview that as the default")
    tab.click("Save, and change 1 client")
    expect team.darek.send(Server.settings.one("trial")).default == suggested
  })
}

test "a manager is reminded of their own clients' reviews, and an admin of everyone's" {
  at_agency(team => {
    for (client, day) in [(team.apteka, "03"), (team.bistro, "02"), (team.zoo, "01")] {
      terms = Terms { typed: "On", reason: "A trial", review_on: time.Date.parse("2027-03-{day}") }
      _ = team.admin.send(Server.exceptions.save(client, "pay.blik", Edit<Terms?>.of(none, terms)))
    }

    wait(24h)
    tab = team.ola.open_tab("/")
    expect tab.texts(css(".own a")) == ["Apteka", "Bistro"]
    expect tab.texts(css(".due li")) == ["Bistro: BLIK is On A trial Mar 2, 2027"]
    expect team.admin.open_tab("/").texts(css(".due a")) == ["Zoo", "Bistro"]
  })
}

test "of many reviews that are due, the oldest are listed and the rest are counted" {
  at_agency(team => {
    // Sklep 51's is the oldest, and Sklep 52's isn't due yet.
    for number in 1..=52 {
      day = if number == 51 { "01" } else if number == 52 { "03" } else { "02" }
      client = team.ola.send(Server.clients.add("Sklep {number}", none))
      terms = Terms { typed: "On", reason: "A trial", review_on: time.Date.parse("2027-03-{day}") }
      _ = team.ola.send(Server.exceptions.save(client, "pay.blik", Edit<Terms?>.of(none, terms)))
    }

    wait(24h)
    tab = team.ola.open_tab("/")
    expect tab.texts(css(".due a"))
      == ["Sklep 51"] + List.filled_by(49, at => Text("Sklep {at + 1}"))
    expect tab.is_visible("These are the oldest 50 of 51.")
  })
}

test "an admin is shown the clients of a manager who has left" {
  at_agency(team => {
    team.admin.send(Server.people.set_disabled(team.piotr.send(Server.account.me()).id, true))
    expect team.admin.open_tab("/").texts(css(".unmanaged a")) == ["Kino", "Zoo"]
  })
}

test "an empty register offers its admin the sample" {
  play(() => {
    tab = signed_in("admin").open_tab("/")
    tab.click("Load a sample agency")
    expect tab.texts(css(".stats dd")) == ["12", "10", "14"]
    expect tab.texts(css(".overridden h3")) == ["BLIK payments"]
  })
}

test "Find goes to a client by its name, and to a setting by its key" {
  at_agency(team => {
    tab = team.ola.open_tab("/")
    tab.click("Find")
    tab.type(css("dialog input"), "kin")
    tab.press("enter")
    expect tab.address() == "/clients/{team.kino}"
    tab.press("ctrl+k")
    tab.type(css("dialog input"), "pay.")
    tab.press("enter")
    expect tab.address() == "/settings/pay.blik"
  })
}

test "a manager who is enabled again has her clients back" {
  with_many_packages(team => {
    team.admin.send(Server.people.set_disabled(team.ola.send(Server.account.me()).id, true))
    tab = team.admin.open_tab("/")
    expect tab.texts(css(".unmanaged a")) == ["Apteka", "Bistro", "Kino", "Lis", "Sowa", "Zoo"]

    for label in ["People", "Manage ola@example.com", "Enable", "Overview"] { tab.click(label) }
    expect tab.is_visible("Latest changes") and tab.count(css(".unmanaged")) == 0
    except(signed_in("Ola"), team.kino, "timeout", "5")
    expect final_value(team.admin, team.kino, "timeout").exception?.author == "Ola"
  })
}
