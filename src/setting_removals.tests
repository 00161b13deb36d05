import test_tabs { css }
import server/scenarios { becomes_true, wait }
import ./actions {
  add_package, add_setting, change, edit_setting, except, hand_over, move, removal_of,
  rename_client, rename_package, set_default_timeouts,
}
import ./agency { Agency, before_removing_timeout, pro_timeout }
import ./build_file
import ./clients
import ./cluttered { with_many_packages }
import ./reads { history_of, rows, timeouts }

with scenarios

test "a removal lists what would be lost, and shows in each client's history" with test_tabs {
  before_removing_timeout(team => {
    tab = team.darek.open_tab("/settings/timeout")
    tab.click("Remove")
    expect tab.is_visible("2 clients and 1 package would lose a value.")
    expect rows(tab, ".client-losses") == ["Kino | 15 | The default", "Zoo | 30 | The Pro package"]
    expect rows(tab, ".package-losses") == ["Pro | 30"]
    expect timeouts(team.darek) == ["15", "30"]

    tab.click("Remove setting")
    wait(2s)
    expect tab.texts(css("td a")) == ["BLIK"]
    expect not tab.has_text(css("body"), "isn't in the register")
    for client in [team.kino, team.zoo] {
      expect not team.piotr.send(Server.build_file.of_client(client)).contains("timeout")
      expect history_of(team.piotr, :client(client))[0] == "Darek removed the setting Timeout"
    }

    tab.visit("/clients/{team.kino}?part=changes")
    expect tab.texts(css(".history li > div"))[0]
      == "Darek removed the setting Timeout It reached Kino, Zoo."
  })
}

test "a removal that a move overtakes is refused, and shows the current list" with test_tabs {
  is_on_its_way = each(false, true)
  before_removing_timeout(team => {
    tab = team.darek.open_tab("/settings/timeout")
    tab.click("Remove")
    if is_on_its_way {
      tab.set_network(:late_request(3s))
      tab.click("Remove setting")
    }

    move(team.piotr, team.kino, team.pro)
    wait(15s)
    tab.set_network(:ok)
    if not is_on_its_way { tab.click("Remove setting") }
    expect tab.has_text(
      css("dialog"),
      if is_on_its_way { "That didn't go through" } else { "That wasn't saved" },
    )
    expect timeouts(team.darek) == ["30", "30"]
    expect rows(tab, ".client-losses")
      == ["Kino | 30 | The Pro package", "Zoo | 30 | The Pro package"]

    tab.click("Remove setting")
    expect tab.texts(css("td a")) == ["BLIK"]
  })
}

test "the list shows an exception, which stops the removal" with test_tabs {
  before_removing_timeout(team => {
    tab = team.darek.open_tab("/settings/timeout")
    tab.click("Remove")
    except(team.piotr, team.kino, "timeout", "15")
    expect becomes_true(5s, () => tab.is_disabled("Remove setting"))
    expect rows(tab, ".client-losses")[0] == "Kino | 15 | Its own exception"
    expect tab.is_visible(
      "It can't be removed while a client has an exception to it, as Kino does."
    )
  })
}

test "the list can be sorted by where each value comes from" with test_tabs {
  with_many_packages(team => {
    tab = team.darek.open_tab("/settings/timeout")
    tab.click("Remove")
    tab.click(css("th button", text: "From"))
    expect tab.texts(css(".client-losses td:first-child"))
      == ["Kino", "Bistro", "Zoo", "Lis", "Sowa", "Apteka"]
  })
}

table Meanwhile         | spoils: Bool {
  new_client            | true
  renamed_client        | true
  renamed_package       | true
  exception             | true
  new_description       | true
  default_changed_back  | true
  package_changed_back  | true
  exception_elsewhere   | false
  default_elsewhere     | false
  other_setting_removed | false
  other_setting_added   | false
  move_with_no_effect   | false
  hand_over             | false
}

fn Meanwhile.happen(self, team: Agency) {
  admin = team.admin
  match self {
    :new_client => _ = team.ola.send(Server.clients.add("Apteka", none))
    :renamed_client => rename_client(admin, team.kino, "Teatr")
    :renamed_package => rename_package(admin, team.pro, "Max")
    :exception => except(team.piotr, team.kino, "timeout", "15")
    :new_description => edit_setting(admin, "timeout", it => { it.description = "In seconds" })
    :default_changed_back => set_default_timeouts(admin, [20, 15])
    :package_changed_back => for it in [20, 30] { change(admin, "timeout", pro_timeout(team, it)) }
    :exception_elsewhere => except(team.piotr, team.kino, "pay.blik", "On")
    :default_elsewhere => change(admin, "pay.blik", :default(:switch(true)))
    :other_setting_removed => admin.send(removal_of(admin, "pay.blik"))
    :other_setting_added => add_setting(admin, "retries", "Retries", :text, "3")
    :move_with_no_effect => move(team.piotr, team.kino, add_package(admin, "Mini"))
    :hand_over => hand_over(admin, team.kino, none)
  }
}

test "a removal's preview is spoiled just by a change to its list or its setting" {
  meanwhile = Meanwhile.all[each(0..Meanwhile.all.size)]
  before_removing_timeout(team => {
    removal = removal_of(team.darek, "timeout")
    meanwhile.happen(team)
    if not meanwhile.spoils { return team.darek.send(removal) }

    history = history_of(team.piotr, :client(team.zoo))
    expect team.darek.send(removal) fails e and e.code == "changed_elsewhere"
    expect timeouts(team.darek).last() == "30"
      and history_of(team.piotr, :client(team.zoo)) == history
  })
}

test "a removal that leaves a client or a package out of its list is refused" {
  before_removing_timeout(team => {
    shown = team.darek.send(Server.setting_removals.preview("timeout"))
    for forged in [Removal { ..shown, clients: [] }, Removal { ..shown, packages: [] }] {
      expect team.darek.send(Server.setting_removals.save(Seen.of(forged))) fails e
        and e.code == "changed_elsewhere"
    }
  })
}
