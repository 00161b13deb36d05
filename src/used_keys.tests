import calls { ExportCall }
import tasks
import test_tabs { BrowserTab, css }
import server/scenarios { becomes_true, wait }
import ../share/values { Range }
import ./actions { add_setting, change, except, move, removal_of, rename_client, restart, reuse_of }
import ./agency { Agency, before_removing_timeout }
import ./build_file
import ./clients
import ./cluttered { with_many_packages }
import ./packages
import ./reads { history_of, rows, timeouts }

with scenarios

fn after_removal(scene: fn(Agency)) {
  before_removing_timeout(team => {
    team.darek.send(removal_of(team.darek, "timeout"))
    scene(team)
  })
}

fn enter_five(tab: BrowserTab, key: Str = "timeout") {
  tab.click("New setting")
  tab.type("Key", key)
  tab.type("Title", "Timeout")
  tab.type("Kind", "Whole number")
  tab.type("First default", "5")
  tab.click("Add setting")
}

fn timeout_of(team: Agency, minutes: Int) -> ExportCall<()> {
  reuse_of(team.darek, "timeout", "Timeout", :number(Range {}), "{minutes}")
}

fn has_timeout(team: Agency, client_id: Str) -> Bool {
  team.piotr.send(Server.build_file.of_client(client_id)).contains("timeout")
}

test "a setting that's removed and added again shows in each client's history" with test_tabs {
  before_removing_timeout(team => {
    tab = team.darek.open_tab("/settings/timeout")
    for button in ["Remove", "Remove setting"] { tab.click(button) }
    enter_five(tab)
    expect tab.is_visible(
      "The key timeout has been used before. 2 clients would get a value for it again."
    )
    expect rows(tab, ".gains") == ["Kino | 5", "Zoo | 5"]
    expect not has_timeout(team, team.kino) and not has_timeout(team, team.zoo)

    tab.click("Add it again")
    expect tab.address() == "/settings/timeout" and timeouts(team.darek) == ["5", "5"]
    wait(2s)
    expect not tab.has_text(css("body"), "Another setting has that key.")
    expect team.darek.send(Server.packages.one(team.pro)).variations.is_empty()
    for client in [team.kino, team.zoo] {
      expect history_of(team.piotr, :client(client))[..2] == [
        "Darek added the setting Timeout again, with the default “5”",
        "Darek removed the setting Timeout",
      ]
    }

    for button in ["Settings", "New setting"] { tab.click(button) }
    expect tab.value("Key") == ""
  })
}

test "a used key isn't added with no preview, from a forged one, or by an account manager" {
  after_removal(team => {
    expect add_setting(team.darek, "timeout", "Timeout", :number(Range {}), "5") fails e
      and e.code == "used_key"
    expect team.piotr.send(timeout_of(team, 5)) fails e and e.kind is :forbidden

    new = NewSetting {
      key: "timeout",
      details: settings.Details { title: "Timeout" },
      default: "On",
    }

    shown = team.darek.send(Server.used_keys.preview(new))
    for forged in [
      Reuse { ..shown, clients: [] },
      Reuse { ..shown, new: NewSetting { ..new, default: "Off" } },
    ] {
      expect team.darek.send(Server.used_keys.save(Seen.of(forged))) fails e
        and e.code == "changed_elsewhere"
    }

    expect not has_timeout(team, team.kino)
  })
}

test "a new client spoils the preview, and the fresh one lists it" with test_tabs {
  after_removal(team => {
    tab = team.darek.open_tab("/settings")
    enter_five(tab)
    _ = team.ola.send(Server.clients.add("Apteka", none))
    wait(2s)
    tab.click("Add it again")
    expect tab.has_text(css(".decision"), "That wasn't saved") and not has_timeout(team, team.kino)
    expect rows(tab, ".gains") == ["Apteka | 5", "Kino | 5", "Zoo | 5"]

    tab.click("Add it again")
    expect timeouts(team.darek) == ["5", "5", "5"]
  })
}

test "canceling the preview goes back to what was typed" with test_tabs {
  after_removal(team => {
    tab = team.darek.open_tab("/settings")
    enter_five(tab)
    tab.click(css(".decision button", text: "Cancel"))
    tab.type("First default", "6")
    tab.click("Add setting")
    expect rows(tab, ".gains") == ["Kino | 6", "Zoo | 6"]
  })
}

test "a save whose reply is lost still ends at the setting" with test_tabs {
  after_removal(team => {
    tab = team.darek.open_tab("/settings")
    enter_five(tab)
    tab.set_network(each(:lost_request(1), :lost_reply(1)))
    tab.click("Add it again")
    expect becomes_true(45s, () => tab.address() == "/settings/timeout")
  })
}

test "a key that has never been used takes one step, and is in no client's history" with test_tabs {
  before_removing_timeout(team => {
    histories = [team.kino, team.zoo].map(client => history_of(team.piotr, :client(client)))
    tab = team.darek.open_tab("/settings")
    enter_five(tab, key: "retries")
    expect tab.address() == "/settings/retries"
    expect [team.kino, team.zoo].map(client => history_of(team.piotr, :client(client))) == histories
  })
}

table Meanwhile       | spoils: Bool {
  new_client          | true
  renamed_client      | true
  added_and_removed   | true
  move                | false
  exception_elsewhere | false
  default_elsewhere   | false
  other_key_reused    | false
  restart             | false
}

fn Meanwhile.happen(self, team: Agency) {
  admin = team.admin
  match self {
    :new_client => _ = team.ola.send(Server.clients.add("Apteka", none))
    :renamed_client => rename_client(admin, team.kino, "Teatr")
    :added_and_removed => {
      admin.send(timeout_of(team, 5))
      admin.send(removal_of(admin, "timeout"))
    }
    :move => move(team.piotr, team.kino, team.pro)
    :exception_elsewhere => except(team.piotr, team.kino, "pay.blik", "On")
    :default_elsewhere => change(admin, "pay.blik", :default(:switch(true)))
    :other_key_reused => {
      admin.send(removal_of(admin, "pay.blik"))
      admin.send(reuse_of(admin, "pay.blik", "BLIK", :switch, "On"))
    }
    :restart => restart()
  }
}

test "the preview is spoiled just by a change to its list or its key" {
  meanwhile = Meanwhile.all[each(0..Meanwhile.all.size)]
  after_removal(team => {
    adding = timeout_of(team, 5)
    meanwhile.happen(team)
    if not meanwhile.spoils { return team.darek.send(adding) }

    expect team.darek.send(adding) fails e and e.code == "changed_elsewhere"
    expect not has_timeout(team, team.kino)
  })
}

test "of several who add the key again at once, just one wins" {
  after_removal(team => {
    requests = [5, 6, 7].map(minutes => timeout_of(team, minutes))
    simulate(only: [], () => {
      replies = tasks.map_index(3, i => team.darek.post_call(requests[i]))
      expect replies.count(reply => reply.status() == 200) == 1
      winner = replies.find_where(reply => reply.status() == 200) else panic("one has won")
      expect timeouts(team.darek) == ["{5 + winner}", "{5 + winner}"]
    })
  })
}

test "a key that an admin adds while its list is open isn't added a second time" with test_tabs {
  with_many_packages(team => {
    team.darek.send(removal_of(team.darek, "blik"))
    tab = team.darek.open_tab("/settings")
    tab.click("New setting")
    for (field, text) in [("Key", "blik"), ("Title", "BLIK"), ("First default", "On")] {
      tab.type(field, text)
    }

    tab.click("Add setting")
    team.admin.send(reuse_of(team.admin, "blik", "BLIK", :switch, "Off"))
    wait(5s)
    expect tab.is_visible("Another setting has that key.")

    recorded = history_of(team.ola, :everything)
    tab.click("Add it again")
    expect history_of(team.ola, :everything) == recorded
    expect team.ola.send(Server.settings.one("blik")).default == :switch(false)
  })
}
