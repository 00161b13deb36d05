import test_tabs { BrowserTab, css }
import server/scenarios { wait }
import ./actions { change, rename_client }
import ./cluttered { Cluttered, as_before, as_cleared, with_many_packages }
import ./reads { history_of, rows, values_of }

with scenarios, test_tabs

const first_list: List<Text> = ["Plus | 45", "Pro | 45", "Trial | 45"]

fn open_list(team: Cluttered) -> BrowserTab {
  tab = team.darek.open_tab("/settings/timeout")
  tab.click("Clear leftovers")
  tab
}

fn says_would_follow(tab: BrowserTab, clients: Str) -> Bool {
  tab.is_visible("{clients} would follow the default. No client's value would change.")
}

test "the button first lists what would go, and canceling changes nothing" {
  with_many_packages(team => {
    expect team.darek.open_tab("/").is_visible("5 of 6 override it")
    recorded = history_of(team.ola, :everything)
    tab = open_list(team)
    expect rows(tab, "dialog") == first_list and says_would_follow(tab, "3 more clients")

    tab.click("Cancel")
    wait(2s)
    expect tab.count(css("dialog[open]")) == 0 and tab.is_visible("Clear leftovers")
    expect values_of(team.ola, "timeout") == as_before
      and history_of(team.ola, :everything) == recorded
  })
}

test "confirming clears the list, which shows on the setting's screen and on the overview" {
  with_many_packages(team => {
    tab = open_list(team)
    tab.click("Clear the list")
    wait(2s)
    expect tab.is_visible("The leftovers are cleared.")
      and values_of(team.ola, "timeout") == as_cleared
    expect tab.count(css("dialog[open]")) == 0 and not tab.is_visible("Clear leftovers")
    expect tab.count(css(".layers .follows")) == 3

    tab.click("Changes")
    expect tab.texts(css(".history li > div"))[0]
      == "Darek cleared the leftovers of Timeout: “45” in Plus, Pro, Trial It reached nobody."

    tab.click("Overview")
    expect tab.is_visible("None. Every default reaches at least half of the clients.")
    tab.click("Settings")
    expect rows(tab) == ["BLIK blik | On | 2 of 6", "Timeout timeout | 45 | 2 of 6"]
  })
}

test "only developers and admins get the button, and only while there's a leftover" {
  with_many_packages(team => {
    tabs = [team.darek, team.admin, team.ola].map(person => person.open_tab("/settings/timeout"))
    for (default, has_any) in [(50, false), (10, true), (20, false), (45, true)] {
      change(team.admin, "timeout", :default(:number(default)))
      wait(5s)
      expect tabs.map(tab => tab.is_visible("Clear leftovers")) == [has_any, has_any, false]
    }
  })
}

test "a list that a new leftover overtakes is refused, and the current one can be confirmed" {
  is_on_its_way = each(false, true)
  with_many_packages(team => {
    tab = open_list(team)
    if is_on_its_way {
      tab.set_network(:late_request(3s))
      tab.click("Clear the list")
    }

    team.set_timeout(team.start, 45)
    wait(15s)
    tab.set_network(:ok)
    if not is_on_its_way { tab.click("Clear the list") }
    expect tab.has_text(
      css("dialog"),
      if is_on_its_way { "Nothing was cleared" } else { "That wasn't saved" },
    )
    expect team.listed() == (["Plus", "Pro", "Start", "Trial"], 4)
    expect rows(tab, "dialog") == ["Plus | 45", "Pro | 45", "Start | 45", "Trial | 45"]
    expect says_would_follow(tab, "4 more clients")

    tab.click("Clear the list")
    expect team.listed() == ([], 0) and values_of(team.ola, "timeout")[1] == "Bistro 45 default"
  })
}

test "a list is refused if the default was changed and changed back while it was open" {
  with_many_packages(team => {
    tab = open_list(team)
    change(team.admin, "timeout", :default(:number(50)))
    wait(15s)
    expect tab.is_visible("This setting has no leftovers now.")
      and tab.is_disabled("Clear the list")

    change(team.admin, "timeout", :default(:number(45)))
    wait(15s)
    tab.click("Clear the list")
    expect tab.has_text(css("dialog"), "That wasn't saved")
    expect rows(tab, "dialog") == first_list and values_of(team.ola, "timeout") == as_before

    tab.click("Clear the list")
    expect values_of(team.ola, "timeout") == as_cleared
  })
}

test "a list is accepted if a client was only renamed while it was open" {
  with_many_packages(team => {
    tab = open_list(team)
    rename_client(team.ola, team.kino, "Teatr")
    wait(15s)
    tab.click("Clear the list")
    expect team.listed() == ([], 0)
  })
}
