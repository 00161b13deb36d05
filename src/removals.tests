// Removing something can't be undone, so it mustn't take along what the person hasn't seen.
import test_tabs { css }
import server/scenarios { wait }
import ./agency { at_agency, change, pro_timeout, timeouts }

with scenarios

test "removing a setting doesn't lose a package's value that came meanwhile" with test_tabs {
  at_agency(team => {
    tab = team.darek.open_tab("/settings/timeout")
    tab.click("Remove")
    change(team.admin, "timeout", pro_timeout(team, 30))
    wait(2s)
    tab.click("Remove setting")
    expect tab.address() == "/settings/timeout" and timeouts(team) == ["30", "15", "30", "15"]

    tab.click("Remove")
    tab.click("Remove setting")
    expect tab.texts(css("td a")) == ["BLIK"]
  })
}
