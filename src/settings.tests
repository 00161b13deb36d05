import test_tabs { css }
import server/scenarios
import ./account { signed_in }
import ./main { play }

test "a new register has no settings" with scenarios, test_tabs {
  play(() => {
    tab = signed_in("admin").open_tab("/")
    expect tab.has_text(css("main"), "There are no settings yet.")
  })
}
