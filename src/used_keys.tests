// Removing a setting, and adding its key again. These start from the register in `at_register`.
import test_tabs { css }
import server/scenarios
import ./agency { at_register, history_of }

with scenarios

test "a setting that's removed and added again shows in each client's history" with test_tabs {
  at_register(team => {
    tab = team.darek.open_tab("/settings/timeout")
    for button in ["Remove", "Remove setting", "New setting"] { tab.click(button) }
    tab.type("Key", "timeout")
    tab.type("Title", "Timeout")
    tab.type("Kind", "Whole number")
    tab.type("First default", "5")
    tab.click("Add setting")
    for client in [team.kino, team.zoo] {
      expect history_of(team, client).has("Darek removed the setting Timeout")
    }

    expect tab.has_text(css("dialog"), "The key timeout has been used before.")
  })
}
