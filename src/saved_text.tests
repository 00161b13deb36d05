// The page warns of typed text that may not have been saved. It mustn't when it has been.
import test_tabs { BrowserTab, css }
import server/scenarios { wait }
import ./agency { removal_of }
import ./cluttered { with_leftovers }

with scenarios, test_tabs

// Whether the page warns now, or on the next screen.
fn warns(tab: BrowserTab) -> Bool {
  [false, true].any(has_moved_on => {
    if has_moved_on { tab.click("History") }
    wait(2s)
    tab.screen().contains("may not have been saved") or tab.screen().contains("You had typed")
  })
}

test "a default or a package's value that's typed and saved gets no warning" {
  (link, typed) = each(("Change the default", "60"), ("Change the value in Start", "12"))
  with_leftovers(team => {
    tab = team.darek.open_tab("/settings/timeout")
    tab.click(link)
    tab.type("New value", typed)
    tab.click("Save, and change 1 client")
    expect tab.is_visible("Saved. It reached 1 client.")
    expect not warns(tab)
  })
}

test "adding a used key again ends at its screen, with no warning" {
  with_leftovers(team => {
    team.darek.send(removal_of(team.darek, "blik"))
    tab = team.darek.open_tab("/settings")
    tab.click("New setting")
    tab.type("Key", "blik")
    tab.type("Title", "BLIK")
    tab.type("First default", "On")
    tab.click("Add setting")
    tab.click("Add it again")
    expect tab.address() == "/settings/blik"
    expect not warns(tab)
  })
}
