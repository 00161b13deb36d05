import test_tabs { css }
import server/scenarios { wait }
import ./actions { change, except }
import ./agency { at_agency, pro_timeout }

with scenarios, test_tabs

test "a new default is recorded with its note, for its setting and the clients that it reached" {
  at_agency(team => {
    change(team.darek, "timeout", pro_timeout(team, 15))
    except(team.ola, team.bistro, "timeout", "5", reason: "Shared tablets")
    tab = team.darek.open_tab("/settings/timeout/default?to=25")
    tab.type("Note for the history", "Too short")
    tab.type("New value", "20")
    tab.click("Save, and change 1 client")
    tab.click("Changes")
    expect tab.texts(css(".history li > div")) == [
      "Darek changed the default of Timeout from “15” to “20” Too short It reached Zoo.",
      "Ola set Timeout for Bistro to “5” Shared tablets",
      "Darek changed Timeout in Pro from the default to “15” It reached nobody.",
      "Darek added the setting Timeout, with the default “15”",
    ]

    tab.visit("/clients/{team.zoo}")
    tab.click("Changes")
    expect tab.texts(css(".history p"))
      == ["Darek changed the default of Timeout from “15” to “20”", "Piotr added the client Zoo"]
    tab.visit("/clients/{team.kino}")
    tab.click("Changes")
    expect tab.texts(css(".history p")) == ["Piotr added the client Kino"]
  })
}

test "an entry says when it was made, with no need to point at it" {
  at_agency(team => {
    wait(72h)
    tab = team.darek.open_tab("/clients/{team.zoo}?part=changes")
    expect tab.has_text(css(".history time"), "Mar 1, 2027, 9:00")
  })
}

test "the older page starts where the newest ends" {
  at_agency(team => {
    for minutes in 1..=31 { except(team.ola, team.bistro, "timeout", "{minutes}") }
    tab = team.piotr.open_tab("/history")
    expect tab.texts(css(".history p")).last() == "Ola set Timeout for Bistro to “2”"
    tab.click("Older")
    expect tab.texts(css(".history p"))[0] == "Ola set Timeout for Bistro to “1”"
    expect tab.count(css(".history li")) == 8 and not tab.is_visible("Older")
  })
}

test "a client's changes are recorded, but a form that's saved as it was isn't" {
  at_agency(team => {
    except(team.ola, team.bistro, "timeout", "5")
    tab = team.admin.open_tab("/clients/{team.bistro}")
    for button in ["Remove Timeout for Bistro", "Remove exception", "Change package"] {
      tab.click(button)
    }

    tab.type("To package", "Pro")
    for button in ["Move", "Rename", "Save", "Hand over", "Save", "Pro", "Edit", "Save"] {
      tab.click(button)
    }

    for button in ["Settings", "BLIK", "Edit", "Save", "History"] { tab.click(button) }
    expect tab.texts(css(".history p"))[..2] == [
      "Admin moved Bistro from no package to Pro",
      "Admin removed Bistro's exception to Timeout",
    ]
  })
}
