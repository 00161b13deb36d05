import test_tabs { css }
import server/scenarios
import ../share/values { Value }
import ./agency { removal_of, rows }
import ./releases
import ./spring { add_package, draft, in_package, in_spring }

with scenarios, test_tabs

test "a developer drafts a release, edits it and discards it" {
  in_spring(spring => {
    tab = spring.darek.open_tab("/releases")
    tab.click("New release")
    tab.type("Name", " SPRING ")
    tab.click("Add release")
    expect tab.is_visible("There's already a release called Spring.")
    tab.type("Name", "Summer")
    tab.click("Add release")
    expect tab.is_visible("It has no changes yet.")

    for (part, typed) in [("The default", "50"), ("The Pro package", ""), ("The default", "60")] {
      tab.type("Change a setting", "time")
      tab.press("enter")
      tab.type("What changes", part)
      if typed.is_empty() { tab.click("Follow the default") } else { tab.type("New value", typed) }
      tab.click("Add change")
    }

    expect rows(tab, ".changes") == [
      "Timeout timeout | The default | 15 → 60",
      "Timeout timeout | The Pro package | 30 → follows the default",
    ]
    tab.click("Drop Timeout: The default")
    expect tab.count(css(".changes tbody tr")) == 1

    tab.click("Edit")
    tab.type("Note", "Longer forms.")
    tab.type("Planned for", "2027-06-21")
    tab.click("Save")
    expect tab.texts(css("hgroup p")) == ["Planned for Jun 21, 2027. Longer forms."]

    tab.click("Discard")
    tab.click("Discard release")
    expect tab.texts(css(".open-releases li div > a")) == ["Spring"]
  })
}

test "an account manager reads each change with its mark, and is offered no way to edit" {
  in_spring(spring => {
    (darek, trial) = (spring.darek, add_package(spring.darek, "Trial"))
    for change in [
      in_package("timeout", trial, Value.number(5)),
      in_package("timeout", spring.start, none),
    ] {
      darek.send(Server.releases.add_change(spring.id, change))
    }

    spring.narrow_timeout(30)
    darek.send(removal_of(darek, "blik"))
    spring.remove_package(trial)
    tab = spring.ola.open_tab("/releases")
    expect not tab.is_visible("New release")
    tab.click("Spring")
    expect rows(tab, ".changes") == [
      "Timeout timeout | The default | 15 → 45 | Its value isn't allowed",
      "Timeout timeout | The Pro package | 30 → follows the default",
      "blik | The default | On | Its setting is gone",
      "blik | The Start package | Off | Its setting is gone",
      "Timeout timeout | A package | 5 | Its package is gone",
      "Timeout timeout | The Start package | follows the default | Already true, so it's skipped",
    ]
    expect tab.count(css("main > header button, .changes input, .changes td button")) == 0
  })
}

test "each setting's list says who would change, who has opted out and who a package holds" {
  in_spring(spring => {
    tab = spring.darek.open_tab("/releases/{spring.id}")
    expect tab.is_visible("It would reach 4 clients") and not tab.is_visible("Only my clients")
    expect tab.texts(css("[role=tab]")) == ["BLIK 2", "Timeout 3"]
    expect rows(tab, ".outcome-reached") == ["Apteka | Off → On | Piotr", "Kino | Off → On | Ola"]
    expect rows(tab, ".outcome-held_by_package")
      == ["Bistro | Off | Start | Ola", "Lis | Off | Start | Piotr", "Zoo | On | Pro | Ola"]

    tab.click("Timeout 3")
    expect tab.texts(css(".stats dd")) == ["3", "2", "0", "0"]
    expect rows(tab, ".outcome-reached")
      == ["Bistro | 15 → 45 | Start | Ola", "Kino | 15 → 45 | Ola", "Zoo | 30 → 45 | Pro | Ola"]
    expect rows(tab, ".outcome-opted_out")
      == ["Apteka | 15 | Piotr | Audit", "Lis | 10 | Start | Piotr | Audit"]
  })
}

test "the overview counts a release's clients, and a manager can show only their own" {
  in_spring(spring => {
    _ = draft(spring.darek, "Summer", [in_package("timeout", spring.pro, Value.number(5))])
    notices = css(".open-releases li")
    expect spring.darek.open_tab("/").texts(notices)
      == ["Spring It would reach 4 clients.", "Summer It would reach 1 client."]
    expect spring.ola.open_tab("/").texts(notices)[0]
      == "Spring It would reach 4 clients, 3 of yours."

    tab = spring.piotr.open_tab("/")
    expect tab.texts(notices)[1] == "Summer It would reach 1 client, none of yours."
    tab.click("Only those that reach my clients")
    expect tab.texts(notices) == ["Spring It would reach 4 clients, 1 of yours."]

    tab.click("1 of yours")
    expect tab.texts(css("[role=tab]")) == ["BLIK 1", "Timeout 0"]
    expect tab.texts(css(".preview td a")) == ["Apteka", "Lis"]
    tab.click("Only my clients")
    expect tab.count(css(".preview td a")) == 5
  })
}
