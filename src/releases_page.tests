import test_tabs { css }
import server/scenarios
import ../share/values { Value }
import ./agency { removal_of, rows }
import ./releases
import ./spring { add_package, in_package, in_spring }

with scenarios, test_tabs

test "a developer drafts a release, edits it and discards it" {
  in_spring(spring => {
    tab = spring.darek.open_tab("/releases")
    tab.click("New release")
    tab.type("Name", " SPRING ")
    tab.click("Add release")
    expect tab.is_visible("There's already a release called Spring.")
    tab.type("Name", "Summer")
    tab.click("Add release")
    expect tab.is_visible("It has no changes yet.")

    for (part, typed) in [("The default", "50"), ("The Pro package", ""), ("The default", "60")] {
      tab.type("Change a setting", "time")
      tab.press("enter")
      tab.type("What changes", part)
      if typed.is_empty() { tab.click("Follow the default") } else { tab.type("New value", typed) }
      tab.click("Add change")
    }

    expect rows(tab, ".changes") == [
      "Timeout timeout | The default | 15 → 60",
      "Timeout timeout | The Pro package | 30 → follows the default",
    ]
    tab.click("Drop Timeout: The default")
    expect tab.count(css(".changes tbody tr")) == 1

    tab.click("Edit")
    tab.type("Note", "Longer forms.")
    tab.type("Planned for", "2027-06-21")
    tab.click("Save")
    expect tab.texts(css("hgroup p")) == ["Planned for Jun 21, 2027. Longer forms."]

    tab.click("Discard")
    tab.click("Discard release")
    expect tab.texts(css(".open-releases li div > a")) == ["Spring"]
  })
}

test "an account manager reads each change with its mark, and is offered no way to edit" {
  in_spring(spring => {
    (darek, trial) = (spring.darek, add_package(spring.darek, "Trial"))
    for change in [
      in_package("timeout", trial, Value.number(5)),
      in_package("timeout", spring.start, none),
    ] {
      darek.send(Server.releases.add_change(spring.id, change))
    }

    spring.narrow_timeout(30)
    darek.send(removal_of(darek, "blik"))
    spring.remove_package(trial)
    tab = spring.ola.open_tab("/releases")
    expect not tab.is_visible("New release")
    tab.click("Spring")
    expect rows(tab, ".changes") == [
      "Timeout timeout | The default | 15 → 45 | Its value isn't allowed",
      "Timeout timeout | The Pro package | 30 → follows the default",
      "blik | The default | On | Its setting is gone",
      "blik | The Start package | Off | Its setting is gone",
      "Timeout timeout | A package | 5 | Its package is gone",
      "Timeout timeout | The Start package | follows the default | Already true, so it's skipped",
    ]
    expect tab.count(css("main header button, main header input, .changes td button")) == 0
  })
}
