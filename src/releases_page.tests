import calls { Edit }
import test_tabs { css }
import server/scenarios { becomes_true, wait }
import ../share/values { Value }
import ./actions {
  add_package, applying_of, draft, except, in_package, move, narrow_timeout, new_default,
  removal_of, remove_client, remove_package, rename_client,
}
import ./reads { final_value, rows }
import ./releases
import ./spring { in_spring }
import ./summer { in_summer }

with scenarios, test_tabs

test "a developer drafts a release, edits it and discards it" {
  in_spring(spring => {
    tab = spring.darek.open_tab("/releases")
    tab.click("New release")
    tab.type("Name", " SPRING ")
    tab.click("Add release")
    expect tab.is_visible("There's already a release called Spring.")
    tab.type("Name", "Summer")
    tab.click("Add release")
    expect tab.is_visible("It has no changes yet.")

    for (part, typed) in [("The default", "50"), ("The Pro package", ""), ("The default", "60")] {
      tab.type("Change a setting", "time")
      tab.press("enter")
      tab.type("What changes", part)
      if typed.is_empty() { tab.click("Follow the default") } else { tab.type("New value", typed) }
      tab.click("Add change")
    }

    expect rows(tab, ".changes") == [
      "Timeout timeout | The default | 15 → 60",
      "Timeout timeout | The Pro package | 30 → follows the default",
    ]
    tab.click("Drop Timeout: The default")
    expect tab.count(css(".changes tbody tr")) == 1

    tab.click("Edit")
    tab.type("Note", "Longer forms.")
    tab.type("Planned for", "2027-06-21")
    tab.click("Save")
    expect tab.texts(css("hgroup p")) == ["Planned for Jun 21, 2027. Longer forms."]

    tab.click("Discard")
    tab.click("Discard release")
    expect tab.texts(css(".open-releases li div > a")) == ["Spring"]
  })
}

test "an account manager reads each change with its mark, and is offered no way to edit" {
  in_spring(spring => {
    (darek, trial) = (spring.darek, add_package(spring.darek, "Trial"))
    for change in [
      in_package("timeout", trial, Value.number(5)),
      in_package("timeout", spring.start, none),
    ] {
      darek.send(Server.releases.add_change(spring.id, change))
    }

    narrow_timeout(spring.darek, 30)
    darek.send(removal_of(darek, "blik"))
    remove_package(spring.darek, trial)
    tab = spring.ola.open_tab("/releases")
    expect not tab.is_visible("New release")
    tab.click("Spring")
    expect rows(tab, ".changes") == [
      "Timeout timeout | The default | 15 → 45 | Its value isn't allowed",
      "Timeout timeout | The Pro package | 30 → follows the default",
      "blik | The default | On | Its setting is gone",
      "blik | The Start package | Off | Its setting is gone",
      "Timeout timeout | A package | 5 | Its package is gone",
      "Timeout timeout | The Start package | follows the default | Already true, so it's skipped",
    ]
    expect tab.count(css("main > header button, .changes input, .changes td button")) == 0
  })
}

test "each setting's list says who would change, who has opted out and who a package holds" {
  in_spring(spring => {
    tab = spring.darek.open_tab("/releases/{spring.id}")
    expect tab.is_visible("It would reach 4 clients") and not tab.is_visible("Only my clients")
    expect tab.texts(css("[role=tab]")) == ["BLIK 2", "Timeout 3"]
    expect rows(tab, ".outcome-reached") == ["Apteka | Off → On | Piotr", "Kino | Off → On | Ola"]
    expect rows(tab, ".outcome-held_by_package")
      == ["Bistro | Off | Start | Ola", "Lis | Off | Start | Piotr", "Zoo | On | Pro | Ola"]

    tab.click("Timeout 3")
    expect tab.texts(css(".stats dd")) == ["3", "2", "0", "0"]
    expect rows(tab, ".outcome-reached")
      == ["Bistro | 15 → 45 | Start | Ola", "Kino | 15 → 45 | Ola", "Zoo | 30 → 45 | Pro | Ola"]
    expect rows(tab, ".outcome-opted_out")
      == ["Apteka | 15 | Piotr | Audit", "Lis | 10 | Start | Piotr | Audit"]
  })
}

test "the overview counts a release's clients, and a manager can show only their own" {
  in_spring(spring => {
    _ = draft(spring.darek, "Summer", [in_package("timeout", spring.pro, Value.number(5))])
    notices = css(".open-releases li")
    expect spring.darek.open_tab("/").texts(notices)
      == ["Spring It would reach 4 clients.", "Summer It would reach 1 client."]
    expect spring.ola.open_tab("/").texts(notices)[0]
      == "Spring It would reach 4 clients, 3 of yours."

    tab = spring.piotr.open_tab("/")
    expect tab.texts(notices)[1] == "Summer It would reach 1 client, none of yours."
    tab.click("Only those that reach my clients")
    expect tab.texts(notices) == ["Spring It would reach 4 clients, 1 of yours."]

    tab.click("1 of yours")
    expect tab.texts(css("[role=tab]")) == ["BLIK 1", "Timeout 0"]
    expect tab.texts(css(".preview td a")) == ["Apteka", "Lis"]
    tab.click("Only my clients")
    expect tab.count(css(".preview td a")) == 5
  })
}

test "an applied release leaves the overview, and still lists whom it reached" {
  in_spring(spring => {
    expect spring.ola.open_tab("/releases/{spring.id}").count(css(".save-bar button")) == 0
    tab = spring.darek.open_tab("/releases/{spring.id}")
    tab.set_network(each(:ok, :lost_reply(1)))
    tab.click("Apply, and change 4 clients")
    expect becomes_true(45s, () => tab.is_visible("Applied. It reached 4 clients."))
    tab.click("Overview")
    expect not tab.is_visible("Open releases")

    remove_client(spring.admin, spring.kino)
    spring.darek.send(removal_of(spring.darek, "blik"))
    tab.visit("/clients/{spring.zoo}?part=changes")
    expect tab.texts(css(".history p"))[2..4]
      == ["Timeout went from “30” to “45”.", "Ola added the client Zoo"]
    tab.click("applied the release Spring")
    expect tab.has_text(css("hgroup p"), "Applied by Darek on Mar 1, 2027")
    expect rows(tab, ".changes")[2] == "BLIK blik | The default | Off → On"
    expect rows(tab, ".reached") == [
      "Apteka | BLIK: Off → On",
      "Bistro | Timeout: 15 → 45",
      "Kino | BLIK: Off → On Timeout: 15 → 45",
      "Zoo | Timeout: 30 → 45",
    ]
    expect tab.count(css("main > header button, .changes input, .changes td button, .save-bar"))
      == 0

    tab.click("Releases")
    expect tab.is_visible("None is open.") and tab.texts(css(".past-releases td a")) == ["Spring"]
  })
}

test "a spoiled preview is refused and shows the current list, which can then be applied" {
  is_overtaken = each(false, true)
  in_spring(spring => {
    tab = spring.darek.open_tab("/releases/{spring.id}?setting=timeout")
    if is_overtaken {
      tab.set_network(:late_request(3s))
      tab.click("Apply, and change 4 clients")
    }

    except(spring.ola, spring.kino, "timeout", "15", reason: "Contract")
    wait(15s)
    tab.set_network(:ok)
    if not is_overtaken { tab.click("Apply, and change 4 clients") }
    expect tab.count(css(".save-bar [role=alert]")) == 1 and spring.values()[2] == "30 On"
    expect rows(tab, ".outcome-opted_out")[1] == "Kino | 15 | Ola | Contract"

    wait(1s)
    tab.click("Apply, and change 4 clients")
    expect spring.values()[..3] == ["15 On", "45 Off", "45 On"]
  })
}

test "a new name or reason, or looking at another list, doesn't stop Apply" {
  in_spring(spring => {
    tab = spring.darek.open_tab("/releases/{spring.id}")
    rename_client(spring.ola, spring.kino, "Film")
    except(spring.piotr, spring.lis, "timeout", "10", reason: "The law")
    wait(5s)
    tab.click("Timeout 3")
    tab.click("Apply, and change 4 clients")
    expect tab.is_visible("It reached 4 clients")
  })
}

test "a release that can't be applied says why" {
  in_spring(spring => {
    narrow_timeout(spring.darek, 30)
    tab = spring.darek.open_tab("/releases/{spring.id}")
    expect tab.is_visible("It can't be applied while it has a change that can't be made.")
    expect tab.is_disabled("Apply, and change 3 clients")
    tab.visit("/releases/{draft(spring.darek, "Summer", [])}")
    expect tab.is_visible("It can't be applied, since there's nothing for it to change.")
  })
}

test "a manager ticks their own reached clients, and keeps today's value for them" {
  in_spring(spring => {
    expect spring.darek.open_tab("/releases/{spring.id}").count(css("td input")) == 0
    expect spring.admin.open_tab("/releases/{spring.id}").count(css("td input")) == 2
    tab = spring.ola.open_tab("/releases/{spring.id}")
    expect tab.count(css("td input")) == 1 and tab.is_visible("Would change, but not yours")
    tab.click("Tick all")

    tab.click("Timeout 3")
    expect tab.is_disabled("Keep today's value")
    for label in ["Select Kino", "Select Zoo", "Keep today's value"] { tab.click(label) }
    expect tab.texts(css(".ticked li")) == ["Kino 15", "Zoo 30"]
    tab.type("Reason", "Contract")
    tab.type("Review on", "2027-02-28")
    tab.click("Save exceptions")
    expect tab.is_visible("That day has passed. Choose today or later.")

    tab.type("Review on", "2027-09-01")
    tab.click("Save exceptions")
    expect tab.is_visible("Today's value is kept for 2 clients.")
    expect tab.texts(css(".outcome-opted_out td a")) == ["Apteka", "Kino", "Lis", "Zoo"]
    expect tab.is_disabled("Keep today's value")
    review_on = final_value(spring.ola, spring.zoo, "timeout").exception?.terms.review_on
    expect review_on.map(day => "{day}") == "2027-09-01"

    for label in ["Select Bistro", "Keep today's value"] { tab.click(label) }
    expect tab.texts(css(".ticked li")) == ["Bistro 15"]
  })
}

test "ticks that have fallen behind are refused and cleared" {
  (is_moved, is_dialog_open) = (each(true, false), each(true, false))
  in_spring(spring => {
    tab = spring.ola.open_tab("/releases/{spring.id}?setting=timeout")
    for label in ["Select Kino", "Select Bistro"] { tab.click(label) }
    if is_dialog_open { tab.click("Keep today's value") }
    if is_moved {
      move(spring.admin, spring.bistro, spring.pro)
    } else {
      except(spring.admin, spring.bistro, "timeout", "5")
    }

    wait(5s)
    if not is_dialog_open { tab.click("Keep today's value") }
    tab.type("Reason", "Contract")
    tab.click("Save exceptions")
    why = if is_moved { "Bistro's value has changed" } else { "Bistro is no longer reached" }
    expect tab.is_visible("Nothing was saved, since {why}.")
    expect final_value(spring.ola, spring.kino, "timeout").exception is none

    tab.click("Cancel")
    expect tab.is_disabled("Keep today's value")
  })
}

test "a release is offered a setting that it changes already" {
  in_summer(summer => {
    tab = summer.open()
    tab.type("Change a setting", "i")
    expect tab.texts(css("[role=option]")) == ["BLIK", "Timeout"]
  })
}

test "a value that's refused doesn't stop a package from following the default instead" {
  in_summer(summer => {
    tab = summer.open()
    tab.type("Change a setting", "Timeout")
    tab.press("enter")
    tab.type("What changes", "The Start package")
    tab.type("New value", "101")
    tab.click("Add change")
    expect tab.is_visible("Enter a whole number from 0 to 100.")

    for label in ["Follow the default", "Add change"] { tab.click(label) }
    expect rows(tab, ".changes") == [
      "Timeout timeout | The default | 45 → 60",
      "Timeout timeout | The Start package | 10 → follows the default",
    ]
    expect rows(tab, ".outcome-reached")
      == ["Bistro | 10 → 60 | Start | Ola", "Kino | 45 → 60 | Ola"]
    expect summer.press_apply(tab)
  })
}

test "an admin's edit stops the first try to discard, unless he has left and come Back" {
  has_left = each(false, true)
  in_summer(summer => {
    tab = summer.open()
    if has_left { tab.click("Kino") }
    summer.plan(99)
    if has_left { tab.back() }
    wait(3s)
    for label in ["Discard", "Discard release"] { tab.click(label) }
    still_open = summer.team.ola.send(Server.releases.open()).map(it => it.name)
    expect still_open == if has_left { [] } else { ["Summer"] }
    expect tab.has_text(css("body"), "That wasn't saved") != has_left
  })
}

test "the release that was applied last is listed first, whichever was drafted first" {
  in_summer(summer => {
    darek = summer.team.darek
    autumn = draft(darek, "Autumn", [new_default("blik", :switch(false))])
    for id in [autumn, summer.id] { darek.send(applying_of(darek, id)) }
    expect darek.open_tab("/releases").texts(css(".past-releases td a")) == ["Summer", "Autumn"]
  })
}
