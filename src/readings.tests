// What has been read of a preview outlasts Back, Forward and the reader's own saves.
import calls { Edit }
import test_tabs { BrowserTab, css }
import server/scenarios { wait }
import ./actions { change, in_package, move, removal_of, rename_client, reuse_of }
import ./cluttered { with_many_packages }
import ./reads { entries_of, rows, timeouts }
import ./releases
import ./summer { Summer, in_summer }

with scenarios, test_tabs

// Their timeouts. A new default reaches Kino, and Zoo only once it has left its package.
fn kino_and_zoo(summer: Summer) -> List<Text> {
  timeouts(summer.team.ola, only: [summer.team.kino, summer.team.zoo])
}

test "after Back, a release that an admin has edited is applied only at the second press" {
  in_summer(summer => {
    tab = summer.open()
    expect rows(tab, ".outcome-reached") == ["Kino | 45 → 60 | Ola"]
    tab.click("Kino")
    summer.plan(99)
    tab.back()
    expect not summer.press_apply(tab) and kino_and_zoo(summer) == ["45", "45"]
    expect rows(tab, ".outcome-reached") == ["Kino | 45 → 99 | Ola"]
    expect summer.press_apply(tab) and kino_and_zoo(summer) == ["99", "45"]
  })
}

test "a move stops the next press of Apply, whether he has stayed or come Back" {
  has_left = each(true, false)
  in_summer(summer => {
    tab = summer.open()
    if has_left { tab.click("Kino") }
    move(summer.team.ola, summer.team.zoo, none)
    if has_left { tab.back() }
    expect not summer.press_apply(tab) and kino_and_zoo(summer) == ["45", "45"]
    expect summer.press_apply(tab) and kino_and_zoo(summer) == ["60", "60"]
  })
}

test "after Back, a press that never reaches the server doesn't count as the one that's refused" {
  in_summer(summer => {
    tab = summer.open()
    tab.click("Kino")
    summer.plan(99)
    tab.back()
    wait(3s)
    tab.set_network(:offline)
    tab.click("Apply, and change 1 client")
    wait(40s)
    tab.set_network(:ok)
    wait(40s)
    expect not summer.press_apply(tab) and summer.press_apply(tab)
  })
}

test "after Back, a client's new name doesn't stop Apply" {
  in_summer(summer => {
    tab = summer.open()
    tab.click("Kino")
    rename_client(summer.team.ola, summer.team.kino, "Teatr")
    tab.back()
    expect summer.press_apply(tab) and kino_and_zoo(summer) == ["60", "45"]
  })
}

test "an admin's edit that lands while he saves the note stops Apply" {
  in_summer(summer => {
    tab = summer.open()
    tab.click("Edit")
    tab.type("Note", "Longer forms.")
    tab.set_network(each(:late_request(1500ms), :late_reply(1500ms)))
    tab.click("Save")
    summer.plan(99)
    expect not summer.press_apply(tab) and kino_and_zoo(summer) == ["45", "45"]
    expect tab.texts(css("hgroup p")) == ["Longer forms."]
    expect summer.press_apply(tab) and kino_and_zoo(summer) == ["99", "45"]
  })
}

type Way = link | reload_elsewhere | another_address | forward

// Leaves the screen, which was opened by a link, and comes back after `meanwhile`.
fn step_out(tab: BrowserTab, way: Way, meanwhile: fn()) {
  match way {
    :link | :reload_elsewhere => tab.click("Clients")
    :another_address => tab.visit("/clients")
    :forward => tab.back()
  }

  if way is :reload_elsewhere { tab.reload() }
  meanwhile()
  if way is :forward { tab.forward() } else { tab.back() }
  wait(3s)
}

test "however he returns to a release, it's as if he had stayed" (way: Way, is_spoiled: Bool) {
  in_summer(summer => {
    tab = summer.team.darek.open_tab("/releases")
    tab.click("Summer")
    step_out(tab, way, () => if is_spoiled { summer.plan(99) })
    expect summer.press_apply(tab) != is_spoiled
  })
}

test "a link or a reload starts afresh, but an earlier visit keeps what was read there" {
  (is_reloaded, goes_back) = each((true, false), (false, false), (false, true))
  in_summer(summer => {
    tab = summer.open()
    summer.plan(99)
    if is_reloaded {
      tab.reload()
    } else {
      for link in ["Releases", "Summer"] { tab.click(link) }
    }

    if goes_back {
      for _ in 0..2 { tab.back() }
    }

    expect summer.press_apply(tab) != goes_back
  })
}

test "a double click on a spoiled preview is one press" {
  in_summer(summer => {
    tab = summer.open()
    summer.plan(99)
    wait(3s)
    tab.double_click("Apply, and change 1 client")
    expect tab.has_text(css(".apply-bar"), "That wasn't saved") and kino_and_zoo(summer)[0] == "45"
  })
}

type OwnSave = note | same_note | new_change | replaced_change | same_change | drop | keep_value

fn make_own_save(tab: BrowserTab, save: OwnSave) {
  button: Str = match save {
    :note | :same_note => {
      tab.click("Edit")
      if save is :note { tab.type("Note", "Longer forms.") } else { tab.type("Name", "Summer ") }
      "Save"
    }
    :new_change | :replaced_change | :same_change => {
      tab.type("Change a setting", "time")
      tab.press("enter")
      if save is :new_change { tab.type("What changes", "The Plus package") }
      tab.type("New value", if save is :same_change { "60" } else { "70" })
      "Add change"
    }
    :drop => "Drop Timeout: The Start package"
    :keep_value => {
      for label in ["Select Kino", "Keep today's value"] { tab.click(label) }
      tab.type("Reason", "Contract")
      "Save exceptions"
    }
  }

  // What a colleague does next then comes with the answer.
  tab.set_network(:late_request(1500ms))
  tab.click(button)
}

type Colleague = idle | edits_before | edits_during | moves_during | renames_during

test "one's own save stops no press, and hides no colleague's" {
  save =
    each(OwnSave.note, :same_note, :new_change, :replaced_change, :same_change, :drop, :keep_value)
  colleague = each(Colleague.idle, :edits_before, :edits_during, :moves_during, :renames_during)
  set_time_limit(2m)
  in_summer(summer => {
    (team, darek) = (summer.team, summer.team.darek)
    darek.send(Server.releases.add_change(summer.id, in_package("timeout", team.start, none)))
    tab = team.admin.open_tab("/releases/{summer.id}")
    true_already = Server.releases.add_change(summer.id, in_package("blik", team.plus, none))
    if colleague is :edits_before { darek.send(true_already) }
    wait(3s)
    make_own_save(tab, save)
    match colleague {
      :edits_during => darek.send(true_already)
      :moves_during => move(team.ola, team.zoo, none)
      :renames_during => rename_client(team.ola, team.zoo, "Las")
      :idle | :edits_before => {}
    }

    // Once the lists have changed, the page can't tell a rename in the same moment from a move.
    is_harmless = colleague is :renames_during and save is :note | :same_note | :same_change
    expect summer.press_apply(tab) == (colleague is :idle or is_harmless)
  })
}

fn preview_sixty(tab: BrowserTab) {
  tab.click("Change the default")
  tab.type("New value", "60")
  expect rows(tab, ".outcome-reached") == ["Kino | 45 → 60 | Ola"]
}

test "after Back, a default's spoiled preview is out of date until it's refreshed" {
  in_summer(summer => {
    tab = summer.team.darek.open_tab("/settings/timeout")
    preview_sixty(tab)
    tab.click("Kino")
    move(summer.team.ola, summer.team.zoo, none)
    tab.back()
    wait(3s)
    expect tab.is_visible("This preview is out of date. Something has changed for Zoo.")
    expect tab.texts(css(".save-bar button")) == ["Refresh preview"]
    expect rows(tab, ".outcome-reached") == ["Kino | 45 → 60 | Ola"]

    tab.click("Refresh preview")
    expect rows(tab, ".outcome-reached") == ["Kino | 45 → 60 | Ola", "Zoo | 45 → 60 | Ola"]
    tab.click("Save, and change 2 clients")
    expect kino_and_zoo(summer) == ["60", "60"]
  })
}

test "after Back, it's still the value he typed, even if a colleague has saved another" {
  with_many_packages(team => {
    tab = team.darek.open_tab("/settings/timeout")
    preview_sixty(tab)
    tab.click("Kino")
    change(team.admin, "timeout", :default(:number(50)))
    tab.back()
    wait(3s)
    expect tab.value("New value") == "60"
    expect tab.has_text(css(".save-bar"), "Someone has edited this setting")
  })
}

test "however he returns to a default's preview, it's as if he had stayed" (
  way: Way,
  is_spoiled: Bool,
) {
  with_many_packages(team => {
    tab = team.darek.open_tab("/settings/timeout")
    preview_sixty(tab)
    tab.type("Note for the history", "Longer forms.")
    step_out(tab, way, () => if is_spoiled { move(team.ola, team.zoo, none) })
    expect tab.has_text(css(".save-bar"), "This preview is out of date.") == is_spoiled
    expect not tab.has_text(css("body"), "You had typed")
    if is_spoiled { tab.click("Refresh preview") }
    tab.click(if is_spoiled { "Save, and change 2 clients" } else { "Save, and change 1 client" })
    saved = entries_of(team.ola, :everything)[0].event
    expect saved.summary.ends_with("to “60”") and saved.note == "Longer forms."
  })
}

test "after Back, the preview of a suggested value or of following the default is out of date too" {
  is_suggested = each(true, false)
  with_many_packages(team => {
    tab = team.darek.open_tab(
      if is_suggested {
        "/settings/timeout/default?to=60"
      } else {
        "/settings/timeout/packages/{team.start}"
      }
    )
    if not is_suggested { tab.click("Follow the default") }
    step_out(tab, :link, () => move(team.ola, team.zoo, team.start))
    expect tab.is_visible("This preview is out of date. Something has changed for Zoo.")
  })
}

test "Back doesn't call a preview out of date once he has saved it" {
  with_many_packages(team => {
    tab = team.darek.open_tab("/settings/timeout")
    preview_sixty(tab)
    tab.click("Save, and change 1 client")
    tab.back()
    wait(3s)
    expect tab.has_text(css(".save-bar"), "That's what it is already.")
  })
}

test "a tab that can store nothing takes a preview that it returns to for a spoiled one" {
  in_summer(summer => {
    tab = summer.team.darek.open_tab("/settings/timeout")
    tab.set_storage_full(true)
    preview_sixty(tab)
    step_out(tab, :link, () => {})
    expect tab.texts(css(".save-bar button")) == ["Refresh preview"]

    for link in ["Releases", "Summer"] { tab.click(link) }
    step_out(tab, :link, () => {})
    expect not summer.press_apply(tab) and summer.press_apply(tab)
  })
}

test "a used key's list is spoiled if the key is added and removed again while it's open" {
  with_many_packages(team => {
    team.darek.send(removal_of(team.darek, "blik"))
    tab = team.darek.open_tab("/settings")
    tab.click("New setting")
    for (field, text) in [("Key", "blik"), ("Title", "BLIK"), ("First default", "On")] {
      tab.type(field, text)
    }

    tab.click("Add setting")
    team.admin.send(reuse_of(team.admin, "blik", "BLIK", :switch, "Off"))
    wait(5s)
    team.admin.send(removal_of(team.admin, "blik"))
    wait(5s)
    tab.click("Add it again")
    expect tab.has_text(css(".decision"), "That wasn't saved")
  })
}
