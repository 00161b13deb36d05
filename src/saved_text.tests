// The page warns of typed text that may not have been saved. It mustn't when it has been.
import test_tabs { BrowserTab, css }
import server/scenarios { wait }
import ./actions { add_setting, removal_of }
import ./cluttered { with_many_packages }
import ./summer { in_summer }

with scenarios, test_tabs

// Whether the page warns now, or on the next screen.
fn warns(tab: BrowserTab) -> Bool {
  wait(2s)
  [false, true].any(has_moved_on => {
    if has_moved_on { tab.click("History") }
    wait(2s)
    tab.screen().contains("may not have been saved") or tab.screen().contains("You had typed")
  })
}

fn slow_down_next_screen(tab: BrowserTab) {
  tab.set_network(:late_reply(1500ms), only: "final_values/of_setting")
}

test "a default or a package's value that's typed and saved gets no warning" {
  is_slow = each(false, true)
  (link, typed) = each(("Change the default", "60"), ("Change the value in Start", "12"))
  with_many_packages(team => {
    tab = team.darek.open_tab("/settings/timeout")
    tab.click(link)
    tab.type("New value", typed)
    if is_slow { slow_down_next_screen(tab) }
    tab.click("Save, and change 1 client")
    expect tab.is_visible("Saved. It reached 1 client.")
    expect not warns(tab)
  })
}

test "adding a used key again ends at its screen, with no warning" (is_slow: Bool) {
  with_many_packages(team => {
    team.darek.send(removal_of(team.darek, "blik"))
    tab = team.darek.open_tab("/settings")
    tab.click("New setting")
    tab.type("Key", "blik")
    tab.type("Title", "BLIK")
    tab.type("First default", "On")
    tab.click("Add setting")
    if is_slow { slow_down_next_screen(tab) }
    tab.click("Add it again")
    expect tab.address() == "/settings/blik" and not tab.is_visible("Another setting has that key.")
    expect not warns(tab)
  })
}

// Each form that saves typed text, as the steps from the overview. A step with an = types into a
// field, one with a ! presses a key, and any other clicks. The last one saves.
const forms: List<Text> = [
  "Settings > New setting > Key=delay > Title=Delay > Kind=Text > First default=Long > Add setting",
  "Settings > New setting > Key=used > Title=Used > Description=Again > Kind=Whole number > Highest=9 > First default=5 > Add setting > Add it again",
  "Settings > Timeout > Edit > Title=Delay > Description=In seconds > Save",
  "Settings > Timeout > Change the default > New value=60 > Note for the history=Why > Save, and change 1 client",
  "Settings > Banner > Change the default > New value= Sale  > Save, and change 6 clients",
  "Settings > Brand > Change the value in Pro > New value=#ABCDEF > Save, and change 2 clients",
  "Packages > Start > Vary another setting=bann > !enter > New value=Sale > Save, and change 1 client",
  "Packages > Start > Change Timeout > New value=12 > Follow the default > Note for the history=Why > Save, and change 1 client",
  "Packages > New package > Name=Max > Description=Everything > Add package",
  "Packages > Pro > Edit > Name=Max > Description=Everything > Save",
  "Clients > New client > Name=Sklep > Add client",
  "Clients > Kino > Rename > Name=Teatr > Save",
  "Clients > Kino > Override Timeout for Kino > Value=5 > Reason=Contract > Save exception",
  "Clients > Apteka > Edit Timeout for Apteka > Value=5 > Reason=Contract > Save exception",
  "Releases > New release > Name=Autumn > Note=Soon > Add release",
  "Summer > Edit > Name=Autumn > Note=Soon > Save",
  "Summer > Change a setting=bann > !enter > New value=Sale > Add change",
  "Summer > Select Kino > Keep today's value > Reason=Contract > Save exceptions",
  "People > Invite someone > Their name=Ewa > Their email=ewa@example.com > Send invitation",
]

fn take_step(tab: BrowserTab, step: Str) {
  if step.cut('=') is (field, some(text)) {
    tab.type(field, text)
  } else if step.strip_prefix("!") is some(key) {
    tab.press(key)
  } else {
    tab.click(step)
  }
}

test "no form casts doubt on text that it has saved, then or when it's returned to" {
  steps = forms[each(0..forms.size)].split_text(" > ").list()
  set_time_limit(2m)
  in_summer(summer => {
    admin = summer.team.admin
    add_setting(admin, "banner", "Banner", :text, "")
    add_setting(admin, "brand", "Brand", :color, "#112233")
    add_setting(admin, "used", "Used", :switch, "On")
    admin.send(removal_of(admin, "used"))
    tab = admin.open_tab("/")
    for step in steps[..steps.size - 1] { take_step(tab, step) }
    tab.set_network(each(:ok, :lost_reply(1)))
    take_step(tab, steps[steps.size - 1])
    wait(15s)
    expect tab.count(css("dialog[open], .form-error, .field-error, .short-form")) == 0
    expect not warns(tab)
    for _ in 0..2 { tab.back() }
    expect not warns(tab)
  })
}

test "text that really is lost still gets the warning" {
  steps: List<Text> = each(
    ["Edit", "Description=In seconds"],
    ["Change the default", "New value=Off", "Note for the history=In seconds"],
  )
  with_many_packages(team => {
    tab = team.darek.open_tab("/settings/blik")
    for step in steps { take_step(tab, step) }
    team.admin.send(removal_of(team.admin, "blik"))
    wait(5s)
    expect tab.has_text(css("#notices"), "In seconds") and warns(tab)
  })
}

test "a value that's typed while an earlier one is being saved is reported as lost" {
  with_many_packages(team => {
    tab = team.darek.open_tab("/settings/timeout/default")
    tab.type("New value", "60")
    tab.set_network(:late_reply(1500ms))
    tab.click("Save, and change 1 client")
    tab.type("New value", "77")
    expect warns(tab) and tab.has_text(css("#notices"), "77")
  })
}

test "the form is there again if he goes Back before the saved setting's screen has come" {
  with_many_packages(team => {
    tab = team.darek.open_tab("/settings/timeout/default")
    tab.type("New value", "60")
    slow_down_next_screen(tab)
    tab.click("Save, and change 1 client")
    tab.back()
    wait(3s)
    expect tab.value("New value") == "60" and not warns(tab)
  })
}
