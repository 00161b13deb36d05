// Darek moves about in one tab while his colleagues work. Wherever he ends up, a press has to be
// refused just when the preview has been spoiled since he read it there.
import calls { Edit }
import test_tabs { BrowserTab, css }
import server/scenarios { wait }
import ./actions { change, edit_package, removal_of }
import ./clients
import ./reads { entries_of, history_of }
import ./summer { Summer, in_summer }

with scenarios, test_tabs

type Subject = release | default | package_value

// Describing a package is harmless. The others spoil the preview for good.
type Work = edit_it | add_client | describe_package

type Step =
  | open_by_link
  | follow_link
  | type_address
  | back
  | forward
  | reload
  | colleague(Work)
  | save_note(Work?)
  | press_if_spoiled

// `spoilers` counts the colleagues' changes that spoil the preview. `visits` is the tab's history,
// in which a preview has the count at which it was read, and any other screen has none.
data Day {
  summer: Summer,
  subject: Subject,
  tab: BrowserTab,
  visits: List<Int?> = [none],
  at: Int = 0,
  spoilers: Int = 0,
  number: Int = 0,
}

test "a press is refused just when the preview has been spoiled since it was read" (
  subject: Subject,
  steps: [Step; 12],
) {
  set_time_limit(2m)
  in_summer(summer => {
    var day = Day { summer, subject, tab: summer.team.darek.open_tab("/") }
    day.open_by_link()
    for step in steps {
      day.take_step(step)
      wait(2s)
    }

    if day.visits[day.at] is none { day.go(-1) }
    if day.visits[day.at] is none { day.open_by_link() }
    if day.is_spoiled() { expect not day.press() }
    expect day.press()
  })
}

fn Day.take_step(edit self, step: Step) {
  match step {
    :open_by_link => @open_by_link()
    :follow_link => @follow(if @tab.address() == "/clients" { "Packages" } else { "Clients" })
    :type_address => {
      @number += 1
      @tab.visit("/history?n={@number}")
      @arrive(none)
    }
    :back => @go(-1)
    :forward => @go(1)
    :reload => {
      @tab.reload()
      if @visits[@at] is not none { @read_afresh() }
    }
    :colleague(work) => @let_colleague(work)
    :save_note(meanwhile) => if @subject is :release and @visits[@at] is not none {
      @save_note(meanwhile)
    }
    :press_if_spoiled => if @is_spoiled() { expect not @press() }
  }
}

fn Day.is_spoiled(self) -> Bool { @visits[@at] is some(read) and read != @spoilers }

fn Day.arrive(edit self, read: Int?) {
  @at += 1
  @visits.truncate(@at)
  @visits.push(read)
}

fn Day.follow(edit self, link: Str) {
  @tab.click(link)
  @arrive(none)
}

fn Day.open_by_link(edit self) {
  links: [Str] = match @subject {
    :release => ["Releases", "Summer"]
    :default => ["Settings", "Timeout", "Change the default"]
    :package_value => ["Settings", "Timeout", "Change the value in Start"]
  }

  is_on_first = @tab.address() == "/{links[0].lower_ascii()}"
  for link in links[if is_on_first { 1 } else { 0 }..] { @follow(link) }
  @read_afresh()
}

fn Day.read_afresh(edit self) {
  if @subject is not :release { @tab.type("New value", "60") }
  @visits[@at] = @spoilers
}

// Goes Back or Forward until there's a preview, or there's nowhere left to go.
fn Day.go(edit self, direction: Int) {
  while 0 <= @at + direction < @visits.size {
    if direction < 0 { @tab.back() } else { @tab.forward() }
    @at += direction
    if @visits[@at] is not none { return }
  }
}

fn Day.let_colleague(edit self, work: Work) {
  team = @summer.team
  @number += 1
  if work is not :describe_package { @spoilers += 1 }
  match work {
    :edit_it if @subject is :release => @summer.plan(60 + @number)
    :edit_it => change(team.admin, "timeout", :default(:number(60 + @number)))
    :add_client => {
      package_id = if @subject is :package_value { some(team.start) } else { none }
      _ = team.ola.send(Server.clients.add("Sklep {@number}", package_id))
    }
    :describe_package =>
      edit_package(team.admin, team.trial, it => { it.description = "{@number}" })
  }
}

fn Day.save_note(edit self, meanwhile: Work?) {
  @number += 1
  @tab.click("Edit")
  @tab.type("Note", "Note {@number}")
  @tab.set_network(:late_reply(1500ms))
  @tab.click("Save")
  if meanwhile is some(work) { @let_colleague(work) }
}

// Presses the button under the preview, and returns whether that saved it.
fn Day.press(edit self) -> Bool {
  wait(3s)
  earlier = @newest_entry()
  @tab.click(css(".save-bar button"))
  @visits[@at] = @spoilers
  @newest_entry() != earlier
}

fn Day.newest_entry(self) -> Int { entries_of(@summer.team.ola, :everything)[0].number }

// A dialog's list has no Back to outlast, but it can be spoiled while a press is failing.
test "a list in a dialog that's spoiled during a failed save stops the next press" {
  (address, opener, button) = each(
    ("/settings/timeout", "Clear leftovers", "Clear the list"),
    ("/settings/blik", "Remove", "Remove setting"),
    ("/clients", "Change package", "Move"),
    ("/settings", "New setting", "Add it again"),
  )

  in_summer(summer => {
    team = summer.team
    if button == "Add it again" { team.darek.send(removal_of(team.darek, "blik")) }
    tab = team.admin.open_tab(address)
    if button == "Move" { tab.click("Kino") }
    tab.click(opener)
    if button == "Move" { tab.type("To package", "Start") }
    if button == "Add it again" {
      tab.type("Key", "blik")
      tab.type("Title", "BLIK")
      tab.type("First default", "On")
      tab.click("Add setting")
    }

    tab.set_network(:lost_request(1000))
    tab.click(button)
    if button == "Move" {
      team.set_timeout(team.start, 12)
    } else {
      _ = team.ola.send(Server.clients.add("Sklep", team.pro))
    }

    wait(50s)
    tab.set_network(:ok)
    wait(30s)
    recorded = history_of(team.ola, :everything)
    tab.click(button)
    expect tab.has_text(css("main"), "That wasn't saved")
      and history_of(team.ola, :everything) == recorded
    tab.click(button)
    expect history_of(team.ola, :everything) != recorded
  })
}
