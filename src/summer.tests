// The register of cluttered.tests with one small release, for scenes on a release's screen.
import test_tabs { BrowserTab, css }
import server/scenarios { wait }
import ./actions { draft, new_default }
import ./cluttered { Cluttered, with_many_packages }
import ./releases

// Summer makes 60 the timeout's default, which reaches only Kino.
pub data Summer { team: Cluttered, id: Text }

pub fn in_summer(scene: fn(Summer)) {
  with_many_packages(team => {
    scene(Summer { team, id: draft(team.darek, "Summer", [new_default("timeout", :number(60))]) })
  })
}

pub fn Summer.open(self) -> BrowserTab { @team.darek.open_tab("/releases/{@id}") }

// An admin replaces its default.
pub fn Summer.plan(self, minutes: Int) {
  @team.admin.send(Server.releases.add_change(@id, new_default("timeout", :number(minutes))))
}

// Presses Apply once the screen has settled, and returns whether the release was applied. If it
// wasn't, the page has to say so.
pub fn Summer.press_apply(self, tab: BrowserTab) -> Bool {
  wait(3s)
  tab.click(css(".apply-bar button"))
  is_applied = @team.ola.send(Server.releases.one(@id)).applied is not none
  expect is_applied or tab.has_text(css(".apply-bar"), "That wasn't saved")
  is_applied
}
