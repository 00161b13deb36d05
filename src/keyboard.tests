import test_tabs { css }
import server/scenarios
import ./actions { change, draft, except, new_default }
import ./agency { at_agency, pro_timeout }

test "no screen has a tooltip that the keyboard can't open" with scenarios, test_tabs {
  at_agency(team => {
    change(team.darek, "timeout", pro_timeout(team, 30))
    except(team.ola, team.bistro, "timeout", "5")
    release_id = draft(team.darek, "Spring", [new_default("timeout", :number(20))])
    tab = team.admin.open_tab("/")
    screens: [Text] = [
      "/",
      "/settings",
      "/settings/timeout",
      "/settings/timeout/default?to=20",
      "/packages",
      "/packages/{team.pro}",
      "/releases",
      "/releases/{release_id}",
      "/clients",
      "/clients/{team.bistro}",
      "/matrix",
      "/history",
      "/people",
    ]

    // A browser shows a `title` only to the pointer, and Stet shows a `data-tip` at the focus too.
    pointer_only = css("main [title], main [data-tip]:not(a, button, [tabindex='0'])")
    var found = List<Text>()
    for address in screens {
      tab.visit(address)
      if tab.count(pointer_only) > 0 { found.push(address) }
    }

    expect found.is_empty()
  })
}
