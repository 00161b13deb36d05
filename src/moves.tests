import test_tabs { css }
import server/scenarios
import ./actions { add_package, change, except, remove_package }
import ./agency { at_agency, pro_timeout }
import ./reads { timeouts }

with scenarios

test "a move shows what it would change, and leaves exceptions as they are" with test_tabs {
  at_agency(team => {
    change(team.darek, "timeout", pro_timeout(team, 30))
    tab = team.ola.open_tab("/clients/{team.bistro}")
    tab.click("Change package")
    tab.type("To package", "Pro")
    expect tab.texts(css("dialog li")) == ["Timeout 15 → 30"]
    tab.click("Move")
    expect timeouts(team.darek) == ["30", "30", "30", "15"]

    except(team.ola, team.bistro, "timeout", "15")
    tab.click("Change package")
    expect tab.value("To package") == team.pro
    tab.type("To package", "No package")
    expect tab.texts(css("dialog li")) == ["Timeout Its exception keeps 15"]
    tab.click("Move")
    expect tab.is_visible("On no package. Managed by Ola.")
    expect tab.texts(css("td .badge")) == ["Exception", "Default"]
  })
}

test "a move is refused if it's another's client, or the package has changed since" {
  at_agency(team => {
    moving = Server.moves.save(Seen.of(team.ola.send(Server.moves.preview(team.bistro, team.pro))))
    expect team.piotr.send(moving) fails e and e.kind is :forbidden
    expect team.darek.send(moving) fails e and e.kind is :forbidden
    change(team.darek, "timeout", pro_timeout(team, 30))
    expect team.ola.send(moving) fails e and e.code == "changed_elsewhere"
  })
}

test "a move to a package that has been removed doesn't become a move to none" {
  at_agency(team => {
    mini = add_package(team.darek, "Mini")
    seen = Seen.of(team.ola.send(Server.moves.preview(team.apteka, mini)))
    remove_package(team.darek, mini)
    expect team.ola.send(Server.moves.preview(team.apteka, mini)) fails e
      and e.message == "That package isn't in the register."
    expect team.ola.send(Server.moves.save(seen)) fails e and e.kind is :not_found
  })
}
