import test_tabs { css }
import server/scenarios
import ./agency { at_agency, rows }

with scenarios

test "an account manager adds a client, which is theirs and starts on the defaults" with test_tabs {
  at_agency(team => {
    tab = team.ola.open_tab("/clients")
    tab.click("New client")
    tab.type("Name", "kino")
    tab.type("Its package", "Pro")
    tab.click("Add client")
    expect tab.is_visible("There's already a client called Kino.")
    tab.type("Name", "Łoś")
    tab.click("Add client")
    expect tab.is_visible("On the Pro package. Managed by Ola.")
    expect rows(tab)
      == ["BLIK pay.blik | Off | Default | Override", "Timeout timeout | 15 | Default | Override"]

    tab.click("Clients")
    expect rows(tab) == [
      "Apteka | Pro | Ola (you) | 0",
      "Bistro | No package | Ola (you) | 0",
      "Kino | Pro | Piotr | 0",
      "Łoś | Pro | Ola (you) | 0",
      "Zoo | No package | Piotr | 0",
    ]
  })
}

test "a developer can't add a client, and an admin's has no manager yet" with test_tabs {
  at_agency(team => {
    expect not team.darek.open_tab("/clients").is_visible("New client")
    expect team.darek.send(Server.clients.add("Hotel", none)) fails e and e.kind is :forbidden
    expect team.admin.send(Server.clients.add("Hotel", "gone")) fails e and e.kind is :not_found
    id = team.admin.send(Server.clients.add("Hotel", none))
    expect team.ola.send(Server.clients.one(id))
      is ShownClient { manager: none, may_change: false, .. }
  })
}
