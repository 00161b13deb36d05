import test_tabs
import server/scenarios { wait }
import ./agency { at_agency, change, except, pro_timeout, rows }
import ./clients

with scenarios, test_tabs

test "the matrix has each client's value for each setting, with its source" {
  at_agency(team => {
    change(team.darek, "timeout", pro_timeout(team, 30))
    except(team.ola, team.apteka, "timeout", "15")
    except(team.piotr, team.zoo, "pay.blik", "On")
    tab = team.ola.open_tab("/matrix")
    expect rows(tab) == [
      "Apteka Pro | Off | 15 Exception",
      "Bistro No package | Off | 15",
      "Kino Pro | Off | 30 Package",
      "Zoo No package | On Exception | 15",
    ]

    tab.type("Setting", "time")
    tab.type("Client or package", "pro")
    wait(1s)
    expect rows(tab) == ["Apteka Pro | 15 Exception", "Kino Pro | 30 Package"]
  })
}

test "its second page starts where the first ends" {
  at_agency(team => {
    for number in 1..=23 {
      _ = team.ola.send(Server.clients.add("Sklep {number}", none))
    }

    tab = team.ola.open_tab("/matrix?page=2")
    expect rows(tab) == ["Sklep 23 No package | Off | 15", "Zoo No package | Off | 15"]

    // A search that leaves few rows mustn't take away the way to their next page.
    tab.visit("/matrix?search=sklep&page_size=10")
    expect tab.is_visible("1–10 of 23")
  })
}
