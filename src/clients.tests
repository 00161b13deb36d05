import tasks
import test_tabs { css }
import server/scenarios
import ./actions { draft, except, hand_over, remove_client, rename_client }
import ./agency { at_agency }
import ./cluttered { with_many_packages }
import ./people { invited }
import ./reads { history_of, rows }
import ./releases

with scenarios

test "an account manager adds a client, which is theirs and starts on the defaults" with test_tabs {
  at_agency(team => {
    tab = team.ola.open_tab("/clients")
    tab.click("New client")
    tab.type("Name", "kino")
    tab.type("Its package", "Pro")
    tab.click("Add client")
    expect tab.is_visible("There's already a client called Kino.")
    tab.type("Name", "Łoś")
    tab.click("Add client")
    expect tab.is_visible("On the Pro package. Managed by Ola.")
    expect rows(tab)
      == ["BLIK pay.blik | Off | Default | Override", "Timeout timeout | 15 | Default | Override"]

    tab.click("Clients")
    expect rows(tab) == [
      "Apteka | Pro | Ola (you) | 0",
      "Bistro | No package | Ola (you) | 0",
      "Kino | Pro | Piotr | 0",
      "Łoś | Pro | Ola (you) | 0",
      "Zoo | No package | Piotr | 0",
    ]
  })
}

test "an extra space doesn't let a second client look like the first" {
  at_agency(team => {
    _ = team.ola.send(Server.clients.add("Bar Mleczny", none))
    expect team.piotr.send(Server.clients.add("Bar  Mleczny", none)) fails e
      and e.message == "There's already a client called Bar Mleczny."
  })
}

test "a developer can't add a client, and an admin's has no manager yet" with test_tabs {
  at_agency(team => {
    expect not team.darek.open_tab("/clients").is_visible("New client")
    expect team.darek.send(Server.clients.add("Hotel", none)) fails e and e.kind is :forbidden
    expect team.admin.send(Server.clients.add("Hotel", "gone")) fails e and e.kind is :not_found
    id = team.admin.send(Server.clients.add("Hotel", none))
    expect team.ola.send(Server.clients.one(id))
      is ShownClient { manager: none, may_change: false, .. }
  })
}

test "an admin hands a client over, and only its new manager can then change it" with test_tabs {
  at_agency(team => {
    except(team.ola, team.bistro, "timeout", "5")
    tab = team.admin.open_tab("/clients/{team.bistro}")
    tab.click("Hand over")
    expect tab.texts(css("dialog option")) == ["Nobody", "Ola", "Piotr"]
    tab.type("Account manager", "Piotr")
    tab.click("Save")
    expect tab.is_visible("On no package. Managed by Piotr.")
    expect rows(tab)[0].starts_with("Timeout timeout | 5 | Exception | Agreed Ola")

    expect except(team.ola, team.bistro, "timeout", "6") fails e and e.kind is :forbidden
    except(team.piotr, team.bistro, "timeout", "7")
  })
}

test "its manager renames a client, and an admin removes it" with test_tabs {
  at_agency(team => {
    tab = team.ola.open_tab("/clients/{team.bistro}")
    expect not tab.is_visible("Remove") and not tab.is_visible("Hand over")
    tab.click("Rename")
    tab.type("Name", "Bar Mleczny")
    tab.click("Save")
    expect tab.texts(css("h1")) == ["Bar Mleczny"]

    office = team.admin.open_tab("/clients/{team.bistro}")
    office.click("Remove")
    office.click("Remove client")
    expect office.texts(css("td a")) == ["Apteka", "Kino", "Zoo"]
  })
}

test "an account manager can't rename or take another's client, or remove their own" {
  at_agency(team => {
    bistro = team.ola.send(Server.clients.one(team.bistro))
    piotr_id = team.piotr.send(Server.account.me()).id
    to_piotr = Server.clients.hand_over(bistro.id, Edit.of(bistro.manager?.id, some(piotr_id)))
    renaming = Server.clients.rename(bistro.id, Edit.of("Bistro", "Mine"))
    expect team.piotr.send(renaming) fails e and e.kind is :forbidden
    expect team.piotr.send(to_piotr) fails e and e.kind is :forbidden
    expect team.ola.send(to_piotr) fails e and e.kind is :forbidden
    expect team.ola.send(Server.clients.remove(Seen.of(bistro))) fails e and e.kind is :forbidden
  })
}

test "someone who becomes a developer can't change their old clients, or be given one" {
  at_agency(team => {
    (ola, piotr) = (team.ola.send(Server.account.me()), team.piotr.send(Server.account.me()))
    team.admin.send(Server.people.set_role(ola.id, :developer))
    expect except(team.ola, team.bistro, "timeout", "6") fails e and e.kind is :forbidden
    to_ola = Server.clients.hand_over(team.zoo, Edit.of(some(piotr.id), some(ola.id)))
    expect team.admin.send(to_ola) fails e and e.kind is :invalid
  })
}

test "an invitation isn't withdrawn from someone who has been given a client" {
  at_agency(team => {
    ewa_id = team.admin.send(Server.people.invite("Ewa", "ewa@example.com", :manager))
    expect team.admin.send(Server.people.managers())[2].id == ewa_id
    hotel = team.admin.send(Server.clients.add("Hotel", none))
    hand_over(team.admin, hotel, ewa_id)
    expect team.admin.send(Server.people.withdraw(ewa_id)) fails e
      and e.message == "Hand Hotel to another account manager first."
  })
}

test "a register has room for 1,500 clients, even if several are added at once" with test_tabs {
  set_time_limit(5m)
  at_agency(team => {
    for number in 5..1500 { _ = team.ola.send(Server.clients.add("{number}", none)) }
    replies = tasks.map_index(3, i => team.piotr.post_call(Server.clients.add("Hotel {i}", none)))
    expect replies.count(reply => reply.status() == 200) == 1

    message = "The register is full. It can have at most 1,500 clients."
    expect team.admin.send(Server.clients.add("Hotel", none)) fails e and e.message == message
    tab = team.ola.open_tab("/clients")
    tab.click("New client")
    tab.type("Name", "Hotel")
    tab.click("Add client")
    expect tab.is_visible(message)

    remove_client(team.admin, team.zoo)
    tab.click("Add client")
    expect tab.texts(css("h1")) == ["Hotel"]
  })
}

test "a client can take its own name in another case, which nobody else then can" {
  with_many_packages(team => {
    rename_client(team.ola, team.kino, " KINO ")
    expect team.ola.send(Server.clients.one(team.kino)).name == "KINO"
    expect history_of(team.ola, :client(team.kino))[0] == "Ola renamed Kino to KINO"
    expect rename_client(team.ola, team.zoo, "kino") fails e
      and e.message == "There's already a client called KINO."
  })
}

test "a client, a release and a colleague can each have a package's name" {
  with_many_packages(team => {
    (client_id, release_id) =
      (team.ola.send(Server.clients.add("Pro", none)), draft(team.darek, "Pro", []))
    expect team.ola.send(Server.clients.one(client_id)).name == "Pro"
    expect team.ola.send(Server.releases.one(release_id)).details.name == "Pro"
    expect invited("Pro").0.send(Server.account.me()).name == "Pro"
  })
}
