// A sentence ends in one full stop, even if its last word is a name that has its own.
import test_tabs
import server/scenarios { wait }
import ./actions { add_package, add_setting, change, draft, except, hand_over }
import ./clients
import ./cluttered { with_many_packages }
import ./people

with scenarios, test_tabs

test "a client's name that's taken is refused with one full stop" {
  with_many_packages(team => {
    _ = team.ola.send(Server.clients.add("Kowalski Sp. z o.o.", none))
    expect team.ola.send(Server.clients.add("Kowalski Sp. z o.o.", none)) fails e
      and e.message == "There's already a client called Kowalski Sp. z o.o."
    expect team.ola.send(Server.clients.add("Kino", none)) fails e
      and e.message == "There's already a client called Kino."
  })
}

test "any name that's taken gets one full stop, whatever can't be seen after its own" {
  (name, stop) = each(("Max", "."), ("S.A", "."), ("S.A.", ""), ("S.A.\u{200b}", ""))
  with_many_packages(team => {
    admin = team.admin
    for noun in ["client", "package", "release", "colleague"] {
      for is_taken in [false, true] {
        _ = match noun {
          "client" => admin.send(Server.clients.add(name, none))
          "package" => add_package(admin, name)
          "release" => draft(admin, name, [])
          else => admin.send(Server.people.invite(name, "{is_taken}@example.com", :manager))
        } catch e {
          expect is_taken and e.message == "There's already a {noun} called {name}{stop}"
          continue
        }

        expect not is_taken
      }
    }
  })
}

test "no screen or refusal has two, when names and options end in one" {
  with_many_packages(team => {
    admin = team.admin
    manager_id = admin.send(Server.people.invite("Jan K.", "jan@example.com", :manager))
    id = admin.send(Server.clients.add("Żabka S.A.", none))
    hand_over(admin, id, manager_id)
    add_setting(admin, "unit", "Unit", :choice(["kg", "szt."]), "kg")
    change(admin, "timeout", :default(:number(50)))

    expect except(admin, id, "unit", "l") fails e and e.message == "Enter one of kg, szt."
    expect change(admin, "unit", :default(:text("l"))) fails e
      and e.message == "This setting only takes one of kg, szt."

    tab = admin.open_tab("/settings/timeout/default?to=60")
    except(admin, id, "timeout", "5")
    wait(5s)
    expect tab.is_visible("This preview is out of date. Something has changed for Żabka S.A.")
    for address in [
      "/",
      "/settings",
      "/settings/unit",
      "/packages",
      "/clients",
      "/clients/{id}",
      "/history",
    ] {
      tab.visit(address)
      expect not tab.screen().contains("..")
    }
  })
}
