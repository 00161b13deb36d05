// The small agency that most scenes start from. actions.tests and reads.tests have their helpers.
import server/scenarios { TestClient }
import ../share/values { Range, Value }
import ./account { signed_in }
import ./actions { add_package, add_setting, change, move, remove_client }
import ./main { play }
import ./people { invited }
import ./proposals { PackageValue, Proposal }
import ./clients

// Darek is a developer, and Ola and Piotr are account managers. Apteka and Bistro are Ola's
// clients, and Kino and Zoo are Piotr's. Apteka and Kino are on the Pro package. The texts are ids.
pub data Agency {
  admin: TestClient,
  darek: TestClient,
  ola: TestClient,
  piotr: TestClient,
  pro: Text,
  apteka: Text,
  bistro: Text,
  kino: Text,
  zoo: Text,
}

pub fn at_agency(scene: fn(Agency)) { play(() => scene(set_up())) }

fn set_up() -> Agency {
  (darek, ola, piotr) = (invited("Darek", :developer).0, invited("Ola").0, invited("Piotr").0)
  add_setting(darek, "pay.blik", "BLIK", :switch, "Off")
  add_setting(darek, "timeout", "Timeout", :number(Range { least: 1, most: 120 }), "15")
  pro = add_package(darek, "Pro")
  Agency {
    admin: signed_in("admin"),
    darek,
    ola,
    piotr,
    pro,
    apteka: ola.send(Server.clients.add("Apteka", pro)),
    bistro: ola.send(Server.clients.add("Bistro", none)),
    kino: piotr.send(Server.clients.add("Kino", pro)),
    zoo: piotr.send(Server.clients.add("Zoo", none)),
  }
}

// For the scenes that remove the timeout or add its key again, whose lists have every client. Only
// Piotr's are left. Kino gets the default of 15, and Zoo gets 30 from Pro.
pub fn before_removing_timeout(scene: fn(Agency)) {
  at_agency(team => {
    for id in [team.apteka, team.bistro] { remove_client(team.admin, id) }

    change(team.darek, "timeout", pro_timeout(team, 30))
    move(team.piotr, team.kino, none)
    move(team.piotr, team.zoo, team.pro)
    scene(team)
  })
}

pub fn pro_timeout(team: Agency, minutes: Int?) -> Proposal {
  :package(PackageValue {
    package_id: team.pro,
    value: minutes.map(number => Value.number(number)),
  })
}
