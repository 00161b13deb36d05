// The register for scenes that need several packages, or a value from each source. Three of its
// packages only repeat the default, so the scenes about leftovers start here too.
import calls { ExportCall }
import server/scenarios { TestClient }
import ../share/values { Range, Value }
import ./account { signed_in }
import ./actions { add_package, add_setting, clearing_of, except, vary }
import ./clients
import ./leftovers
import ./main { play }
import ./people { invited }

// The timeout is 45 by default and in Pro, Plus and Trial, and 10 in Start. BLIK is On by default
// and in Pro. Ola has Kino, Bistro (Start), Zoo and Lis (Pro), and Sowa and Apteka (Plus). Apteka's
// exception to the timeout is 20. The texts are ids.
pub data Cluttered {
  admin: TestClient,
  darek: TestClient,
  ola: TestClient,
  pro: Text,
  plus: Text,
  trial: Text,
  start: Text,
  kino: Text,
  bistro: Text,
  zoo: Text,
  lis: Text,
  sowa: Text,
  apteka: Text,
}

pub fn with_many_packages(scene: fn(Cluttered)) { play(() => scene(set_up())) }

fn set_up() -> Cluttered {
  (darek, ola) = (invited("Darek", :developer).0, invited("Ola").0)
  add_setting(darek, "timeout", "Timeout", :number(Range { least: 0, most: 100 }), "45")
  add_setting(darek, "blik", "BLIK", :switch, "On")
  (pro, plus) = (add_package(darek, "Pro"), add_package(darek, "Plus"))
  (trial, start) = (add_package(darek, "Trial"), add_package(darek, "Start"))
  team = Cluttered {
    admin: signed_in("admin"),
    darek,
    ola,
    pro,
    plus,
    trial,
    start,
    kino: ola.send(Server.clients.add("Kino", none)),
    bistro: ola.send(Server.clients.add("Bistro", start)),
    zoo: ola.send(Server.clients.add("Zoo", pro)),
    lis: ola.send(Server.clients.add("Lis", pro)),
    sowa: ola.send(Server.clients.add("Sowa", plus)),
    apteka: ola.send(Server.clients.add("Apteka", plus)),
  }

  for id in [pro, plus, trial] { team.set_timeout(id, 45) }
  team.set_timeout(start, 10)
  vary(darek, "blik", pro, Value.switch(true))
  except(ola, team.apteka, "timeout", "20")
  team
}

// An admin saves a package's timeout.
pub fn Cluttered.set_timeout(self, package_id: Str, minutes: Int) {
  vary(@admin, "timeout", package_id, Value.number(minutes))
}

// The packages on a setting's list, and how many more clients would follow its default.
pub fn Cluttered.listed(self, key: Str = "timeout") -> (List<Text>, Int) {
  shown = @darek.send(Server.leftovers.preview(key))
  (shown.packages.map(package => package.name), shown.followers)
}

// The request that a list which was made now would send.
pub fn Cluttered.clearing(self) -> ExportCall<()> { clearing_of(@darek, "timeout") }

pub fn Cluttered.client_ids(self) -> List<Text> { [@kino, @bistro, @zoo, @lis, @sowa, @apteka] }

pub const as_before: List<Text> = [
  "Apteka 20 exception", "Bistro 10 package", "Kino 45 default", "Lis 45 package",
  "Sowa 45 package", "Zoo 45 package",
]

pub const as_cleared: List<Text> = [
  "Apteka 20 exception", "Bistro 10 package", "Kino 45 default", "Lis 45 default",
  "Sowa 45 default", "Zoo 45 default",
]
