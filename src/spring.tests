// The register that the scenes about releases start from, and helpers for them.
import calls { Edit, ExportCall, Seen }
import json
import server/scenarios { TestClient }
import ../share/values { Range, Value }
import ./account { signed_in }
import ./actions {
  add_package, add_setting, applying_of, draft, except, in_package, new_default, vary,
}
import ./build_file
import ./clients
import ./main { play }
import ./people { invited }
import ./release_changes { Mark }
import ./releases { ReleaseDetails, ReleasePreview, ShownRelease }

// The timeout is 15, and 30 in Pro. BLIK is Off, and On in Pro. Ola has Kino, Bistro (Start) and
// Zoo (Pro). Piotr has Apteka and Lis (Start), whose exceptions to the timeout are 15 and 10. The
// texts are ids, and `id` is that of Spring, which Darek has drafted.
pub data Spring {
  admin: TestClient,
  darek: TestClient,
  ola: TestClient,
  piotr: TestClient,
  pro: Text,
  start: Text,
  kino: Text,
  bistro: Text,
  zoo: Text,
  apteka: Text,
  lis: Text,
  id: Text,
}

pub fn in_spring(scene: fn(Spring)) { play(() => scene(set_up())) }

fn set_up() -> Spring {
  (darek, ola, piotr) = (invited("Darek", :developer).0, invited("Ola").0, invited("Piotr").0)
  add_setting(darek, "timeout", "Timeout", :number(Range { least: 0, most: 100 }), "15")
  add_setting(darek, "blik", "BLIK", :switch, "Off")
  (pro, start) = (add_package(darek, "Pro"), add_package(darek, "Start"))
  vary(darek, "timeout", pro, Value.number(30))
  vary(darek, "blik", pro, Value.switch(true))
  spring = Spring {
    admin: signed_in("admin"),
    darek,
    ola,
    piotr,
    pro,
    start,
    kino: ola.send(Server.clients.add("Kino", none)),
    bistro: ola.send(Server.clients.add("Bistro", start)),
    zoo: ola.send(Server.clients.add("Zoo", pro)),
    apteka: piotr.send(Server.clients.add("Apteka", none)),
    lis: piotr.send(Server.clients.add("Lis", start)),
    id: draft(darek, "Spring", [
      new_default("timeout", :number(45)),
      in_package("timeout", pro, none),
      new_default("blik", :switch(true)),
      in_package("blik", start, Value.switch(false)),
    ]),
  }

  except(piotr, spring.apteka, "timeout", "15", reason: "Audit")
  except(piotr, spring.lis, "timeout", "10", reason: "Audit")
  spring
}

pub fn Spring.shown(self) -> ShownRelease { @piotr.send(Server.releases.one(@id)) }

pub fn Spring.preview(self, key: Str = "") -> ReleasePreview {
  @darek.send(Server.releases.one(@id, key)).preview else panic("it has been applied")
}

pub fn Spring.lines(self, key: Str) -> List<Text> {
  @preview(key: key).effects.map(it => {
    values = "{it.before.written()} {it.after.written()}"
    Text("{it.client.name} {values} {it.outcome.name} {it.reason}".trim())
  })
}

// The timeout and BLIK in the JSON of Kino, Bistro, Zoo, Apteka and Lis.
pub fn Spring.values(self) -> List<Text> {
  [@kino, @bistro, @zoo, @apteka, @lis].map(id => {
    built = json.decode<Built>(@ola.send(Server.build_file.of_client(id))) catch e { panic("{e}") }
    Text("{built.timeout} {if built.blik { "On" } else { "Off" }}")
  })
}

data Built is json.Json { timeout: Int, blik: Bool }

pub fn Spring.marks(self) -> List<Mark> { @shown().changes.map(it => it.mark) }

pub fn Spring.edit_note(self, editor: TestClient, note: Str) {
  details = @shown().details
  _ = editor.send(Server.releases.update(@id, Edit.of(details, ReleaseDetails { ..details, note })))
}

pub fn Spring.discard(self, sender: TestClient) {
  sender.send(Server.releases.discard(Seen.of(@shown().version)))
}

// The request that a preview which was made now would send.
pub fn Spring.applying(self) -> ExportCall<()> { applying_of(@darek, @id) }
