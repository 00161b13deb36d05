import calls { ExportCall }
import tasks
import server/scenarios
import ./actions { except, move }
import ./clients
import ./final_values { Terms }
import ./reads { final_value, newest_in_history }
import ./spring { Spring, in_spring }

with scenarios

// Ticks these clients on the list as it is now.
fn keeping(spring: Spring, key: Str, ids: [Text], review_on: Str = "") -> ExportCall<()> {
  ticks =
    ids.map(id => Tick { client_id: id, value: final_value(spring.ola, id, key).layers.value() })
  ticked = Ticked { release_id: spring.id, key, ticks }
  Server.opt_outs.save(ticked, "Contract", time.Date.parse(review_on))
}

fn exception_count(spring: Spring) -> Int {
  spring.ola.send(Server.clients.list()).sum(client => client.exception_count)
}

test "each ticked client gets an exception with its own value, whatever becomes of the release" {
  is_applied = each(true, false)
  in_spring(spring => {
    (applying, values) = (spring.applying(), spring.values())
    spring.ola.send(keeping(spring, "timeout", [spring.kino, spring.zoo], review_on: "2027-03-01"))
    expect spring.values() == values
    expect spring.darek.send(applying) fails e and e.code == "changed_elsewhere"
    expect spring.lines("timeout")[..3]
      == ["Kino 15 15 opted_out Contract", "Bistro 15 45 reached", "Zoo 30 30 opted_out Contract"]
    expect newest_in_history(spring.ola, :client(spring.kino))
      == ["Ola set Timeout for Kino to “15”"]
    expect newest_in_history(spring.ola, :client(spring.zoo)) == ["Ola set Timeout for Zoo to “30”"]

    if is_applied { spring.darek.send(spring.applying()) } else { spring.discard(spring.darek) }
    expect spring.values()[..3]
      == if is_applied { ["15 On", "45 Off", "30 On"] } else { values[..3] }
    for (id, typed) in [(spring.kino, "15"), (spring.zoo, "30")] {
      kept = final_value(spring.piotr, id, "timeout").exception
      expect kept?.author == "Ola"
      expect kept?.terms
        == Terms { typed, reason: "Contract", review_on: time.Date.parse("2027-03-01") }
    }
  })
}

test "nobody gets an exception if any tick is wrong" {
  in_spring(spring => {
    Spring { ola, darek, kino, bistro, apteka, .. } = spring
    expect ola.send(keeping(spring, "blik", [kino, apteka])) fails e and e.kind is :forbidden
    expect darek.send(keeping(spring, "timeout", [kino])) fails e and e.kind is :forbidden
    expect ola.send(keeping(spring, "blik", [kino, bistro])) fails e
      and e.message == "Nothing was saved, since Bistro is no longer reached."
    expect ola.send(keeping(spring, "blik", [kino, kino])) fails e and e.kind is :invalid
    expect ola.send(keeping(spring, "blik", [])) fails e and e.kind is :invalid
    expect ola.send(keeping(spring, "blik", [kino], review_on: "2027-02-28")) fails e
      and e.field == "review_on"

    ticks = `[{"client_id": "` + kino + `", "value": {"number": 15}}]`
    ticked = `{"release_id": "` + spring.id + `", "key": "timeout", "ticks": ` + ticks + "}"
    blank = ola.post("/_calls/opt_outs/save", `{"reason": " ", "ticked": ` + ticked + "}")
    expect blank.status() == 400 and blank.contains("Give a reason")

    overtaken = keeping(spring, "timeout", [kino, bistro])
    move(spring.admin, bistro, spring.pro)
    expect ola.send(overtaken) fails e
      and e.message == "Nothing was saved, since Bistro's value has changed."
    expect exception_count(spring) == 2

    spring.admin.send(keeping(spring, "blik", [kino, apteka]))
    for id in [kino, apteka] {
      expect final_value(ola, id, "blik").exception?.terms.typed == "Off"
    }
  })
}

test "keeping a value never replaces an exception that came meanwhile" {
  in_spring(spring => {
    overtaken = keeping(spring, "timeout", [spring.zoo, spring.kino])
    except(spring.admin, spring.kino, "timeout", "15", reason: "The law")
    expect spring.ola.send(overtaken) fails e and e.kind is :invalid
    expect final_value(spring.ola, spring.kino, "timeout").exception?.terms.reason == "The law"
    expect exception_count(spring) == 3
  })
}

test "it's too late once the release has been applied or discarded" {
  is_applied = each(true, false)
  in_spring(spring => {
    late = keeping(spring, "timeout", [spring.kino])
    if is_applied { spring.darek.send(spring.applying()) } else { spring.discard(spring.darek) }
    expect spring.ola.send(late) fails e
      and e.kind == if is_applied { :invalid } else { :not_found }
    expect exception_count(spring) == 2
  })
}

test "if a value is kept while the release is being applied, just one of them happens" {
  in_spring(spring => {
    requests = [
      (spring.ola, keeping(spring, "timeout", [spring.kino, spring.zoo])),
      (spring.darek, spring.applying()),
    ]

    simulate(only: [], () => {
      replies = tasks.map_index(2, at => requests[at].0.post_call(requests[at].1))
      is_kept = replies[0].status() == 200
      expect is_kept != (replies[1].status() == 200)
      expect spring.values()[..3]
        == if is_kept { ["15 Off", "15 Off", "30 On"] } else { ["45 On", "45 Off", "45 On"] }
      expect exception_count(spring) == if is_kept { 4 } else { 2 }
    })
  })
}
