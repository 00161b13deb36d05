import server/scenarios
import ./actions { draft, in_package, narrow_timeout, new_default, restart, vary }
import ./releases
import ./spring { Spring, in_spring }

with scenarios

// How many clients it would reach, and how many of those are Ola's and Piotr's.
fn counts(spring: Spring) -> List<Int?> {
  [spring.darek, spring.ola, spring.piotr].map(reader => {
    listed = reader.send(Server.releases.open()).first_where(it => it.id == spring.id)
    listed?.own else listed?.reached
  })
}

test "a preview compares today with all of the changes made, and changes no value" {
  in_spring(spring => {
    for _ in 0..2 {
      expect spring.lines("timeout") == [
        "Kino 15 45 reached", "Bistro 15 45 reached", "Zoo 30 45 reached",
        "Apteka 15 15 opted_out Audit", "Lis 10 10 opted_out Audit",
      ]
      expect spring.lines("blik") == [
        "Kino Off On reached", "Bistro Off Off held_by_package", "Zoo On On held_by_package",
        "Apteka Off On reached", "Lis Off Off held_by_package",
      ]
      expect counts(spring) == [4, 3, 1]
      expect spring.values() == ["15 Off", "15 Off", "30 On", "15 Off", "10 Off"]
      restart()
    }
  })
}

test "a change that can't be made is left out, and a client that ends up the same isn't reached" {
  in_spring(spring => {
    narrow_timeout(spring.darek, 30)
    expect spring.lines("timeout") == ["Zoo 30 15 reached"]
    expect counts(spring) == [3, 2, 1]

    spring.darek.send(Server.releases.add_change(spring.id, new_default("timeout", :number(30))))
    expect spring.marks() == [:pending, :pending, :pending, :pending]
    expect spring.lines("timeout")[..3]
      == ["Kino 15 30 reached", "Bistro 15 30 reached", "Zoo 30 30 unchanged"]
    expect counts(spring) == [3, 2, 1]
  })
}

test "a package's value concerns only its own clients, and one that's already true nobody" {
  in_spring(spring => {
    changes = [
      in_package("timeout", spring.start, Value.number(15)),
      new_default("blik", :switch(false)),
    ]
    summer = Spring { ..spring, id: draft(spring.darek, "Summer", changes) }
    expect summer.lines("timeout") == ["Bistro 15 15 unchanged", "Lis 10 10 opted_out Audit"]
    expect summer.preview().basis.reaches.map(it => it.key) == ["timeout"]
    expect counts(summer) == [0, 0, 0]
  })
}

test "clients with the same values share a shift, whichever package they're on" {
  in_spring(spring => {
    vary(spring.darek, "timeout", spring.pro, Value.number(15))
    client_ids = [spring.kino, spring.bistro, spring.zoo]
    expect spring.preview().basis.reaches[1] == Reach {
      key: "timeout",
      shifts: [Shift { before: :number(15), after: :number(45), client_ids }],
      opted_out_ids: [spring.apteka, spring.lis],
    }
  })
}
