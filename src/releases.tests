import server/scenarios { anonymous }
import ../share/values { Value }
import ./actions {
  add_package, add_setting, draft, in_package, narrow_timeout, new_default, removal_of,
  remove_package, reuse_of, vary,
}
import ./history
import ./spring { in_spring }

with scenarios

test "a second change to the same default or package value replaces the first" {
  in_spring(spring => {
    var expected = spring.shown().changes.map(it => it.change)
    expected[0] = new_default("timeout", :number(50))
    expected[1] = in_package("timeout", spring.pro, Value.number(60))
    expected.push(in_package("timeout", spring.start, Value.number(5)))
    for at in [1, 4, 0] {
      spring.admin.send(Server.releases.add_change(spring.id, expected[at]))
    }

    expect spring.shown().changes.map(it => it.change) == expected
  })
}

test "a 21st change is refused, but one of the 20 can be replaced" {
  in_spring(spring => {
    add = Server.releases.add_change(spring.id, in_package("blik", spring.pro, none))
    for number in 5..=20 {
      package_id = add_package(spring.darek, "Plan {number}")
      spring.darek.send(Server.releases.add_change(spring.id, in_package("blik", package_id, none)))
    }

    expect spring.darek.send(add) fails e and e.message == "A release can have at most 20 changes."
    spring.darek.send(Server.releases.add_change(spring.id, new_default("timeout", :number(50))))
    expect spring.marks().size == 20
  })
}

test "a change follows today's rules for values" {
  in_spring(spring => {
    add_setting(spring.darek, "banner", "Banner", :text, "Sale")
    for (refused, message) in [
      (
        new_default("timeout", :number(101)),
        "This setting only takes a whole number from 0 to 100.",
      ),
      (in_package("blik", spring.pro, Value.number(1)), "This setting only takes On or Off."),
      (new_default("banner", :text(" Sale")), "A text can't begin or end with a space."),
      (new_default("retries", :number(1)), "That setting isn't in the register."),
      (in_package("blik", "gone", none), "That package isn't in the register."),
    ] {
      expect spring.darek.send(Server.releases.add_change(spring.id, refused)) fails e
        and e.message == message
    }

    expect spring.marks().size == 4
  })
}

test "no two open releases have the same name" {
  in_spring(spring => {
    taken = "There's already a release called Spring."
    expect draft(spring.darek, " SPRING ", []) fails e and e.message == taken
    summer = draft(spring.darek, "Summer", [])
    renaming = Edit.of(ReleaseDetails { name: "Summer" }, ReleaseDetails { name: "spring" })
    expect spring.darek.send(Server.releases.update(summer, renaming)) fails e
      and e.message == taken

    spring.discard(spring.admin)
    expect spring.darek.send(Server.releases.update(summer, renaming)).name == "spring"
  })
}

test "open releases are listed by day, with the undated last, and then by name" {
  in_spring(spring => {
    for (name, day) in [
      ("Zima", "2027-12-01"), ("Łata", "2027-04-02"), ("autumn", ""), ("lato", "2027-04-02"),
      ("Overdue", "2026-12-31"), ("Mleko", "2027-04-02"),
    ] {
      planned_on = time.Date.parse(day)
      _ = spring.darek.send(Server.releases.add(ReleaseDetails { name, planned_on }))
    }

    expect spring.ola.send(Server.releases.open()).map(it => it.name)
      == ["Overdue", "Łata", "lato", "Mleko", "Zima", "autumn", "Spring"]
  })
}

test "an account manager can't edit or discard a release, and a visitor can't read it" {
  in_spring(spring => {
    (ola, id, shown) = (spring.ola, spring.id, spring.shown())
    first = shown.changes[0].change
    expect draft(ola, "Summer", []) fails e and e.kind is :forbidden
    expect spring.edit_note(ola, "Mine") fails e and e.kind is :forbidden
    expect ola.send(Server.releases.add_change(id, first)) fails e and e.kind is :forbidden
    expect ola.send(Server.releases.drop_change(id, Seen.of(first))) fails e
      and e.kind is :forbidden
    expect spring.discard(ola) fails e and e.kind is :forbidden
    expect anonymous().send(Server.releases.one(id)) fails e and e.kind is :signed_out
    expect spring.shown() == shown
  })
}

test "dropping a change or discarding a release doesn't lose a colleague's edit" {
  in_spring(spring => {
    shown = spring.shown()
    spring.admin.send(Server.releases.add_change(spring.id, new_default("timeout", :number(50))))
    for request in [
      Server.releases.drop_change(spring.id, Seen.of(shown.changes[0].change)),
      Server.releases.discard(Seen.of(shown.version)),
    ] {
      expect spring.darek.send(request) fails e and e.code == "changed_elsewhere"
    }

    spring.darek.send(Server.releases.drop_change(spring.id, Seen.of(shown.changes[1].change)))
    expect spring.shown().changes.map(it => it.title) == ["Timeout", "BLIK", "BLIK"]
  })
}

test "drafts aren't in the history" {
  in_spring(spring => {
    before = spring.ola.send(Server.history.page(:everything, ""))
    _ = draft(spring.darek, "Summer", [new_default("timeout", :number(50))])
    spring.edit_note(spring.darek, "Soon")
    spring.discard(spring.darek)
    expect spring.ola.send(Server.history.page(:everything, "")) == before
  })
}

test "an open release blocks nothing, and its changes' marks follow the register" {
  in_spring(spring => {
    (darek, trial) = (spring.darek, add_package(spring.darek, "Trial"))
    darek.send(Server.releases.add_change(spring.id, in_package("timeout", trial, Value.number(5))))
    expect spring.marks() == [:pending, :pending, :pending, :pending, :pending]

    narrow_timeout(spring.darek, 30)
    vary(darek, "timeout", spring.pro, none)
    darek.send(removal_of(darek, "blik"))
    remove_package(spring.darek, trial)
    expect spring.marks() == [:not_allowed, :already_true, :no_setting, :no_setting, :no_package]

    narrow_timeout(spring.darek, 45)
    darek.send(reuse_of(darek, "blik", "BLIK", :switch, "On"))
    expect spring.marks() == [:pending, :already_true, :already_true, :pending, :no_package]
  })
}
