import tasks
import test_tabs { css }
import server/scenarios { TestClient, anonymous, checkpoint, start, wait }
import ./account { mailed_code, signed_in }
import ./main { play }
import ./people
import ./reset

// Returns someone whom the admin has invited, and their account's id.
pub fn invited(name: Str, role: Role = :manager) -> (TestClient, Text) {
  (admin, since) = (signed_in("admin"), checkpoint())
  id = admin.send(Server.people.invite(name, "{name.lower_ascii()}@example.com", role))
  anonymous().send(Server.reset.set_password(mailed_code(name, since), "a-password"))
  (signed_in(name), id)
}

fn id_of(staff: TestClient, name: Str) -> Text {
  everyone = staff.send(Server.people.list())
  copy (everyone.first_where(it => it.email == "{name.lower_ascii()}@example.com")
    else panic("not listed")).id
}

test "an admin invites a developer, changes their role, and disables them"
    with scenarios, test_tabs {
  play(() => {
    (office, since) = (signed_in("admin").open_tab("/"), checkpoint())
    office.click("People")
    office.click("Invite someone")
    office.type("Their name", "ann")
    office.type("Their email", "ann@example.com")
    office.type("Their role", "Developer")
    office.click("Send invitation")
    anonymous().send(Server.reset.set_password(mailed_code("ann", since), "a-password"))

    ann = signed_in("ann")
    expect ann.send(Server.account.me()).allowed == [:change_settings]
    office.click("Manage ann@example.com")
    office.click("Make account manager")
    expect ann.send(Server.account.me()).allowed == [:add_client]
    office.click("Manage ann@example.com")
    office.click("Disable")
    expect office.texts(css("td .status")) == ["Active", "Disabled"]
    expect ann.send(Server.account.me()) fails e and e.kind is :signed_out
  })
}

test "only an admin can list people, invite them, give roles or disable them" with scenarios {
  play(() => {
    ((ann, ann_id), (_, bo_id)) = (invited("ann", each(:manager, :developer)), invited("bo"))
    inviting = Server.people.invite("cy", "cy@example.com", :manager)
    expect ann.send(inviting) fails e and e.kind is :forbidden
    expect ann.send(Server.people.list()) fails e and e.kind is :forbidden
    expect ann.send(Server.people.set_role(ann_id, :admin)) fails e and e.kind is :forbidden
    expect ann.send(Server.people.set_disabled(bo_id, true)) fails e and e.kind is :forbidden
  })
}

test "an admin can disable another, even the first, but not themselves" with scenarios {
  play(() => {
    ((ann, ann_id), first) = (invited("ann", :admin), signed_in("admin"))
    ann.send(Server.people.set_disabled(id_of(ann, "admin"), true))
    expect first.send(Server.people.list()) fails e and e.kind is :signed_out
    expect ann.send(Server.people.set_disabled(ann_id, true)) fails e and e.kind is :forbidden
  })
}

test "of two admins who demote each other at once, one is left" with scenarios {
  play(() => {
    ((ann, ann_id), first) = (invited("ann", :admin), signed_in("admin"))
    demotions = [(copy ann, id_of(ann, "admin")), (copy first, ann_id)]
    simulate(only: [], () => {
      _ = tasks.map_index(
        2,
        i => demotions[i].0.post_call(Server.people.set_role(demotions[i].1, :manager)),
      )
      expect demotions.count(((admin, _)) => admin.send(Server.account.me()).role is :admin) == 1
    })
  })
}

test "withdrawing an invitation ends its link, and frees its address" with scenarios, test_tabs {
  play(() => {
    (admin, since) = (signed_in("admin"), checkpoint())
    _ = admin.send(Server.people.invite("Ewa", "ewa@example.com", :manager))
    code = mailed_code("ewa", since)
    office = admin.open_tab("/people")
    office.click("Manage ewa@example.com")
    office.click("Withdraw invitation")
    expect admin.send(Server.people.list()).map(person => person.name) == ["Admin"]
    expect admin.send(Server.people.managers()).is_empty()
    expect anonymous().send(Server.reset.set_password(code, "a-password")) fails e
      and e.kind is :invalid

    (ewa, ewa_id) = invited("Ewa", :developer)
    expect admin.send(Server.people.withdraw(ewa_id)) fails e and e.code == "in_use"
    expect ewa.send(Server.account.me()).name == "Ewa"
  })
}

fn names_at(admin: TestClient) -> List<Text> {
  admin.send(Server.people.list()).map(person => person.name).sorted()
}

test "an invitation can't take a colleague's name, but can be sent again"
    with scenarios, test_tabs {
  play(() => {
    (admin, at_first) = (signed_in("admin"), checkpoint())
    ola_id = admin.send(Server.people.invite("Ola", "ola@example.com", :manager))
    first_code = mailed_code("ola", at_first)

    (office, since) = (admin.open_tab("/people"), checkpoint())
    office.click("Invite someone")
    office.type("Their name", " OLA ")
    office.type("Their email", "ola2@example.com")
    office.click("Send invitation")
    wait(1m)
    expect office.is_visible("There's already a colleague called Ola.")
    expect since.outgoing_calls("MAIL").is_empty() and names_at(admin) == ["Admin", "Ola"]

    expect admin.send(Server.people.invite("Ola", "ola@example.com", :manager)) == ola_id
    expect mailed_code("ola", since) != first_code
    _ = admin.send(Server.people.invite("Ola K.", "ola2@example.com", :manager))
    expect names_at(admin) == ["Admin", "Ola", "Ola K."]
  })
}

test "an admin that ADMIN_EMAIL adds takes the first free name" with scenarios {
  play(() => {
    start(["ADMIN_EMAIL=second@example.com"])
    expect signed_in("second").send(Server.account.me()).name == "Admin 2"

    _ = signed_in("admin").send(Server.people.invite("ADMIN  3", "ewa@example.com", :manager))
    for _ in 0..2 { start(["ADMIN_EMAIL=third@example.com"]) }
    expect names_at(signed_in("third")) == ["ADMIN  3", "Admin", "Admin 2", "Admin 4"]
  })
}

test "a name is held by someone who is disabled, and freed by a withdrawal" with scenarios {
  play(() => {
    (admin, (_, ola_id), since) = (signed_in("admin"), invited("Ola"), checkpoint())
    admin.send(Server.people.set_disabled(ola_id, true))
    _ = admin.send(Server.people.invite("Ewa", "ewa@example.com", :manager))
    code = mailed_code("ewa", since)
    expect admin.send(Server.people.invite(each("ola", "Admin"), "ewa@example.com", :admin)) fails e
      and e.field == "name"

    // The refusal left her first invitation as it was.
    anonymous().send(Server.reset.set_password(code, "a-password"))
    expect signed_in("ewa").send(Server.account.me())
      is account.Me { name: "Ewa", role: :manager, .. }

    long = UserName.of("ż".repeat(100)) else panic("that's the longest")
    admin.send(
      Server.people.withdraw(admin.send(Server.people.invite(long, "a@example.com", :manager)))
    )
    _ = admin.send(Server.people.invite(long, "b@example.com", :manager))
  })
}

test "of several who are invited at once under one name, just one is" with scenarios {
  play(() => {
    admin = signed_in("admin")
    simulate(only: [], () => {
      _ = tasks.map_index(
        3,
        i => admin.post_call(Server.people.invite("Ola", "{i}@example.com", :manager)),
      )
      expect names_at(admin) == ["Admin", "Ola"]
    })
  })
}
