import calls { Edit, Seen }
import server/access_test { Customer }
import server/request_search
import server/scenarios { TestClient, anonymous }
import server/two_worlds
import ../share/values { Value }
import ./account { signed_in }
import ./actions {
  add_package, add_setting, applying_of, clearing_of, draft, except, move, new_default, removal_of,
  remove_client, remove_exception, remove_package, reuse_of, vary,
}
import ./clients
import ./main { play }
import ./opt_outs { Tick, Ticked }
import ./people { invited }
import ./register { Name }
import ./sample
import ./settings { Details, NewSetting }
import ./used_keys { Reuse }

// This fails if an account manager can change another's client, or anyone can use what's for
// another role. It finds each export by itself. Everyone may read the register, so the reads are
// shared.
test "each route keeps users apart" with scenarios {
  set_time_limit(5m)
  access_test.run(play, set_up_users, [
    :shared("/_calls/reset/*"),
    :shared_input("/_calls/clients/*", "package_id"),
    :shared_input("/_calls/exceptions/*", "key"),
    :shared_input("/_calls/opt_outs/save", "release_id"),
    :shared_input("/_calls/opt_outs/save", "key"),
    :shared("/_calls/moves/preview"),
    :shared("/_calls/history/page"),
    :shared("/_calls/matrix/page"),
    :shared("/_calls/build_file/of_client"),
    :shared("/_calls/settings/*"),
    :shared("/_calls/setting_removals/*"),
    :shared("/_calls/used_keys/preview"),
    :shared("/_calls/previews/*"),
    :shared("/_calls/leftovers/*"),
    :shared("/_calls/clients/list"),
    :shared("/_calls/clients/one"),
    :shared("/_calls/final_values/*"),
    :shared("/_calls/packages/*"),
    :shared("/_calls/releases/*"),
    :shared("/_calls/rollouts/apply"),

    // An example would list every client, and so differ between the two set-ups. It has scenes.
    :untested("/_calls/used_keys/save"),
  ])
}

// The test above lets a `:shared` route send anything. This one plays a scene twice, changing only
// a secret, and fails if any route then sends an outsider something different.
test "only an admin can tell what a colleague's email address is" with scenarios {
  set_time_limit(5m)
  two_worlds.run(play, worlds => {
    (admin, (bo, _)) = (signed_in("admin"), invited("bo", :developer))
    _ = worlds.secretly_either(
      owner: admin,
      outsiders: [bo, anonymous()],
      () => admin.post_call(Server.people.invite("Ann", "ann@example.com", :manager)),
      () => admin.post_call(Server.people.invite("Ann", "amy@example.com", :manager)),
    )
    for outsider in [bo, anonymous()] { _ = outsider.post_call(Server.sample.load()) }
    add_setting(bo, "banner", "Banner", :text, "Sale")
    bo.send(removal_of(bo, "banner"))
    bo.send(reuse_of(bo, "banner", "Banner", :switch, "Off"))
  })
}

// Signing in is left out, since the test would do that with the admin's own password.
test "someone who isn't signed in learns nothing of the register" with scenarios {
  set_time_limit(5m)
  two_worlds.run(
    play,
    worlds => {
      admin = signed_in("admin")
      _ = worlds.secretly(owner: admin, outsiders: [anonymous()], () => {
        add_rows("secret", admin, admin)
        admin.post_call(Server.clients.add("Kino", none))
      })

      expect anonymous().send(Server.sample.load()) fails e and e.kind is :signed_out
      new = NewSetting { key: "secret.kept", details: Details { title: "Kept" }, default: "On" }
      reuse = Seen.of(Reuse { new, mentions: 1, clients: [] })
      expect anonymous().send(Server.used_keys.preview(new)) fails e and e.kind is :signed_out
      expect anonymous().send(Server.used_keys.save(reuse)) fails e and e.kind is :signed_out
    },
    except: ["POST /_calls/account/sign_in"],
  )
}

// These have scenes instead. The sample needs an empty register, and a password needs a mailed
// code.
const out_of_reach: [Str] = ["POST /_calls/sample/load", "POST /_calls/reset/set_password"]

// No one set-up lets a search reach every mutation, so there are three: the ordinary search, the
// search of edits and the search of lists.

// These send back a list of clients or packages, which only the search of lists can replay.
const left_to_search_of_lists: [Str] = [
  "POST /_calls/leftovers/clear",
  "POST /_calls/packages/remove",
  "POST /_calls/rollouts/apply",
  "POST /_calls/setting_removals/save",
  "POST /_calls/used_keys/save",
]

// The ordinary set-up has no example of these.
const left_to_search_of_edits: [Str] = [
  "POST /_calls/clients/hand_over",
  "POST /_calls/people/withdraw",
  "POST /_calls/previews/save",
]

test "no ordinary request breaks a rule, or gets a 500" (seed: request_search.Seed) with scenarios {
  set_time_limit(10m)
  left_out = out_of_reach + left_to_search_of_lists + left_to_search_of_edits
  request_search.run(play, seed, set_up_users, except: left_out)
}

// A seed takes three times as long with this set-up, so it gets only a few.
test "no edit, hand-over, removal or saved preview breaks a rule, or gets a 500" with scenarios {
  set_time_limit(10m)
  left_out = out_of_reach + left_to_search_of_lists
  request_search.run(play, each(0, 1, 2, 3, 4, 5), set_up_edits, except: left_out)
}

// The search of lists has too small a set-up for these.
const left_to_other_searches: [Str] = [
  "POST /_calls/clients/hand_over",
  "POST /_calls/clients/remove",
  "POST /_calls/exceptions/remove",
  "POST /_calls/exceptions/save",
  "POST /_calls/moves/save",
  "POST /_calls/opt_outs/save",
  "POST /_calls/packages/update",
  "POST /_calls/people/invite",
  "POST /_calls/people/set_disabled",
  "POST /_calls/people/set_role",
  "POST /_calls/people/withdraw",
  "POST /_calls/releases/discard",
  "POST /_calls/releases/drop_change",
  "POST /_calls/releases/update",
]

test "no request that sends back a list or applies a release breaks a rule, or gets a 500"
    with scenarios {
  set_time_limit(10m)
  left_out = out_of_reach + left_to_other_searches
  request_search.run(play, each(0, 1, 2), set_up_lists, except: left_out)
}

// What a role may use comes after `except`, so that a route that's added later is refused too.
const only_for_developers = """
  /_calls/settings/* /_calls/packages/* /_calls/previews/* /_calls/setting_removals/*
  /_calls/used_keys/* /_calls/releases/* /_calls/rollouts/* /_calls/leftovers/*
  except /_calls/settings/list /_calls/settings/one /_calls/packages/list /_calls/packages/one
  /_calls/previews/of /_calls/setting_removals/preview /_calls/used_keys/preview /_calls/releases/one
  /_calls/releases/open /_calls/releases/past /_calls/leftovers/preview
  """

const only_for_managers = """
  /_calls/clients/* /_calls/exceptions/* /_calls/moves/* /_calls/opt_outs/*
  except /_calls/clients/list /_calls/clients/one /_calls/moves/preview
  """

// This is called for each of two account managers, on one server.
fn set_up_users(name: Str) -> Customer {
  (manager, developer) = (invited(name).0, invited("dev-{name}", :developer).0)
  (signed_out, admin) = (invited("old-{name}").0, signed_in("admin"))
  expect signed_out.post("/_calls/sign_out", "").status() == 204
  (leaver, leaver_id) = invited("left-{name}")
  add_rows(name, manager, developer)
  Customer {
    people: [copy manager],
    staff: [copy admin, copy developer],
    staff_only: [
      "/_calls/people/*", "/_calls/sample/*", "/_calls/clients/hand_over", "/_calls/clients/remove",
    ],
    refused: [
      (signed_out, "/_calls/account/me"),
      (manager, only_for_developers),
      (developer, only_for_managers),
    ],
    leavers: [(leaver, admin.new_call(Server.people.set_disabled(leaver_id, true)))],
  }
}

fn add_rows(name: Str, manager: TestClient, developer: TestClient) {
  (kept, removed) = ("{name}.kept", "{name}.removed")
  add_setting(developer, kept, name, :text, name)
  add_setting(developer, removed, name, :color, "#000000")
  package_id = add_package(developer, "{name} plan")
  client_id = manager.send(Server.clients.add("{name} shop", package_id))
  release_id = draft(developer, "{name} spring", [new_default(removed, :color(1))])
  except(manager, client_id, kept, "{name} own", reason: "{name} asked")
  except(manager, client_id, removed, "#ffffff", reason: "{name} tried")
  remove_exception(manager, client_id, removed)

  ticks = [Tick { client_id, value: :color(0) }]
  manager.send(Server.opt_outs.save(Ticked { release_id, key: removed, ticks }, "{name} kept"))
  remove_exception(manager, client_id, removed)
}

// The search seldom makes these requests up, so it needs one of each that works. It replays them
// with other names, so the previewed client has no manager, whose name would stay the same.
fn set_up_edits(name: Str) -> Customer {
  (manager, manager_id) = invited(name)
  (developer, admin) = (invited("dev-{name}", :developer).0, signed_in("admin"))
  add_rows(name, manager, developer)

  key: Text = "{name}.trial"
  add_setting(developer, key, name, :switch, "On")
  package_id = add_package(developer, "{name} trial")
  client_id = admin.send(Server.clients.add("{name} stall", package_id))
  vary(developer, key, package_id, Value.switch(false))

  move(admin, client_id, none)
  _ = admin.send(Server.clients.hand_over(client_id, Edit<Text?>.of(none, manager_id)))
  _ = manager.send(Server.clients.rename(client_id, Edit<Name>.of("{name} stall", "{name} kiosk")))
  retitling = Edit.of(Details { title: name }, Details { title: "{name} trial" })
  _ = developer.send(Server.settings.update(key, retitling))

  remove_client(admin, client_id)
  developer.send(removal_of(developer, key))
  remove_package(developer, package_id)

  late_id = admin.send(Server.people.invite("late-{name}", "late-{name}@example.com", :manager))
  admin.send(Server.people.set_disabled(late_id, true))
  admin.send(Server.people.withdraw(late_id))
  Customer { people: [manager], staff: [admin, developer] }
}

// A replay can follow new ids, but not a longer list or another revision. So each request here uses
// a new key, and no client is added or removed after it.
fn set_up_lists(name: Str) -> Customer {
  (developer, manager) = (invited("dev-{name}", :developer).0, invited(name).0)
  _ = manager.send(Server.clients.add("{name} shop", none))
  (removed, released) = ("{name}.removed", "{name}.released")
  add_setting(developer, removed, name, :switch, "On")
  developer.send(removal_of(developer, removed))
  developer.send(reuse_of(developer, removed, name, :switch, "On"))

  package_id = add_package(developer, "{name} trial")
  clear_a_leftover(developer, "{name}.cleared", package_id)
  remove_package(developer, package_id)

  add_setting(developer, released, name, :switch, "On")
  id = draft(developer, "{name} spring", [new_default(released, :switch(false))])
  developer.send(applying_of(developer, id))
  _ = draft(developer, "{name} summer", [new_default(released, :switch(true))])
  Customer { people: [developer, manager] }
}

fn clear_a_leftover(developer: TestClient, key: Str, package_id: Str) {
  add_setting(developer, key, key, :switch, "On")
  vary(developer, key, package_id, Value.switch(true))
  developer.send(clearing_of(developer, key))
}
