import calls { Seen }
import server/access_test { Customer }
import server/request_search
import server/scenarios { TestClient, anonymous }
import server/two_worlds
import ./account { signed_in }
import ./agency { add_setting, except, final_value }
import ./clients
import ./exceptions
import ./main { play }
import ./packages { PackageDetails }
import ./people { invited }
import ./sample

// This fails if an account manager can change another's client, or anyone can use what's for
// another role. It finds each export by itself. Everyone may read the register, so the reads are
// shared.
test "each route keeps users apart" with scenarios {
  set_time_limit(5m)
  access_test.run(play, set_up_users, [
    :shared("/_calls/reset/*"),
    :shared_input("/_calls/clients/*", "package_id"),
    :shared_input("/_calls/exceptions/*", "key"),
    :shared("/_calls/moves/preview"),
    :shared("/_calls/history/page"),
    :shared("/_calls/matrix/page"),
    :shared("/_calls/build_file/of_client"),
    :shared("/_calls/settings/*"),
    :shared("/_calls/previews/*"),
    :shared("/_calls/clients/list"),
    :shared("/_calls/clients/one"),
    :shared("/_calls/final_values/*"),
    :shared("/_calls/packages/*"),
  ])
}

// The test above lets a `:shared` route send anything. This one plays a scene twice, changing only
// a secret, and fails if any route then sends an outsider something different.
test "only an admin can tell what a colleague's email address is" with scenarios {
  set_time_limit(5m)
  two_worlds.run(play, worlds => {
    (admin, (bo, _)) = (signed_in("admin"), invited("bo", :developer))
    _ = worlds.secretly_either(
      owner: admin,
      outsiders: [bo, anonymous()],
      () => admin.post_call(Server.people.invite("Ann", "ann@example.com", :manager)),
      () => admin.post_call(Server.people.invite("Ann", "amy@example.com", :manager)),
    )
    for outsider in [bo, anonymous()] { _ = outsider.post_call(Server.sample.load()) }
  })
}

// Signing in is left out, since the test would do that with the admin's own password.
test "someone who isn't signed in learns nothing of the register" with scenarios {
  set_time_limit(5m)
  two_worlds.run(
    play,
    worlds => {
      admin = signed_in("admin")
      _ = worlds.secretly(owner: admin, outsiders: [anonymous()], () => {
        add_rows("secret", admin, admin)
        admin.post_call(Server.clients.add("Kino", none))
      })

      expect anonymous().send(Server.sample.load()) fails e and e.kind is :signed_out
    },
    except: ["POST /_calls/account/sign_in"],
  )
}

test "no request breaks a rule, or gets a 500" (seed: request_search.Seed) with scenarios {
  set_time_limit(10m)
  request_search.run(play, seed, set_up_users)
}

// What a role may use comes after `except`, so that a route that's added later is refused too.
const only_for_developers = """
  /_calls/settings/* /_calls/packages/* /_calls/previews/*
  except /_calls/settings/list /_calls/settings/one /_calls/packages/list /_calls/packages/one
  /_calls/previews/of
  """

const only_for_managers = """
  /_calls/clients/* /_calls/exceptions/* /_calls/moves/*
  except /_calls/clients/list /_calls/clients/one /_calls/moves/preview
  """

// This is called for each of two account managers, on one server.
fn set_up_users(name: Str) -> Customer {
  (manager, developer) = (invited(name).0, invited("dev-{name}", :developer).0)
  (signed_out, admin) = (invited("old-{name}").0, signed_in("admin"))
  expect signed_out.post("/_calls/sign_out", "").status() == 204
  (leaver, leaver_id) = invited("left-{name}")
  add_rows(name, manager, developer)
  Customer {
    people: [copy manager],
    staff: [copy admin, copy developer],
    staff_only: [
      "/_calls/people/*", "/_calls/sample/*", "/_calls/clients/hand_over", "/_calls/clients/remove",
    ],
    refused: [
      (signed_out, "/_calls/account/me"),
      (manager, only_for_developers),
      (developer, only_for_managers),
    ],
    leavers: [(leaver, admin.new_call(Server.people.set_disabled(leaver_id, true)))],
  }
}

fn add_rows(name: Str, manager: TestClient, developer: TestClient) {
  (kept, removed) = ("{name}.kept", "{name}.removed")
  add_setting(developer, kept, name, :text, name)
  add_setting(developer, removed, name, :color, "#000000")
  package_id = developer.send(Server.packages.add(PackageDetails { name: "{name} plan" }))
  client_id = manager.send(Server.clients.add("{name} shop", package_id))
  except(manager, client_id, kept, "{name} own", reason: "{name} asked")
  except(manager, client_id, removed, "#ffffff", reason: "{name} tried")
  manager.send(Server.exceptions.remove(Seen.of(final_value(manager, client_id, removed))))
}
