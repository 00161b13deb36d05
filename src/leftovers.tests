import tasks
import server/scenarios { anonymous }
import ./actions {
  change, clearing_of, draft, edit_setting, except, in_package, move, new_default, remove_package,
  rename_client, rename_package, restart, set_default_timeouts,
}
import ./build_file
import ./clients
import ./cluttered { Cluttered, as_before, as_cleared, with_many_packages }
import ./history { Subject }
import ./packages
import ./proposals
import ./reads { history_of, values_of }
import ./releases
import ./rollouts
import ./settings
import ./previews

with scenarios

test "the list has each package that repeats the default, even one that no client is on" {
  with_many_packages(team => {
    expect team.listed() == (["Plus", "Pro", "Trial"], 3)
    expect team.listed(key: "blik") == (["Pro"], 2)
  })
}

test "the list goes by today's default" {
  with_many_packages(team => {
    change(team.darek, "timeout", :default(:number(10)))
    expect team.listed() == (["Start"], 1)

    // This is only what Apteka's exception says.
    change(team.darek, "timeout", :default(:number(20)))
    expect team.listed() == ([], 0)
  })
}

test "a client whose exception equals the default isn't counted, whatever its package" {
  with_many_packages(team => {
    for id in [team.kino, team.bistro, team.zoo] { except(team.ola, id, "timeout", "45") }
    expect team.listed() == (["Plus", "Pro", "Trial"], 2)
  })
}

test "clearing changes no client's JSON and no other setting, and lasts through a restart" {
  is_restarted = each(false, true)
  with_many_packages(team => {
    (built, blik) = (build_files(team), values_of(team.ola, "blik"))
    expect values_of(team.ola, "timeout") == as_before
    team.darek.send(team.clearing())
    if is_restarted { restart() }

    expect build_files(team) == built
    expect values_of(team.ola, "timeout") == as_cleared
    expect values_of(team.ola, "blik") == blik and team.listed(key: "blik") == (["Pro"], 2)
    expect team.darek.send(Server.packages.one(team.trial)).variations.is_empty()
    tallies = team.ola.send(Server.settings.list()).map(it => (it.key, it.tally.overriding))
    expect tallies == [("blik", 2), ("timeout", 2)]
  })
}

fn build_files(team: Cluttered) -> List<Text> {
  team.client_ids().map(id => team.ola.send(Server.build_file.of_client(id)))
}

test "clearing is one entry in the setting's history, and in no other" {
  with_many_packages(team => {
    others = team.client_ids().map(id => Subject.client(id)) + [Subject.setting("blik")]
    (own, rest) =
      (history_of(team.ola, :setting("timeout")), others.map(it => history_of(team.ola, it)))
    team.darek.send(team.clearing())
    expect history_of(team.ola, :setting("timeout"))
      == [Text("Darek cleared the leftovers of Timeout: “45” in Plus, Pro, Trial")] + own
    expect others.map(it => history_of(team.ola, it)) == rest
  })
}

test "the same list can't be sent again, and nor can an empty one" {
  with_many_packages(team => {
    clearing = team.clearing()
    team.darek.send(clearing)
    recorded = history_of(team.ola, :everything)
    expect team.darek.send(clearing) fails e and e.code == "changed_elsewhere"
    expect team.darek.send(team.clearing()) fails e
      and e.message == "This setting has no leftovers."
    expect history_of(team.ola, :everything) == recorded
  })
}

test "an exception that equals the default stays, even when an admin clears" {
  with_many_packages(team => {
    for id in [team.kino, team.bistro, team.zoo] { except(team.ola, id, "timeout", "45") }
    team.admin.send(team.clearing())
    expect values_of(team.ola, "timeout") == [
      "Apteka 20 exception", "Bistro 45 exception", "Kino 45 exception", "Lis 45 default",
      "Sowa 45 default", "Zoo 45 exception",
    ]
    expect team.admin.send(team.clearing()) fails e
      and e.message == "This setting has no leftovers."
  })
}

test "clearing spoils the previews of its setting, and the next default reaches more clients" {
  with_many_packages(team => {
    asking = Server.previews.of("timeout", :default(:number(60)))
    earlier = team.darek.send(asking)
    expect proposals.reached(earlier.effects).map(it => it.name) == ["Kino"]

    // Only the setting's revision spoils this one, since its list stays the same.
    of_start = in_package("timeout", team.start, Value.number(11)).proposal
    of_package = team.darek.send(Server.previews.of("timeout", of_start))
    of_blik = team.darek.send(Server.previews.of("blik", :default(:switch(false))))
    team.admin.send(team.clearing())
    for spoiled in [earlier, of_package] {
      expect team.darek.send(Server.previews.save(Seen.of(spoiled))) fails e
        and e.code == "out_of_date"
    }

    expect proposals.reached(team.darek.send(asking).effects).map(it => it.name).sorted()
      == ["Kino", "Lis", "Sowa", "Zoo"]
    team.darek.send(Server.previews.save(Seen.of(of_blik)))
  })
}

test "clearing spoils a release's preview, and can make one of its changes true" {
  with_many_packages(team => {
    changes = [new_default("timeout", :number(60)), in_package("timeout", team.trial, none)]
    asking = Server.releases.one(draft(team.darek, "Summer", changes))
    earlier = team.darek.send(asking).preview else panic("it's open")
    expect earlier.reached == 1

    team.darek.send(team.clearing())
    later = team.darek.send(asking)
    expect later.preview?.reached == 4
    expect later.changes.map(it => it.mark) == [:pending, :already_true]
    expect team.darek.send(Server.rollouts.apply(Seen.of(earlier.basis))) fails e
      and e.code == "changed_elsewhere"
    expect values_of(team.ola, "timeout") == as_cleared
  })
}

table Meanwhile         | spoils: Bool {
  new_leftover          | true
  other_package_value   | true
  default_changed_back  | true
  new_description       | true
  renamed_leftover      | true
  removed_leftover      | true
  new_follower          | true
  follower_opts_out     | true
  renamed_client        | false
  swapped_followers     | false
  other_client          | false
  other_exception       | false
  other_package_renamed | false
  other_setting_cleared | false
  drafted_release       | false
}

fn Meanwhile.happen(self, team: Cluttered) {
  (admin, ola) = (team.admin, team.ola)
  match self {
    :new_leftover => team.set_timeout(team.start, 45)
    :other_package_value => team.set_timeout(team.start, 11)
    :default_changed_back => set_default_timeouts(admin, [50, 45])
    :new_description => edit_setting(admin, "timeout", it => { it.description = "In seconds" })
    :renamed_leftover => rename_package(admin, team.trial, "Trial run")
    :removed_leftover => remove_package(admin, team.trial)
    :new_follower => move(ola, team.kino, team.trial)
    :follower_opts_out => except(ola, team.zoo, "timeout", "45")
    :renamed_client => rename_client(ola, team.kino, "Teatr")
    :swapped_followers => {
      move(ola, team.kino, team.trial)
      move(ola, team.zoo, none)
    }
    :other_client => _ = ola.send(Server.clients.add("Hotel", team.start))
    :other_exception => except(ola, team.kino, "timeout", "45")
    :other_package_renamed => rename_package(admin, team.start, "Mini")
    :other_setting_cleared => admin.send(clearing_of(admin, "blik"))
    :drafted_release => _ = draft(admin, "Summer", [in_package("timeout", team.pro, none)])
  }
}

test "a list is spoiled just by a change to its packages, its count or its setting" {
  meanwhile = Meanwhile.all[each(0..Meanwhile.all.size)]
  with_many_packages(team => {
    clearing = team.clearing()
    meanwhile.happen(team)
    if meanwhile.spoils {
      was = (team.listed(), values_of(team.ola, "timeout"), history_of(team.ola, :everything))
      expect team.darek.send(clearing) fails e and e.code == "changed_elsewhere"
      expect (team.listed(), values_of(team.ola, "timeout"), history_of(team.ola, :everything))
        == was
    }

    team.darek.send(if meanwhile.spoils { team.clearing() } else { clearing })
    expect team.listed() == ([], 0)
  })
}

test "a list that has been tampered with is refused" {
  with_many_packages(team => {
    shown = team.darek.send(Server.leftovers.preview("timeout"))
    for forged in [
      Leftovers { ..shown, packages: shown.packages[1..] },
      Leftovers { ..shown, packages: shown.packages + [Named { id: team.start, name: "Start" }] },
      Leftovers { ..shown, followers: 4 },
    ] {
      expect team.darek.send(Server.leftovers.clear(Seen.of(forged))) fails e
        and e.code == "changed_elsewhere"
    }

    expect values_of(team.ola, "timeout") == as_before
  })
}

test "neither an account manager nor a visitor can clear leftovers" {
  with_many_packages(team => {
    expect team.ola.send(team.clearing()) fails e and e.kind is :forbidden
    expect anonymous().send(team.clearing()) fails e and e.kind is :signed_out
    expect anonymous().send(Server.leftovers.preview("timeout")) fails e and e.kind is :signed_out
    expect values_of(team.ola, "timeout") == as_before
  })
}

test "of several people who clear leftovers or save a default at once, just one does" {
  with_many_packages(team => {
    preview = team.darek.send(Server.previews.of("timeout", :default(:number(60))))
    (clearing, saving) = (team.clearing(), Server.previews.save(Seen.of(preview)))
    simulate(only: [], () => {
      requests = [(team.darek, clearing), (team.admin, clearing), (team.admin, saving)]
      statuses = tasks.map_index(3, at => requests[at].0.post_call(requests[at].1).status())
      expect statuses.count(status => status == 200) == 1
      var expected = if statuses[2] == 200 { as_before } else { as_cleared }
      if statuses[2] == 200 { expected[2] = "Kino 60 default" }
      expect values_of(team.ola, "timeout") == expected
    })
  })
}

test "all of the list is cleared or none, even if the server crashes or its disk fails" {
  with_many_packages(team => {
    (clearing, entries) = (team.clearing(), history_of(team.ola, :setting("timeout")).size)
    same_call = team.darek.with_header("idempotency-key", "leftovers")
    _ = simulate(() => same_call.post_call(clearing))
    is_recorded = history_of(team.ola, :setting("timeout")).size > entries
    expect team.listed().0 == if is_recorded { [] } else { ["Plus", "Pro", "Trial"] }

    same_call.send(clearing)
    expect values_of(team.ola, "timeout") == as_cleared
      and history_of(team.ola, :setting("timeout")).size == entries + 1
  })
}
