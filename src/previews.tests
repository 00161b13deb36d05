import tasks
import server/scenarios
import ./actions {
  add_setting, change, edit_setting, except, move, removal_of, remove_client, remove_exception,
  restart, reuse_of, set_default_timeouts,
}
import ./agency { Agency, at_agency, pro_timeout }
import ./clients
import ./proposals { Outcome, PackageValue }
import ./reads { entries_of, final_value, timeouts }
import ./settings

with scenarios

fn outcomes(preview: Preview) -> List<Outcome> { preview.effects.map(effect => effect.outcome) }

fn preview_twenty(team: Agency) -> Preview {
  team.darek.send(Server.previews.of("timeout", :default(:number(20))))
}

test "a new default reaches only the clients that nothing holds back" {
  at_agency(team => {
    change(team.darek, "timeout", pro_timeout(team, 30))
    except(team.ola, team.apteka, "timeout", "45")
    except(team.ola, team.bistro, "timeout", "15")

    previewed = preview_twenty(team)
    expect outcomes(previewed) == [:opted_out, :opted_out, :held_by_package, :reached]
    expect timeouts(team.darek) == ["45", "15", "30", "15"]
    team.darek.send(Server.previews.save(Seen.of(previewed)))
    expect timeouts(team.darek) == ["45", "15", "30", "20"]
  })
}

test "an exception survives while the default and the package pass through its value" {
  at_agency(team => {
    except(team.ola, team.apteka, "timeout", "45")
    except(team.ola, team.bistro, "timeout", "45")
    for minutes in [45, 60] {
      change(team.darek, "timeout", :default(:number(minutes)))
      change(team.darek, "timeout", pro_timeout(team, minutes))
    }

    expect timeouts(team.darek) == ["45", "45", "60", "60"]
  })
}

test "a package's value concerns only its own clients, and can be taken away again" {
  at_agency(team => {
    except(team.ola, team.apteka, "timeout", "45")
    pinning = team.darek.send(Server.previews.of("timeout", pro_timeout(team, 15)))
    expect outcomes(pinning) == [:opted_out, :unchanged]

    change(team.darek, "timeout", pro_timeout(team, 30))
    expect timeouts(team.darek) == ["45", "15", "30", "15"]
    change(team.darek, "timeout", pro_timeout(team, none))
    expect timeouts(team.darek) == ["45", "15", "15", "15"]
  })
}

type Meanwhile =
  | new_exception
  | new_reason
  | removed_exception
  | new_client
  | moved_client
  | removed_client
  | package_value
  | other_default
  | default_changed_back

fn Meanwhile.happen(self, team: Agency) {
  match self {
    :new_exception => except(team.piotr, team.zoo, "timeout", "15")
    :new_reason => except(team.ola, team.bistro, "timeout", "5", reason: "The law")
    :removed_exception => remove_exception(team.ola, team.bistro, "timeout")
    :new_client => _ = team.ola.send(Server.clients.add("Hotel", none))
    :moved_client => move(team.piotr, team.zoo, team.pro)
    :removed_client => remove_client(team.admin, team.zoo)
    :package_value => change(team.admin, "timeout", pro_timeout(team, 15))
    :other_default => change(team.admin, "timeout", :default(:number(25)))
    :default_changed_back => set_default_timeouts(team.admin, [25, 15])
  }
}

test "a default can't be saved from a preview that has gone out of date" {
  meanwhile = Meanwhile.all[each(0..Meanwhile.all.size)]
  at_agency(team => {
    except(team.ola, team.bistro, "timeout", "5")
    previewed = preview_twenty(team)
    meanwhile.happen(team)
    expect team.darek.send(Server.previews.save(Seen.of(previewed))) fails e
      and e.code == "out_of_date"
    expect not timeouts(team.darek).has("20")
    team.darek.send(Server.previews.save(Seen.of(preview_twenty(team))))
  })
}

test "a preview isn't saved to another setting that has taken the same key" {
  at_agency(team => {
    previewed = preview_twenty(team)
    timeout = team.admin.send(Server.settings.one("timeout"))
    team.admin.send(removal_of(team.admin, "timeout"))
    team.admin.send(
      reuse_of(team.admin, "timeout", "Timeout in seconds", timeout.details.kind, "15")
    )
    expect team.darek.send(Server.previews.save(Seen.of(previewed))) fails e
      and e.code == "out_of_date"
  })
}

test "a preview isn't saved once its setting has been given another meaning" {
  at_agency(team => {
    previewed = preview_twenty(team)
    edit_setting(team.admin, "timeout", it => { it.title = "Timeout in seconds" })
    expect team.darek.send(Server.previews.save(Seen.of(previewed))) fails e
      and e.code == "out_of_date"
  })
}

test "a package's preview is spoiled by a value that's changed and changed back" {
  at_agency(team => {
    previewed = team.darek.send(Server.previews.of("timeout", pro_timeout(team, 30)))
    change(team.admin, "timeout", pro_timeout(team, 25))
    change(team.admin, "timeout", pro_timeout(team, none))
    expect team.darek.send(Server.previews.save(Seen.of(previewed))) fails e
      and e.code == "out_of_date"
  })
}

test "a preview outlasts work on other settings, and a restart" {
  at_agency(team => {
    previewed = preview_twenty(team)
    except(team.ola, team.bistro, "pay.blik", "On")
    change(team.admin, "pay.blik", :default(:switch(true)))
    restart()
    team.darek.send(Server.previews.save(Seen.of(previewed)))
    expect timeouts(team.darek) == ["20", "20", "20", "20"]
  })
}

test "a preview that has been tampered with is refused, and so is an account manager's" {
  at_agency(team => {
    previewed = preview_twenty(team)
    for forged in [
      Preview { ..previewed, effects: [] },
      Preview { ..previewed, proposal: :default(:number(21)) },
      Preview { ..previewed, proposal: :default(:text("20")) },
    ] {
      expect team.darek.send(Server.previews.save(Seen.of(forged))) fails e and e.kind is :invalid
    }

    expect team.ola.send(Server.previews.save(Seen.of(previewed))) fails e and e.kind is :forbidden
    expect change(team.darek, "timeout", :default(:number(15))) fails e
      and e.message == "That's what it is already."
  })
}

test "a text can't have spaces at its ends, as a default or as a package's value" {
  is_default = each(true, false)
  at_agency(team => {
    add_setting(team.darek, "banner", "Banner", :text, "Sale")
    for text in ["Sale  now", ""] {
      change(team.darek, "banner", text_for(team, is_default, text))
      expect final_value(team.darek, team.kino, "banner").written == text
    }

    padded = text_for(team, is_default, " Sale ")
    message = "A text can't begin or end with a space."
    expect team.darek.send(Server.previews.of("banner", padded)) fails e and e.message == message

    shown = team.darek.send(Server.previews.of("banner", text_for(team, is_default, "Sale")))
    effects = shown.effects.map(effect => Effect { ..effect, after: :text(" Sale ") })
    forged = Seen.of(Preview { ..shown, proposal: padded, effects })
    expect team.darek.send(Server.previews.save(forged)) fails e and e.message == message
  })
}

test "a default that was saved with spaces at its ends can be replaced" {
  var db = State {}
  db.settings.put("banner", Setting {
    title: "Banner",
    description: "",
    kind: :text,
    default: :text(" Sale "),
  })

  carry_out(edit db, preview(db, "banner", :default(:text("Sale"))))
  expect db.settings.get("banner")?.default == Value.text("Sale")
}

fn text_for(team: Agency, is_default: Bool, text: Str) -> Proposal {
  value = Value.text(text)
  if is_default { :default(value) } else { :package(PackageValue { package_id: team.pro, value }) }
}

test "of several defaults that are saved at once, just one wins" {
  at_agency(team => {
    proposals = [21, 22, 23].map(minutes => Proposal.default(:number(minutes)))
    seen = proposals.map(proposal => team.darek.send(Server.previews.of("timeout", proposal)))
    simulate(only: [], () => {
      replies =
        tasks.map_index(3, i => team.darek.post_call(Server.previews.save(Seen.of(seen[i]))))
      expect replies.count(reply => reply.status() == 200) == 1
      winner = replies.find_where(reply => reply.status() == 200) else panic("one has won")
      expect timeouts(team.darek)[0] == "{21 + winner}"
    })
  })
}

test "a default is saved and recorded once, even if the server crashes or its disk fails" {
  at_agency(team => {
    saving = Server.previews.save(Seen.of(preview_twenty(team)))
    same_call = team.darek.with_header("idempotency-key", "twenty")
    _ = simulate(() => same_call.post_call(saving))
    same_call.send(saving)
    expect timeouts(team.darek) == ["20", "20", "20", "20"]
    recorded = entries_of(team.darek, :setting("timeout"))
    expect recorded.count(entry => entry.event.reached is not none) == 1
  })
}
