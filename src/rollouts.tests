import tasks
import server/scenarios { anonymous }
import ../share/values { Value }
import ./actions {
  add_package, add_setting, draft, except, in_package, move, narrow_timeout, new_default,
  removal_of, remove_client, remove_exception, remove_package, rename_client, rename_package,
  restart, reuse_of, set_default_timeouts, vary,
}
import ./clients
import ./reads { entries_of, final_value, newest_in_history }
import ./releases
import ./spring { Spring, in_spring }
import ./previews

with scenarios

const as_before: List<Text> = ["15 Off", "15 Off", "30 On", "15 Off", "10 Off"]
const as_applied: List<Text> = ["45 On", "45 Off", "45 On", "15 On", "10 Off"]

test "applying gives the values that were shown, once, and spoils other previews" {
  in_spring(spring => {
    darek = spring.darek
    single = darek.send(Server.previews.of("timeout", new_default("timeout", :number(20)).proposal))
    summer = Spring { ..spring, id: draft(darek, "Summer", [in_package("blik", spring.pro, none)]) }
    (applying, applying_summer) = (spring.applying(), summer.applying())
    expect spring.ola.send(applying) fails e and e.kind is :forbidden
    expect anonymous().send(applying) fails e and e.kind is :signed_out
    darek.send(applying)
    expect spring.values() == as_applied

    over = "That release has already been applied."
    expect darek.send(applying) fails e and e.message == over
    expect spring.edit_note(darek, "Late") fails e and e.message == over
    expect spring.discard(darek) fails e and e.message == over
    expect darek.send(Server.previews.save(Seen.of(single))) fails e and e.code == "out_of_date"
    expect darek.send(applying_summer) fails e and e.code == "changed_elsewhere"
    expect darek.send(Server.releases.open()).map(it => it.name) == ["Summer"]
    _ = draft(darek, "Spring", [])
  })
}

test "a history says what the release changed for its own setting or client" {
  in_spring(spring => {
    of_lis = newest_in_history(spring.ola, :client(spring.lis))
    spring.darek.send(spring.applying())
    applied = "Darek applied the release Spring"
    (timeout, blik) = ("Timeout went from “15” to “45”.", "BLIK went from “Off” to “On”.")
    expect newest_in_history(spring.ola, :client(spring.zoo))
      == [applied, "Timeout went from “30” to “45”."]
    expect newest_in_history(spring.ola, :client(spring.bistro)) == [applied, timeout]
    expect newest_in_history(spring.ola, :client(spring.kino)) == [applied, blik, timeout]
    expect newest_in_history(spring.ola, :client(spring.apteka)) == [applied, blik]
    expect newest_in_history(spring.ola, :client(spring.lis)) == of_lis
    expect newest_in_history(spring.ola, :setting("timeout")) == [
      applied,
      "The default of Timeout went from “15” to “45”.",
      "Timeout in Pro went from “30” to the default.",
    ]
    expect newest_in_history(spring.ola, :everything).size == 5

    of_blik = entries_of(spring.ola, :setting("blik"))[0]
    expect of_blik.event.reached?.map(it => it.name) == ["Kino", "Apteka"]
  })
}

table Meanwhile        | spoils: Bool {
  renamed_client       | false
  new_reason           | false
  other_exception      | false
  renamed_package      | false
  new_setting          | false
  move_to_same_values  | false
  unreached_client     | false
  same_edit            | false
  other_release        | false
  restart              | false
  new_client           | true
  removed_client       | true
  move_to_other_value  | true
  opt_out              | true
  held_opt_out         | true
  removed_exception    | true
  edited_note          | true
  change_changed_back  | true
  default_changed_back | true
  package_value        | true
  edited_setting       | true
  setting_added_again  | true
}

fn Meanwhile.happen(self, spring: Spring, mini: Str) {
  Spring { admin, darek, ola, piotr, id, .. } = spring
  match self {
    :renamed_client => rename_client(ola, spring.kino, "Film")
    :new_reason => except(piotr, spring.lis, "timeout", "10", reason: "The law")
    :other_exception => except(piotr, spring.lis, "timeout", "11", reason: "Audit")
    :renamed_package => rename_package(darek, spring.pro, "Max")
    :new_setting => add_setting(admin, "retries", "Retries", :switch, "On")
    :move_to_same_values => move(ola, spring.kino, add_package(darek, "Plain"))
    :unreached_client => _ = piotr.send(Server.clients.add("Hotel", mini))
    :same_edit => admin.send(Server.releases.add_change(id, new_default("timeout", :number(45))))
    :other_release => _ = draft(admin, "Summer", [new_default("timeout", :number(50))])
    :restart => restart()
    :new_client => _ = piotr.send(Server.clients.add("Hotel", none))
    :removed_client => remove_client(admin, spring.kino)
    :move_to_other_value => move(ola, spring.bistro, spring.pro)
    :opt_out => except(ola, spring.kino, "timeout", "15")
    :held_opt_out => except(ola, spring.zoo, "blik", "On")
    :removed_exception => remove_exception(piotr, spring.lis, "timeout")
    :edited_note => spring.edit_note(admin, "Soon")
    :change_changed_back => for minutes in [46, 45] {
      admin.send(Server.releases.add_change(id, new_default("timeout", :number(minutes))))
    }
    :default_changed_back => set_default_timeouts(admin, [16, 15])
    :package_value => vary(admin, "timeout", mini, Value.number(6))
    :edited_setting => narrow_timeout(spring.darek, 99)
    :setting_added_again => {
      admin.send(removal_of(admin, "blik"))
      admin.send(reuse_of(admin, "blik", "BLIK", :switch, "Off"))
    }
  }
}

test "only an edit, a change to one of its settings or a difference in its lists spoils a preview" {
  meanwhile = Meanwhile.all[each(0..Meanwhile.all.size)]
  in_spring(spring => {
    // This package holds its clients back from both defaults.
    mini = add_package(spring.darek, "Mini")
    vary(spring.darek, "timeout", mini, Value.number(5))
    vary(spring.darek, "blik", mini, Value.switch(false))
    applying = spring.applying()
    meanwhile.happen(spring, mini)
    if meanwhile.spoils {
      expect spring.darek.send(applying) fails e and e.code == "changed_elsewhere"
      expect final_value(spring.ola, spring.zoo, "timeout").written == "30"
    }

    spring.darek.send(if meanwhile.spoils { spring.applying() } else { applying })
    expect final_value(spring.ola, spring.zoo, "timeout").written == "45"
  })
}

test "a release whose value isn't allowed can't be applied until that's replaced" {
  in_spring(spring => {
    narrow_timeout(spring.darek, 30)
    expect spring.darek.send(spring.applying()) fails e
      and e.message == "This release has a change that can't be made."
    expect spring.values() == as_before

    spring.darek.send(Server.releases.add_change(spring.id, new_default("timeout", :number(30))))
    spring.darek.send(spring.applying())
    zoo = final_value(spring.ola, spring.zoo, "timeout")
    expect zoo.written == "30" and zoo.source is :default
    expect newest_in_history(spring.ola, :client(spring.zoo)) == ["Ola added the client Zoo"]
  })
}

test "a release can't be applied while its package is gone, or with nothing left to change" {
  in_spring(spring => {
    (darek, trial) = (spring.darek, add_package(spring.darek, "Trial"))
    changes = [new_default("blik", :switch(true)), in_package("timeout", trial, Value.number(5))]
    summer = Spring { ..spring, id: draft(darek, "Summer", changes) }
    darek.send(spring.applying())
    expect summer.marks() == [:already_true, :pending]

    applying = summer.applying()
    remove_package(spring.darek, trial)
    expect summer.marks() == [:already_true, :no_package]
    expect darek.send(applying) fails e and e.kind is :invalid
    expect darek.send(summer.applying()) fails e
      and e.message == "This release has a change that can't be made."

    darek.send(Server.releases.drop_change(summer.id, Seen.of(changes[1])))
    expect darek.send(summer.applying()) fails e
      and e.message == "This release has nothing left to change."
  })
}

test "a change that's already true is skipped, and spoils no preview of its setting" {
  in_spring(spring => {
    changes = [new_default("blik", :switch(false)), new_default("timeout", :number(20))]
    summer = Spring { ..spring, id: draft(spring.darek, "Summer", changes) }
    single = spring.darek.send(Server.previews.of("blik", :default(:switch(true))))
    of_blik = newest_in_history(spring.ola, :setting("blik"))
    spring.darek.send(summer.applying())
    expect newest_in_history(spring.ola, :everything)[1..]
      == ["The default of Timeout went from “15” to “20”."]
    expect newest_in_history(spring.ola, :setting("blik")) == of_blik
    spring.darek.send(Server.previews.save(Seen.of(single)))
  })
}

test "of several people who apply a release at once, just one does" {
  in_spring(spring => {
    applying = spring.applying()
    simulate(only: [], () => {
      senders = [spring.darek, spring.admin, spring.darek]
      replies = tasks.map_index(3, at => senders[at].post_call(applying))
      expect replies.count(reply => reply.status() == 200) == 1
      expect spring.values() == as_applied
    })
  })
}

test "a release takes effect whole or not at all, even if the server crashes or its disk fails" {
  in_spring(spring => {
    applying = spring.applying()
    same_call = spring.darek.with_header("idempotency-key", "spring")
    _ = simulate(() => same_call.post_call(applying))
    is_open = not spring.ola.send(Server.releases.open()).is_empty()
    expect spring.values() == if is_open { as_before } else { as_applied }

    same_call.send(applying)
    expect spring.values() == as_applied
    entries = entries_of(spring.ola, :everything)
    expect entries.count(entry => entry.release_id is not none) == 1
  })
}
