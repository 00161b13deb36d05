// A default or a package's value is changed in two steps. A developer asks for a preview, and then
// sends that same preview back to have it saved.
import calls { CallError, Seen }
import json { Json }
import server/backend { Tx, User }
import ../share/roles { Role }
import ../share/values { Value }
import ./access
import ./history { Event }
import ./promises { came_true, has_exception, package_value, value_for }
import ./proposals { Effect, Proposal }
import ./register { Description, Setting }
import ./state { State }
import ./wording

pub data Preview is Json {
  key: Text,
  revision: Int,
  replaces: Value?,  // This is none for a package that follows the default.
  proposal: Proposal,
  is_change: Bool,
  effects: List<Effect>,
}

// Anyone may ask what a change would do, though only a developer may make it.
export query of(_: User, db: State, key: Text, proposal: Proposal) -> Preview {
  preview(db, key, proposal)
}

pub fn preview(db: State, key: Str, proposal: Proposal) -> Preview {
  claim if promises.is_real_change(db, key, proposal) { succeeds }
  claim if succeeds { result.key == key and result.proposal == proposal }
  claim if succeeds {
    result.is_change == promises.is_real_change(db, key, proposal)
  }

  // Each client that it concerns has one line, and no other client has any.
  claim if succeeds {
    result.effects.map(effect => effect.client.id) == promises.concerned_ids(db, proposal)
  }

  claim if succeeds {
    every effect in result.effects { promises.is_labeled_truly(effect, db, key) }
  }

  claim if succeeds {
    every effect in result.effects { promises.is_marked_truly(effect, db, key, proposal) }
  }

  proposal.check(db, key)
  setting = access.setting(db, key)
  replaces: Value? = match proposal {
    :default(_) => setting.default
    :package(proposed) => access.package(db, proposed.package_id).values.get(key)
  }

  is_change = proposal.value() != replaces
  effects = proposal.effects(db, key, setting)
  Preview { key, revision: setting.revision, replaces, proposal, is_change, effects }
}

export mutation save(
  user: User,
  edit db: State,
  edit tx: Tx,
  seen: Seen<Preview>,
  note: Description = "",
) {
  // A developer or an admin can save any current preview of a real change, and nobody else can.
  claim if preview(old db, seen.value.key, seen.value.proposal) returns current {
    succeeds
      == (current == seen.value
        and promises.is_real_change(old db, seen.value.key, seen.value.proposal)
        and user.role >= Role.developer.rank)
  }

  // Nothing else is saved, and each client on the preview gets what it showed.
  claim if succeeds {
    preview(old db, seen.value.key, seen.value.proposal) == seen.value
  }

  claim if succeeds {
    every effect in seen.value.effects { came_true(effect, old db, db, seen.value.key) }
  }

  // The history gets exactly the clients whose value has changed.
  claim if succeeds {
    every id: Text {
      promises.says_reached(db, (old db).history.size(), id)
        == (value_for(db, id, seen.value.key) != value_for(old db, id, seen.value.key))
    }
  }

  access.permit(user, :change_settings)
  carry_out(edit db, seen.value)
  reached = proposals.reached(seen.value.effects)

  // The rules in state.stet work out the same list for themselves.
  spec key = seen.value.key
  prove (old db).settings.row(key) is some(setting)
    and if proposals.reached(seen.value.proposal.effects(old db, key, setting)) returns listed {
      listed == reached
    }

  history.record(edit db, tx, Event {
    summary: wording.of_saved_preview(db, seen.value),
    note,
    key: seen.value.key,
    reached,
  })
}

pub fn carry_out(edit db: State, seen: Preview) {
  // Nothing is saved from a preview that has gone out of date.
  claim if succeeds { preview(old db, seen.key, seen.proposal) == seen }
  claim if succeeds { (old db).settings.row(seen.key)?.revision == seen.revision }

  // A current preview is saved, unless it would change nothing.
  claim if preview(old db, seen.key, seen.proposal) returns current and current == seen {
    succeeds == promises.is_real_change(old db, seen.key, seen.proposal)
  }

  claim if succeeds and seen.proposal is :default(value) {
    db.settings.row(seen.key)?.default == value
  }

  // Each client that it listed gets what it said, and no other client's value changes.
  claim if succeeds {
    every effect in seen.effects { came_true(effect, old db, db, seen.key) }
  }

  claim if succeeds {
    every id: Text {
      seen.effects.any(effect => effect.client.id == id)
        or value_for(db, id, seen.key) == value_for(old db, id, seen.key)
    }
  }

  // It never harms a client that has opted out, or disturbs another setting.
  claim if succeeds {
    every id: Text {
      every key: Text {
        if key != seen.key or has_exception(old db, id, key) {
          value_for(db, id, key) == value_for(old db, id, key)
        }
      }
    }
  }

  // The only package value that changes is the one that was proposed.
  claim if succeeds {
    every id: Text {
      every key: Text {
        if key == seen.key and seen.proposal is :package(proposed) and id == proposed.package_id {
          package_value(db, id, key) == proposed.value
        } else {
          package_value(db, id, key) == package_value(old db, id, key)
        }
      }
    }
  }

  if preview(db, seen.key, seen.proposal) != seen { fail out_of_date() }
  if not seen.is_change { fail calls.invalid("That's what it is already.") }

  // These steps keep the proof of `came_true` short.
  prove every effect in seen.effects {
    promises.is_marked_truly(effect, db, seen.key, seen.proposal)
  }

  prove if seen.proposal is :package(proposed) {
    every effect in seen.effects {
      db.clients.row(effect.client.id)?.package_id == proposed.package_id
    }
  }

  setting = access.setting(db, seen.key)
  revision = setting.revision + 1
  match seen.proposal {
    :default(value) => db.settings.put(seen.key, Setting { ..setting, default: value, revision })
    :package(proposed) => {
      var package = access.package(db, proposed.package_id)
      package.vary(seen.key, proposed.value)
      db.packages.put(proposed.package_id, package)
      db.settings.put(seen.key, Setting { ..setting, revision })
    }
  }
}

fn out_of_date() -> CallError {
  message =
    "Nothing was saved, since this preview has gone out of date. Refresh it, and look again."
  calls.invalid(message).with_code("out_of_date")
}
