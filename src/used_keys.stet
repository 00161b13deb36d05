// Adding a setting whose key has been used before, after a preview. The app's code may still read
// that key, so each client gets a value back.
import calls { Seen }
import fields { Fields }
import server/backend { Tx, User }
import ../share/roles { Role }
import ../share/texts { is_visible }
import ../share/values { Value }
import ./access
import ./history { Event }
import ./promises { says_reached, value_for }
import ./register { Named }
import ./settings { NewSetting }
import ./setups
import ./state { State }
import ./wording { quoted }

pub data Gain is Fields { client: Named, value: Value }

// `mentions` counts the history's entries about the key, so that a preview is out of date even if
// the key has been added and removed again.
pub data Reuse { new: NewSetting, mentions: Int, clients: List<Gain> }

export query preview(_: User, db: State, new: NewSetting) -> Reuse { planned(db, new) }

fn planned(db: State, new: NewSetting) -> Reuse {
  claim succeeds
    == (promises.was_used(db, new.key)
      and db.settings.row(new.key) is none
      and is_visible(new.details.title)
      and new.details.kind.parse(new.default) is not none)

  // Each client has one line, with its name.
  claim if succeeds {
    result.clients.map(gain => gain.client.id) == promises.client_ids(db)
  }

  claim if succeeds {
    every gain in result.clients { gain.client.name == db.clients.row(gain.client.id)?.name }
  }

  setting = new.checked(db)
  mentions = history.mentions(db, new.key)
  if mentions == 0 {
    fail calls.invalid("That key has never been used, so it needs no preview.")
  }

  clients = setups.all(db).map(setup => {
    Gain { client: setup.named(), value: setup.layers(new.key, setting).value() }
  })

  Reuse { new, mentions, clients }
}

export mutation save(user: User, edit db: State, edit tx: Tx, seen: Seen<Reuse>) {
  // It's saved just when its preview is current, and a developer or an admin sends it.
  claim if succeeds { planned(old db, seen.value.new) == seen.value }
  claim if planned(old db, seen.value.new) returns current and current == seen.value {
    succeeds == (user.role >= Role.developer.rank)
  }

  // Each client gets the value that was shown and no other, and the history lists just those.
  claim if succeeds {
    every gain in seen.value.clients {
      gain.value == value_for(db, gain.client.id, seen.value.new.key)
    }
  }

  claim if succeeds {
    every id: Text {
      every key: Text {
        key == seen.value.new.key or value_for(db, id, key) == value_for(old db, id, key)
      }
    }
  }

  claim if succeeds {
    every id: Text {
      says_reached(db, (old db).history.size(), id)
        == seen.value.clients.any(gain => gain.client.id == id)
    }
  }

  access.permit(user, :change_settings)
  new = seen.value.new
  current = planned(db, new)
  seen.check_unchanged(current)

  setting = new.checked(db)
  db.settings.insert(new.key, setting)
  history.record(edit db, tx, Event {
    summary: "added the setting {setting.title} again, with the default {quoted(setting.default)}",
    key: new.key,
    reached: current.clients.map(gain => gain.client),
  })
}
