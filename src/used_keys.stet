// Adding a setting whose key has been used before, after a preview. The app's code may still read
// that key, so each client gets a value back.
import calls { Seen }
import fields { Fields }
import server/backend { Tx, User }
import ../share/values { Value }
import ./access
import ./history { Event }
import ./register { Named }
import ./settings { NewSetting }
import ./setups
import ./state { State }

pub data Gain is Fields { client: Named, value: Value }

// `mentions` counts the history's entries about the key, so that a preview is out of date even if
// the key has been added and removed again.
pub data Reuse { new: NewSetting, mentions: Int, clients: List<Gain> }

export query preview(_: User, db: State, new: NewSetting) -> Reuse { planned(db, new) }

fn planned(db: State, new: NewSetting) -> Reuse {
  setting = new.checked(db)
  mentions = history.mentions(db, new.key)
  if mentions == 0 {
    fail calls.invalid("That key has never been used, so it needs no preview.")
  }

  clients = setups.all(db).map(setup => {
    Gain { client: setup.named(), value: setup.layers(new.key, setting).value() }
  })

  Reuse { new, mentions, clients }
}

export mutation save(user: User, edit db: State, edit tx: Tx, seen: Seen<Reuse>) {
  access.permit(user, :change_settings)
  new = seen.value.new
  current = planned(db, new)
  seen.check_unchanged(current)

  setting = new.checked(db)
  db.settings.insert(new.key, setting)
  history.record(edit db, tx, Event {
    summary: "added the setting {setting.title} again, with the default “{setting.default.written()}”",
    key: new.key,
    reached: current.clients.map(gain => gain.client),
  })
}
