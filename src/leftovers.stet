// Leftovers are the packages' values that only repeat their setting's default. An exception is
// never one, since it's the client's own and has to survive even when it equals the default.
import calls { Seen }
import extra/text_order
import server/backend { Tx, User }
import ../share/values { Value }
import ./access
import ./history { Event }
import ./previews { quoted }
import ./register { Named, Setting }
import ./setups
import ./state { State }

// `followers` counts the clients whose value would then come from the default. They aren't named,
// so that work on clients only spoils the list if it changes that number.
pub data Leftovers {
  key: Text,
  revision: Int,
  default: Value,
  packages: List<Named>,
  followers: Int,
}

export query preview(_: User, db: State, key: Text) -> Leftovers { planned(db, key) }

fn planned(db: State, key: Str) -> Leftovers {
  setting = access.setting(db, key)
  var packages = packages_repeating(db, key, setting)
  text_order.sort_by(edit packages, package => package.name)
  followers = setups.all(db).count(setup => {
    layers = setup.layers(key, setting)
    layers.source() is :package and layers.package == setting.default
  })

  Leftovers { key, revision: setting.revision, default: setting.default, packages, followers }
}

pub fn packages_repeating(db: State, key: Str, setting: Setting) -> List<Named> {
  listed = db.packages.all().to_list()
  repeating = listed.filter(((_, package)) => package.values.get(key) == setting.default)
  repeating.map(((id, package)) => Named { id, name: package.name })
}

export mutation clear(user: User, edit db: State, edit tx: Tx, seen: Seen<Leftovers>) {
  key = seen.value.key
  setting = access.setting_to_change(db, user, key)
  current = planned(db, key)
  seen.check_unchanged(
    current,
    message: "Nothing was cleared, since the list had gone out of date. Look at it again.",
  )

  if current.packages.is_empty() { fail calls.invalid("This setting has no leftovers.") }

  take_out(edit db, key, current.packages)
  db.settings.put(key, Setting { ..setting, revision: setting.revision + 1 })
  names = current.packages.map(package => package.name).join(", ")
  history.record(edit db, tx, Event {
    summary: "cleared the leftovers of {setting.title}: {quoted(setting.default)} in {names}",
    key,
    reached: some([]),
  })
}

fn take_out(edit db: State, key: Str, packages: [Named]) {
  for listed in packages {
    _ = db.packages.update(listed.id, package => package.vary(key, none))
  }
}
