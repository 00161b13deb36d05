// Leftovers are the packages' values that only repeat their setting's default. An exception is
// never one, since it's the client's own and has to survive even when it equals the default.
import calls { Seen }
import extra/text_order
import server/backend { Tx, User }
import ../share/roles { Role }
import ../share/values { Value }
import ./access
import ./history { Event }
import ./promises { client_ids, is_leftover, package_value, source_for }
import ./register { Named, Setting }
import ./setups
import ./state { State }
import ./wording { quoted }

// `followers` counts the clients whose value would then come from the default. They aren't named,
// so that work on clients only spoils the list if it changes that number.
pub data Leftovers {
  key: Text,
  revision: Int,
  default: Value,
  packages: List<Named>,
  followers: Int,
}

export query preview(_: User, db: State, key: Text) -> Leftovers { planned(db, key) }

fn planned(db: State, key: Str) -> Leftovers {
  claim succeeds == (db.settings.row(key) is not none)
  claim if succeeds {
    db.settings.row(key) is some(saved)
      and (result.key, result.revision, result.default) == (key, saved.revision, saved.default)
  }

  // Each leftover is listed under its package's name, and nothing else is.
  claim if succeeds {
    every id: Text {
      result.packages.any(it => it.id == id) == is_leftover(db, id, key)
    }
  }

  claim if succeeds {
    every listed in result.packages { listed.name == db.packages.row(listed.id)?.name }
  }

  claim if succeeds {
    result.followers == client_ids(db).count(id => promises.uses_leftover(db, id, key))
  }

  setting = access.setting(db, key)
  var packages = packages_repeating(db, key, setting)
  spec unsorted = packages
  text_order.sort_by(edit packages, package => package.name)
  prove is_permutation(packages, unsorted)
  followers = setups.all(db).count(setup => {
    layers = setup.layers(key, setting)
    layers.source() is :package and layers.package == setting.default
  })

  Leftovers { key, revision: setting.revision, default: setting.default, packages, followers }
}

pub fn packages_repeating(db: State, key: Str, setting: Setting) -> List<Named> {
  claim every id: Text {
    result.any(it => it.id == id) == (package_value(db, id, key) == setting.default)
  }

  claim every named in result { named.name == db.packages.row(named.id)?.name }

  listed = db.packages.all().to_list()
  repeating = listed.filter(((_, package)) => package.values.get(key) == setting.default)
  repeating.map(((id, package)) => Named { id, name: package.name })
}

export mutation clear(user: User, edit db: State, edit tx: Tx, seen: Seen<Leftovers>) {
  // It's cleared just when a developer or an admin sends its current list, and that isn't empty.
  claim if succeeds { planned(old db, seen.value.key) == seen.value }
  claim if planned(old db, seen.value.key) returns current and current == seen.value {
    succeeds == (user.role >= Role.developer.rank and not seen.value.packages.is_empty())
  }

  // No client's final value changes, and nor does its row, which has its exceptions.
  claim if succeeds { promises.keeps_values_and_exceptions(old db, db) }
  claim identical(db.clients, (old db).clients)

  // Exactly the values on the list go, and as many more clients follow the default as it said.
  claim if succeeds { lacks_just(db, old db, seen.value.key, seen.value.packages) }
  claim if succeeds {
    seen.value.followers == client_ids(old db).count(id => {
      source_for(db, id, seen.value.key) is :default
        and source_for(old db, id, seen.value.key) is not :default
    })
  }

  // The setting only gets a new revision, which spoils its previews, and the others are left alone.
  claim if succeeds {
    (old db).settings.row(seen.value.key) is some(was)
      and db.settings.row(seen.value.key) == Setting { ..was, revision: was.revision + 1 }
      and db.settings.differs_only_at((old db).settings, seen.value.key)
  }

  // The history gets one entry, which is about that setting and no client.
  claim if succeeds {
    db.history.size() == (old db).history.size() + 1
      and db.history.row((old db).history.size()) is some(entry)
      and entry.event.key == seen.value.key
      and entry.event.client_id is none
      and entry.event.reached is some([])
  }

  key = seen.value.key
  setting = access.setting_to_change(db, user, key)
  current = planned(db, key)
  seen.check_unchanged(
    current,
    message: "Nothing was cleared, since the list had gone out of date. Look at it again.",
  )

  if current.packages.is_empty() { fail calls.invalid("This setting has no leftovers.") }

  take_out(edit db, key, current.packages)
  db.settings.put(key, Setting { ..setting, revision: setting.revision + 1 })
  names = current.packages.map(package => package.name).join(", ")
  history.record(edit db, tx, Event {
    summary: "cleared the leftovers of {setting.title}: {quoted(setting.default)} in {names}",
    key,
    reached: some([]),
  })
}

fn take_out(edit db: State, key: Str, packages: [Named]) {
  claim lacks_just(db, old db, key, packages)

  for listed in packages {
    _ = db.packages.update(listed.id, package => package.vary(key, none))
  }
}

// Whether these packages have lost their values for this key, and no other package value differs.
spec fn lacks_just(db: State, was: State, key: Text, packages: [Named]) -> Bool {
  promises.has_same_packages(db, was) and every id: Text {
    every other: Text {
      is_listed = other == key and packages.any(it => it.id == id)
      package_value(db, id, other) == if is_listed { none } else { package_value(was, id, other) }
    }
  }
}
