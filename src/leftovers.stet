// Leftovers are the packages' values that only repeat their setting's default. An exception is
// never one, since it's the client's own and has to survive even when it equals the default.
import extra/text_order
import server/backend { User }
import ../share/values { Value }
import ./access
import ./register { Named, Setting }
import ./setups
import ./state { State }

// `followers` counts the clients whose value would then come from the default. They aren't named,
// so that work on clients only spoils the list if it changes that number.
pub data Leftovers {
  key: Text,
  revision: Int,
  default: Value,
  packages: List<Named>,
  followers: Int,
}

export query preview(_: User, db: State, key: Text) -> Leftovers { planned(db, key) }

fn planned(db: State, key: Str) -> Leftovers {
  setting = access.setting(db, key)
  var packages = packages_repeating(db, key, setting)
  text_order.sort_by(edit packages, package => package.name)
  followers = setups.all(db).count(setup => {
    layers = setup.layers(key, setting)
    layers.source() is :package and layers.package == setting.default
  })

  Leftovers { key, revision: setting.revision, default: setting.default, packages, followers }
}

fn packages_repeating(db: State, key: Str, setting: Setting) -> List<Named> {
  listed = db.packages.all().to_list()
  repeating = listed.filter(((_, package)) => package.values.get(key) == setting.default)
  repeating.map(((id, package)) => Named { id, name: package.name })
}
