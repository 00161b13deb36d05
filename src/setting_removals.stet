// Removing a setting, after a preview of the value that each client and each package would lose.
import calls { Seen }
import fields { Fields }
import server/backend { Tx, User }
import ../share/layers { Source }
import ../share/roles { Role }
import ../share/values { Value }
import ./access
import ./history { Event }
import ./promises {
  has_exception, has_same_packages, package_value, says_reached, source_for, value_for,
}
import ./register { Named, Setting }
import ./setups { Setup }
import ./state { State }

// `package` is the package's name if the value comes from there, and otherwise empty.
pub data ClientLoss is Fields { client: Named, value: Value, source: Source, package: Text }

pub data PackageLoss is Fields { package: Named, value: Value }

pub data Removal {
  key: Text,
  title: Text,
  revision: Int,
  clients: List<ClientLoss>,
  packages: List<PackageLoss>,
}

export query preview(_: User, db: State, key: Text) -> Removal { planned(db, key) }

fn planned(db: State, key: Str) -> Removal {
  claim succeeds == (db.settings.row(key) is not none)
  claim if succeeds {
    result.key == key and result.revision == db.settings.row(key)?.revision
  }

  // Each client has one line, with its name, its value and where that comes from.
  claim if succeeds {
    result.clients.map(loss => loss.client.id) == promises.client_ids(db)
  }

  claim if succeeds {
    every loss in result.clients {
      loss.client.name == db.clients.row(loss.client.id)?.name
        and loss.value == value_for(db, loss.client.id, key)
        and loss.source == source_for(db, loss.client.id, key)
    }
  }

  // Each package's value is listed, and nothing else.
  claim if succeeds {
    every loss in result.packages { loss.value == package_value(db, loss.package.id, key) }
  }

  claim if succeeds {
    every id: Text {
      package_value(db, id, key) is none or result.packages.any(loss => loss.package.id == id)
    }
  }

  setting = access.setting(db, key)
  clients = setups.all(db).map(setup => loss_of(setup, key, setting))
  packages = db.packages.all().to_list().filter_map(((id, package)) => {
    PackageLoss { package: Named { id, name: package.name }, value: try package.values.get(key) }
  })

  Removal { key, title: setting.title, revision: setting.revision, clients, packages }
}

fn loss_of(setup: Setup, key: Str, setting: Setting) -> ClientLoss {
  layers = setup.layers(key, setting)
  package = if layers.source() is :package { setup.package?.name else "" } else { "" }
  ClientLoss { client: setup.named(), value: layers.value(), source: layers.source(), package }
}

// The packages' values go with the setting, since they're the developers' own. Exceptions aren't.
export mutation save(user: User, edit db: State, edit tx: Tx, seen: Seen<Removal>) {
  // It's saved just when its preview is current, no exception stops it, and a developer or an admin
  // sends it.
  claim if succeeds { planned(old db, seen.value.key) == seen.value }
  claim if planned(old db, seen.value.key) returns current and current == seen.value {
    succeeds
      == (user.role >= Role.developer.rank
        and every id: Text { not has_exception(old db, id, seen.value.key) })
  }

  // Every client loses that value and no other, and the history lists just those who were shown.
  claim if succeeds {
    every id: Text {
      every key: Text {
        value_for(db, id, key)
          == if key == seen.value.key { none } else { value_for(old db, id, key) }
      }
    }
  }

  claim if succeeds {
    every id: Text {
      says_reached(db, (old db).history.size(), id)
        == seen.value.clients.any(loss => loss.client.id == id)
    }
  }

  claim has_same_packages(db, old db)

  access.permit(user, :change_settings)
  key = seen.value.key
  current = planned(db, key)
  seen.check_unchanged(current)
  if db.clients.all().values().first_where(client => client.exceptions.has(key)) is some(holder) {
    fail calls.invalid(
      "This setting can't be removed while a client has an exception to it, as {holder.name} does."
    )
  }

  take_out_of_packages(edit db, key)
  db.settings.remove(key)
  reached = current.clients.map(loss => loss.client)
  history.record(edit db, tx, Event {
    summary: "removed the setting {current.title}",
    key,
    reached,
  })
}

fn take_out_of_packages(edit db: State, key: Str) {
  claim every id: Text { package_value(db, id, key) is none }
  claim has_same_package_values_but(db, old db, key)
  claim has_same_packages(db, old db)

  ids = db.packages.all().keys()
  for done, id in ids {
    invariant every earlier in ids[..done] { package_value(db, earlier, key) is none }
    invariant every other: Text { db.packages.row(other) is none or ids.has(other) }
    invariant has_same_package_values_but(db, old db, key)
    invariant has_same_packages(db, old db)

    _ = db.packages.update(id, package => package.vary(key, none))
  }
}

spec fn has_same_package_values_but(db: State, was: State, key: Str) -> Bool {
  every id: Text {
    every other: Text {
      other == key or package_value(db, id, other) == package_value(was, id, other)
    }
  }
}
