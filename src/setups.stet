// A client together with its package, which is all that's needed to work out its values.
import extra/text_order
import ../share/layers { Layers }
import ./promises
import ./register { Client, Named, Package, Setting }
import ./state { State }

pub data Setup { id: Text, client: Client, package: Package? }

pub fn of(db: State, id: Str, take client: Client) -> Setup {
  package = if client.package_id is some(package_id) { db.packages.get(package_id) } else { none }
  Setup { id, client, package }
}

// Every client's, in the order that they were added.
pub fn all(db: State) -> List<Setup> {
  claim every setup in result {
    db.clients.row(setup.id) is some(client) and identical(setup, of(db, setup.id, client))
  }

  claim identical(result.map(setup => (setup.id, setup.client)), db.clients.entries())

  db.clients.all().to_list().map(((id, client)) => of(db, id, client))
}

pub fn by_name(db: State) -> List<Setup> {
  claim is_permutation(result.map(setup => setup.id), promises.client_ids(db))
  claim every setup in result {
    db.clients.row(setup.id) is some(client) and identical(setup, of(db, setup.id, client))
  }

  var sorted = all(db)
  spec unsorted = sorted
  text_order.sort_by(edit sorted, setup => setup.client.name)
  prove is_permutation(sorted, unsorted)
  prove identical(unsorted.map(setup => setup.id), promises.client_ids(db))
  proof permutation_map(sorted, unsorted, setup => setup.id)
  sorted
}

pub fn Setup.layers(self, key: Str, setting: Setting) -> Layers {
  Layers {
    default: setting.default,
    package: if @package is some(package) { package.values.get(key) } else { none },
    exception: @client.exceptions.get(key)?.value,
  }
}

pub fn Setup.named(self) -> Named { Named { id: @id, name: @client.name } }

pub fn Setup.named_package(self) -> Named? {
  Named { id: try @client.package_id, name: try @package?.name }
}
