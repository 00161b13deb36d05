// The packages, each of which varies some of the defaults for the clients that are on it.
import calls { Edit, Seen }
import fields { Fields }
import extra/text_order
import server/backend { Tx, User }
import ../share/values { Value }
import ./access
import ./history { Event }
import ./names { free_name }
import ./register { Description, Name, Named, Package }
import ./state { State }

pub data PackageDetails { name: Name, description: Description = "" }

pub data Variation is Fields { key: Text, title: Text, default: Value, value: Value }

pub data ShownPackage {
  key id: Text,
  details: PackageDetails,
  variations: List<Variation>,
  clients: List<Named>,
}

export query list(_: User, db: State) -> List<ShownPackage> {
  db.packages.all().map(row => shown(db, row.key(), row.value()))
}

export query one(_: User, db: State, id: Text) -> ShownPackage {
  shown(db, id, access.package(db, id))
}

fn shown(db: State, id: Str, package: Package) -> ShownPackage {
  var variations = List<Variation>()
  for key, setting in db.settings.all().to_map() {
    value = package.values.get(key) else continue
    variations.push(Variation { key, title: setting.title, default: setting.default, value })
  }

  ShownPackage { id, details: PackageDetails(package), variations, clients: clients_on(db, id) }
}

fn PackageDetails.new(package: Package) -> PackageDetails {
  PackageDetails { name: package.name, description: package.description }
}

fn clients_on(db: State, package_id: Str) -> List<Named> {
  claim every id: Text {
    if db.clients.row(id) is some(client) and client.package_id == package_id { result.size > 0 }
  }

  on_it = db.clients.all().to_list().filter(((_, client)) => client.package_id == package_id)
  var found = on_it.map(((id, client)) => Named { id, name: client.name })
  text_order.sort_by(edit found, client => client.name)
  found
}

export mutation add(user: User, edit db: State, edit tx: Tx, details: PackageDetails) -> Text {
  access.permit(user, :change_settings)
  id = tx.new_id()
  name = free_name(db, :package, id, details.name)
  db.packages.insert(id, Package { name, description: details.description })
  history.record(edit db, tx, Event { summary: "added the package {name}" })
  id
}

export mutation update(
  user: User,
  edit db: State,
  edit tx: Tx,
  id: Text,
  change: Edit<PackageDetails>,
) -> PackageDetails {
  var package = access.package_to_change(db, user, id)
  details = change.over(PackageDetails(package))
  if details == PackageDetails(package) { return details }

  package.name = free_name(db, :package, id, details.name)
  package.description = details.description
  db.packages.put(id, package)
  history.record(edit db, tx, Event { summary: "edited the package {package.name}" })
  PackageDetails(package)
}

export mutation remove(user: User, edit db: State, edit tx: Tx, seen: Seen<ShownPackage>) {
  id = seen.value.id
  current = shown(db, id, access.package_to_change(db, user, id))
  if current.clients.first() is some(client) {
    fail calls.invalid("A package can't be removed while a client is on it, as {client.name} is.")
  }

  seen.check_unchanged(current)
  db.packages.remove(id)
  history.record(edit db, tx, Event { summary: "removed the package {current.details.name}" })
}
