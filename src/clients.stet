// The agency's clients: their names, their packages and who manages them.
import fields { Fields }
import server/backend { Tx, User }
import ./access
import ./account
import ./names
import ./register { Client, Name, Named }
import ./setups { Setup }
import ./state { State }

pub data ShownClient is Fields {
  key id: Text,
  name: Name,
  package: Named?,
  manager: Named?,
  exception_count: Int,
  may_change: Bool,
}

export query list(user: User, db: State) -> List<ShownClient> {
  setups.all(db).map(setup => shown(db, user, setup))
}

export query one(user: User, db: State, id: Text) -> ShownClient {
  shown(db, user, setups.of(db, id, access.client(db, id)))
}

fn shown(db: State, user: User, setup: Setup) -> ShownClient {
  client = setup.client
  ShownClient {
    id: setup.id,
    name: client.name,
    package: setup.named_package(),
    manager: client.manager_id.map(id => Named { id, name: account.name_of(db, id) }),
    exception_count: client.exceptions.size,
    may_change: access.may_change_client(user, client),
  }
}

export mutation add(
  user: User,
  edit db: State,
  edit tx: Tx,
  name: Name,
  package_id: Text?,
) -> Text {
  manager_id = access.manager_of_new_client(user)
  if package_id is some(chosen) { _ = access.package(db, chosen) }
  id = tx.new_id()
  db.clients.insert(id, Client { name: free_name(db, id, name), manager_id, package_id })
  id
}

fn free_name(db: State, id: Str, typed: Str) -> Name {
  others = db.clients.all().to_list().filter(((other_id, _)) => other_id != id)
  names.unique(typed, others.map(((_, other)) => other.name), "client")
}
