// The agency's clients: their names, their packages and who manages them.
import calls { Edit, Seen }
import fields { Fields }
import server/backend { Tx, User }
import ./access
import ./account
import ./history { Event }
import ./names { free_name }
import ./people
import ./register { Client, max_clients, Name, Named }
import ./setups { Setup }
import ./state { State }

// `last_exception_at` stops a removal if an exception has been saved since this was shown.
pub data ShownClient is Fields {
  key id: Text,
  name: Name,
  package: Named?,
  manager: Named?,
  exception_count: Int,
  last_exception_at: Moment?,
  may_change: Bool,
}

export query list(user: User, db: State) -> List<ShownClient> {
  setups.by_name(db).map(setup => shown(db, user, setup))
}

export query one(user: User, db: State, id: Text) -> ShownClient {
  shown(db, user, setups.of(db, id, access.client(db, id)))
}

fn shown(db: State, user: User, setup: Setup) -> ShownClient {
  client = setup.client
  ShownClient {
    id: setup.id,
    name: client.name,
    package: setup.named_package(),
    manager: client.manager_id.map(id => Named { id, name: account.name_of(db, id) }),
    exception_count: client.exceptions.size,
    last_exception_at: client.exceptions.map((_, exception) => exception.saved_at).max(),
    may_change: access.may_change_client(user, client),
  }
}

export mutation add(
  user: User,
  edit db: State,
  edit tx: Tx,
  name: Name,
  package_id: Text?,
) -> Text {
  manager_id = access.manager_of_new_client(user)
  if db.clients.size() >= max_clients {
    fail calls.invalid(
      "The register is full. It can have at most {max_clients.with_commas()} clients."
    )
  }

  if package_id is some(chosen) { _ = access.package(db, chosen) }
  id = tx.new_id()
  client = Client { name: free_name(db, :client, id, name), manager_id, package_id }
  db.clients.insert(id, client)
  history.record(edit db, tx, Event { summary: "added the client {client.name}", client_id: id })
  id
}

export mutation rename(
  user: User,
  edit db: State,
  edit tx: Tx,
  id: Text,
  name: Edit<Name>,
) -> Name {
  var client = access.client_to_change(db, user, id)
  old_name = client.name
  client.name = free_name(db, :client, id, name.over(client.name))
  if client.name == old_name { return old_name }

  db.clients.put(id, client)
  history.record(edit db, tx, Event {
    summary: "renamed {old_name} to {client.name}",
    client_id: id,
  })

  client.name
}

export mutation hand_over(
  user: User,
  edit db: State,
  edit tx: Tx,
  id: Text,
  to: Edit<Text?>,
) -> Text? {
  var client = access.client_to_administer(db, user, id)
  chosen_id = to.over(client.manager_id)
  if chosen_id == client.manager_id { return chosen_id }

  client.manager_id = chosen_id
  if client.manager_id is some(chosen) and not people.manager_ids(tx.members).has(chosen) {
    fail calls.invalid("Choose an account manager whose account isn't disabled.")
  }

  db.clients.put(id, client)
  manager = client.manager_id.map(manager_id => account.name_of(db, manager_id)) else "nobody"
  history.record(edit db, tx, Event { summary: "handed {client.name} to {manager}", client_id: id })
  client.manager_id
}

export mutation remove(user: User, edit db: State, edit tx: Tx, seen: Seen<ShownClient>) {
  id = seen.value.id
  client = access.client_to_administer(db, user, id)
  seen.check_unchanged(shown(db, user, setups.of(db, id, client)))
  db.clients.remove(id)
  history.record(edit db, tx, Event { summary: "removed the client {client.name}", client_id: id })
}
