// Moving a client to another package, after a preview of what that would change for it.
import calls { Seen }
import server/backend { Tx, User }
import ../share/layers { Layers }
import ./access
import ./history { Event }
import ./register { Client, Named }
import ./setups
import ./state { State }

pub data Difference { key: Text, title: Text, before: Layers, after: Layers }

// `differences` has each setting that the two packages disagree on, even if an exception hides
// that.
pub data Move { client_id: Text, from: Named?, to: Named?, differences: List<Difference> }

export query preview(_: User, db: State, client_id: Text, package_id: Text?) -> Move {
  planned(db, client_id, package_id)
}

fn planned(db: State, client_id: Str, package_id: Text?) -> Move {
  now = setups.of(db, client_id, access.client(db, client_id))
  if package_id is some(chosen) { _ = access.package(db, chosen) }
  moved = setups.of(db, client_id, Client { ..now.client, package_id })
  var differences = List<Difference>()
  for key, setting in db.settings.all().to_map() {
    (before, after) = (now.layers(key, setting), moved.layers(key, setting))
    if before.inherited() != after.inherited() {
      differences.push(Difference { key, title: setting.title, before, after })
    }
  }

  Move { client_id, from: now.named_package(), to: moved.named_package(), differences }
}

export mutation save(user: User, edit db: State, edit tx: Tx, seen: Seen<Move>) {
  move = seen.value
  var client = access.client_to_change(db, user, move.client_id)
  seen.check_unchanged(planned(db, move.client_id, move.to?.id))
  if move.to == move.from { fail calls.invalid("Choose another package.") }

  client.package_id = move.to?.id
  db.clients.put(move.client_id, client)
  summary: Text = "moved {client.name} from {move.from?.name else "no package"} to {move.to?.name else "no package"}"
  history.record(edit db, tx, Event { summary, client_id: move.client_id })
}
