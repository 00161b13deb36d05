// Moving a client to another package, after a preview of what that would change for it.
import calls { Seen }
import server/backend { Tx, User }
import ../share/layers { Layers }
import ./access
import ./history { Event }
import ./promises { value_for }
import ./register { Client, Named }
import ./setups
import ./state { State }

pub data Difference { key: Text, title: Text, before: Layers, after: Layers }

// `differences` has each setting that the two packages disagree on, even if an exception hides
// that.
pub data Move { client_id: Text, from: Named?, to: Named?, differences: List<Difference> }

export query preview(_: User, db: State, client_id: Text, package_id: Text?) -> Move {
  planned(db, client_id, package_id)
}

fn planned(db: State, client_id: Str, package_id: Text?) -> Move {
  claim if succeeds {
    result.client_id == client_id and result.to?.id == package_id
  }

  claim if succeeds {
    every difference in result.differences {
      difference.before.value() == value_for(db, client_id, difference.key)
    }
  }

  now = setups.of(db, client_id, access.client(db, client_id))
  if package_id is some(chosen) { _ = access.package(db, chosen) }
  moved = setups.of(db, client_id, Client { ..now.client, package_id })
  compared = db.settings.all().to_list().map(((key, setting)) => Difference {
    key,
    title: setting.title,
    before: now.layers(key, setting),
    after: moved.layers(key, setting),
  })

  differences = compared.filter(it => it.before.inherited() != it.after.inherited())
  Move { client_id, from: now.named_package(), to: moved.named_package(), differences }
}

export mutation save(user: User, edit db: State, edit tx: Tx, seen: Seen<Move>) {
  // The client ends up on the package that was shown, even if that changes none of its values.
  claim if succeeds {
    db.clients.row(seen.value.client_id) is some(moved) and moved.package_id == seen.value.to?.id
  }

  // Each value that the preview showed comes true, and no other changes.
  claim if succeeds {
    every difference in seen.value.differences {
      difference.after.value() == value_for(db, seen.value.client_id, difference.key)
    }
  }

  claim if succeeds {
    every key: Text {
      seen.value.differences.any(difference => difference.key == key)
        or value_for(db, seen.value.client_id, key) == value_for(old db, seen.value.client_id, key)
    }
  }

  move = seen.value
  var client = access.client_to_change(db, user, move.client_id)
  seen.check_unchanged(planned(db, move.client_id, move.to?.id))
  if move.to == move.from { fail calls.invalid("Choose another package.") }

  client.package_id = move.to?.id
  db.clients.put(move.client_id, client)
  summary: Text = "moved {client.name} from {move.from?.name else "no package"} to {move.to?.name else "no package"}"
  history.record(edit db, tx, Event { summary, client_id: move.client_id })
}
