// How many clients follow each default, and which defaults most of them override.
import fields { Fields }
import ../share/layers { Layers }
import ../share/values { Value }

pub data Favorite is Fields { value: Value, clients: Int }

// A client overrides a default if a package or an exception decides its value, whatever that is.
pub data Tally is Fields {
  clients: Int,
  by_package: Int,
  by_exception: Int,
  overriding: Int,
  is_mostly_overridden: Bool,
}

// `clients` has each client's layers for one setting.
pub fn of(clients: [Layers]) -> Tally {
  claim result.overriding == clients.count(it => it.package is not none or it.exception is not none)
  claim result.overriding == result.by_package + result.by_exception
  claim result.is_mostly_overridden == (2 * result.overriding > clients.size)

  overriding = clients.count(it => it.source() is not :default)
  Tally {
    clients: clients.size,
    by_package: clients.count(it => it.source() is :package),
    by_exception: clients.count(it => it.source() is :exception),
    overriding,
    is_mostly_overridden: overriding > clients.size / 2,
  }
}

// A value that might make a better default, since more clients end up with it than with any other.
pub fn favorite(clients: [Layers]) -> Favorite? {
  var counts = Map<Value, Int>()
  for client in clients { counts.get_or_insert(client.value(), 0) += 1 }

  most = try counts.values().max()
  [value] = counts.keys().filter(it => counts.get(it) == most) else return none
  if value == clients.first()?.default { none } else { Favorite { value, clients: most } }
}
