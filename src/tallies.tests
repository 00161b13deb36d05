// One client's layers, for a setting whose default is 1.
fn client(package: Int? = none, exception: Int? = none) -> Layers {
  Layers {
    default: :number(1),
    package: package.map(number => Value.number(number)),
    exception: exception.map(number => Value.number(number)),
  }
}

test "most means more than half, and a client is counted once" {
  expect not of([]).is_mostly_overridden
  expect not of([client(), client(package: 2, exception: 3)]).is_mostly_overridden
  expect of([client(), client(package: 2), client(package: 2, exception: 1)]) == Tally {
    clients: 3,
    by_package: 1,
    by_exception: 1,
    overriding: 2,
    is_mostly_overridden: true,
  }
}

test "there's no favorite in a tie, or if it's the default" {
  expect favorite([]) is none
  expect favorite([client(package: 2), client(exception: 3)]) is none
  expect favorite([client(), client(exception: 1), client(package: 2)]) is none
  expect favorite([client(), client(exception: 2), client(package: 2)])
    == Favorite { value: :number(2), clients: 2 }
}
