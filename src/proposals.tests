// Compares previews with a plain model of the brief, over generated registers and proposals.
import ../share/values { Range }
import ./previews
import ./register { Exception, Package }

// Few values, so that an exception or a package often equals the default.
type Small = Int where 0 <= it <= 2

data ModelClient { package: Small?, exception: Small? }
data Model { default: Small, packages: [Small?; 3], clients: List<ModelClient> }

fn Model.value_for(self, client: ModelClient) -> Int {
  if client.exception is some(own) { return own }
  if client.package is some(index) and @packages[index] is some(varied) { return varied }
  @default
}

fn Model.as_state(self) -> State {
  var db = State {}
  db.settings.put("n", Setting {
    title: "N",
    description: "",
    kind: :number(Range {}),
    default: :number(@default),
  })

  for index, varied in @packages {
    var package = Package { name: "Package" }
    package.vary("n", varied.map(number => Value.number(number)))
    db.packages.put("{index}", package)
  }

  for index, modeled in @clients {
    var client = Client {
      name: "Client",
      manager_id: none,
      package_id: modeled.package.map(it => "{it}"),
    }

    if modeled.exception is some(own) {
      client.set_exception("n", Exception {
        value: :number(own),
        reason: "Agreed",
        author_id: "",
        saved_at: Moment.epoch(),
      })
    }

    db.clients.put(index.zero_pad(6), client)
  }

  db
}

test "a preview agrees with a plain model, and a current one is always saved" (
  before: Model,
  package: Small?,
  number: Small?,
) {
  var after = copy before, db = before.as_state()
  proposal: Proposal = if package is some(index) {
    after.packages[index] = number
    :package(PackageValue { package_id: "{index}", value: number.map(it => Value.number(it)) })
  } else {
    after.default = number else 0
    :default(:number(after.default))
  }

  seen = previews.preview(db, "n", proposal)
  var changed = List<Text>()
  for index, client in before.clients {
    if before.value_for(client) != after.value_for(client) { changed.push(index.zero_pad(6)) }
  }

  expect reached(seen.effects).map(client => client.id) == changed
  expect (previews.carry_out(edit db, seen) fails _) == (after == before)
  setting = db.settings.get("n") else panic("it's still there")
  expect setups.all(db).map(setup => setup.layers("n", setting).value())
    == after.clients.map(client => Value.number(after.value_for(client)))
}
