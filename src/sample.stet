// Lets an admin fill an empty register with a made-up agency, to try the app out.
import calls
import server/backend { Tx, User }
import ../share/values { Value }
import ./access
import ./calendar
import ./history { Event }
import ./people
import ./register { Client, Exception, Package }
import ./sample_rows { SampleClient }
import ./settings
import ./state { State }

export mutation load(user: User, edit db: State, edit tx: Tx) {
  access.permit(user, :administer)
  if db.settings.size() + db.packages.size() + db.clients.size() > 0 {
    fail calls.invalid("The sample can only be loaded into an empty register.")
  }

  for (key, setting) in sample_rows.settings() { settings.insert(edit db, key, setting) }
  for package in sample_packages(db) { db.packages.insert(tx.new_id(), package) }
  for client in sample_clients(db, people.manager_ids(tx.members), tx.user_id, tx.now) {
    db.clients.insert(tx.new_id(), client)
  }

  history.record(edit db, tx, Event { summary: "loaded the sample agency" })
}

fn sample_packages(db: State) -> List<Package> {
  sample_rows.packages.map(sample => {
    var package = Package { name: sample.name, description: sample.description }
    for (key, typed) in sample.values { package.vary(key, value_of(db, key, typed)) }
    package
  })
}

// They're dealt out among any account managers who have been invited.
fn sample_clients(db: State, managers: [Text], author_id: Str, now: Moment) -> List<Client> {
  claim if succeeds {
    every client in result {
      every _, exception in client.exceptions { exception.author_id == author_id }
    }
  }

  package_ids = Map.of(db.packages.all().to_list(), ((id, package)) => (Text(package.name), id))
  var clients = List<Client>()
  for index, sample in sample_rows.clients {
    clients.push(Client {
      name: sample.name,
      manager_id: if managers.is_empty() { none } else { managers[index % managers.size] },
      package_id: package_ids.get(sample.package),
      exceptions: exceptions_of(db, sample, author_id, now),
    })
  }

  clients
}

fn exceptions_of(
  db: State,
  sample: SampleClient,
  author_id: Str,
  now: Moment,
) -> Map<Text, Exception> {
  claim if succeeds {
    every _, exception in result { exception.author_id == author_id }
  }

  var exceptions = Map<Text, Exception>()
  for (key, typed, review_in_days, reason) in sample.exceptions {
    review_on = if review_in_days is some(days) {
      calendar.day_of(now).plus_days(days)
    } else {
      none
    }

    value = value_of(db, key, typed)
    exceptions[key] = Exception { value, reason, review_on, author_id, saved_at: now }
  }

  exceptions
}

fn value_of(db: State, key: Str, typed: Str) -> Value {
  register.typed_value(access.setting(db, key).kind, typed, key)
}
