// Lets an admin fill an empty register with a made-up agency, to try the app out.
import calls
import server/backend { Tx, User }
import ../share/values { Value }
import ./access
import ./calendar
import ./history { Event }
import ./people
import ./promises { is_allowed }
import ./register { Client, Exception, Package, Setting }
import ./sample_rows { SampleClient, SamplePackage }
import ./settings { first_revision }
import ./state { State }

export mutation load(user: User, edit db: State, edit tx: Tx) {
  access.permit(user, :administer)
  if db.settings.size() + db.packages.size() + db.clients.size() > 0 {
    fail calls.invalid("The sample can only be loaded into an empty register.")
  }

  for (key, setting) in sample_rows.settings() {
    invariant every added: Text {
      if db.settings.row(added) is some(row) {
        row.revision == first_revision(db, added) and row.default.is_trimmed()
      }
    }

    db.settings.insert(key, Setting { ..setting, revision: first_revision(db, key) })
  }

  for package in sample_packages(db) {
    invariant every id: Text {
      if db.packages.row(id) is some(row) { has_allowed_values(row, db) }
    }

    db.packages.insert(tx.new_id(), package)
  }

  for done, client in sample_clients(db, people.manager_ids(tx.members), tx.user_id, tx.now) {
    invariant db.clients.size() <= done
    invariant every id: Text {
      if db.clients.row(id) is some(row) { has_allowed_exceptions(row, db) }
    }

    db.clients.insert(tx.new_id(), client)
  }

  history.record(edit db, tx, Event { summary: "loaded the sample agency" })
}

fn sample_packages(db: State) -> List<Package> {
  claim if succeeds {
    every package in result { has_allowed_values(package, db) }
  }

  sample_rows.packages.map(sample => sample_package(db, sample))
}

fn sample_package(db: State, sample: SamplePackage) -> Package {
  claim if succeeds { has_allowed_values(result, db) }

  var varied = Map<Text, Value>()
  for (key, typed) in sample.values { varied[key] = value_of(db, key, typed) }
  Package { name: sample.name, description: sample.description, values: Frozen.of(varied) }
}

// They're dealt out among any account managers who have been invited.
fn sample_clients(db: State, managers: [Text], author_id: Str, now: Moment) -> List<Client> {
  claim if succeeds { result.size == sample_rows.clients.size }
  claim if succeeds {
    every client in result {
      every key, exception in client.exceptions {
        exception.author_id == author_id and is_allowed(db, key, exception.value)
      }
    }
  }

  claim if succeeds {
    every client in result {
      if client.package_id is some(id) { db.packages.row(id) is not none }
    }
  }

  package_ids = Map.of(db.packages.all().to_list(), ((id, package)) => (Text(package.name), id))
  var clients = List<Client>()
  for index, sample in sample_rows.clients {
    clients.push(Client {
      name: sample.name,
      manager_id: if managers.is_empty() { none } else { managers[index % managers.size] },
      package_id: package_ids.get(sample.package),
      exceptions: Frozen.of(exceptions_of(db, sample, author_id, now)),
    })
  }

  clients
}

fn exceptions_of(
  db: State,
  sample: SampleClient,
  author_id: Str,
  now: Moment,
) -> Map<Text, Exception> {
  claim if succeeds {
    every key, exception in result {
      exception.author_id == author_id and is_allowed(db, key, exception.value)
    }
  }

  var exceptions = Map<Text, Exception>()
  for (key, typed, review_in_days, reason) in sample.exceptions {
    review_on = if review_in_days is some(days) {
      calendar.day_of(now).plus_days(days)
    } else {
      none
    }

    value = value_of(db, key, typed)
    exceptions[key] = Exception { value, reason, review_on, author_id, saved_at: now }
  }

  exceptions
}

fn value_of(db: State, key: Str, typed: Str) -> Value {
  claim if succeeds { is_allowed(db, key, result) and result.is_trimmed() }

  register.typed_value(access.setting(db, key).kind, typed, key)
}

spec fn has_allowed_values(package: Package, db: State) -> Bool {
  every key, value in package.values { is_allowed(db, key, value) and value.is_trimmed() }
}

spec fn has_allowed_exceptions(client: Client, db: State) -> Bool {
  every key, exception in client.exceptions { is_allowed(db, key, exception.value) }
}
