// Lets an admin fill an empty register with a made-up agency, to try the app out.
import calls
import server/backend { Tx, User }
import ../share/values { Value }
import ./access
import ./calendar
import ./history { Event }
import ./people
import ./register { Client, Exception, Package, Setting }
import ./sample_rows { SampleClient }
import ./state { State }

// The clients are dealt out among any account managers who have been invited.
export mutation load(user: User, edit db: State, edit tx: Tx) {
  access.permit(user, :administer)
  if db.settings.size() + db.packages.size() + db.clients.size() > 0 {
    fail calls.invalid("The sample can only be loaded into an empty register.")
  }

  for (key, title, kind, typed, description) in sample_rows.settings {
    default = register.typed_value(kind, typed, key)
    db.settings.put(key, Setting { title, description, kind, default })
  }

  var package_ids = Map<Text, Text>()
  for sample in sample_rows.packages {
    var package = Package { name: sample.name, description: sample.description }
    for (key, typed) in sample.values { package.vary(key, value_of(db, key, typed)) }
    id = tx.new_id()
    db.packages.insert(id, package)
    package_ids[sample.name] = id
  }

  managers = people.manager_ids(tx.members)
  for index, sample in sample_rows.clients {
    client = Client {
      name: sample.name,
      manager_id: if managers.is_empty() { none } else { managers[index % managers.size] },
      package_id: package_ids.get(sample.package),
      exceptions: exceptions_of(db, sample, user.id, tx.now),
    }

    db.clients.insert(tx.new_id(), client)
  }

  history.record(edit db, tx, Event { summary: "loaded the sample agency" })
}

fn exceptions_of(
  db: State,
  sample: SampleClient,
  author_id: Str,
  now: Moment,
) -> Map<Text, Exception> {
  var exceptions = Map<Text, Exception>()
  for (key, typed, review_in_days, reason) in sample.exceptions {
    review_on = if review_in_days is some(days) {
      calendar.day_of(now).plus_days(days)
    } else {
      none
    }

    value = value_of(db, key, typed)
    exceptions[key] = Exception { value, reason, review_on, author_id, saved_at: now }
  }

  exceptions
}

fn value_of(db: State, key: Str, typed: Str) -> Value {
  register.typed_value(access.setting(db, key).kind, typed, key)
}
