// The value that each client ends up with for each setting, and where it comes from.
import fields { Fields }
import time
import server/backend { User }
import ../share/layers { Layers, Source }
import ../share/values { Kind }
import ./access
import ./account
import ./calendar
import ./promises { client_ids, is_shown_truly, setting_keys }
import ./register { Exception, Named, Reason, Setting }
import ./setups { Setup }
import ./state { State }

// An exception, as it's entered.
pub data Terms is Fields { typed: Text, reason: Reason, review_on: time.Date? = none }

pub fn Terms.new(exception: Exception) -> Terms {
  Terms {
    typed: exception.value.written(),
    reason: exception.reason,
    review_on: exception.review_on,
  }
}

pub data ShownException is Fields { terms: Terms, author: Text, saved_on: time.Date }

// `written` and `source` follow from `layers`. They're here for a table to search, sort and filter.
pub data FinalValue is Fields {
  client: Named,
  package: Named?,
  key: Text,
  title: Text,
  kind: Kind,
  layers: Layers,
  written: Text,
  source: Source,
  exception: ShownException?,
  may_change: Bool,
}

export query of_client(user: User, db: State, id: Text) -> List<FinalValue> {
  claim succeeds == (db.clients.row(id) is not none)
  claim if succeeds { result.map(row => row.key) == setting_keys(db) }
  claim if succeeds {
    every row in result { row.client.id == id and is_shown_truly(row, db) }
  }

  setup = setups.of(db, id, access.client(db, id))
  db.settings.all().to_list().map(((key, setting)) => one(db, user, setup, key, setting))
}

export query of_setting(user: User, db: State, key: Text) -> List<FinalValue> {
  claim succeeds == (db.settings.row(key) is not none)
  claim if succeeds {
    is_permutation(result.map(row => row.client.id), client_ids(db))
  }

  claim if succeeds {
    every row in result { row.key == key and is_shown_truly(row, db) }
  }

  setting = access.setting(db, key)
  setups.by_name(db).map(setup => one(db, user, setup, key, setting))
}

// `oldest` has the first few of `total`, starting with the one that has been due the longest.
pub data DueReviews { oldest: List<FinalValue>, total: Int }

const most_reviews_listed = 50

// The page says which day it is, since a query that read the clock would be run every few seconds.
export query due_for_review(user: User, db: State, today: time.Date) -> DueReviews {
  reminded = setups.by_name(db).filter(setup => access.is_reminded_of(user, setup.client))
  var due = List<(time.Date, Int, Text)>()
  for at, setup in reminded {
    for key, exception in setup.client.exceptions {
      if exception.review_on is some(day) and day <= today { due.push((day, at, key)) }
    }
  }

  due.sort_by(((day, _, _)) => day)
  oldest = due[..min(due.size, most_reviews_listed)].map(((_, at, key)) => {
    one(db, user, reminded[at], key, access.setting(db, key))
  })

  DueReviews { oldest, total: due.size }
}

pub fn one(db: State, user: User, setup: Setup, key: Str, setting: Setting) -> FinalValue {
  found = setup.layers(key, setting)
  FinalValue {
    client: setup.named(),
    package: setup.named_package(),
    key,
    title: setting.title,
    kind: setting.kind,
    layers: found,
    written: found.value().written(),
    source: found.source(),
    exception: setup.client.exceptions.get(key).map(exception => ShownException {
      terms: Terms(exception),
      author: account.name_of(db, exception.author_id),
      saved_on: calendar.day_of(exception.saved_at),
    }),
    may_change: access.may_change_client(user, setup.client),
  }
}
