// Recording, changing and removing a client's exceptions.
import calls { Edit, Seen }
import time
import server/backend { Tx, User }
import ./access
import ./calendar
import ./final_values { FinalValue, Terms }
import ./history { Event }
import ./promises
import ./register { Exception, Reason }
import ./setups
import ./state { State }
import ./wording { quoted }

// `change` begins from none for a new exception, so that two people can't both add one unawares.
export mutation save(
  user: User,
  edit db: State,
  edit tx: Tx,
  client_id: Text,
  key: Text,
  change: Edit<Terms?>,
) -> Terms? {
  // The client then has an exception of its own, even if it equals the default or its package's.
  claim if succeeds { promises.has_exception(db, client_id, key) }

  // If anything was entered, the exception has that value, that reason and that review date.
  spec was = promises.terms_of(old db, client_id, key)
  claim if succeeds and change.over(was) returns some(entered) and entered != was {
    promises.has_as_entered(db, client_id, key, entered)
  }

  client = access.client_to_change(db, user, client_id)
  setting = access.setting(db, key)
  saved = client.exceptions.get(key).map(exception => Terms(exception))
  terms = change.over(saved) else fail calls.invalid("Enter a value and a reason.")

  // Saving the form as it was mustn't put someone else's exception in this user's name.
  if terms == saved { return saved }

  register.check_visible<Reason>(terms.reason, saved?.reason, "change.reason")
  if terms.review_on != saved?.review_on {
    check_review_day(terms.review_on, tx.now, "change.review_on")
  }

  exception = Exception {
    value: register.typed_value(setting.kind, terms.typed, "change.typed"),
    reason: terms.reason,
    review_on: terms.review_on,
    author_id: user.id,
    saved_at: tx.now,
  }

  put(edit db, tx, client_id, key, exception)
  Terms(exception)
}

pub fn check_review_day(review_on: time.Date?, now: Moment, field: Str) {
  if review_on is some(day) and day < calendar.day_of(now) {
    fail calls.invalid("That day has passed. Choose today or later.", field: field)
  }
}

// Saves an exception that has been checked, and records it.
pub fn put(edit db: State, tx: Tx, client_id: Str, key: Str, exception: Exception) {
  var client = access.client(db, client_id)
  title = access.setting(db, key).title
  client.set_exception(key, exception)
  db.clients.put(client_id, client)
  summary: Text = "set {title} for {client.name} to {quoted(exception.value)}"
  history.record(edit db, tx, Event { summary, note: exception.reason, key, client_id })
}

// `seen` has the value that the client would fall back to, so that can't have changed unnoticed.
export mutation remove(user: User, edit db: State, edit tx: Tx, seen: Seen<FinalValue>) {
  (client_id, key) = (seen.value.client.id, seen.value.key)
  var client = access.client_to_change(db, user, client_id)
  setup = setups.of(db, client_id, client)
  seen.check_unchanged(final_values.one(db, user, setup, key, access.setting(db, key)))
  if not client.exceptions.has(key) { fail calls.invalid("There's no exception to remove.") }

  client.set_exception(key, none)
  db.clients.put(client_id, client)
  summary: Text = "removed {client.name}'s exception to {seen.value.title}"
  history.record(edit db, tx, Event { summary, key, client_id })
}
