// Keeping today's value for clients that a release would reach, by giving each an exception.
import calls
import time
import server/backend { Tx, User }
import ../share/values { Value }
import ./access
import ./exceptions
import ./promises { has_exception, value_for, value_with }
import ./register { Exception, Reason }
import ./release_changes { Change, pending }
import ./release_previews
import ./setups
import ./state { State }

// A client, and the value that the list showed it to have today.
pub data Tick { client_id: Text, value: Value }

pub data Ticked { release_id: Text, key: Text, ticks: List<Tick> }

export mutation save(
  user: User,
  edit db: State,
  edit tx: Tx,
  ticked: Ticked,
  reason: Reason,
  review_on: time.Date? = none,
) {
  // It changes no client's final value, and never replaces an exception.
  claim if succeeds { promises.keeps_values_and_exceptions(old db, db) }

  // Each ticked client was reached, and now has an exception with the value that was shown.
  claim if succeeds {
    (old db).releases.row(ticked.release_id) is some(release) and every tick in ticked.ticks {
      value_for(old db, tick.client_id, ticked.key) == tick.value
        and value_with(old db, pending(old db, release.changes), tick.client_id, ticked.key)
          != tick.value
    }
  }

  claim if succeeds {
    every tick in ticked.ticks {
      promises.exception_of(db, tick.client_id, ticked.key)
        == Exception { value: tick.value, reason, review_on, author_id: user.id, saved_at: tx.now }
    }
  }

  // Nobody else gets one.
  claim if succeeds {
    every id: Text {
      every key: Text {
        has_exception(db, id, key) == has_exception(old db, id, key)
          or (key == ticked.key and ticked.ticks.any(tick => tick.client_id == id))
      }
    }
  }

  if ticked.ticks.is_empty() { fail calls.invalid("Tick at least one client.") }
  due = pending(db, access.open_release(db, ticked.release_id).changes)
  exceptions.check_review_day(review_on, tx.now, "review_on")
  for tick in ticked.ticks {
    check_tick(db, user, due, ticked.key, tick)
    exception = Exception {
      value: tick.value,
      reason,
      review_on,
      author_id: user.id,
      saved_at: tx.now,
    }

    exceptions.put(edit db, tx, tick.client_id, ticked.key, exception)
  }
}

fn check_tick(db: State, user: User, due: [Change], key: Str, tick: Tick) {
  setup = setups.of(db, tick.client_id, access.client_to_change(db, user, tick.client_id))
  before = setup.layers(key, access.setting(db, key))
  if before.value() == release_previews.layers_after(due, setup, key, before).value() {
    fail calls.invalid("Nothing was saved, since {setup.client.name} is no longer reached.")
  }

  if before.value() != tick.value {
    fail calls.invalid("Nothing was saved, since {setup.client.name}'s value has changed.")
  }
}
