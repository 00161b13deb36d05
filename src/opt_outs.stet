// Keeping today's value for clients that a release would reach, by giving each an exception.
import calls
import time
import server/backend { Tx, User }
import ../share/values { Value }
import ./access
import ./exceptions
import ./promises { has_exception, value_for, value_with }
import ./register { Exception, Reason }
import ./release_changes { Change, pending }
import ./release_previews
import ./rules/history_rules
import ./setups
import ./state { State }

// A client, and the value that the list showed it to have today.
pub data Tick { client_id: Text, value: Value }

pub data Ticked { release_id: Text, key: Text, ticks: List<Tick> }

export mutation save(
  user: User,
  edit db: State,
  edit tx: Tx,
  ticked: Ticked,
  reason: Reason,
  review_on: time.Date? = none,
) {
  // It changes no client's final value, and never replaces an exception.
  claim if succeeds { promises.keeps_values_and_exceptions(old db, db) }

  // Each ticked client was reached, and now has an exception with the value that was shown.
  claim if succeeds {
    (old db).releases.row(ticked.release_id) is some(release) and every tick in ticked.ticks {
      value_for(old db, tick.client_id, ticked.key) == tick.value
        and value_with(old db, pending(old db, release.changes), tick.client_id, ticked.key)
          != tick.value
    }
  }

  claim if succeeds {
    every tick in ticked.ticks {
      promises.exception_of(db, tick.client_id, ticked.key)
        == Exception { value: tick.value, reason, review_on, author_id: user.id, saved_at: tx.now }
    }
  }

  // Nobody else gets one.
  claim if succeeds {
    every id: Text {
      every key: Text {
        has_exception(db, id, key) == has_exception(old db, id, key)
          or (key == ticked.key and ticked.ticks.any(tick => tick.client_id == id))
      }
    }
  }

  // The proof of that rule in state.stet rests on this.
  claim if succeeds { history_rules.is_recorded(old db, db, (old tx).user_id) }

  if ticked.ticks.is_empty() { fail calls.invalid("Tick at least one client.") }
  due = pending(db, access.open_release(db, ticked.release_id).changes)
  register.check_visible<Reason>(reason, none, "reason")
  exceptions.check_review_day(review_on, tx.now, "review_on")
  for done, tick in ticked.ticks {
    invariant every id: Text {
      if ticked.ticks[..done].any(it => it.client_id == id) {
        has_gained(old db, db, id, ticked.key)
      } else {
        identical(db.clients.row(id), (old db).clients.row(id))
      }
    }

    invariant every earlier in ticked.ticks[..done] {
      is_proper(old db, due, ticked.key, earlier)
        and promises.exception_of(db, earlier.client_id, ticked.key) == Exception {
          value: earlier.value,
          reason,
          review_on,
          author_id: user.id,
          saved_at: tx.now,
        }
    }

    invariant db.history.size() == (old db).history.size() + done
    invariant every at in 0..done {
      db.history.row((old db).history.size() + at) is some(entry)
        and entry.event.client_id == ticked.ticks[at].client_id
        and entry.event.key == ticked.key
        and entry.event.rollout is none
    }

    invariant every number: Int {
      identical(db.history.row(number), (old db).history.row(number))
        or db.history.row(number)?.author_id == tx.user_id
    }

    check_tick(db, user, due, ticked.key, tick)
    exception = Exception {
      value: tick.value,
      reason,
      review_on,
      author_id: user.id,
      saved_at: tx.now,
    }

    exceptions.put(edit db, tx, tick.client_id, ticked.key, exception)
  }
}

fn check_tick(db: State, user: User, due: [Change], key: Str, tick: Tick) {
  claim if succeeds { is_proper(db, due, key, tick) }

  setup = setups.of(db, tick.client_id, access.client_to_change(db, user, tick.client_id))
  setting = access.setting(db, key)
  if not release_previews.is_reached(db, due, setup, key, setting) {
    fail calls.invalid("Nothing was saved, since {setup.client.name} is no longer reached.")
  }

  if setup.layers(key, setting).value() != tick.value {
    fail calls.invalid("Nothing was saved, since {setup.client.name}'s value has changed.")
  }

  if not setting.kind.allows(tick.value) { panic("every saved value is allowed") }
}

spec fn is_proper(db: State, due: [Change], key: Text, tick: Tick) -> Bool {
  value_for(db, tick.client_id, key) == tick.value
    and value_with(db, due, tick.client_id, key) != tick.value
    and not has_exception(db, tick.client_id, key)
    and promises.is_allowed(db, key, tick.value)
}

// Whether a client has this exception, and is otherwise as it was.
spec fn has_gained(before: State, after: State, id: Text, key: Text) -> Bool {
  (some(earlier), some(later)) = (before.clients.row(id), after.clients.row(id)) else return false
  later.exceptions.has(key)
    and (later.name, later.manager_id, later.package_id)
      == (earlier.name, earlier.manager_id, earlier.package_id)
    and every other: Text {
      other == key or later.exceptions.get(other) == earlier.exceptions.get(other)
    }
}
