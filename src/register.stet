// The rows of the register. A form shows the message that follows each `where`.
import calls
import fields { Fields }
import json { Json }
import time
import unicode
import ../share/texts { is_visible, with_full_stop }
import ../share/values { Kind, Value }
import ./release_changes { Change }

pub type Name = Text
  where not unicode.trim(it).is_empty() and it.char_count() <= 80,
    "Enter a name of up to 80 characters."

pub type Description = Text where it.char_count() <= 500, "Keep this to 500 characters."

pub type Reason = Text
  where not unicode.trim(it).is_empty() and it.char_count() <= 500,
    "Give a reason, in up to 500 characters."

// Refuses a text with nothing to see just as its type, T, refuses an empty one, unless it's the one
// that was `saved`.
pub fn check_visible<T: Json + Owned>(typed: Str, saved: Str?, field: Str?) {
  claim succeeds == (typed == saved or is_visible(typed))

  if typed != saved and not is_visible(typed) {
    fail calls.invalid(refusal_of_empty<T>(), field: field)
  }
}

// The message after a `where` can't be a constant, so this gets it by having the type read "".
fn refusal_of_empty<T: Json + Owned>() -> Text {
  _ = json.decode<T>(`""`) catch refusal { return "{refusal.reason}" }
  panic("its type refuses an empty text")
}

// What the app's code calls a setting. It never changes.
pub type Key = Text
  where 1 <= it.size <= 60
      and it[0] is 'a'..='z'
      and it.bytes.all(c => c is 'a'..='z' | '0'..='9' | '_' | '.'),
    "Start with a letter, and use up to 60 of a to z, 0 to 9, _ and dots, as in payments.blik."

// `revision` goes up with each edit, new default or package value, so that a preview is out of date
// even if something has been changed and changed back.
pub data Setting {
  title: Name,
  description: Description,
  kind: Kind,
  default: Value,
  revision: Int = 0,
} where kind.allows(default)

// `values` has only the settings that the package varies, by key. It's Frozen, as a client's
// exceptions are, so that reading a row shares them. One request may read a row for every client.
pub data Package {
  name: Name,
  description: Description = "",
  values: Frozen<Map<Text, Value>> = Frozen.of(Map()),
}

pub fn Package.vary(edit self, key: Str, value: Value?) {
  claim @values.get(key) == value
  claim every other: Text {
    other == key or @values.get(other) == (old @values).get(other)
  }

  @values.edit_value(varied => {
    if value is some(own) { varied[key] = own } else { _ = varied.swap_remove(key) }
  })
}

// `review_on` is only a reminder. An exception holds until someone removes it.
pub data Exception {
  value: Value,
  reason: Reason,
  review_on: time.Date? = none,
  author_id: Text,
  saved_at: Moment,
}

// A preview has a line for each client, and has to fit in a request (routes.stet).
pub const max_clients = 1500

// Only admins can change a client that has no manager.
pub data Client {
  name: Name,
  manager_id: Text?,
  package_id: Text? = none,
  exceptions: Frozen<Map<Text, Exception>> = Frozen.of(Map()),  // by key
}

pub fn Client.set_exception(edit self, key: Str, exception: Exception?) {
  @exceptions.edit_value(saved => {
    if exception is some(own) { saved[key] = own } else { _ = saved.swap_remove(key) }
  })
}

pub const max_changes = 20

// `revision` goes up with each edit. A change may name a setting or a package that has since gone.
pub data Release {
  name: Name,
  note: Description = "",
  planned_on: time.Date? = none,
  changes: List<Change> = [],
  revision: Int = 0,
  applied_in: Int? = none,  // the number of its entry in the history
}
  where changes.size <= max_changes
    and changes.all(one => changes.all(other => one == other or not one.overlaps(other)))

// A client, a package or a person, as something else refers to it.
pub data Named is Fields { key id: Text, name: Text }

// Reads a value that someone typed into the field with this name.
pub fn typed_value(kind: Kind, typed: Str, field: Str) -> Value {
  claim if succeeds { kind.allows(result) }

  kind.parse(typed)
    else fail calls.invalid(with_full_stop("Enter {kind.description()}"), field: field)
}
