// The rows of the register. A form shows the message that follows each `where`.
import calls
import ../share/values { Kind, Value }

pub type Name = Text
  where not it.is_blank() and it.char_count() <= 80, "Enter a name of up to 80 characters."

pub type Description = Text where it.char_count() <= 500, "Keep this to 500 characters."

// What the app's code calls a setting. It never changes.
pub type Key = Text
  where 1 <= it.size <= 60
      and it[0] is 'a'..='z'
      and it.bytes.all(c => c is 'a'..='z' | '0'..='9' | '_' | '.'),
    "Start with a letter, and use up to 60 of a to z, 0 to 9, _ and dots, as in payments.blik."

pub data Setting { title: Name, description: Description, kind: Kind, default: Value }
  where kind.allows(default)

// Reads a value that someone typed into the field with this name.
pub fn typed_value(kind: Kind, typed: Str, field: Str) -> Value {
  kind.parse(typed) else fail calls.invalid("Enter {kind.description()}.", field: field)
}
