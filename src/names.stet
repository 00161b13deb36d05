// People pick clients, packages and colleagues by name, so no two of a kind may look alike.
import calls
import unicode
import ../share/texts { is_visible, with_full_stop }
import ./register { Name }

// Returns the name trimmed. `noun` says what it's the name of, and `saved` is its name so far.
pub fn unique(typed: Str, others: [Name], noun: Str, saved: Str? = none) -> Name {
  register.check_name(typed, saved, none)

  // Two that were saved with nothing to see look alike, which mustn't stop other edits to them.
  wanted = key_of(typed)
  if is_visible(typed) and others.first_where(other => key_of(other) == wanted) is some(taken) {
    fail calls.invalid(with_full_stop("There's already a {noun} called {taken}"))
  }

  Name.of(Text(unicode.trim(typed))) else fail calls.invalid("Enter a name.")
}

pub fn look_alike(one: Str, other: Str) -> Bool { key_of(one) == key_of(other) }

// A page draws any gap between words as one space, and some characters not at all.
fn key_of(name: Str) -> Text {
  var drawn = ""
  for character in name.chars {
    if character.is_space() {
      if not drawn.ends_with(" ") { drawn.add(" ") }
    } else if not unicode.is_default_ignorable(character) {
      drawn.push_char(character)
    }
  }

  unicode.name_key(drawn)
}

test "case and spaces don't make a name different" {
  expect unique(" Żabka ", ["Łoś"], "client") == "Żabka"
  expect unique(" ŁOŚ", ["Łoś"], "client") fails e
    and e.message == "There's already a client called Łoś."
}
