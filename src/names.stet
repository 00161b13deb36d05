// People pick clients and packages by name, so no two of either may look alike.
import calls
import unicode
import ./register { Name }

// Returns the name trimmed. `noun` says what it's the name of.
pub fn unique(typed: Str, others: [Name], noun: Str) -> Name {
  wanted = unicode.name_key(typed)
  if others.first_where(other => unicode.name_key(other) == wanted) is some(taken) {
    fail calls.invalid("There's already a {noun} called {taken}.")
  }

  Name.of(Text(unicode.trim(typed))) else fail calls.invalid("Enter a name.")
}

test "case and spaces don't make a name different" {
  expect unique(" Żabka ", ["Łoś"], "client") == "Żabka"
  expect unique(" ŁOŚ", ["Łoś"], "client") fails e
    and e.message == "There's already a client called Łoś."
}
