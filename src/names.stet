// People pick clients, packages, releases and colleagues by name, so no two of a kind may look
// alike. Every new name of those is checked here.
import calls
import unicode
import ../share/texts { is_visible, name_key, with_full_stop }
import ./register { check_visible, Name }
import ./state { State, UserName }

pub type Kind = client | package | release

// Checks the name that's typed for the row with this id, which may be new, and returns it trimmed.
pub fn free_name(db: State, kind: Kind, id: Str, typed: Name) -> Name {
  held = held_names(db, kind)
  check_visible<Name>(typed, held.first_where(it => it.0 == id)?.1, none)

  // Two that were saved with nothing to see look alike, which mustn't stop other edits to them.
  if is_visible(typed) { check_not_taken(held, id, typed, kind.name, none) }
  Name.of(Text(unicode.trim(typed))) else panic("a name is still one when it's trimmed")
}

// A colleague's name is saved as it's typed. Someone who is invited again may keep theirs, even if
// it couldn't be given today.
pub fn check_invited_name(db: State, id: Str, typed: UserName) {
  if db.names.get(id) == typed { return }
  check_visible<UserName>(typed, none, "name")
  check_not_taken(colleagues(db), id, typed, "colleague", "name")
}

pub fn free_admin_name(db: State, id: Str) -> UserName {
  var name: UserName = "Admin", number = 1
  while namesake(colleagues(db), id, name) is not none {
    number += 1
    name = UserName.of("Admin {number}") else panic("a number has few digits")
  }

  name
}

// Each name comes after its holder's id. A release gives its name up once it's applied.
fn held_names(db: State, kind: Kind) -> List<(Text, Text)> {
  match kind {
    :client => db.clients.all().map(row => (row.key(), Text(row.value().name)))
    :package => db.packages.all().map(row => (row.key(), Text(row.value().name)))
    :release => db.releases.all().to_list().filter_map(((id, release)) => {
      if release.applied_in is none { (id, Text(release.name)) } else { none }
    })
  }
}

// These include anyone who is invited or disabled.
fn colleagues(db: State) -> List<(Text, Text)> {
  db.names.all().to_list().map(((id, name)) => (id, Text(name)))
}

fn check_not_taken(held: [(Text, Text)], id: Str, typed: Str, noun: Str, field: Str?) {
  if namesake(held, id, typed) is some(taken) {
    fail calls.invalid(with_full_stop("There's already a {noun} called {taken}"), field: field)
  }
}

// The name of another holder that looks like this one.
fn namesake(held: [(Text, Text)], id: Str, name: Str) -> Text? {
  wanted = name_key(name)
  held.first_where(((other_id, other)) => other_id != id and name_key(other) == wanted)?.1
}
