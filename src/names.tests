import ./register { Client }

// Checks a new client's name in a register that has one other client.
fn beside(other: Name, name: Name) -> Name {
  var db = State {}
  db.clients.put("other", Client { name: other, manager_id: none })
  free_name(db, :client, "new", name)
}

test "case and spaces don't make a name different" {
  expect beside("Łoś", " Żabka ") == "Żabka"
  expect beside("Łoś", " ŁOŚ") fails e and e.message == "There's already a client called Łoś."
}

table Letter | spellings: [Str] {
  a          | ["a", "A"]
  l          | ["ł", "Ł"]
  z          | ["ż", "Ż", "z\u{307}"]
}

table Gap  | text: Str {
  one      | " "
  two      | "  "
  no_break | "\u{a0}"
  tab      | "\t"
}

table Unseen  | text: Str {
  nothing     | ""
  zero_width  | "\u{200b}"
  soft_hyphen | "\u{ad}"
  direction   | "\u{200e}"
}

// One way to type a letter, and the gap before it if it starts a word.
data Typing { spelling: u8, gap: Gap, unseen: Unseen }

// What a reader sees: four letters, and whether each starts a word.
type Look = [(Letter, Bool); 4]

fn typed(look: Look, ways: [Typing; 4]) -> Name {
  var text = ""
  for at, (letter, starts_word) in look {
    way = ways[at]
    if starts_word { text.add("{way.gap.text}{way.unseen.text}{way.gap.text}") }
    text.add("{letter.spellings[Int(way.spelling) % letter.spellings.size]}{way.unseen.text}")
  }

  Name.of(text) else panic("it's short, and has letters")
}

test "a name is taken however it's typed" (look: Look, first: [Typing; 4], second: [Typing; 4]) {
  expect beside(typed(look, first), typed(look, second)) fails e
    and e.message.starts_with("There's already a client")
}

test "another letter, or another gap between words, makes it free" (
  look: Look,
  first: [Typing; 4],
  second: [Typing; 4],
  letter: Letter,
  starts_word: Bool,
) {
  var other = look
  other[2] = (letter, starts_word)
  if other != look { _ = beside(typed(look, first), typed(other, second)) }
}

test "a name has to have something that can be seen" (gap: Gap, unseen: Unseen) {
  (text, refusal) = ("{unseen.text}{gap.text}{unseen.text}", "Enter a name of up to 80 characters.")
  expect check_visible<Name>(text, none, none) fails e and e.message == refusal

  // Spaces alone don't even get past the type.
  name = Name.of(text) else return
  expect free_name(State {}, :client, "new", name) fails e and e.message == refusal
}
