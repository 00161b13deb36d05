table Letter | spellings: [Str] {
  a          | ["a", "A"]
  l          | ["ł", "Ł"]
  z          | ["ż", "Ż", "z\u{307}"]
}

table Gap  | text: Str {
  one      | " "
  two      | "  "
  no_break | "\u{a0}"
  tab      | "\t"
}

table Unseen  | text: Str {
  nothing     | ""
  zero_width  | "\u{200b}"
  soft_hyphen | "\u{ad}"
  direction   | "\u{200e}"
}

// One way to type a letter, and the gap before it if it starts a word.
data Typing { spelling: u8, gap: Gap, unseen: Unseen }

// What a reader sees: four letters, and whether each starts a word.
type Look = [(Letter, Bool); 4]

fn typed(look: Look, ways: [Typing; 4]) -> Name {
  var text = ""
  for at, (letter, starts_word) in look {
    way = ways[at]
    if starts_word { text.add("{way.gap.text}{way.unseen.text}{way.gap.text}") }
    text.add("{letter.spellings[Int(way.spelling) % letter.spellings.size]}{way.unseen.text}")
  }

  Name.of(text) else panic("it's short, and has letters")
}

test "a name is taken however it's typed" (look: Look, first: [Typing; 4], second: [Typing; 4]) {
  expect unique(typed(look, second), [typed(look, first)], "client") fails e
    and e.message.starts_with("There's already a client")
}

test "another letter, or another gap between words, makes it free" (
  look: Look,
  first: [Typing; 4],
  second: [Typing; 4],
  letter: Letter,
  starts_word: Bool,
) {
  var other = look
  other[2] = (letter, starts_word)
  if other != look {
    _ = unique(typed(other, second), [typed(look, first)], "client")
  }
}

test "a name has to have something that can be seen" (gap: Gap, unseen: Unseen) {
  expect unique("{unseen.text}{gap.text}{unseen.text}", [], "client") fails e
    and e.message == "Enter a name of up to 80 characters."
}
