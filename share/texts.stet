// How the names, titles and reasons that people type will look.
//
// There are two ideas of what's invisible here, and they have to stay apart:
// - `is_visible` and `with_full_stop` overlook spaces, the characters that Unicode says to ignore,
//   and those of `draws_nothing`.
// - `name_key` overlooks only the characters that Unicode says to ignore, and extra spaces.
// So a Braille blank alone is no name, but "Kino" with one after it is another name than "Kino". If
// `name_key` overlooked more, names that are already saved could clash, and stop edits to their
// rows.
import unicode

// A new one has to be. Their types leave this out, since rows that were saved earlier may not be.
pub fn is_visible(text: Str) -> Bool { text.chars.any(it => not is_unseen(it)) }

// Ends a sentence whose last word may have a full stop of its own, as "Sp. z o.o." does.
pub fn with_full_stop(sentence: Str) -> Text {
  if unicode.trim_where(sentence, is_unseen).ends_with(".") { sentence } else { "{sentence}." }
}

// Two names count as the same if they have the same key. A page draws any gap as one space.
pub fn name_key(name: Str) -> Text {
  var drawn = ""
  for character in name.chars {
    if character.is_space() {
      if not drawn.ends_with(" ") { drawn.add(" ") }
    } else if not unicode.is_default_ignorable(character) {
      drawn.push_char(character)
    }
  }

  unicode.name_key(drawn)
}

fn is_unseen(character: Char) -> Bool {
  draws_nothing(character) or character.is_space() or unicode.is_default_ignorable(character)
}

// Unicode doesn't say to ignore these.
fn draws_nothing(character: Char) -> Bool {
  match character {
    '\u{0}'..='\u{1f}' | '\u{7f}'..='\u{9f}' => true             // control characters
    '\u{2800}' => true                                           // a blank in Braille
    '\u{fff9}'..='\u{fffb}' | '\u{13430}'..='\u{1343f}' => true  // marks that only lay out others
    else => false
  }
}

test "some characters that can't be seen still make a name different" {
  (unseen, is_different) = each(
    ("\u{7}", true),
    ("\u{2800}", true),
    ("\u{fff9}", true),
    ("\u{200b}", false),
    ("\u{a0}", false),
  )
  expect not is_visible(unseen)
  expect (name_key("Kino{unseen}") != name_key("Kino")) == is_different
}
