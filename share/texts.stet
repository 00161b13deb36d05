// How the names, titles and reasons that people type will look.
import unicode

// A new one has to be. Their types leave this out, since rows that were saved earlier may not be.
pub fn is_visible(text: Str) -> Bool { text.chars.any(it => not is_unseen(it)) }

// Ends a sentence whose last word may have a full stop of its own, as "Sp. z o.o." does.
pub fn with_full_stop(sentence: Str) -> Text {
  if unicode.trim_where(sentence, is_unseen).ends_with(".") { sentence } else { "{sentence}." }
}

fn is_unseen(character: Char) -> Bool {
  match character {
    '\u{0}'..='\u{1f}' | '\u{7f}'..='\u{9f}' => true             // control characters
    '\u{2800}' => true                                           // a blank in Braille
    '\u{fff9}'..='\u{fffb}' | '\u{13430}'..='\u{1343f}' => true  // marks that only lay out others
    else => character.is_space() or unicode.is_default_ignorable(character)
  }
}
