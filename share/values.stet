// The values that a setting can have, and how they're written for people.
import fields { Fields }
import unicode

// The apps read their settings as JSON, where larger numbers may be rounded.
pub type Number = Int
  where -999_999_999_999_999 <= it <= 999_999_999_999_999, "Enter a number of up to 15 digits."

pub type Rgb = Int where 0 <= it <= 0xff_ffff

pub type Value = switch(Bool) | number(Number) | color(Rgb) | text(Text)

pub Value is Fields

pub data Range { least: Number = 0, most: Number = 100 }
  where least <= most, "The lowest number can't be above the highest."

pub type Options = List<Text>
  where 2 <= it.size <= 30 and it.all(is_option) and Set.of(it).size == it.size,
    "Give 2 to 30 different options, each of up to 60 characters."

fn is_option(text: Text) -> Bool { 1 <= text.char_count() <= 60 and unicode.trim(text) == text }

pub type Kind = switch | number(Range) | choice(Options) | color | text

const max_text_length = 300

pub fn Kind.allows(self, value: Value) -> Bool {
  match self {
    :switch => value is :switch(_)
    :number(range) => value is :number(number) and range.least <= number <= range.most
    :choice(options) => value is :text(option) and options.has(option)
    :color => value is :color(_)
    :text => value is :text(text) and text.char_count() <= max_text_length
  }
}

// A new value has to be. `allows` leaves this out, since rows that were saved earlier may not be.
pub fn Value.is_trimmed(self) -> Bool {
  if self is :text(text) { unicode.trim(text) == text } else { true }
}

// Reads what someone typed. It's none unless that's a value which this kind allows.
pub fn Kind.parse(self, typed: Str) -> Value? {
  claim if result is some(value) { @allows(value) and value.is_trimmed() }

  text = unicode.trim(typed)
  value: Value = match self {
    :switch => :switch(try parse_switch(text))
    :number(_) => :number(try Number.of(try text.to_int()))
    :color => :color(try parse_color(text))
    :choice(_) | :text => :text(text)
  }

  if @allows(value) { value } else { none }
}

table parse_switch(text: Str) -> Bool? {
  "On"  => true
  "Off" => false
  else  => none
}

fn parse_color(text: Str) -> Rgb? {
  digits = try text.strip_prefix("#")
  if digits.size == 6 { Rgb.of(try digits.parse_digits(16)) } else { none }
}

// `Kind.parse` reads this back.
pub fn Value.written(self) -> Text {
  match self {
    :switch(is_on) => if is_on { "On" } else { "Off" }
    :number(number) => "{number}"
    :color(rgb) => "#{rgb.hex(6)}"
    :text(text) => text
  }
}

// What a screen shows for it.
pub fn Value.shown(self) -> Text {
  if self == :text("") { "empty" } else { @written() }
}

// One column can have values of every kind, so a table sorts them as text. It compares a run of
// digits by size, but takes a minus for a dash, so a negative number counts up from the lowest.
pub fn Value.sort_text(self) -> Text {
  if self is :number(number) and number < 0 {
    "-{1_000_000_000_000_000 + number}"
  } else {
    @written()
  }
}

// What this kind allows, in words that can follow "Enter".
pub fn Kind.description(self) -> Text {
  match self {
    :switch => "On or Off"
    :number(range) => "a whole number from {range.least} to {range.most}"
    :choice(options) => "one of {options.join(", ")}"
    :color => "a color such as #1d4ed8"
    :text => "text of up to {max_text_length} characters"
  }
}
