const minutes = Kind.number(Range { least: 5, most: 60 })
const languages = Kind.choice(["pl", "en"])

test "a number has to be whole, and within its range" {
  expect minutes.parse("5") == some(:number(5)) and minutes.parse(" 60 ") == some(:number(60))
  expect minutes.parse(each("4", "61", "7.5", "7,5", "", "ten", "99999999999999999999")) is none
}

test "a choice has to be one of the options" {
  expect languages.parse("en") == some(:text("en"))
  expect languages.parse(each("de", "EN", "")) is none
}

test "a color has six hex digits, in either case" {
  expect Kind.color.parse(each("#00a0ff", "#00A0FF")) == some(:color(0x00a0ff))
  expect Kind.color.parse(each("00a0ff", "#0af", "#00a0fg", "#+0a0ff")) is none
}

test "text may be empty, and its limit counts characters" {
  expect Kind.text.parse("  ") == some(:text(""))
  expect Kind.text.parse("ż".repeat(300)) is not none
  expect Kind.text.parse("ż".repeat(301)) is none
}

test "a kind doesn't allow another kind's value" {
  expect not Kind.switch.allows(:text("On")) and not Kind.text.allows(:switch(true))
  expect not minutes.allows(:color(10)) and not Kind.color.allows(:number(10))
}

test "a value reads back as it's written" (is_on: Bool, number: Number, rgb: Rgb) {
  only_it = Kind.number(Range { least: number, most: number })
  expect only_it.parse(Value.number(number).written()) == some(:number(number))
  expect Kind.switch.parse(Value.switch(is_on).written()) == some(:switch(is_on))
  expect Kind.color.parse(Value.color(rgb).written()) == some(:color(rgb))
}
