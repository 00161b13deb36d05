// How one client's value for one setting is decided.
import fields { Fields }
import ./values { Value }

pub table Source | label: Str {
  default        | "Default"
  package        | "Package"
  exception      | "Exception"
}

// What the default, the client's package and its own exception each say.
pub data Layers is Fields { default: Value, package: Value? = none, exception: Value? = none }

pub fn Layers.value(self) -> Value {
  // An exception beats the package, which beats the default.
  claim if @exception is some(own) { result == own }
  claim if @exception is none and @package is some(packaged) { result == packaged }
  claim if @exception is none and @package is none { result == @default }

  @exception else @inherited()
}

// What the client would get without its exception.
pub fn Layers.inherited(self) -> Value { @package else @default }

// This never compares values, so an exception that equals the default is still an exception.
pub fn Layers.source(self) -> Source {
  claim (result is :exception) == (@exception is not none)
  claim (result is :default) == (@exception is none and @package is none)

  if @exception is not none { return :exception }
  if @package is not none { :package } else { :default }
}

test "the highest layer decides, even if it says Off or nothing" {
  (on, off) = (Value.switch(true), Value.switch(false))
  expect Layers { default: on, package: off }.value() == off
  expect Layers { default: on, package: on, exception: off }.value() == off
  expect Layers { default: :text("Witaj"), exception: Value.text("") }.value() == :text("")
  expect Layers { default: on, exception: on }.source() is :exception
}
