// Templates that the operator wrote. They're matched against titles, and have no say in learning.
import ./templates { Part, Template }

pub table PinError | message: Str {
  empty            | "it's empty"
  star_in_word     | "a * has to stand for whole words, so put spaces around it"
  repeated         | "it's the same as an earlier pin"
}

pub fn add(edit pins: List<Template>, text: Str) {
  // Pins stay as they are, and no two are the same.
  claim if fails { pins == old pins }
  claim if succeeds {
    pins.size == (old pins).size + 1
      and pins[..pins.size - 1] == old pins
      and not (old pins).has(pins[pins.size - 1])
  }

  parts = templates.split(text).map(part => if part == :word("*") { Part.variable } else { part })
  if parts.is_empty() { fail PinError.empty }
  if parts.any(part => part is :word(word) and word.has('*')) { fail PinError.star_in_word }

  pin = Template { parts }
  if pins.has(pin) { fail PinError.repeated }
  pins.push(pin)
}

// Each of a pin's variables stands for one part of the title or more.
pub fn fits(pin: Template, title: [Part]) -> Bool {
  var in_pin = 0, in_title = 0

  // Where to go on from if the latest variable has to take one more part.
  var retry: (Int, Int)? = none
  while in_title < title.size {
    if in_pin < pin.parts.size and pin.parts[in_pin] is :variable {
      (in_pin, in_title) = (in_pin + 1, in_title + 1)
      retry = (in_pin, in_title)
    } else if in_pin < pin.parts.size and pin.parts[in_pin] == title[in_title] {
      (in_pin, in_title) = (in_pin + 1, in_title + 1)
    } else {
      (after_variable, variable_end) = retry else return false
      (in_pin, in_title) = (after_variable, variable_end + 1)
      retry = (in_pin, in_title)
    }
  }

  in_pin == pin.parts.size
}

// A pin that fits only some of another's titles always ranks above it, so neither hides the other.
fn rank(pin: Template) -> (Int, Int) {
  (pin.parts.count(part => part is not :variable), pin.parts.size)
}

// Returns the position of the most exact pin that fits the title. A tie goes to the earlier one.
pub fn choose(pins: [Template], title: [Part]) -> Size? {
  claim (result is none) == every pin in pins { not fits(pin, title) }
  claim if result is some(chosen) {
    chosen < pins.size and fits(pins[chosen], title) and every pin in pins {
      if fits(pin, title) { rank(pin) <= rank(pins[chosen]) }
    }
  }

  var best: Size? = none
  for at, pin in pins {
    if not fits(pin, title) { continue }
    if best is some(earlier) and rank(pin) <= rank(pins[earlier]) { continue }
    best = at
  }

  best
}
