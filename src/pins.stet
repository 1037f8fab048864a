// Templates that the operator wrote. They're matched against titles, and have no say in learning.
import ./templates { Part, Template }

pub table PinError | message: Str {
  empty            | "it's empty"
  star_in_word     | "a * has to stand for whole words, so put spaces around it"
  repeated         | "it's the same as an earlier pin"
}

pub fn add(edit pins: List<Template>, text: Str) {
  // Pins stay as they are, and no two are the same.
  claim if fails { pins == old pins }
  claim if succeeds {
    pins.size == (old pins).size + 1
      and pins[..pins.size - 1] == old pins
      and not (old pins).has(pins[pins.size - 1])
  }

  pin = parse(text)
  if pins.has(pin) { fail PinError.repeated }
  pins.push(pin)
}

pub fn parse(text: Str) -> Template {
  parts = templates.split(text).map(part => if part == :word("*") { Part.variable } else { part })
  if parts.is_empty() { fail PinError.empty }
  if parts.any(part => part is :word(word) and word.has('*')) { fail PinError.star_in_word }

  Template { parts }
}

// Each of a pin's variables stands for one part of the title or more, and each other part for
// itself.
spec fn fits_from(pin: [Part], in_pin: Int, title: [Part], in_title: Int) -> Bool {
  decreases max(title.size - in_title, 0)

  part = title.get(in_title) else return in_title == title.size and in_pin == pin.size
  wanted = pin.get(in_pin) else return false
  rest_fits = fits_from(pin, in_pin + 1, title, in_title + 1)
  if wanted is :variable {
    rest_fits or fits_from(pin, in_pin, title, in_title + 1)
  } else {
    wanted == part and rest_fits
  }
}

spec fn fits_later(pin: [Part], in_pin: Int, title: [Part], in_title: Int) -> Bool {
  any end in in_title..=title.size { fits_from(pin, in_pin, title, end) }
}

proof fn variable_takes_a_run(pin: [Part], in_pin: Int, title: [Part], in_title: Int) {
  require 0 <= in_pin < pin.size and pin[in_pin] is :variable and 0 <= in_title
  decreases max(title.size - in_title, 0)
  claim fits_from(pin, in_pin, title, in_title) == fits_later(pin, in_pin + 1, title, in_title + 1)

  if in_title < title.size { variable_takes_a_run(pin, in_pin, title, in_title + 1) }
}

pub fn fits(pin: Template, title: [Part]) -> Bool {
  claim result == fits_from(pin.parts, 0, title, 0)

  var in_pin = 0, in_title = 0

  // Where to go on from if the latest variable has to take one more part.
  var retry: (Int, Int)? = none
  while in_title < title.size {
    // Once a variable has been reached, the earlier ones need never take more: all depends on where
    // the latest ends. The parts since then fit one to one, so a later end only shifts them along.
    invariant if retry is some((back_in_pin, back_in_title)) {
      0 <= back_in_pin <= in_pin
        and 0 <= back_in_title
        and in_pin - back_in_pin == in_title - back_in_title
        and fits_from(pin.parts, 0, title, 0)
          == fits_later(pin.parts, back_in_pin, title, back_in_title)
        and fits_from(pin.parts, back_in_pin, title, back_in_title)
          == fits_from(pin.parts, in_pin, title, in_title)
        and every end in back_in_title..=title.size {
          if fits_from(pin.parts, back_in_pin, title, end) {
            fits_from(pin.parts, in_pin, title, end + in_pin - back_in_pin)
          }
        }
    } else {
      fits_from(pin.parts, 0, title, 0) == fits_from(pin.parts, in_pin, title, in_title)
    }

    if in_pin < pin.parts.size and pin.parts[in_pin] is :variable {
      prove every end in in_title..=title.size {
        fits_from(pin.parts, in_pin, title, end)
          == fits_later(pin.parts, in_pin + 1, title, end + 1)
      } by {
        variable_takes_a_run(pin.parts, in_pin, title, end)
      }

      (in_pin, in_title) = (in_pin + 1, in_title + 1)
      retry = (in_pin, in_title)
    } else if in_pin < pin.parts.size and pin.parts[in_pin] == title[in_title] {
      (in_pin, in_title) = (in_pin + 1, in_title + 1)
    } else {
      (after_variable, variable_end) = retry else return false
      (in_pin, in_title) = (after_variable, variable_end + 1)
      retry = (in_pin, in_title)
    }
  }

  in_pin == pin.parts.size
}

// A pin that fits only some of another's titles always ranks above it, so neither hides the other.
fn rank(pin: Template) -> (Int, Int) {
  (pin.parts.count(part => part is not :variable), pin.parts.size)
}

// The pin with more fixed parts wins, then the longer, and then the earlier.
spec fn is_preferred(pin: Template, other: Template, is_earlier: Bool) -> Bool {
  own = pin.parts.count(part => part is not :variable)
  others = other.parts.count(part => part is not :variable)
  if own != others { return own > others }
  if pin.parts.size != other.parts.size { return pin.parts.size > other.parts.size }
  is_earlier
}

// Returns the position of the most exact pin that fits the title. A tie goes to the earlier one.
pub fn choose(pins: [Template], title: [Part]) -> Size? {
  claim (result is none) == every pin in pins { not fits(pin, title) }
  claim if result is some(chosen) {
    chosen < pins.size and fits(pins[chosen], title) and every at, pin in pins {
      if at != chosen and fits(pin, title) { is_preferred(pins[chosen], pin, chosen < at) }
    }
  }

  var best: Size? = none
  for at, pin in pins {
    invariant if best is some(chosen) {
      chosen < at and fits(pins[chosen], title) and every other in 0..at {
        if other != chosen and fits(pins[other], title) {
          is_preferred(pins[chosen], pins[other], chosen < other)
        }
      }
    } else {
      every other in 0..at { not fits(pins[other], title) }
    }

    if not fits(pin, title) { continue }
    if best is some(earlier) and rank(pin) <= rank(pins[earlier]) { continue }
    best = at
  }

  best
}
