// What one title says by itself, before anything is learned from the others.
import ./pins
import ./templates { Part, Template }

pub data Shape {
  template: Template,  // kept for a pinned title too, so that a pin doesn't change what's learned
  pin: Size?,          // the position of the pin that takes the title, if one does
}

// Data is left out of both lists, as it's never fixed anyway, and there's no end to it.
pub data Reading {
  shape: Shape,
  names: Set<Text>,          // the words that look like a name
  behind_stars: List<Text>,  // the words that stand where its pin has a variable
}

pub fn Reading.of(title: [u8], pinned: [Template]) -> Reading {
  spec sampled = templates.split(title)
  claim result.shape.pin == pins.choose(pinned, sampled)

  // Every name is noted, and so is every word behind the pin's stars, but no other word.
  claim every word: Text { result.names.has(word) == is_name_in(word, sampled) }
  claim if result.shape.pin is some(pin) {
    are_words_outside(result.behind_stars, pinned[pin], sampled)
  } else {
    result.behind_stars.is_empty()
  }

  // The shape has no data, and no word or mark but those that the title has outside quotes.
  claim result.shape.template.parts == templates.joined(masked(sampled))
  claim has_no_data(result.shape.template)
  claim every part in result.shape.template.parts {
    part is :variable
      or any at, own in sampled { own == part and not templates.is_quoted(sampled, at) }
  }

  parts = templates.split(title)
  names = Set.of(names_in(parts))
  pin = pins.choose(pinned, parts)
  unquoted = templates.mask_quotes(parts)
  template = Template.of(unquoted, word => not (templates.looks_like_data(word) or names.has(word)))
  prove unquoted.map(
    part => if part is :word(word) and (templates.looks_like_data(word) or names.has(word)) {
      Part.variable
    } else {
      part
    }
  ) == masked(parts)
  Reading {
    shape: Shape { template, pin },
    names,
    behind_stars: if pin is some(at) { words_outside(pinned[at], parts) } else { [] },
  }
}

// Pins have no say in the template or the names, which is what words are learned from.
pub proof fn pins_leave_no_trace(title: [u8], pinned: [Template]) {
  claim Reading.of(title, pinned).shape.template == Reading.of(title, []).shape.template
  claim Reading.of(title, pinned).names == Reading.of(title, []).names
}

// Nothing is kept of a number or an address, unless it decides which pin takes the title.
pub proof fn data_leaves_no_trace(one: [u8], other: [u8], pinned: [Template]) {
  spec first = Reading.of(one, pinned)
  spec second = Reading.of(other, pinned)
  claim if differ_only_in_data(templates.split(one), templates.split(other))
      and first.shape.pin == second.shape.pin {
    first.shape == second.shape and first.names == second.names and every word: Text {
      first.behind_stars.has(word) == second.behind_stars.has(word)
    }
  } by {
    data_is_masked_alike(templates.split(one), templates.split(other))
  }
}

proof fn data_is_masked_alike(one: [Part], other: [Part]) {
  require differ_only_in_data(one, other)
  claim every word: Text { is_name_in(word, one) == is_name_in(word, other) }
  claim masked(one) == masked(other)

  prove every at in 0..=one.size {
    one[..at].sum(part => templates.quotes_in(part))
      == other[..at].sum(part => templates.quotes_in(part))
  }
}

spec fn differ_only_in_data(one: [Part], other: [Part]) -> Bool {
  one.size == other.size and every at, part in one {
    part == other[at]
      or (is_data(part)
        and is_data(other[at])
        and templates.quotes_in(part) == templates.quotes_in(other[at]))
  }
}

spec fn is_data(part: Part) -> Bool { part is :word(word) and templates.looks_like_data(word) }

pub spec fn has_no_data(template: Template) -> Bool {
  every part in template.parts {
    if part is :word(word) { not templates.looks_like_data(word) }
  }
}

spec fn is_name_in(word: Str, parts: [Part]) -> Bool {
  not templates.looks_like_data(word) and any at, part in parts {
    part is :word(own) and own == word and templates.looks_like_name(word, parts.get(at - 1))
  }
}

// The title with a variable for each part that's quoted, is data or is a name.
spec fn masked(parts: [Part]) -> [Part] {
  range_list(0, parts.size).map(at => masked_part(parts, at))
}

spec fn masked_part(parts: [Part], at: Int) -> Part {
  part = parts.get(at) else return :variable
  is_name = part is :word(word) and is_name_in(word, parts)
  if templates.is_quoted(parts, at) or is_data(part) or is_name { :variable } else { part }
}

// A word that the pin has too is left out, wherever it stands, since the pin shows it anyway.
spec fn are_words_outside(words: [Text], pin: Template, parts: [Part]) -> Bool {
  every word: Text {
    words.has(word)
      == (parts.has(:word(word))
        and not pin.parts.has(:word(word))
        and not templates.looks_like_data(word))
  }
}

fn names_in(parts: [Part]) -> List<Text> {
  claim every word: Text { result.has(word) == is_name_in(word, parts) }

  var names = List<Text>()
  for at, part in parts {
    :word(word) = part else continue
    if templates.looks_like_name(word, parts.get(at - 1)) and not templates.looks_like_data(word) {
      names.push(word)
    }
  }

  names
}

fn words_outside(pin: Template, parts: [Part]) -> List<Text> {
  claim are_words_outside(result, pin, parts)

  // A drafted pin is as long as its titles, so a scan of it for each word would take too long.
  pin_parts = Set.of(pin.parts)
  var words = List<Text>()
  for part in parts {
    :word(word) = part else continue
    if not pin_parts.has(part) and not templates.looks_like_data(word) { words.push(word) }
  }

  words
}
