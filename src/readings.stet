// What one title says by itself, before anything is learned from the others.
import ./pins
import ./templates { Part, Template }

pub data Shape {
  template: Template,  // kept for a pinned title too, so that a pin doesn't change what's learned
  pin: Size?,          // the position of the pin that takes the title, if one does
}

// Data is left out of both lists, as it's never fixed anyway, and there's no end to it.
pub data Reading {
  shape: Shape,
  names: Set<Text>,          // the words that look like a name
  behind_stars: List<Text>,  // the words that stand where its pin has a variable
}

pub fn Reading.of(title: [u8], pinned: [Template]) -> Reading {
  spec sampled = templates.split(title)
  claim result.shape.pin == pins.choose(pinned, sampled)

  // Every name is noted, and so is every word behind the pin's stars, but no other word.
  claim every at, part in sampled {
    if part is :word(word) and is_name(word, sampled.get(at - 1)) { result.names.has(word) }
  }

  claim if result.shape.pin is some(pin) {
    are_words_outside(result.behind_stars, pinned[pin], sampled)
  } else {
    result.behind_stars.is_empty()
  }

  // The shape has no data, and no word or mark but those that the title has outside quotes.
  claim has_no_data(result.shape.template)
  claim every part in result.shape.template.parts {
    part is :variable
      or any at, own in sampled { own == part and not templates.is_quoted(sampled, at) }
  }

  parts = templates.split(title)
  names = Set.of(names_in(parts))
  pin = pins.choose(pinned, parts)
  unquoted = templates.mask_quotes(parts)
  template = Template.of(unquoted, word => not (templates.looks_like_data(word) or names.has(word)))
  Reading {
    shape: Shape { template, pin },
    names,
    behind_stars: if pin is some(at) { words_outside(pinned[at], parts) } else { [] },
  }
}

pub spec fn has_no_data(template: Template) -> Bool {
  every part in template.parts {
    if part is :word(word) { not templates.looks_like_data(word) }
  }
}

spec fn is_name(word: Str, previous: Part?) -> Bool {
  templates.looks_like_name(word, previous) and not templates.looks_like_data(word)
}

// A word that the pin has too is left out, wherever it stands, since the pin shows it anyway.
spec fn are_words_outside(words: [Text], pin: Template, parts: [Part]) -> Bool {
  every word: Text {
    words.has(word)
      == (parts.has(:word(word))
        and not pin.parts.has(:word(word))
        and not templates.looks_like_data(word))
  }
}

fn names_in(parts: [Part]) -> List<Text> {
  claim every at, part in parts {
    if part is :word(word) and is_name(word, parts.get(at - 1)) { result.has(word) }
  }

  var names = List<Text>()
  for at, part in parts {
    :word(word) = part else continue
    if templates.looks_like_name(word, parts.get(at - 1)) and not templates.looks_like_data(word) {
      names.push(word)
    }
  }

  names
}

fn words_outside(pin: Template, parts: [Part]) -> List<Text> {
  claim are_words_outside(result, pin, parts)

  var words = List<Text>()
  for part in parts {
    :word(word) = part else continue
    if not pin.parts.has(part) and not templates.looks_like_data(word) { words.push(word) }
  }

  words
}
