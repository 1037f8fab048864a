fn pinned(texts: [Str]) -> List<Template> {
  var pins = List<Template>()
  for text in texts { add(edit pins, text) }
  pins
}

fn chosen(texts: [Str], title: Str) -> Int? { choose(pinned(texts), templates.split(title)) }

test "a star stands for one word or more" {
  expect chosen(["talking to * about *"], "talking to Amina Yusuf about maize (2)") == 0
  expect chosen(["talking to *"], "talking to") == none
  expect chosen(["call=*"], "call = 17") == 0
}

test "a pin can fix a number" {
  expect chosen(["pool 1 idle", "pool 2 idle"], "pool 2 idle") == 1
  expect chosen(["pool 1 idle", "pool 2 idle"], "pool 3 idle") == none
}

test "a general pin doesn't swallow an exact one, whichever comes first" {
  expect chosen(["call *", "call * ringing"], "call 7 ringing") == 1
  expect chosen(["call * ringing", "call *"], "call 7 ringing") == 0
  expect chosen(["call * ringing", "call *"], "call 7 talking") == 1
  expect chosen(["call *", "call * *"], "call 7 talking") == 1
}

test "a tie goes to the earlier pin" { expect chosen(["a *", "* b"], "a b") == 0 }

test "a pin that can't mean anything is refused" {
  expect pinned([" "]) fails PinError.empty
  expect pinned(["worker-* idle"]) fails PinError.star_in_word
  expect pinned(["a: *", "a :  *"]) fails PinError.repeated
}

// Every list of at most `size` of these parts.
fn all_lists(choices: [Part], size: Int) -> List<List<Part>> {
  var lists: List<List<Part>> = [[]]
  if size == 0 { return lists }
  for rest in all_lists(choices, size - 1) {
    for choice in choices { lists.push([choice] + rest) }
  }

  lists
}

fn fits_slowly(pin: [Part], title: [Part]) -> Bool {
  if pin.is_empty() or title.is_empty() { return pin.is_empty() and title.is_empty() }
  if pin[0] is not :variable {
    return pin[0] == title[0] and fits_slowly(pin[1..], title[1..])
  }

  fits_slowly(pin[1..], title[1..]) or fits_slowly(pin, title[1..])
}

test "every short pin fits the titles that a slow search says it does" {
  titles = all_lists([:word("a"), :word("b")], 6)
  for parts in all_lists([:word("a"), :word("b"), :variable], 5) {
    for title in titles {
      expect fits(Template { parts }, title) == fits_slowly(parts, title)
    }
  }
}

test "of any two short pins, each gets some title" {
  pins = all_lists([:word("a"), :word("b"), :variable], 3).map(parts => Template { parts })
  for first in pins {
    for second in pins.filter(pin => pin != first) {
      title = second.parts.map(part => if part is :variable { Part.word("other") } else { part })
      expect choose([first, second], title) == 1
    }
  }
}
