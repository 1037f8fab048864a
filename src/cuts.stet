// The learned templates, cut at every position into a beginning and an ending.
import ./templates { Part, Template }

// Equal beginnings have the same number, and so do equal endings, however long they are.
pub type Number = Size
const no_parts: Number = 0

pub data Ending {
  number: Number,
  size: Size,
  wording: Number,         // of its fixed words alone
  past_variable: Number?,  // of what's left without the variable that it starts with, if it does
}

pub fn Ending.has_fixed_word(self) -> Bool { @wording != no_parts }

pub data CutTemplate {
  parts: List<Part>,
  beginnings: List<Number>,  // by the position of the cut, from 0 to the number of parts
  endings: List<Ending>,  // the same
  values: Set<(Size, List<Text>)>,  // the words that were seen behind the variable at a position
  crowded: Set<Size>,  // the cuts just after a variable that was seen to hide a word and then more
}

// Whether numbers are equal just where what they stand for is.
pub spec fn are_comparable(one: CutTemplate, other: CutTemplate) -> Bool {
  is_whole(one) and is_whole(other) and every here in 0..=one.parts.size {
    every there in 0..=other.parts.size {
      (one.beginnings[here] == other.beginnings[there])
          == (one.parts[..here] == other.parts[..there])
        and (one.endings[here].number == other.endings[there].number)
          == (one.parts[here..] == other.parts[there..])
        and (one.endings[here].wording == other.endings[there].wording)
          == (wording(one.parts[here..]) == wording(other.parts[there..]))
    }
  }
}

pub spec fn is_whole(cut: CutTemplate) -> Bool {
  cut.beginnings.size == cut.parts.size + 1
    and cut.endings.size == cut.parts.size + 1
    and every at, ending in cut.endings {
      (ending.wording == no_parts) == wording(cut.parts[at..]).is_empty()
    }
}

pub spec fn wording(parts: [Part]) -> [Part] { parts.filter(part => part is :word(_)) }

// Returns each template that these shapes have, once.
pub fn of(shapes: [Template], fixed: Set<Text>) -> List<CutTemplate> {
  claim every shape in shapes {
    any cut in result { cut.parts == templates.learned(shape, fixed) }
  }

  claim every one in result {
    every other in result { are_comparable(one, other) }
  }

  var found = Map<Template, CutTemplate>(), numbering = Numbering {}
  for done, shape in shapes {
    invariant every key, each in found {
      each.parts == key.parts and spells(numbering.spellings, each)
    }

    invariant every earlier in shapes[..done] {
      any key, _ in found { key.parts == templates.learned(earlier, fixed) }
    }

    template = Template.of(shape.parts, word => fixed.has(word))
    edit cut = found.get_or_insert_by(template, () => numbering.cut(template.parts))
    runs = templates.hidden_runs(shape.parts, word => fixed.has(word))
    var variables = 0
    for at, part in template.parts {
      if part is not :variable { continue }
      run = runs[variables]
      cut.values.add((at, templates.words_in(run)))
      if run.size > 1 and run[0] is :word(_) { cut.crowded.add(at + 1) }
      variables += 1
    }
  }

  found.values()
}

// A list of parts is known by the number of a shorter one, and the part that it adds to that.
type Numbering {
  known: Map<(Number, Part), Number> = Map(),
  // by number
  spellings: ProofOnly<List<Spelling>> = proof_only([Spelling { beginning: [], ending: [] }]),
}
  claim @spellings.size == @known.size + 1
    and @spellings[0].beginning.is_empty()
    and @spellings[0].ending.is_empty()
  claim every at in 0..@known.size {
    (shorter, part) = @known.key_at(at)
    shorter <= at
      and @known.value_at(at) == at + 1
      and @spellings[at + 1].beginning == @spellings[shorter].beginning + [part]
      and @spellings[at + 1].ending == [part] + @spellings[shorter].ending
  }
  claim every later, spelling in @spellings {
    every at in 0..later {
      @spellings[at].beginning != spelling.beginning and @spellings[at].ending != spelling.ending
    }
  }

// What a number stands for. A beginning grows at its end, and an ending at its start.
spec data Spelling { beginning: List<Part>, ending: List<Part> }

spec fn spells(spellings: [Spelling], cut: CutTemplate) -> Bool {
  cut.beginnings.size == cut.parts.size + 1
    and cut.endings.size == cut.parts.size + 1
    and (every at, number in cut.beginnings {
      number < spellings.size and spellings[number].beginning == cut.parts[..at]
    })
    and every at, ending in cut.endings { spells_ending(spellings, ending, cut.parts[at..]) }
}

spec fn spells_ending(spellings: [Spelling], ending: Ending, parts: [Part]) -> Bool {
  ending.number < spellings.size
    and spellings[ending.number].ending == parts
    and ending.wording < spellings.size
    and spellings[ending.wording].ending == wording(parts)
}

fn Numbering.extended(edit self, shorter: Number, part: Part) -> Number {
  proved require shorter < @spellings.size
  claim (old @spellings).is_prefix_of(@spellings) and result < @spellings.size
  claim @spellings[result].beginning == @spellings[shorter].beginning + [part]
  claim @spellings[result].ending == [part] + @spellings[shorter].ending

  spec added = Spelling {
    beginning: @spellings[shorter].beginning + [part],
    ending: [part] + @spellings[shorter].ending,
  }

  @spellings =
    proof_only(if @known.has((shorter, part)) { @spellings } else { @spellings + [added] })
  unused = @known.size + 1
  @known.get_or_insert((shorter, part), unused)
}

fn Numbering.cut(edit self, parts: [Part]) -> CutTemplate {
  claim (old @spellings).is_prefix_of(@spellings)
  claim result.parts == parts and spells(@spellings, result)

  var beginnings: List<Number> = [no_parts]
  for at, part in parts {
    invariant beginnings.size == at + 1 and every size, number in beginnings {
      number < @spellings.size and @spellings[number].beginning == parts[..size]
    }

    beginnings.push(@extended(beginnings[at], part))
  }

  var endings: List<Ending> = [
    Ending { number: no_parts, size: 0, wording: no_parts, past_variable: none },
  ]
  for at, part in reverse parts {
    invariant endings.size == parts.size - at + 1 and every size, ending in endings {
      spells_ending(@spellings, ending, parts[parts.size - size..])
    }

    rest = endings[endings.size - 1]
    endings.push(Ending {
      number: @extended(rest.number, part),
      size: rest.size + 1,
      wording: if part is :word(_) { @extended(rest.wording, part) } else { rest.wording },
      past_variable: if part is :variable {
        rest.number
      } else if templates.joins_variables(part) {
        rest.past_variable
      } else {
        none
      },
    })
  }

  CutTemplate { parts, beginnings, endings: endings.reversed(), values: Set(), crowded: Set() }
}
