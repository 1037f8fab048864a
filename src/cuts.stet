// The learned templates, cut at every position into a beginning and an ending.
import ./templates { Part, Template }

// Equal beginnings have the same number, and so do equal endings, however long they are.
pub type Number = Size
const no_parts: Number = 0

pub data Ending {
  number: Number,
  size: Size,
  wording: Number,         // of its fixed words alone
  past_variable: Number?,  // of what's left without the variable that it starts with, if it does
}

pub fn Ending.has_fixed_word(self) -> Bool { @wording != no_parts }

pub data CutTemplate {
  parts: List<Part>,
  beginnings: List<Number>,  // by the position of the cut, from 0 to the number of parts
  endings: List<Ending>,  // the same
  values: Set<(Size, List<Text>)>,  // the words that were seen behind the variable at a position
  crowded: Set<Size>,  // the cuts just after a variable that was seen to hide a word and then more
}

// Returns each template that these shapes have, once.
pub fn of(shapes: [Template], fixed: Set<Text>) -> List<CutTemplate> {
  var found = Map<Template, CutTemplate>(), numbering = Numbering {}
  for shape in shapes {
    template = Template.of(shape.parts, word => fixed.has(word))
    edit cut = found.get_or_insert_by(template, () => numbering.cut(template.parts))
    runs = templates.hidden_runs(shape.parts, word => fixed.has(word))
    var variables = 0
    for at, part in template.parts {
      if part is not :variable { continue }
      run = runs[variables]
      cut.values.add((at, templates.words_in(run)))
      if run.size > 1 and run[0] is :word(_) { cut.crowded.add(at + 1) }
      variables += 1
    }
  }

  found.values()
}

// A list of parts is known by the number of a shorter one, and the part that it adds to that.
type Numbering { known: Map<(Number, Part), Number> = Map() }

fn Numbering.extended(edit self, shorter: Number, part: Part) -> Number {
  unused = @known.size + 1
  @known.get_or_insert((shorter, part), unused)
}

fn Numbering.cut(edit self, parts: [Part]) -> CutTemplate {
  var beginnings: List<Number> = [no_parts]
  for at, part in parts { beginnings.push(@extended(beginnings[at], part)) }

  var endings: List<Ending> = [
    Ending { number: no_parts, size: 0, wording: no_parts, past_variable: none },
  ]
  for part in reverse parts {
    rest = endings[endings.size - 1]
    endings.push(Ending {
      number: @extended(rest.number, part),
      size: rest.size + 1,
      wording: if part is :word(_) { @extended(rest.wording, part) } else { rest.wording },
      past_variable: if part is :variable {
        rest.number
      } else if templates.joins_variables(part) {
        rest.past_variable
      } else {
        none
      },
    })
  }

  CutTemplate { parts, beginnings, endings: endings.reversed(), values: Set(), crowded: Set() }
}
