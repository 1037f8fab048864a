// Gives each shape its state.
import ./readings { Shape }
import ./templates { Template }

pub data State {
  template: Template,
  pin: Size?,  // its position among the pins, or none if it was learned
}

// Every pin has a state, even if no title fitted it.
pub data Catalog {
  states: Set<State>,
  by_shape: List<Size>,  // positions in `states`
}

fn state_of(shape: Shape, pins: [Template], fixed: Set<Text>) -> State {
  if shape.pin is some(pin) { return State { template: pins[pin], pin } }
  State { template: Template.of(shape.template.parts, word => fixed.has(word)), pin: none }
}

pub spec fn shows_only(state: State, pins: [Template], fixed: Set<Text>) -> Bool {
  if state.pin is some(pin) {
    pin < pins.size and state.template == pins[pin]
  } else {
    every part in state.template.parts {
      if part is :word(word) { fixed.has(word) }
    }
  }
}

pub fn Catalog.of(shapes: [Shape], pins: [Template], fixed: Set<Text>) -> Catalog {
  // Each shape has exactly one state.
  claim result.by_shape.size == shapes.size
  claim every position in result.by_shape { position < result.states.size }

  // A title that no pin takes has the template that the fixed words give it.
  claim every at, shape in shapes {
    shape.pin is not none
      or result.states.key_at(result.by_shape[at]).template.parts
        == templates.learned(shape.template, fixed)
  }

  // Each pin has a state of its own.
  claim every at, pin in pins { result.states.has(State { template: pin, pin: at }) }

  // A pin's titles are in that pin's state, and no other titles are.
  claim every at, shape in shapes { result.states.key_at(result.by_shape[at]).pin == shape.pin }

  // A state is a pin as it was written, or has only fixed words.
  claim every state in result.states { shows_only(state, pins, fixed) }

  // A title's learned template has no word or mark that its shape doesn't, so none that's quoted.
  claim every at, shape in shapes {
    shape.pin is not none
      or every part in result.states.key_at(result.by_shape[at]).template.parts {
        part is :variable or shape.template.parts.has(part)
      }
  }

  var states = Set<State>(), by_shape = List<Size>()
  for pin, template in pins { states.add(State { template, pin }) }
  for shape in shapes {
    state = state_of(shape, pins, fixed)
    states.add(state)
    by_shape.push(states.position(state) else panic("the state was just added"))
  }

  Catalog { states, by_shape }
}
