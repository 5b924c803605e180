// Checks the names in a template, and finds values by name without a search through all of them.

import ./grammar { Grammar }
import ./speech { Value }
import ./template { Placed, TemplateError }

pub type Place = once(Size) | repeated

// Where each name is among the values.
pub type Places = Map<Text, Place>

pub fn places_of(values: [Value]) -> Places {
  claim describes(result, values)

  var places = Places()
  for index, value in values {
    invariant describes(places, values[..index])

    places[value.name] = if places.has(value.name) { :repeated } else { :once(index) }
  }

  places
}

pub spec fn describes(places: Places, values: [Value]) -> Bool {
  every name: Text {
    count = values.count(value => value.name == name)
    match places.get(name) {
      none => count == 0
      some(:once(index)) => count == 1 and values.find_where(value => value.name == name) == index
      some(:repeated) => count > 1
    }
  }
}

pub fn value_named(values: [Value], places: Places, name: Str) -> read Value {
  some(:once(index)) = places.get(name) else panic("the names were checked")
  values.get(index) else panic("the places are of these values")
}

// Fails at the first choice that the rules lack, or value that isn't given exactly once.
pub fn check(grammar: Grammar, parts: [Placed], places: Places) fails TemplateError {
  for Placed { part, at } in parts {
    match part {
      :words(_) => {}
      :value(name, _) => match places.get(name) {
        none => fail TemplateError { at, problem: :missing_value(name) }
        some(:once(_)) => {}
        some(:repeated) => fail TemplateError { at, problem: :repeated_value(name) }
      }
      :choice(name, _) => if not grammar.choices.has(name) {
        fail TemplateError { at, problem: :unknown_choice(name) }
      }
    }
  }
}

pub spec fn is_misnamed(placed: Placed, grammar: Grammar, values: [Value]) -> Bool {
  match placed.part {
    :words(_) => false
    :value(name, _) => values.count(value => value.name == name) != 1
    :choice(name, _) => not grammar.choices.has(name)
  }
}
