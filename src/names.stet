// Finds values by name, without a search through all of them for each one that's inserted.

import ./speech { Value }

pub type Place = once(Size) | repeated

// Where each name is among the values.
pub type Places = Map<Text, Place>

pub fn places_of(values: [Value]) -> Places {
  claim describes(result, values)

  var places = Places()
  for index, value in values {
    invariant describes(places, values[..index])

    places[value.name] = if places.has(value.name) { :repeated } else { :once(index) }
  }

  places
}

pub spec fn describes(places: Places, values: [Value]) -> Bool {
  every name: Text {
    count = values.count(value => value.name == name)
    match places.get(name) {
      none => count == 0
      some(:once(index)) => count == 1 and values.find_where(value => value.name == name) == index
      some(:repeated) => count > 1
    }
  }
}

pub fn value_named(values: [Value], places: Places, name: Str) -> read Value {
  some(:once(index)) = places.get(name) else panic("the names were checked")
  values.get(index) else panic("the places are of these values")
}
