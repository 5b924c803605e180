// Works out the ways in which the word at one side of a value may be said.

import unicode

import ./alphabet { Alphabet, is_in_word }
import ./characters { is_silent }
import ./exceptions { Exception, Exceptions }
import ./initials { Initials, Ways }
import ./numbers { Numbers }
import ./sounds { Doubt, Reading, Side, Source }
import ./tidying
import ./tokens

// Something to insert. `pronunciation` is respelled in the language's own sounds.
pub data Value { name: Text, text: Text, pronunciation: Text? = none }

pub data Speech {
  alphabet: Alphabet = Alphabet.new(),
  exceptions: Exceptions = Exceptions.new(),
  numbers: Numbers = Numbers {},
  initials: Initials = Initials {},
}

fn unknown(take doubt: Doubt) -> List<Reading> { [Reading { gap: doubt }] }

pub fn Speech.hear_value(self, value: Value, side: Side) -> List<Reading> {
  match value.pronunciation {
    some(respelling) => [@hear_respelling(respelling, side, :pronunciation)]
    none => @hear(value.text, side)
  }
}

// A respelling is taken at its word, so no exception or guess applies to it.
fn Speech.hear_respelling(self, respelling: Str, side: Side, source: Source) -> Reading {
  tidied = tidying.tidy(respelling).replace("-", "")
  (_, audible) = tokens.split_run(tidied, side, c => is_silent(c, side))
  (word, _) = tokens.split_token(audible, side)
  if word.is_empty() { return Reading { gap: :no_sound, source } }
  Reading { ..@alphabet.sound_out(@alphabet.lower(word), side), source }
}

pub fn Speech.hear(self, text: Str, side: Side) -> List<Reading> {
  tidied = tidying.tidy(text)
  var readings = @hear_edge(tidied, text, side)

  // A suffix after "Seoul (Korea)" may go with either word.
  if side is :end {
    others = tokens.before_asides(tidied).flat_map(main => @hear_edge(main, text, side))
    sounds.add_new(edit readings, others.filter(reading => reading.gap is not some(:no_sound)))
  }

  readings
}

fn Speech.hear_edge(self, tidied: Str, written: Str, side: Side) -> List<Reading> {
  var rest: Str = tidied
  while tokens.edge_char(rest, side) is some(edge) {
    if @exceptions.phrase_at(@alphabet, rest, side) is some(exception) {
      return @hear_exception(exception, side)
    }

    (token, after) = tokens.split_token(rest, side)
    if is_in_word(edge) { return @hear_letters(token, written, side) }
    if unicode.is_digit(edge) {
      // "3." is "third" in many languages.
      is_ordinal = side is :end and tidied.get(rest.size) == '.'
      return if is_ordinal {
        unknown(:unreadable_number("{token}."))
      } else {
        @hear_number(token, side)
      }
    }

    if not is_silent(edge, side) { return unknown(:unknown_sound(unicode.nfc(token))) }
    rest = after
  }

  unknown(:no_sound)
}

fn Speech.hear_exception(self, exception: Exception, side: Side) -> List<Reading> {
  if exception.respellings.is_empty() {
    return [Reading { gap: :unknown_sound(exception.written), source: :exception }]
  }

  exception.respellings.map(respelling => @hear_respelling(respelling, side, :exception))
}

// `written` is the whole text that the word is at the edge of, before it was tidied.
fn Speech.hear_letters(self, word: Str, written: Str, side: Side) -> List<Reading> {
  // The rules say how these capitals are said, so they aren't a numeral or letters' names.
  settled = @exceptions.capital_stem_at(word, side) else ""
  if initials.roman_numeral_at(word, side) is some(numeral) and numeral.size > settled.size {
    return unknown(:unreadable_number(numeral))
  }

  if side is :start
      and settled.is_empty()
      and initials.after_numeral_letter(written) == initials.numeral_stop {
    return unknown(:unreadable_number(word))
  }

  if side is :start and initials.begins_with_name(written) {
    small = @alphabet.lower(word)
    return match @exceptions.stem_at(small, side) {
      some(stem) => @hear_stem(small, stem, side)
      none => @hear_letter_name(alphabet.split_letter(small).0, side)
    }
  }

  ways = @initials.ways(@alphabet, word, side)
  if not settled.is_empty() and not @has_longer_stem(ways, settled, side) {
    capitals = initials.capitals_at(word, side) else ""
    part = if capitals.size >= settled.size { capitals } else { word }
    return @hear_stem(@alphabet.lower(part), @alphabet.lower(settled), side)
  }

  var readings = List<Reading>()
  if ways.word is some(small) { readings.append(@hear_as_word(small, side)) }
  if ways.letter is some(letter) { readings.append(@hear_letter_name(letter, side)) }
  readings
}

fn Speech.has_longer_stem(self, ways: Ways, stem: Str, side: Side) -> Bool {
  ways.word is some(small)
    and @exceptions.stem_at(small, side) is some(longest)
    and longest.size > @alphabet.lower(stem).size
}

fn Speech.hear_letter_name(self, letter: Str, side: Side) -> List<Reading> {
  names = @initials.names.get(letter) else []
  if names.is_empty() {
    return [Reading { gap: :unknown_sound(unicode.nfc(letter)), source: :letter_name }]
  }

  names.map(name => @hear_respelling(name, side, :letter_name))
}

fn Speech.hear_as_word(self, small: Str, side: Side) -> List<Reading> {
  match @exceptions.stem_at(small, side) {
    some(stem) => @hear_stem(small, stem, side)
    none => [@alphabet.sound_out(small, side)]
  }
}

fn Speech.hear_stem(self, small: Str, stem: Str, side: Side) -> List<Reading> {
  @hear_exception(@exceptions.respell(small, stem, side), side)
}

fn Speech.hear_number(self, written: Str, side: Side) -> List<Reading> {
  names = @numbers.names_at(written, side) else []
  if names.is_empty() {
    return [Reading { gap: :unreadable_number(written), source: :number }]
  }

  names.map(name => @hear_respelling(name, side, :number))
}
