// Works out the ways in which the word at one side of a value may be said.

import unicode

import ./alphabet { Alphabet, is_in_word }
import ./characters { is_silent }
import ./exceptions { Exception, Exceptions, Stem }
import ./initials { Initials, Ways }
import ./numbers { Numbers }
import ./sounds { Doubt, Reading, Side, Source }
import ./tidying
import ./tokens

// Something to insert. `pronunciation` is respelled in the language's own sounds.
pub data Value { name: Text, text: Text, pronunciation: Text? = none }

pub data Speech {
  alphabet: Alphabet = Alphabet.new(),
  exceptions: Exceptions = Exceptions.new(),
  numbers: Numbers = Numbers {},
  initials: Initials = Initials {},
}

fn unknown(take doubt: Doubt) -> List<Reading> { [Reading { gap: doubt }] }

pub fn Speech.hear_value(self, value: Value, side: Side) -> List<Reading> {
  match value.pronunciation {
    some(respelling) => [@hear_respelling(respelling, side, :pronunciation)]
    none => @hear(value.text, side)
  }
}

// A respelling is taken at its word, so no exception or guess applies to it.
fn Speech.hear_respelling(self, respelling: Str, side: Side, source: Source) -> Reading {
  tidied = tidying.tidy(respelling).replace("-", "")
  (_, audible) = tokens.split_run(tidied, side, c => is_silent(c, side))
  (word, _) = tokens.split_token(audible, side)
  if word.is_empty() { return Reading { gap: :no_sound, source } }
  Reading { ..@alphabet.sound_out(@alphabet.lower(word), side), source }
}

pub fn Speech.hear(self, text: Str, side: Side) -> List<Reading> {
  tidied = tidying.tidy(text)
  var readings = @hear_edge(tidied, text, side)

  // A suffix after "Seoul (Korea)" may go with either word.
  if side is :end {
    others = tokens.before_asides(tidied).flat_map(main => @hear_edge(main, text, side))
    sounds.add_new(edit readings, others.filter(reading => reading.gap is not some(:no_sound)))
  }

  readings
}

fn Speech.hear_edge(self, tidied: Str, written: Str, side: Side) -> List<Reading> {
  var rest: Str = tidied
  while tokens.edge_char(rest, side) is some(edge) {
    if @exceptions.phrase_at(@alphabet, rest, side) is some(exception) {
      return @hear_exception(exception, side)
    }

    (token, after) = tokens.split_token(rest, side)
    if is_in_word(edge) { return @hear_letters(token, written, side) }
    if unicode.is_digit(edge) {
      // "3." is "third" in many languages.
      is_ordinal = side is :end and tidied.get(rest.size) == '.'
      return if is_ordinal {
        unknown(:unreadable_number("{token}."))
      } else {
        @hear_number(token, side)
      }
    }

    if not is_silent(edge, side) { return unknown(:unknown_sound(unicode.nfc(token))) }
    rest = after
  }

  unknown(:no_sound)
}

fn Speech.hear_exception(self, exception: Exception, side: Side) -> List<Reading> {
  if exception.respellings.is_empty() {
    return [Reading { gap: :unknown_sound(exception.written), source: :exception }]
  }

  exception.respellings.map(respelling => @hear_respelling(respelling, side, :exception))
}

// Hears a run of letters, by the first of four rules that applies. `written` is the whole text that
// the word is at the edge of, before it was tidied.
fn Speech.hear_letters(self, word: Str, written: Str, side: Side) -> List<Reading> {
  capital_stem = @exceptions.capital_stem_at(@alphabet, word, side)

  // A numeral comes first, since each rule below would take it for letters and have no doubt.
  if unsettled_numeral(word, written, capital_stem, side) is some(numeral) {
    return unknown(:unreadable_number(numeral))
  }

  // Next are "mRNA" and "X's", since the rules below see only the tidied word, and read it whole.
  if side is :start and initials.begins_with_name(written) { return @hear_first_letter(word) }

  // A stem in capitals says how those are said, so it comes before any guess about initials.
  ways = @initials.ways(@alphabet, word, side)
  if capital_stem is some(stem) and not @has_longer_stem(ways, stem, side) {
    return @hear_capital_stem(word, stem, side)
  }

  // Otherwise it's a word, or initials, or may be either.
  var readings = List<Reading>()
  if ways.word is some(small) { readings.append(@hear_as_word(small, side)) }
  if ways.letter is some(letter) { readings.append(@hear_letter_name(letter, side)) }
  readings
}

// Returns the letters that may be a Roman numeral, unless a stem in capitals has all of them.
fn unsettled_numeral(word: Str, written: Str, capital_stem: read Stem?, side: Side) -> Str? {
  if initials.roman_numeral_at(word, side) is some(numeral)
      and not (capital_stem is some(stem) and stem.written.size >= numeral.size) {
    return numeral
  }

  is_lone_numeral = side is :start
    and capital_stem is none
    and initials.after_numeral_letter(written) == initials.numeral_stop
  if is_lone_numeral { word } else { none }
}

// A stem still comes before the letter's name.
fn Speech.hear_first_letter(self, word: Str) -> List<Reading> {
  small = @alphabet.lower(word)
  match @exceptions.stem_at(small, :start) {
    some(stem) => @hear_stem(small, stem, :start)
    none => @hear_letter_name(alphabet.split_letter(small).0, :start)
  }
}

// Capitals after small letters, as in "DunaTV", are a word of their own if the stem is within them.
fn Speech.hear_capital_stem(self, word: Str, stem: Stem, side: Side) -> List<Reading> {
  capitals = initials.capitals_at(word, side) else word
  part = if capitals.size >= stem.written.size { capitals } else { word }
  @hear_stem(@alphabet.lower(part), stem, side)
}

fn Speech.has_longer_stem(self, ways: Ways, stem: Stem, side: Side) -> Bool {
  ways.word is some(small)
    and @exceptions.stem_at(small, side) is some(longest)
    and longest.small.size > stem.small.size
}

fn Speech.hear_letter_name(self, letter: Str, side: Side) -> List<Reading> {
  names = @initials.names.get(letter) else []
  if names.is_empty() {
    return [Reading { gap: :unknown_sound(unicode.nfc(letter)), source: :letter_name }]
  }

  names.map(name => @hear_respelling(name, side, :letter_name))
}

fn Speech.hear_as_word(self, small: Str, side: Side) -> List<Reading> {
  match @exceptions.stem_at(small, side) {
    some(stem) => @hear_stem(small, stem, side)
    none => [@alphabet.sound_out(small, side)]
  }
}

fn Speech.hear_stem(self, small: Str, stem: Stem, side: Side) -> List<Reading> {
  @hear_exception(stem.respell(small, side), side)
}

fn Speech.hear_number(self, written: Str, side: Side) -> List<Reading> {
  names = @numbers.names_at(written, side) else []
  if names.is_empty() {
    return [Reading { gap: :unreadable_number(written), source: :number }]
  }

  names.map(name => @hear_respelling(name, side, :number))
}
