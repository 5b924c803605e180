// Follows the word that the next choice will hear, through a template's own words and marks.

import unicode

import ./alphabet { is_in_word }
import ./divided
import ./passages { Piece }
import ./sounds { Reading, Side }
import ./speech { Speech, Value }
import ./tokens

pub data Context {
  word: List<Reading> = [Reading { gap: :no_sound }],
  // The name of the value that the word is built on.
  value: Text? = none,
}

// Starts a word at a value. `behind` is the pieces that are further from the choice.
pub fn Context.at_value(speech: Speech, value: Value, behind: [Piece], side: Side) -> Context {
  Context { word: hear_in_place(speech, value, behind, side), value: value.name }
}

fn hear_in_place(speech: Speech, value: Value, behind: [Piece], side: Side) -> List<Reading> {
  if value.pronunciation is not none {
    if side is :end and divided.sign_before(behind) is some(sign) { return speech.hear(sign, side) }
  } else if divided.number(value.text, behind, side) is some(number) {
    if number.pronounced is none {
      whole = if side is :end { number.text + number.rest } else { number.rest + number.text }
      return speech.hear(whole, side)
    }

    if not hides_number(number.rest, side) { return hear_number(speech, number, side) }
  }

  speech.hear_value(value, side)
}

// Reports whether the rest of a value has a word, other than an aside, to be heard in place of a
// number.
fn hides_number(rest: Str, side: Side) -> Bool {
  main = if side is :end { tokens.before_aside(rest) else rest } else { rest }
  not main.char_list().all(c => tokens.is_silent(c, side))
}

fn hear_number(speech: Speech, number: divided.Number, side: Side) -> List<Reading> {
  pronounced = number.pronounced else return speech.hear(number.text, side)
  if divided.has_digits(number.text) {
    [Reading { gap: :unreadable_number(number.text), source: :number }]
  } else {
    // There's only a currency sign before the value, and that's said after it.
    speech.hear_value(pronounced, side)
  }
}

// Moves past a template's words, which may finish a number that began behind them.
pub fn Context.pass_words(edit self, speech: Speech, words: Str, behind: [Piece], side: Side) {
  number = divided.number(words, behind, side) else return @pass_plain(speech, words, side)
  self = Context { word: hear_number(speech, number, side), value: number.value }
  if not number.rest.char_list().all(c => is_mark(c, side)) {
    @pass_plain(speech, number.rest, side)
  }
}

// Marks leave the word as it is, small letters that touch it add to it, and anything else is a new
// word.
fn Context.pass_plain(edit self, speech: Speech, words: Str, side: Side) {
  visible = tokens.visible(words)

  // A currency sign is said after its amount, so an article doesn't hear the one in "${price}".
  unsigned = if side is :start {
    tokens.split_run(visible, :end, tokens.is_currency).1
  } else {
    visible[..]
  }

  (_, spoken) = tokens.split_run(unsigned, side, c => c.is_space() or is_joiner(c, side))
  if spoken.is_empty() { return }

  alone = speech.hear(spoken, side)
  tidied = tokens.tidy(spoken)
  (letters, rest) = tokens.split_run(tidied, side, is_in_word)
  touches =
    @value is not none and not letters.is_empty() and rest.char_list().all(c => is_joiner(c, side))

  // A unit such as "km" touches its number, but it has an exception, and is said as its own word.
  is_affix =
    not letters.char_list().any(unicode.is_upper) and alone.all(way => way.source is not :exception)
  if touches and is_affix {
    for edit reading in @word {
      reading.grow(speech.alphabet.sound_out_letters(letters, side))
    }
  } else {
    self = Context { word: alone }
  }
}

// What a template may put between a word and its choice: quotation marks, Markdown's emphasis, and
// the hyphen or colon that some languages write before a suffix. Before a value, a hyphen could be
// a minus sign.
fn is_joiner(c: Char, side: Side) -> Bool {
  tokens.is_quote(c)
    or c is '*' | '_'
    or (side is :end and c is '-' | '\u{2010}' | '\u{2011}' | ':')
}

fn is_mark(c: Char, side: Side) -> Bool { tokens.is_silent(c, side) or is_joiner(c, side) }
