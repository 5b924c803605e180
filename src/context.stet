// Follows the word that the next choice will hear, through a template's own words and punctuation.

import unicode

import ./alphabet { is_in_word }
import ./asides { Asides }
import ./characters {
  closes_aside, is_apostrophe, is_currency, is_joiner, is_looked_past, is_parenthesis,
  is_quotation_mark, is_silent, opens_aside,
}
import ./divided
import ./last_word { Word, silence }
import ./passages { Piece }
import ./sounds { Reading, Side }
import ./speech { Speech, Value }
import ./tidying
import ./ties
import ./tokens

pub type Context { word: Word = Word {}, asides: Asides = Asides.new() }

pub fn Context.new() -> Context { Context {} }

// The name of the value that the word is built on.
pub fn Context.value(self) -> Text? { @word.value }

// Returns each way to say the word, with its asides and without them.
pub fn Context.ways(self) -> List<Reading> {
  var ways = copy @word.readings
  @asides.add_ways(edit ways)
  ways
}

fn Context.start_word(edit self, take readings: List<Reading>, take value: Text?) {
  word = Word { own_count: readings.size, readings, value }

  // An aside after a word with no sound goes with the word before that.
  if word.is_silent() { @asides.keep(@word) }
  @word = word
  @asides.pass_word(@word)
}

// `readings` are the word's ways with something added, or just one if that's a form in doubt.
fn Context.grow_word(edit self, take readings: List<Reading>) {
  @word.own_count = min(@word.own_count, readings.size)
  @word.readings = readings
  @asides.pass_word(@word)
}

// Moves past a choice on this side, given the word with its form added.
pub fn Context.pass_form(edit self, take readings: List<Reading>) {
  @grow_word(readings)
  @word.edge = :form
}

// Moves past a choice that's heard from the other side, whose form is unknown here.
pub fn Context.forget_word(edit self) {
  @word = Word {}
  @asides.pass_unknown()
}

// Starts a word at a value. `behind` is the pieces that are further from the choice.
pub fn Context.pass_value(edit self, speech: Speech, value: Value, behind: [Piece], side: Side) {
  is_aside = side is :end and asides.is_all_aside(value)
  if is_aside { @asides.open_after(@word) }
  @start_word(hear_in_place(speech, value, behind, side), value.name)
  if is_aside { @asides.close_after(edit @word) }
  @word.edge = last_word.edge_of_value(value.text, side)
}

fn hear_in_place(speech: Speech, value: Value, behind: [Piece], side: Side) -> List<Reading> {
  if value.pronunciation is not none {
    if side is :end and divided.sign_before(behind) is some(sign) { return speech.hear(sign, side) }
  } else if divided.number(value.text, behind, side) is some(number) {
    if number.pronounced is none {
      return speech.hear(side.joined(ties.with_letters(number, behind, side), number.rest), side)
    }

    if not has_nearer_word(number.rest, side) { return hear_number(speech, number, behind, side) }
  } else if ties.tied_to(value.text, is_template: false, behind, side) is some(tied) {
    return speech.hear(side.joined(tied, value.text), side)
  }

  speech.hear_value(value, side)
}

// Reports whether the rest of a value has a word, other than an aside, to be heard in place of a
// number.
fn has_nearer_word(rest: Str, side: Side) -> Bool {
  main = if side is :end { tokens.before_asides(rest).last() else rest } else { rest }
  not tokens.is_made_of(main, c => is_silent(c, side))
}

fn hear_number(
  speech: Speech,
  number: divided.Number,
  behind: [Piece],
  side: Side,
) -> List<Reading> {
  pronounced =
    number.pronounced else return speech.hear(ties.with_letters(number, behind, side), side)
  if divided.has_digits(number.text) {
    [Reading { gap: :unreadable_number(number.text), source: :number }]
  } else {
    // There's only a currency sign before the value, and that's said after it.
    speech.hear_value(pronounced, side)
  }
}

// Moves past a template's words. A suffix may go with the word on either side of a parenthesis, so
// for a suffix they're taken a phrase at a time, each with the punctuation on both sides of it.
pub fn Context.pass_words(edit self, speech: Speech, words: Str, behind: [Piece], side: Side) {
  visible = tokens.visible(words)
  if side is :start { return @pass_phrase(speech, visible, behind, side) }
  var from_phrase: Str = visible, rest: Str = visible
  while not rest.is_empty() {
    decreases rest.size

    (plain, from_parenthesis) = tokens.split_run(rest, :start, c => not is_parenthesis(c))
    (between, after) =
      tokens.split_run(from_parenthesis, :start, c => is_parenthesis(c) or is_looked_past(c, side))
    prove from_parenthesis.size <= rest.size and after.size <= from_parenthesis.size
    prove from_parenthesis.size < rest.size or from_parenthesis == rest
    prove from_parenthesis.size < rest.size
      or (tokens.edge_char(rest, :start) is some(c) and is_parenthesis(c))
    prove after.size < rest.size
    phrase = tokens.split_at(from_phrase, :end, after.size).1
    @pass_phrase(speech, phrase, if rest.size == visible.size { behind } else { [] }, side)
    for c in between.chars {
      if opens_aside(c) { @asides.open_after(@word) }
      if closes_aside(c) { @asides.close_after(edit @word) }
    }

    (trailing, _) = tokens.split_run(plain, :end, c => is_looked_past(c, side))
    from_phrase = visible.last_bytes(trailing.size + from_parenthesis.size)
    rest = after
  }
}

// The words may finish a number that began behind them.
fn Context.pass_phrase(edit self, speech: Speech, words: Str, behind: [Piece], side: Side) {
  number = divided.number(words, behind, side) else return @pass_plain(speech, words, behind, side)
  ends_here = tokens.is_made_of(number.rest, c => is_looked_past(c, side))

  // The full stop in "{x}.pdf" isn't an ordinal's, and keeps the letters apart from the number.
  if side is :end and number.text.ends_with(".") and not ends_here {
    return @pass_plain(speech, words, behind, side)
  }

  @start_word(hear_number(speech, number, behind, side), number.value)
  if ends_here { return }
  @pass_plain(speech, number.rest, [:words(ties.with_letters(number, behind, side))], side)
}

// Punctuation leaves the word as it is, small letters that touch it add to it, and anything else is
// a new word. Words that are tied to what's behind them are heard with that, as one value would be.
fn Context.pass_plain(edit self, speech: Speech, words: Str, behind: [Piece], side: Side) {
  // A currency sign is said after its amount, so an article doesn't hear the one in "${price}".
  unsigned = if side is :start { tokens.split_run(words, :end, is_currency).1 } else { words }

  spoken = without_joiners(unsigned, side)
  if spoken.is_empty() { return }

  alone = speech.hear(spoken, side)
  if side is :end and alone == [silence] and not @may_say_full_stop(words) { return }
  tidied = tidying.tidy(spoken)

  // A comma after the letters doesn't take them out of their word.
  (_, from_letters) = tokens.split_run(tidied, side, c => is_looked_past(c, side))
  (letters, rest) = tokens.split_run(from_letters, side, is_in_word)
  takes_letters = @word.value is not none or @word.edge is :form
  touches =
    takes_letters and not letters.is_empty() and rest.char_list().all(c => is_joiner(c, side))

  // A unit such as "km" touches its number, but it has an exception, and is said as its own word.
  // No unit comes after a form.
  is_unit = @word.edge is not :form and alone.any(way => way.source is :exception)
  is_affix = not letters.char_list().any(unicode.is_upper) and not is_unit

  // Letters in parentheses of their own are a word too.
  is_aside = side is :end
    and rest.char_list().any(opens_aside)
    and not tokens.before_asides(words).is_empty()
  is_same_word = touches and is_affix and not is_aside
  if ties.tied_to(words, is_template: true, behind, side) is some(tied) {
    value = if is_same_word { copy @word.value } else { none }
    @start_word(speech.hear(side.joined(tied, spoken), side), value)
  } else if is_same_word and @word.edge is :ended_value(text) {
    @start_word(speech.hear(side.joined(text, letters), side), none)
  } else if is_same_word {
    var word = @ways()
    for edit reading in word {
      reading.grow(speech.alphabet.sound_out_letters(letters, side))
    }

    @grow_word(word)
  } else {
    @start_word(alone, none)
  }
}

// Returns words without the spaces and joiners that a choice looks past. Punctuation among those
// stays, since it may be an exception's or an ordinal's.
fn without_joiners(words: Str, side: Side) -> Text {
  (passed, bare) = tokens.split_run(words, side, c => is_looked_past(c, side))
  (_, from_punctuation) = tokens.split_run(passed, side, c => c.is_space() or is_joiner(c, side))
  silent = unicode.split_where(from_punctuation, c => not is_silent(c, side)).join("")
  side.joined(bare, silent)
}

// A full stop among the punctuation after a word may be an ordinal's, if that may be a number. It
// may be an abbreviation's, unless a space or a quotation mark shows that the word ends there.
fn Context.may_say_full_stop(self, punctuation: Str) -> Bool {
  (_, some(after)) = punctuation.cut_last('.') else return false
  (@word.edge is not :form and @word.readings.first()?.source is some(:number | :pronunciation))
    or not after.char_list().any(c => {
      c.is_space() or (is_quotation_mark(c) and not is_apostrophe(c))
    })
}
