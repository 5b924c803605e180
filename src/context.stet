// Follows the word that the next choice will hear, through a template's own words and punctuation.
// It's only given the pieces that src/earshot.stet finds, so a rule that hears further back has to
// be added there too.

import ./asides { Asides }
import ./characters { closes_aside, is_looked_past, is_parenthesis, opens_aside }
import ./divided
import ./in_place
import ./last_word { Word }
import ./own_words
import ./passages { Piece }
import ./sounds { Reading, Side }
import ./speech { Speech, Value }
import ./ties
import ./tokens

pub type Context { word: Word = Word {}, asides: Asides = Asides.new() }

pub fn Context.new() -> Context { Context {} }

// The name of the value that the word is built on.
pub fn Context.value(self) -> Text? { @word.value }

// Returns each way to say the word, with its asides and without them.
pub fn Context.ways(self) -> List<Reading> {
  var ways = copy @word.readings
  @asides.add_ways(edit ways)
  ways
}

fn Context.start_word(edit self, take readings: List<Reading>, take value: Text?) {
  word = Word { own_count: readings.size, readings, value }

  // An aside after a word with no sound goes with the word before that.
  if word.is_silent() { @asides.keep(@word) }
  @word = word
  @asides.pass_word(@word)
}

// `readings` are the word's ways with something added, or just one if that's a form in doubt.
fn Context.grow_word(edit self, take readings: List<Reading>) {
  @word.own_count = min(@word.own_count, readings.size)
  @word.readings = readings
  @asides.pass_word(@word)
}

// Moves past a choice on this side, given the word with its form added.
pub fn Context.pass_form(edit self, take readings: List<Reading>) {
  @grow_word(readings)
  @word.edge = :form
}

// Moves past a choice that's heard from the other side, whose form is unknown here.
pub fn Context.forget_word(edit self) {
  @word = Word {}
  @asides.pass_unknown()
}

// Starts a word at a value. `behind` is the pieces that are further from the choice.
pub fn Context.pass_value(edit self, speech: Speech, value: Value, behind: [Piece], side: Side) {
  is_aside = side is :end and asides.is_all_aside(value)
  if is_aside { @asides.open_after(@word) }
  @start_word(in_place.hear_value(speech, value, behind, side), value.name)
  if is_aside { @asides.close_after(edit @word) }
  @word.edge = last_word.edge_of_value(value.text, side)
}

// Moves past a template's words. A suffix may go with the word on either side of a parenthesis, so
// for a suffix they're taken a phrase at a time, each with the punctuation on both sides of it.
pub fn Context.pass_words(edit self, speech: Speech, words: Str, behind: [Piece], side: Side) {
  visible = tokens.visible(words)
  if side is :start { return @pass_phrase(speech, visible, behind, side) }
  var from_phrase: Str = visible, rest: Str = visible
  while not rest.is_empty() {
    decreases rest.size

    (plain, from_parenthesis) = tokens.split_run(rest, :start, c => not is_parenthesis(c))
    (between, after) =
      tokens.split_run(from_parenthesis, :start, c => is_parenthesis(c) or is_looked_past(c, side))
    prove from_parenthesis.size <= rest.size and after.size <= from_parenthesis.size
    prove from_parenthesis.size < rest.size or from_parenthesis == rest
    prove from_parenthesis.size < rest.size
      or (tokens.edge_char(rest, :start) is some(c) and is_parenthesis(c))
    prove after.size < rest.size
    phrase = tokens.split_at(from_phrase, :end, after.size).1
    @pass_phrase(speech, phrase, if rest.size == visible.size { behind } else { [] }, side)
    for c in between.chars {
      if opens_aside(c) { @asides.open_after(@word) }
      if closes_aside(c) { @asides.close_after(edit @word) }
    }

    (trailing, _) = tokens.split_run(plain, :end, c => is_looked_past(c, side))
    from_phrase = visible.last_bytes(trailing.size + from_parenthesis.size)
    rest = after
  }
}

// The words may finish a number that began behind them.
fn Context.pass_phrase(edit self, speech: Speech, words: Str, behind: [Piece], side: Side) {
  number = divided.number(words, behind, side) else return @pass_plain(speech, words, behind, side)
  ends_here = tokens.is_made_of(number.rest, c => is_looked_past(c, side))

  // The full stop in "{x}.pdf" isn't an ordinal's, and keeps the letters apart from the number.
  if side is :end and number.text.ends_with(".") and not ends_here {
    return @pass_plain(speech, words, behind, side)
  }

  @start_word(in_place.hear_number(speech, number, behind, side), number.value)
  if ends_here { return }
  @pass_plain(speech, number.rest, [:words(ties.with_letters(number, behind, side))], side)
}

// Moves past words that share no number with the pieces behind them.
fn Context.pass_plain(edit self, speech: Speech, words: Str, behind: [Piece], side: Side) {
  match take own_words.effect(speech, @word, words, behind, side) {
    :leaves_word => {}
    :adds_sounds(addition) => {
      var readings = @ways()
      for edit reading in readings { reading.grow(addition) }
      @grow_word(readings)
    }
    :new_word(readings, value) => @start_word(readings, value)
  }
}
