// Follows the word that the next choice will hear, through a template's own words and punctuation.

import unicode

import ./alphabet { is_in_word }
import ./asides { Asides }
import ./characters {
  closes_aside, is_apostrophe, is_currency, is_hyphen, is_joiner, is_looked_past, is_parenthesis,
  is_quotation_mark, is_quote_or_bracket, is_silent, opens_aside,
}
import ./divided
import ./passages { Piece }
import ./sounds { Reading, Side }
import ./speech { Speech, Value }
import ./tidying
import ./ties
import ./tokens

const silence = Reading { gap: :no_sound }

pub type Context {
  word: List<Reading> = [silence],
  // The name of the value that the word is built on.
  pub readonly value: Text? = none,
  // Whether a choice has added to the word.
  has_form: Bool = false,
  // That value's text, if a space or a hyphen at its edge keeps any letters out of its word.
  ended_value: Text? = none,
  // How many of the readings are of the word that was written last. Any others skip an aside.
  written: Size = 1,
  // The value of the last word that had a sound, if one with no sound has come since.
  value_before_silence: Text? = none,
  asides: Asides = Asides.new(),
  // Whether the last word that had a sound is in the asides' row yet.
  is_in_row: Bool = true,
  // Whether an aside has closed since the word began, so that the row has other ways to say it.
  follows_aside: Bool = false,
}

pub fn Context.new() -> Context { Context {} }

// Returns each way to say the word, with its asides and without them.
pub fn Context.ways(self) -> List<Reading> {
  var ways = copy @word
  if @follows_aside { sounds.add_new(edit ways, @asides.row()) }
  ways
}

fn Context.is_silent(self) -> Bool { @word.first() == silence }

// Keeps the last word that had a sound, for an aside that may follow it. Returns its value's name.
fn Context.keep_last_word(edit self) -> Text? {
  if not @is_in_row { @asides.add_to_row(@word.first_items(@written)) }
  @is_in_row = true
  if @is_silent() { @value_before_silence } else { @value }
}

// A word with a sound begins a new row.
fn Context.set_word(edit self, take word: List<Reading>) {
  @word = word
  @ended_value = none
  @follows_aside = false
  if @is_silent() { return }
  @asides.end_row()
  @is_in_row = false
}

fn Context.start_word(edit self, take word: List<Reading>, take value: Text?) {
  if word.first() == silence { @value_before_silence = @keep_last_word() }
  @written = word.size
  @set_word(word)
  @value = value
  @has_form = false
}

// Moves past a choice on this side. `word` has its form added, or is one reading if it's in doubt.
pub fn Context.pass_form(edit self, take word: List<Reading>) {
  @written = min(@written, word.size)
  @set_word(word)
  @has_form = true
}

// Moves past a choice that's heard from the other side, whose form is unknown here.
pub fn Context.forget_word(edit self) {
  self = Context { asides: replace(edit @asides, Asides.new()) }
  @asides.end_row()
}

// Starts a word at a value. `behind` is the pieces that are further from the choice.
pub fn Context.pass_value(edit self, speech: Speech, value: Value, behind: [Piece], side: Side) {
  is_aside = side is :end and is_all_aside(value)
  if is_aside { @open_aside() }
  @start_word(hear_in_place(speech, value, behind, side), value.name)
  if is_aside { @close_aside() }
  @ended_value = with_ended_word(value.text, side)
}

// Returns a value without the quotation marks at this side, if a space or a hyphen ends its word.
fn with_ended_word(text: Str, side: Side) -> Text? {
  (_, from_break) = tokens.split_run(text, side, c => {
    not is_word_break(c) and (is_looked_past(c, side) or unicode.is_default_ignorable(c))
  })

  if not is_word_break(try tokens.edge_char(from_break, side)) { return none }
  tokens.split_run(text, side, c => is_quote_or_bracket(c) or unicode.is_default_ignorable(c)).1
}

fn is_word_break(c: Char) -> Bool { c.is_space() or is_hyphen(c) }

// A value such as " (2)" has no word of its own before its parentheses.
pub fn is_all_aside(value: Value) -> Bool {
  (_, from_parenthesis) = tokens.split_run(value.text, :start, c => not opens_aside(c))
  not from_parenthesis.is_empty()
    and tokens.before_asides(tokens.visible(value.text)).last() is some(main)
    and tokens.is_made_of(main, c => is_silent(c, :end))
}

fn hear_in_place(speech: Speech, value: Value, behind: [Piece], side: Side) -> List<Reading> {
  if value.pronunciation is not none {
    if side is :end and divided.sign_before(behind) is some(sign) { return speech.hear(sign, side) }
  } else if divided.number(value.text, behind, side) is some(number) {
    if number.pronounced is none {
      return speech.hear(side.joined(ties.with_letters(number, behind, side), number.rest), side)
    }

    if not has_nearer_word(number.rest, side) { return hear_number(speech, number, behind, side) }
  } else if ties.tied_to(value.text, is_template: false, behind, side) is some(tied) {
    return speech.hear(side.joined(tied, value.text), side)
  }

  speech.hear_value(value, side)
}

// Reports whether the rest of a value has a word, other than an aside, to be heard in place of a
// number.
fn has_nearer_word(rest: Str, side: Side) -> Bool {
  main = if side is :end { tokens.before_asides(rest).last() else rest } else { rest }
  not tokens.is_made_of(main, c => is_silent(c, side))
}

fn hear_number(
  speech: Speech,
  number: divided.Number,
  behind: [Piece],
  side: Side,
) -> List<Reading> {
  pronounced =
    number.pronounced else return speech.hear(ties.with_letters(number, behind, side), side)
  if divided.has_digits(number.text) {
    [Reading { gap: :unreadable_number(number.text), source: :number }]
  } else {
    // There's only a currency sign before the value, and that's said after it.
    speech.hear_value(pronounced, side)
  }
}

// Moves past a template's words. A suffix may go with the word on either side of a parenthesis, so
// for a suffix they're taken a phrase at a time, each with the punctuation on both sides of it.
pub fn Context.pass_words(edit self, speech: Speech, words: Str, behind: [Piece], side: Side) {
  visible = tokens.visible(words)
  if side is :start { return @pass_phrase(speech, visible, behind, side) }
  var from_phrase: Str = visible, rest: Str = visible
  while not rest.is_empty() {
    decreases rest.size

    (plain, from_parenthesis) = tokens.split_run(rest, :start, c => not is_parenthesis(c))
    (between, after) =
      tokens.split_run(from_parenthesis, :start, c => is_parenthesis(c) or is_looked_past(c, side))
    prove from_parenthesis.size <= rest.size and after.size <= from_parenthesis.size
    prove from_parenthesis.size < rest.size or from_parenthesis == rest
    prove from_parenthesis.size < rest.size
      or (tokens.edge_char(rest, :start) is some(c) and is_parenthesis(c))
    prove after.size < rest.size
    phrase = tokens.split_at(from_phrase, :end, after.size).1
    @pass_phrase(speech, phrase, if rest.size == visible.size { behind } else { [] }, side)
    for c in between.chars {
      if opens_aside(c) { @open_aside() }
      if closes_aside(c) { @close_aside() }
    }

    (trailing, _) = tokens.split_run(plain, :end, c => is_looked_past(c, side))
    from_phrase = visible.last_bytes(trailing.size + from_parenthesis.size)
    rest = after
  }
}

fn Context.open_aside(edit self) {
  value = @keep_last_word()
  @asides.open_one(value)
}

// An aside may or may not be said, so each word of its row is another way to say what ends here.
fn Context.close_aside(edit self) {
  aside = @asides.close_one() else return
  @follows_aside = true
  if @value is none { @value = aside.value_before }
}

// The words may finish a number that began behind them.
fn Context.pass_phrase(edit self, speech: Speech, words: Str, behind: [Piece], side: Side) {
  number = divided.number(words, behind, side) else return @pass_plain(speech, words, behind, side)
  ends_here = tokens.is_made_of(number.rest, c => is_looked_past(c, side))

  // The full stop in "{x}.pdf" isn't an ordinal's, and keeps the letters apart from the number.
  if side is :end and number.text.ends_with(".") and not ends_here {
    return @pass_plain(speech, words, behind, side)
  }

  @start_word(hear_number(speech, number, behind, side), number.value)
  if ends_here { return }
  @pass_plain(speech, number.rest, [:words(ties.with_letters(number, behind, side))], side)
}

// Punctuation leaves the word as it is, small letters that touch it add to it, and anything else is
// a new word. Words that are tied to what's behind them are heard with that, as one value would be.
fn Context.pass_plain(edit self, speech: Speech, words: Str, behind: [Piece], side: Side) {
  // A currency sign is said after its amount, so an article doesn't hear the one in "${price}".
  unsigned = if side is :start { tokens.split_run(words, :end, is_currency).1 } else { words }

  spoken = without_joiners(unsigned, side)
  if spoken.is_empty() { return }

  alone = speech.hear(spoken, side)
  if side is :end and alone == [silence] and not @may_say_full_stop(words) { return }
  tidied = tidying.tidy(spoken)

  // A comma after the letters doesn't take them out of their word.
  (_, from_letters) = tokens.split_run(tidied, side, c => is_looked_past(c, side))
  (letters, rest) = tokens.split_run(from_letters, side, is_in_word)
  takes_letters = @value is not none or @has_form
  touches =
    takes_letters and not letters.is_empty() and rest.char_list().all(c => is_joiner(c, side))

  // A unit such as "km" touches its number, but it has an exception, and is said as its own word.
  // No unit comes after a form.
  is_unit = not @has_form and alone.any(way => way.source is :exception)
  is_affix = not letters.char_list().any(unicode.is_upper) and not is_unit

  // Letters in parentheses of their own are a word too.
  is_aside = side is :end
    and rest.char_list().any(opens_aside)
    and not tokens.before_asides(words).is_empty()
  is_same_word = touches and is_affix and not is_aside
  if ties.tied_to(words, is_template: true, behind, side) is some(tied) {
    value = if is_same_word { copy @value } else { none }
    @start_word(speech.hear(side.joined(tied, spoken), side), value)
  } else if is_same_word and @ended_value is some(text) {
    @start_word(speech.hear(side.joined(text, letters), side), none)
  } else if is_same_word {
    var word = @ways()
    for edit reading in word {
      reading.grow(speech.alphabet.sound_out_letters(letters, side))
    }

    @set_word(word)
  } else {
    @start_word(alone, none)
  }
}

// Returns words without the spaces and joiners that a choice looks past. Punctuation among those
// stays, since it may be an exception's or an ordinal's.
fn without_joiners(words: Str, side: Side) -> Text {
  (passed, bare) = tokens.split_run(words, side, c => is_looked_past(c, side))
  (_, from_punctuation) = tokens.split_run(passed, side, c => c.is_space() or is_joiner(c, side))
  silent = unicode.split_where(from_punctuation, c => not is_silent(c, side)).join("")
  side.joined(bare, silent)
}

// A full stop among the punctuation after a word may be an ordinal's, if that may be a number. It
// may be an abbreviation's, unless a space or a quotation mark shows that the word ends there.
fn Context.may_say_full_stop(self, punctuation: Str) -> Bool {
  (_, some(after)) = punctuation.cut_last('.') else return false
  (not @has_form and @word.first()?.source is some(:number | :pronunciation))
    or not after.char_list().any(c => {
      c.is_space() or (is_quotation_mark(c) and not is_apostrophe(c))
    })
}
