// Decides what a template's own words do to the word that was written before them. That's "before"
// on the way to the choice, so for an article it's on their right.

import unicode

import ./alphabet { is_in_word }
import ./characters {
  is_apostrophe, is_currency, is_joiner, is_looked_past, is_quotation_mark, is_silent, opens_aside,
}
import ./last_word { Word, silence }
import ./passages { Piece }
import ./sounds { Reading, Side }
import ./speech { Speech }
import ./tidying
import ./ties
import ./tokens

pub type Effect =
  | leaves_word
  | adds_sounds(Reading)
  // They take the word's place, but may still be built on its value.
  | new_word(List<Reading>, value: Text?)

// The first of these rules that applies wins. `behind` is the pieces further from the choice.
pub fn effect(speech: Speech, word: Word, words: Str, behind: [Piece], side: Side) -> Effect {
  // 1. What's only looked past leaves the word as it is.
  spoken = spoken_part(words, side)
  if spoken.is_empty() { return :leaves_word }
  alone = speech.hear(spoken, side)
  if side is :end and alone == [silence] and not may_say_full_stop(word, words) {
    return :leaves_word
  }

  affix = if takes_affix(word, alone) { as_affix(spoken, words, side) } else { none }

  // 2. Words that are tied to what's behind them, as in `{x}cm` with "6", are heard as both would
  //    be
  // in one value, whether or not they look like an affix.
  if ties.tied_to(words, is_template: true, behind, side) is some(tied) {
    value = if affix is none { none } else { copy word.value }
    return :new_word(speech.hear(side.joined(tied, spoken), side), value)
  }

  // 3. Any others that aren't an affix are a word of their own.
  letters = affix else return :new_word(alone, none)

  // 4. So is an affix after a value such as "Bond-", but an exception may have the two together.
  if word.edge is :ended_value(text) {
    return :new_word(speech.hear(side.joined(text, letters), side), none)
  }

  // 5. Any other affix adds to the word, as in `{x}m` with "araba".
  :adds_sounds(speech.alphabet.sound_out_letters(letters, side))
}

// Returns words without the spaces and joiners that a choice looks past. Punctuation among those
// stays, since it may be an exception's or an ordinal's.
fn spoken_part(words: Str, side: Side) -> Text {
  // A currency sign is said after its amount, so an article doesn't hear the one in "${price}".
  unsigned = if side is :start { tokens.split_run(words, :end, is_currency).1 } else { words }
  (passed, bare) = tokens.split_run(unsigned, side, c => is_looked_past(c, side))
  (_, from_punctuation) = tokens.split_run(passed, side, c => c.is_space() or is_joiner(c, side))
  silent = unicode.split_where(from_punctuation, c => not is_silent(c, side)).join("")
  side.joined(bare, silent)
}

// A full stop among the punctuation after a word may be an ordinal's, if that may be a number. It
// may be an abbreviation's, unless a space or a quotation mark shows that the word ends there.
fn may_say_full_stop(word: Word, punctuation: Str) -> Bool {
  (_, some(after)) = punctuation.cut_last('.') else return false
  may_be_number =
    word.edge is not :form and word.readings.first()?.source is some(:number | :pronunciation)
  may_be_number or not after.char_list().any(shows_end_of_word)
}

fn shows_end_of_word(c: Char) -> Bool {
  c.is_space() or (is_quotation_mark(c) and not is_apostrophe(c))
}

// Reports whether a word would take letters that sound like this alone. A form takes any. A value
// doesn't take a unit such as "km", which has an exception, and the template's own word takes none.
fn takes_affix(word: Word, alone: [Reading]) -> Bool {
  word.edge is :form or (word.value is not none and not alone.any(way => way.source is :exception))
}

// Returns the words' letters, if they're all small and only joiners part them from what's behind.
// Punctuation after them, as in `{x}m,`, doesn't take them out of their word.
fn as_affix(spoken: Str, words: Str, side: Side) -> Text? {
  tidied = tidying.tidy(spoken)
  (_, from_letters) = tokens.split_run(tidied, side, c => is_looked_past(c, side))
  (letters, joiners) = tokens.split_run(from_letters, side, is_in_word)
  if letters.is_empty() or not tokens.is_made_of(letters, alphabet.is_small) { return none }
  if not tokens.is_made_of(joiners, c => is_joiner(c, side)) { return none }

  // Letters in parentheses of their own are a word.
  is_aside = side is :end
    and joiners.char_list().any(opens_aside)
    and not tokens.before_asides(words).is_empty()
  if is_aside { none } else { letters }
}
