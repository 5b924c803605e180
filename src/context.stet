// Follows the word that the next choice will hear, through a template's own words and marks.

import unicode

import ./alphabet { is_in_word }
import ./sounds { Reading, Side }
import ./speech { Speech, Value }
import ./tokens

pub data Context {
  word: List<Reading> = [Reading { gap: :no_sound }],
  // The name of the value that the word is built on.
  value: Text? = none,
}

// Starts a word at a value. `before` is the template's words just before it, if there are any.
pub fn Context.at_value(speech: Speech, value: Value, before: Str, side: Side) -> Context {
  word = speech.hear_value(value, side)
  (sign, _) = tokens.split_run(before, :end, tokens.is_currency)
  ends_with_currency =
    side is :end and not sign.is_empty() and word.any(way => way.source is :number)
  Context {
    word: if ends_with_currency { speech.hear(sign, side) } else { word },
    value: value.name,
  }
}

// Moves past a template's words. Marks leave the word as it is, small letters that touch it add to
// it, and anything else is a new word.
pub fn Context.pass_words(edit self, speech: Speech, words: Str, side: Side) {
  visible = tokens.tidy(words)

  // A currency sign is said after its amount, so an article doesn't hear the one in "${price}".
  unsigned = if side is :start {
    tokens.split_run(visible, :end, tokens.is_currency).1
  } else {
    visible[..]
  }

  (_, spoken) = tokens.split_run(unsigned, side, c => c.is_space() or is_joiner(c, side))
  if spoken.is_empty() { return }

  alone = speech.hear(spoken, side)
  (letters, rest) = tokens.split_run(spoken, side, is_in_word)
  touches =
    @value is not none and not letters.is_empty() and rest.char_list().all(c => is_joiner(c, side))

  // A unit such as "km" touches its number, but it has an exception, and is said as its own word.
  is_affix =
    not letters.char_list().any(unicode.is_upper) and alone.all(way => way.source is not :exception)
  if touches and is_affix {
    for edit reading in @word {
      reading.grow(speech.alphabet.sound_out_letters(letters, side))
    }
  } else {
    self = Context { word: alone }
  }
}

// What a template may put between a word and its choice: quotation marks, Markdown's emphasis, and
// the hyphen or colon that some languages write before a suffix. Before a value, a hyphen could be
// a minus sign.
fn is_joiner(c: Char, side: Side) -> Bool {
  tokens.is_quote(c)
    or c is '*' | '_'
    or (side is :end and c is '-' | '\u{2010}' | '\u{2011}' | ':')
}
