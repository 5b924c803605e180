// The word that was written last, as a choice would hear it.

import unicode

import ./characters { is_hyphen, is_looked_past, is_quote_or_bracket }
import ./sounds { Reading, Side }
import ./tokens

pub const silence = Reading { gap: :no_sound }

// What's at the edge that the word grows from, which decides the letters that may join it.
pub type Edge =
  // A value or the template's own words.
  | text
  // A value whose word a space or a hyphen has ended, and its text without the quotes at that edge.
  | ended_value(Text)
  // A choice's form, and any letters that have joined it.
  | form

pub data Word {
  readings: List<Reading> = [silence],
  // How many of the readings, from the first, are of this word. Any others leave out an aside.
  own_count: Size = 1,
  // The name of the value that the word is built on.
  value: Text? = none,
  edge: Edge = :text,
}

pub fn Word.is_silent(self) -> Bool { @readings.first() == silence }

// Returns the edge that a value with this text has.
pub fn edge_of_value(text: Str, side: Side) -> Edge {
  if not ends_its_word(text, side) { return :text }
  (_, unquoted) =
    tokens.split_run(text, side, c => is_quote_or_bracket(c) or unicode.is_default_ignorable(c))
  :ended_value(unquoted)
}

fn ends_its_word(text: Str, side: Side) -> Bool {
  (_, from_break) = tokens.split_run(text, side, c => {
    not is_word_break(c) and (is_looked_past(c, side) or unicode.is_default_ignorable(c))
  })

  tokens.edge_char(from_break, side) is some(c) and is_word_break(c)
}

fn is_word_break(c: Char) -> Bool { c.is_space() or is_hyphen(c) }
