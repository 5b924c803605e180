// Finds the word, the number or the character at one side of a text.

import unicode

import ./alphabet { is_in_word }
import ./characters { closes_aside, is_digit_separator, is_silent, opens_aside }
import ./sounds { Side }

// Splits off this many bytes at one side. Returns them, and then the rest.
pub fn split_at(text: Str, side: Side, size: Size) -> (Str, Str) {
  match side {
    :start => (text.first_bytes(size), text.last_bytes(text.size - size))
    :end => (text.last_bytes(size), text.first_bytes(text.size - size))
  }
}

// Splits off the run of characters at one side that pass the test. Returns it, and then the rest.
pub fn split_run(text: Str, side: Side, passes: fn(Char) -> Bool) -> (Str, Str) {
  run = match side {
    :start => unicode.split_prefix_where(text, passes).0
    :end => unicode.split_suffix_where(text, passes).1
  }

  split_at(text, side, run.size)
}

pub fn is_made_of(text: Str, passes: fn(Char) -> Bool) -> Bool {
  split_run(text, :start, passes).1.is_empty()
}

pub fn edge_char(text: Str, side: Side) -> Char? {
  var rest = text
  if side is :start { rest.next_char() } else { rest.next_back() }
}

pub fn after_char(text: Str, passes: fn(Char) -> Bool) -> Str? {
  var rest = text
  if passes(try rest.next_char()) { rest } else { none }
}

pub fn starts_with(text: Str, passes: fn(Char) -> Bool) -> Bool {
  after_char(text, passes) is not none
}

// Splits off a word, a number or else one character. Returns it, and then the rest.
pub fn split_token(text: Str, side: Side) -> (Str, Str) {
  claim text.is_empty() or result.1.size < text.size

  edge = edge_char(text, side) else return (text, text)
  (_, inner) = split_at(text, side, edge.utf8_size())
  more: Str = if is_in_word(edge) {
    split_run(inner, side, is_in_word).0
  } else if unicode.is_digit(edge) {
    (run, _) = split_run(inner, side, c => unicode.is_digit(c) or is_digit_separator(c))
    split_run(run, side.opposite(), is_digit_separator).1
  } else {
    ""
  }

  split_at(text, side, edge.utf8_size() + more.size)
}

pub fn split_all(text: Str) -> List<Str> {
  var found = List<Str>(), rest = text
  while not rest.is_empty() {
    decreases rest.size

    (token, after) = split_token(rest, :start)
    found.push(token)
    rest = after
  }

  found
}

// Returns what comes before each aside that the text may end with, from the last one back. Those
// are a row of asides, and any that end inside them. Asides with no word between their starts, as
// in "a ((b))", are listed once.
pub fn before_asides(text: Str) -> List<Str> {
  // An aside that has a word after it is one of the `earlier` ones, and is passed whole.
  var found = List<Str>(), rest = text, unpaired = 0, earlier = 0, has_passed_word = false
  while (unpaired > 0 or not has_passed_word) and rest.next_back() is some(c) {
    has_passed_word = has_passed_word or not is_silent(c, :end)
    if closes_aside(c) {
      if has_passed_word { earlier += 1 } else { unpaired += 1 }
    } else if opens_aside(c) and earlier > 0 {
      earlier -= 1
    } else if opens_aside(c) and unpaired > 0 {
      unpaired -= 1
      if has_passed_word { found.push(rest) }
      has_passed_word = false
    }
  }

  found
}

// A line break or a tab is kept apart from a space, since no number runs across one.
pub fn plain_char(c: Char) -> Char {
  if not c.is_space() { return c }
  if unicode.category(c) is :space_separator { ' ' } else { '\n' }
}

// An empty text is invisible too.
pub fn is_invisible(text: Str) -> Bool { is_made_of(text, unicode.is_default_ignorable) }

// Returns the character at one side of a text, past any that are invisible.
pub fn visible_edge(text: Str, side: Side) -> Char? {
  edge_char(split_run(text, side, unicode.is_default_ignorable).1, side)
}

// Drops invisible characters, and makes spaces and line breaks plain.
pub fn visible(text: Str) -> Text {
  var kept = ""
  for c in text.chars {
    if not unicode.is_default_ignorable(c) { kept.push_char(plain_char(c)) }
  }

  kept
}
