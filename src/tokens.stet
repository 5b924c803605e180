// Finds the word, the number or the character at one side of a text.

import unicode

import ./alphabet { is_in_word }
import ./characters {
  closes_aside, is_apostrophe, is_currency, is_digit_separator, is_plus_or_minus, is_range_dash,
  is_silent, opens_aside,
}
import ./sounds { Side }

// Splits off this many bytes at one side. Returns them, and then the rest.
pub fn split_at(text: Str, side: Side, size: Size) -> (Str, Str) {
  match side {
    :start => (text.first_bytes(size), text.last_bytes(text.size - size))
    :end => (text.last_bytes(size), text.first_bytes(text.size - size))
  }
}

// Splits off the run of characters at one side that pass the test. Returns it, and then the rest.
pub fn split_run(text: Str, side: Side, passes: fn(Char) -> Bool) -> (Str, Str) {
  run = match side {
    :start => unicode.split_prefix_where(text, passes).0
    :end => unicode.split_suffix_where(text, passes).1
  }

  split_at(text, side, run.size)
}

pub fn is_made_of(text: Str, passes: fn(Char) -> Bool) -> Bool {
  split_run(text, :start, passes).1.is_empty()
}

pub fn edge_char(text: Str, side: Side) -> Char? {
  var rest = text
  if side is :start { rest.next_char() } else { rest.next_back() }
}

pub fn after_char(text: Str, passes: fn(Char) -> Bool) -> Str? {
  var rest = text
  if passes(try rest.next_char()) { rest } else { none }
}

pub fn starts_with(text: Str, passes: fn(Char) -> Bool) -> Bool {
  after_char(text, passes) is not none
}

// Splits off a word, a number or else one character. Returns it, and then the rest.
pub fn split_token(text: Str, side: Side) -> (Str, Str) {
  claim text.is_empty() or result.1.size < text.size

  edge = edge_char(text, side) else return (text, text)
  (_, inner) = split_at(text, side, edge.utf8_size())
  more: Str = if is_in_word(edge) {
    split_run(inner, side, is_in_word).0
  } else if unicode.is_digit(edge) {
    (run, _) = split_run(inner, side, c => unicode.is_digit(c) or is_digit_separator(c))
    split_run(run, side.opposite(), is_digit_separator).1
  } else {
    ""
  }

  split_at(text, side, edge.utf8_size() + more.size)
}

pub fn split_all(text: Str) -> List<Str> {
  var found = List<Str>(), rest = text
  while not rest.is_empty() {
    decreases rest.size

    (token, after) = split_token(rest, :start)
    found.push(token)
    rest = after
  }

  found
}

// Returns what comes before each aside that the text may end with, from the last one back. Those
// are a row of asides, and any that end inside them. Asides with no word between their starts, as
// in "a ((b))", are listed once.
pub fn before_asides(text: Str) -> List<Str> {
  // An aside that has a word after it is one of the `earlier` ones, and is passed whole.
  var found = List<Str>(), rest = text, unpaired = 0, earlier = 0, has_passed_word = false
  while (unpaired > 0 or not has_passed_word) and rest.next_back() is some(c) {
    has_passed_word = has_passed_word or not is_silent(c, :end)
    if closes_aside(c) {
      if has_passed_word { earlier += 1 } else { unpaired += 1 }
    } else if opens_aside(c) and earlier > 0 {
      earlier -= 1
    } else if opens_aside(c) and unpaired > 0 {
      unpaired -= 1
      if has_passed_word { found.push(rest) }
      has_passed_word = false
    }
  }

  found
}

// A line break or a tab is kept apart from a space, since no number runs across one.
fn plain_char(c: Char) -> Char {
  if not c.is_space() { return c }
  if unicode.category(c) is :space_separator { ' ' } else { '\n' }
}

// An empty text is invisible too.
pub fn is_invisible(text: Str) -> Bool { is_made_of(text, unicode.is_default_ignorable) }

// Returns the character at one side of a text, past any that are invisible.
pub fn visible_edge(text: Str, side: Side) -> Char? {
  edge_char(split_run(text, side, unicode.is_default_ignorable).1, side)
}

// Drops invisible characters, and makes spaces and line breaks plain.
pub fn visible(text: Str) -> Text {
  var kept = ""
  for c in text.chars {
    if not unicode.is_default_ignorable(c) { kept.push_char(plain_char(c)) }
  }

  kept
}

// Puts a text in NFD with plain spaces, and drops what mustn't split a word or a number: invisible
// characters, an apostrophe between letters and a space between groups of digits.
pub fn tidy(text: Str) -> Text {
  chars = unicode.nfd(text).char_list().filter(c => not unicode.is_default_ignorable(c))
  var kept = ""
  for at, c in chars {
    if not is_inner_apostrophe(chars, at) and not is_group_space(chars, at) {
      kept.push_char(plain_char(c))
    }
  }

  if chars.any(is_currency) { kept = with_currency_last(kept) }
  if kept.has('\n') { kept.replace("\n", " ") } else { kept }
}

fn is_inner_apostrophe(chars: [Char], at: Size) -> Bool {
  require at < chars.size

  is_apostrophe(chars[at])
    and 0 < at < chars.size - 1
    and is_in_word(chars[at - 1])
    and is_in_word(chars[at + 1])
}

fn is_group_space(chars: [Char], at: Size) -> Bool {
  require at < chars.size

  plain_char(chars[at]) == ' '
    and is_digit_at(chars, at - 1)
    and not is_digit_at(chars, at + 4)
    and [1, 2, 3].all(offset => is_digit_at(chars, at + offset))
}

fn is_digit_at(chars: [Char], at: Int) -> Bool { chars.get(at) is some(c) and unicode.is_digit(c) }

// Passes the character between the currency and the digits of "$-5" or "$.99".
pub fn after_lead(amount: Str) -> Str {
  digits = after_char(amount, c => is_plus_or_minus(c) or c is '.' | ',') else return amount
  if starts_with(digits, unicode.is_digit) { digits } else { amount }
}

// Passes the dash before the second number of "$5-10".
pub fn after_range_dash(text: Str) -> Str? {
  digits = try after_char(text, is_range_dash)
  if starts_with(digits, unicode.is_digit) { digits } else { none }
}

// A currency is said after its amount, so "$8" becomes "8$", and "$5-10" becomes "5-10$".
fn with_currency_last(text: Str) -> Text {
  var spoken = "", rest = text
  while edge_char(rest, :start) is some(edge) {
    decreases rest.size

    (token, after) = split_token(rest, :start)
    rest = after
    if is_currency(edge) {
      // In "5 $ 6" the sign is taken to be the first number's, and in "5 $6" it's the second's.
      follows_number = edge_char(spoken.trim_suffix(" "), :end) is some(c) and unicode.is_digit(c)
      amount = if follows_number { after } else { after.trim_prefix(" ") }
      digits = after_lead(amount)
      if follows_number and after_range_dash(amount) is some(second) {
        rest = split_token(second, :start).1
      } else if starts_with(digits, unicode.is_digit) {
        rest = split_token(digits, :start).1
        if after_range_dash(rest) is some(second) { rest = split_token(second, :start).1 }
      }

      spoken.add(amount.first_bytes(amount.size - rest.size))
    }

    spoken.add(token)
  }

  spoken
}
