// Puts a number back together, with its separators and its currency sign, when it's divided among
// values and a template's words.

import unicode

import ./characters { is_currency, is_digit_separator, is_plus_or_minus, is_range_dash }
import ./passages { Piece }
import ./sounds { Side }
import ./speech { Value }
import ./tokens { after_char, after_lead, starts_with }

// Stands in a number for a value with a pronunciation, which may hide any digits.
const hidden = '…'

// Stands for such a value where its digits make no difference.
const any_digit = "0"

// A number that runs from one piece into those behind it, which are further from the choice.
pub data Number {
  text: Text,
  // Its parts in the pieces behind, and in the nearest piece.
  far: Text,
  near: Text,
  // What's left of the nearest piece, on the choice's side of the number.
  rest: Text,
  // The name of the nearest value behind that's part of the number.
  value: Text?,
  // The value that's hidden at the number's far end.
  pronounced: Value?,
}

// Finds the number that a piece's text shares with the pieces behind it, whose nearest is last.
pub fn number(near: Str, behind: [Piece], side: Side) -> Number? {
  if behind.is_empty() { return none }
  (run, _) = tokens.split_run(near, side.opposite(), may_be_in_number)
  if not may_reach_behind(run, behind, side) { return none }
  far = Behind.of(behind, side)

  // A range ends in its currency, whichever of its digits are hidden.
  if side is :end
      and far.pronounced is not none
      and Behind.of(behind, side, hides: false).number(near, run, side) is some(range)
      and is_range(range.text) {
    return range
  }

  far.number(near, run, side)
}

// `run` is as much of the near piece as may be in the number.
fn Behind.number(self, near: Str, run: Str, side: Side) -> Number? {
  if @text.is_empty() { return none }
  own = tokens.visible(run)
  (left, right) = if side is :end { (@text[..], own[..]) } else { (own[..], @text[..]) }
  (first_part, last_part) = try number_across(left, right, side)
  (near_part, far_part) = if side is :end {
    (last_part, first_part)
  } else {
    (first_part, last_part)
  }

  text = first_part + last_part

  // With no digits, there's just a sign or a full stop after a pronounced value.
  if text.first_chars(1) == "{hidden}" and not has_digits(text) { return none }
  Number {
    text,
    far: far_part,
    near: near_part,
    rest: tokens.split_at(tokens.visible(near), side.opposite(), near_part.size).1,
    value: if @before_value < far_part.size { @value } else { none },
    pronounced: if far_part.size == @text.size { @pronounced } else { none },
  }
}

// Only a price has a dash after its first digit.
fn is_range(number: Str) -> Bool {
  (_, from_digit) = tokens.split_run(number, :start, c => not unicode.is_digit(c))
  from_digit.char_list().any(is_range_dash)
}

// Reports whether a number may run from this text into the pieces behind it. It's asked first, as
// putting those together again for each of a long row of punctuation would take too long.
fn may_reach_behind(run: Str, behind: [Piece], side: Side) -> Bool {
  has_digits_or_currency(run) or (side is :end and run.has('.') and ends_in_digit(behind))
}

fn ends_in_digit(pieces: [Piece]) -> Bool {
  for piece in reverse pieces {
    text = passages.spelling(piece) else return false
    if tokens.visible_edge(text, :end) is some(last) { return unicode.is_digit(last) }
  }

  false
}

// Returns the currency sign that belongs to a pronounced value, from the pieces to its left.
pub fn sign_before(behind: [Piece]) -> Text? {
  price = try number(any_digit, behind, :end)

  // A value that only finishes a number is heard itself, unless that's a range.
  if has_digits(price.far) and not is_range(price.text) { return none }
  price.text.char_list().first_where(is_currency).map(sign => "{sign}")
}

pub fn has_digits(text: Str) -> Bool { text.char_list().any(unicode.is_digit) }

pub fn has_digits_or_currency(text: Str) -> Bool {
  not tokens.is_made_of(text, c => not unicode.is_digit(c) and not is_currency(c))
}

// The text behind a piece, as far back as it might be part of a number.
data Behind {
  text: Text = "",
  // The nearest value in it, and how many bytes of the template's words come before that.
  value: Text? = none,
  before_value: Size = 0,
  pronounced: Value? = none,
}

// It ends at a value with a pronunciation if that `hides` its digits, and otherwise goes past one.
fn Behind.of(pieces: [Piece], side: Side, hides: Bool = true) -> Behind {
  var behind = Behind {}, runs = List<Text>()
  for piece in reverse pieces {
    text: Str = match piece {
      :words(words) => words
      :value(value, _) => value.text
      :choice(_) => break
    }

    (run, rest) = tokens.split_run(text, side, may_be_in_number)
    var part = tokens.visible(run)
    if piece is :value(value, _) {
      if value.pronunciation is not none and hides {
        behind.pronounced = value
        part.push_char(hidden)
      } else if value.pronunciation is not none {
        part.add(any_digit)
      }

      if behind.value is none and not part.is_empty() {
        behind.value = value.name
        behind.before_value = runs.join("").size
      }
    }

    runs.push(part)
    if not rest.is_empty() or behind.pronounced is not none { break }
  }

  if side is :end { runs.reverse() }
  behind.text = runs.join("")
  behind
}

pub fn may_be_in_number(c: Char) -> Bool {
  unicode.is_digit(c)
    or is_digit_separator(c)
    or is_currency(c)
    or is_plus_or_minus(c)
    or is_range_dash(c)
    or c.is_space()
    or unicode.is_default_ignorable(c)
}

// If a number begins in one text and ends in the next, returns its two parts.
fn number_across(left: Str, right: Str, side: Side) -> (Str, Str)? {
  both = left + right
  var rest: Str = both
  while rest.size > right.size {
    decreases rest.size

    first_size = rest.size - right.size
    if after_number(rest, side) is some(after) {
      if after.size < right.size {
        return (left.last_bytes(first_size), right.first_bytes(right.size - after.size))
      }

      rest = after
    } else {
      _ = rest.next_char()
    }
  }

  none
}

// If the text begins with a number, returns what follows that. A range of prices is one number to a
// suffix, and an article hears only its first.
fn after_number(text: Str, side: Side) -> Str? {
  claim if result is some(after) { after.size < text.size }

  unsigned = after_char(text, is_currency)
  digits = if unsigned is some(amount) { after_lead(amount.trim_prefix(" ")) } else { text }
  rest = try after_digits(digits)
  after_sign = after_char(rest.trim_prefix(" "), is_currency)
  if side is :end
      and (if unsigned is none { after_sign } else { rest }) is some(after_price)
      and tokens.after_range_dash(after_price) is some(second) {
    return (try after_digits(second)).trim_prefix(".")
  }

  // In "5 $ 6" the sign is taken to be the first number's, and in "5 $6" it's the second's.
  if unsigned is none
      and after_sign is some(after)
      and not starts_with(after_lead(after), is_digit_or_hidden) {
    return after
  }

  // It may be an ordinal.
  rest.trim_prefix(".")
}

// If the text begins with digits, passes them and any more that a separator or a space joins to
// them.
fn after_digits(text: Str) -> Str? {
  claim if result is some(after) { after.size < text.size }

  if not starts_with(text, is_digit_or_hidden) { return none }
  var rest = text
  loop {
    invariant rest.size <= text.size and starts_with(rest, is_digit_or_hidden)
    decreases rest.size

    spec before = rest.size
    rest = tokens.split_run(rest, :start, is_digit_or_hidden).1
    prove rest.size < before
    next = after_group_space(rest) else tokens.split_run(rest, :start, is_digit_separator).1
    if not starts_with(next, is_digit_or_hidden) { return rest }
    rest = next
  }
}

// Passes a space that's followed by three digits, or by fewer and then some that are hidden.
fn after_group_space(text: Str) -> Str? {
  group = try text.strip_prefix(" ")
  (digits, after) = tokens.split_run(group, :start, unicode.is_digit)
  count = digits.char_count()
  if count == 3 or (0 < count < 3 and starts_with(after, c => c == hidden)) { group } else { none }
}

fn is_digit_or_hidden(c: Char) -> Bool { unicode.is_digit(c) or c == hidden }
