// Puts a number back together, with its separators and its currency sign, when it's divided among
// values and a template's words.

import unicode

import ./characters { is_currency }
import ./passages { Piece }
import ./prices { may_be_in_number }
import ./sounds { Side }
import ./speech { Value }
import ./tokens

// Stands in a number for a value with a pronunciation, which may hide any digits.
const hidden = '…'

// Stands for such a value where its digits make no difference.
const any_digit = "0"

// A number that runs from one piece into those behind it, which are further from the choice.
pub data Number {
  text: Text,
  // Its parts in the pieces behind, and in the nearest piece.
  far: Text,
  near: Text,
  // What's left of the nearest piece, on the choice's side of the number.
  rest: Text,
  // The name of the nearest value behind that's part of the number.
  value: Text?,
  // The value that's hidden at the number's far end.
  pronounced: Value?,
}

// Finds the number that a piece's text shares with the pieces behind it, whose nearest is last.
pub fn number(near: Str, behind: [Piece], side: Side) -> Number? {
  if behind.is_empty() { return none }
  (run, _) = tokens.split_run(near, side.opposite(), may_be_in_number)
  if not may_reach_behind(run, behind, side) { return none }
  far = Behind.of(behind, side)

  // A range ends in its currency, whichever of its digits are hidden.
  if side is :end
      and far.pronounced is not none
      and Behind.of(behind, side, hides: false).number(near, run, side) is some(range)
      and prices.is_range(range.text) {
    return range
  }

  far.number(near, run, side)
}

// `run` is as much of the near piece as may be in the number.
fn Behind.number(self, near: Str, run: Str, side: Side) -> Number? {
  if @text.is_empty() { return none }
  own = tokens.visible(run)
  (left, right) = if side is :end { (@text[..], own[..]) } else { (own[..], @text[..]) }
  (first_part, last_part) = try number_across(left, right, side)
  (near_part, far_part) = if side is :end {
    (last_part, first_part)
  } else {
    (first_part, last_part)
  }

  text = first_part + last_part

  // With no digits, there's just a sign or a full stop after a pronounced value.
  if text.first_chars(1) == "{hidden}" and not has_digits(text) { return none }
  Number {
    text,
    far: far_part,
    near: near_part,
    rest: tokens.split_at(tokens.visible(near), side.opposite(), near_part.size).1,
    value: if @before_value < far_part.size { @value } else { none },
    pronounced: if far_part.size == @text.size { @pronounced } else { none },
  }
}

// Reports whether a number may run from this text into the pieces behind it. It's asked first, as
// putting those together again for each of a long row of punctuation would take too long.
fn may_reach_behind(run: Str, behind: [Piece], side: Side) -> Bool {
  has_digits_or_currency(run) or (side is :end and run.has('.') and ends_in_digit(behind))
}

fn ends_in_digit(pieces: [Piece]) -> Bool {
  for piece in reverse pieces {
    text = passages.spelling(piece) else return false
    if tokens.visible_edge(text, :end) is some(last) { return unicode.is_digit(last) }
  }

  false
}

// Returns the currency sign that belongs to a pronounced value, from the pieces to its left.
pub fn sign_before(behind: [Piece]) -> Text? {
  price = try number(any_digit, behind, :end)

  // A value that only finishes a number is heard itself, unless that's a range.
  if has_digits(price.far) and not prices.is_range(price.text) { return none }
  price.text.char_list().first_where(is_currency).map(sign => "{sign}")
}

pub fn has_digits(text: Str) -> Bool { text.char_list().any(unicode.is_digit) }

pub fn has_digits_or_currency(text: Str) -> Bool {
  not tokens.is_made_of(text, c => not unicode.is_digit(c) and not is_currency(c))
}

// The text behind a piece, as far back as it might be part of a number.
data Behind {
  text: Text = "",
  // The nearest value in it, and how many bytes of the template's words come before that.
  value: Text? = none,
  before_value: Size = 0,
  pronounced: Value? = none,
}

// It ends at a value with a pronunciation if that `hides` its digits, and otherwise goes past one.
fn Behind.of(pieces: [Piece], side: Side, hides: Bool = true) -> Behind {
  var behind = Behind {}, runs = List<Text>()
  for piece in reverse pieces {
    text: Str = match piece {
      :words(words) => words
      :value(value, _) => value.text
      :choice(_) => break
    }

    (run, rest) = tokens.split_run(text, side, may_be_in_number)
    var part = tokens.visible(run)
    if piece is :value(value, _) {
      if value.pronunciation is not none and hides {
        behind.pronounced = value
        part.push_char(hidden)
      } else if value.pronunciation is not none {
        part.add(any_digit)
      }

      if behind.value is none and not part.is_empty() {
        behind.value = value.name
        behind.before_value = runs.join("").size
      }
    }

    runs.push(part)
    if not rest.is_empty() or behind.pronounced is not none { break }
  }

  if side is :end { runs.reverse() }
  behind.text = runs.join("")
  behind
}

// If a number begins in one text and ends in the next, returns its two parts.
fn number_across(left: Str, right: Str, side: Side) -> (Str, Str)? {
  both = left + right
  var rest: Str = both
  while rest.size > right.size {
    decreases rest.size

    first_size = rest.size - right.size
    if after_number(rest, side) is some(after) {
      if after.size < right.size {
        return (left.last_bytes(first_size), right.first_bytes(right.size - after.size))
      }

      rest = after
    } else {
      _ = rest.next_char()
    }
  }

  none
}

// If the text begins with a number, returns what follows that. A range of prices is one number to a
// suffix, and an article hears only its first.
fn after_number(text: Str, side: Side) -> Str? {
  claim if result is some(after) { after.size < text.size }

  found = try prices.read_number(text, takes_range: side is :end, is_digit_or_hidden)

  // A full stop after digits may be an ordinal's.
  if found.ends_in_sign() { found.rest } else { found.rest.trim_prefix(".") }
}

fn is_digit_or_hidden(c: Char) -> Bool { unicode.is_digit(c) or c == hidden }
