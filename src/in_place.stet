// Hears a value or a number together with the pieces behind it, which are further from the choice.

import ./characters { is_silent }
import ./divided
import ./passages { Piece }
import ./sounds { Reading, Side }
import ./speech { Speech, Value }
import ./ties
import ./tokens

// A value with a pronunciation is heard by that, unless it has a currency sign to end in. Any other
// is heard with the number that it shares with the pieces behind, or else with what it's tied to.
pub fn hear_value(speech: Speech, value: Value, behind: [Piece], side: Side) -> List<Reading> {
  if value.pronunciation is not none {
    if side is :end and divided.sign_before(behind) is some(sign) { return speech.hear(sign, side) }
  } else if divided.number(value.text, behind, side) is some(number) {
    if number.pronounced is none {
      return speech.hear(side.joined(ties.with_letters(number, behind, side), number.rest), side)
    }

    if not has_nearer_word(number.rest, side) { return hear_number(speech, number, behind, side) }
  } else if ties.tied_to(value.text, is_template: false, behind, side) is some(tied) {
    return speech.hear(side.joined(tied, value.text), side)
  }

  speech.hear_value(value, side)
}

// Reports whether the rest of a value has a word, other than an aside, to be heard in place of a
// number.
fn has_nearer_word(rest: Str, side: Side) -> Bool {
  main = if side is :end { tokens.before_asides(rest).last() else rest } else { rest }
  not tokens.is_made_of(main, c => is_silent(c, side))
}

// A number that runs into a pronounced value is a doubt, since that may hide any digits.
pub fn hear_number(
  speech: Speech,
  number: divided.Number,
  behind: [Piece],
  side: Side,
) -> List<Reading> {
  pronounced =
    number.pronounced else return speech.hear(ties.with_letters(number, behind, side), side)
  if divided.has_digits(number.text) {
    [Reading { gap: :unreadable_number(number.text), source: :number }]
  } else {
    // There's only a currency sign before the value, and that's said after it.
    speech.hear_value(pronounced, side)
  }
}
