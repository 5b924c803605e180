// Finds the pieces that a choice may hear, since it would be a waste to work out how the others
// sound. A `Context` that skips the others has to end up with the same word at each choice, which
// choosing.tests checks.
//
// A choice hears back as far as the nearest value, as that begins a word. A suffix that follows an
// aside also hears the word before it, so a parenthesis reaches back to one more value.

import unicode { is_default_ignorable }

import ./asides
import ./characters { is_parenthesis, is_silent }
import ./divided
import ./passages { Piece }
import ./sounds { Side }
import ./speech { Value }
import ./tokens

// How far back the word before an aside may be.
type Reach =
  // No aside that lies ahead is still without its word.
  | nowhere
  // It's no further than the next value that has something to pronounce.
  | past_blanks
  // It's a number in the template's words, which may begin in the next value, even a blank one.
  | next_value

// Reports whether each piece may be heard. `is_on_side` tells this side's choices by their index.
pub fn which_are_heard(pieces: [Piece], side: Side, is_on_side: fn(Size) -> Bool) -> List<Bool> {
  claim result.size == pieces.size

  var heard = List.filled(pieces.size, false)
  last =
    pieces.find_last_where(piece => piece is :choice(index) and is_on_side(index)) else return heard

  // This goes backward from the last choice.
  var is_next_to_choice = true, reach = Reach.nowhere
  for step, piece in reverse pieces[..last] {
    match piece {
      :choice(index) => {
        is_next_to_choice = is_on_side(index)
        if reach is :next_value { reach = :past_blanks }
      }
      :words(words) => {
        if side is :end { reach = reach_before_words(reach, words) }
        heard[step] = is_next_to_choice or reach is not :nowhere
      }
      :value(value, _) => {
        heard[step] = is_next_to_choice or reach is not :nowhere
        if side is :end and heard[step] { reach = reach_before_value(reach, value) }
        is_next_to_choice = false
      }
    }
  }

  heard
}

fn reach_before_words(reach: Reach, words: Str) -> Reach {
  (plain, from_parenthesis) = tokens.split_run(words, :start, c => not is_parenthesis(c))
  if reach is :nowhere and from_parenthesis.is_empty() { return :nowhere }
  if divided.has_digits_or_currency(plain) { :next_value } else { :past_blanks }
}

fn reach_before_value(reach: Reach, value: Value) -> Reach {
  goes_on = (reach is :past_blanks and is_blank(value)) or asides.is_all_aside(value)
  if goes_on { :past_blanks } else { :nowhere }
}

fn is_blank(value: Value) -> Bool {
  value.pronunciation is none
    and tokens.is_made_of(value.text, c => is_silent(c, :end) or is_default_ignorable(c))
}
