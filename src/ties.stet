// Finds the text behind a piece that's heard with it, as it would be if both were in one value.

import unicode

import ./alphabet { is_in_word, is_small }
import ./divided
import ./initials
import ./passages { Piece }
import ./prices
import ./sounds { Side }
import ./tokens

// The visible character at one side of a piece.
data Edge { c: Char, is_template: Bool }

fn Edge.of(text: Str, is_template: Bool, side: Side) -> Edge? {
  Edge { c: try tokens.visible_edge(text, side), is_template }
}

fn edge_behind(pieces: [Piece], side: Side) -> Edge? {
  for piece in reverse pieces {
    if Edge.of(try passages.spelling(piece), piece is :words(_), side) is some(edge) { return edge }
  }

  none
}

// A template's small letter is tied to a digit that it touches. A value's letters are heard apart.
fn are_tied(a: Edge, b: Edge) -> Bool {
  (a.is_template and is_small(a.c) and unicode.is_digit(b.c))
    or (b.is_template and is_small(b.c) and unicode.is_digit(a.c))
}

fn are_apart(a: Edge, b: Edge) -> Bool {
  (is_in_word(a.c) or is_in_word(b.c)) and not are_tied(a, b)
}

// Returns what a piece is tied to in those behind it, whose nearest is last.
pub fn tied_to(near: Str, is_template: Bool, behind: [Piece], side: Side) -> Text? {
  if side is :start and rest_of_stop(near, behind) is some(rest) { return rest }
  edge = try Edge.of(near, is_template, side.opposite())
  if not is_in_word(edge.c) and not unicode.is_digit(edge.c) { return none }
  other = try edge_behind(behind, side)
  begins_word = side is :start and is_template and unicode.is_upper(other.c) and is_one_letter(near)
  if are_tied(edge, other) or begins_word { run_behind(behind, side) } else { none }
}

// Returns the part of a lone numeral's full stop and space that's in the pieces behind it.
fn rest_of_stop(near: Str, behind: [Piece]) -> Text? {
  own = try initials.after_numeral_letter(near)
  var after = copy own
  for piece in reverse behind {
    if after.size >= initials.numeral_stop.size { break }
    after.add(initials.undecorated_start(passages.spelling(piece) else break))
  }

  if own == initials.numeral_stop or not after.starts_with(initials.numeral_stop) { return none }
  initials.numeral_stop.trim_prefix(own)
}

// Reports whether the words end in their only letter, which is small, as in "m{x}" with "RNA".
fn is_one_letter(words: Str) -> Bool {
  (_, from_letter) = tokens.split_run(words, :start, c => not is_in_word(c))
  tokens.starts_with(from_letter, unicode.is_lower)
    and alphabet.split_letter(from_letter).1.is_empty()
}

// Returns a divided number, with any small letters that touch its far end, as in "mp{x}{y}".
pub fn with_letters(number: divided.Number, behind: [Piece], side: Side) -> Text {
  run = run_behind(behind, side)
  beyond = if side is :end { run.strip_suffix(number.far) } else { run.strip_prefix(number.far) }
  if beyond is some(text) and tokens.edge_char(text, side) is some(c) and is_small(c) {
    side.joined(run, number.near)
  } else {
    number.text
  }
}

// Returns the nearest letters and numbers, as far as they run on from piece to piece.
fn run_behind(pieces: [Piece], side: Side) -> Text {
  var runs = List<Str>(), nearer: Edge? = none
  for piece in reverse pieces {
    text = passages.spelling(piece) else break
    (run, rest) = tokens.split_run(text, side, c => is_in_word(c) or prices.may_be_in_number(c))
    if Edge.of(run, piece is :words(_), side) is some(edge) {
      if nearer is some(other) and are_apart(edge, other) { break }
      runs.push(run)
      nearer = Edge.of(run, piece is :words(_), side.opposite())
    }

    if not rest.is_empty() { break }
  }

  if side is :end { runs.reverse() }
  tokens.visible(runs.join(""))
}
