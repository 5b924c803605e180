// Takes the idle decoration out of a passage. That's the quotation marks, emphasis and link
// brackets that don't part a number from its currency or its other digits, or a template's letters
// from what they're tied to. So ₺**50** is heard as ₺50 is.

import unicode

import ./alphabet { is_small }
import ./characters {
  is_currency, is_decoration_or_invisible, is_digit_separator, is_markdown, is_quotation_mark,
  is_quote_or_bracket,
}
import ./passages { Passage }
import ./prices
import ./sounds { Side }
import ./speech { Value }
import ./tokens

pub fn take_out(edit passage: Passage) {
  if not has_inner_decoration(passage) { return }
  var scan = Scan {}
  for index, piece in passage {
    match piece {
      :words(words) => scan.read(words, index, is_template: true)
      :value(value, _) if value.pronunciation is none =>
        scan.read(value.text, index, is_template: false)
      :value(_, _) => scan.reach(:hidden, index)
      :choice(_) => scan.reach(:other, index)
    }
  }

  for Seam { spots, piece, side } in scan.seams {
    singles = spots.count(spot => is_single_quote(spot.c))
    if singles == 0 or singles <= single_quotes_at(passage, piece, side.opposite()) {
      scan.idle.extend(spots)
    }
  }

  if scan.idle.is_empty() { return }
  idle = Set.of(scan.idle)
  for index, edit piece in passage {
    match edit piece {
      :words(words) => words = without(idle, words, index)
      :value(value, _) => if value.pronunciation is none {
        value = Value { ..value, text: without(idle, value.text, index) }
      }
      :choice(_) => {}
    }
  }
}

const ascii_decoration = ascii_set_where(c => is_decoration_or_invisible(Char(c)))

// Most passages have no decoration, or only an apostrophe before a suffix, and needn't be scanned.
fn has_inner_decoration(passage: Passage) -> Bool {
  for index, piece in passage {
    text = passages.spelling(piece) else continue
    is_at_choice = passage.get(index + 1) is some(:choice(_))
    inner = tokens.split_run(text, :end, c => is_at_choice and is_decoration_or_invisible(c)).1
    if inner.bytes.find_in(ascii_decoration) is not none { return true }
    if not inner.is_ascii()
        and not tokens.is_made_of(inner, c => Int(c) < 0x80 or not is_quote_or_bracket(c)) {
      return true
    }
  }

  false
}

// Counts the single quotation marks at one side of a value. As many at its other side pair with
// those, and so aren't apostrophes.
fn single_quotes_at(passage: Passage, index: Size, side: Side) -> Int {
  some(:value(value, _)) = passage.get(index) else return 0
  var around: Text = tokens.split_run(value.text, side, is_decoration_or_invisible).0
  for distance in 1..passage.size {
    piece = passage.get(if side is :start { index - distance } else { index + distance }) else break
    text = passages.spelling(piece) else break
    (more, rest) = tokens.split_run(text, side.opposite(), is_decoration_or_invisible)
    around.add(more)
    next = tokens.edge_char(rest, side.opposite()) else continue

    // The one in 5'000 is a number's.
    if unicode.is_digit(next) { return 0 }
    break
  }

  around.char_list().count(is_single_quote)
}

fn is_single_quote(c: Char) -> Bool { c is '\'' | '‘' | '’' | '‚' }

fn without(spots: Set<Spot>, text: Str, piece: Size) -> Text {
  var kept = ""
  for (at, c) in unicode.char_indices(text) {
    if not spots.has(Spot { piece, at, c }) { kept.push_char(c) }
  }

  kept
}

// A character of a passage, `at` bytes into one of its pieces.
data Spot { piece: Size, at: Int, c: Char }

// What's at one end of a gap. `hidden` is a value with a pronunciation, which may have any digits,
// `letter` is a small letter of the template's, and `capital` is a value's that follows one.
type Edge = digit | hidden | sign | letter | capital | other

// The decoration that's all there is between a `letter` and a digit or a capital, at this side of
// the piece that has that digit or capital.
data Seam { spots: List<Spot>, piece: Size, side: Side }

// Reads a passage from left to right. A gap is a run of decoration, spaces and a number's
// punctuation.
data Scan {
  before_gap: Edge = :other,
  piece_before_gap: Size = 0,
  // Whether there have only been digits and gaps since a currency sign.
  is_in_price: Bool = false,
  gap: Text = "",
  spots_in_gap: List<Spot> = [],
  // The decoration before the last currency sign, if it may be around the next number's price.
  opening: List<Spot> = [],
  // The decoration that makes no difference.
  idle: List<Spot> = [],
  seams: List<Seam> = [],
}

fn Scan.read(edit self, text: Str, piece: Size, is_template: Bool) {
  for (at, c) in unicode.char_indices(text) {
    if unicode.is_default_ignorable(c) { continue }
    if unicode.is_digit(c) {
      @reach(:digit, piece)
    } else if is_currency(c) {
      @reach(:sign, piece)
    } else if is_template and is_small(c) {
      @reach(:letter, piece)
    } else if not is_template and @before_gap is :letter and unicode.is_upper(c) {
      @reach(:capital, piece)
    } else if @before_gap is :other {
      continue
    } else if is_quotation_mark(c) or (is_template and is_markdown(c)) {
      @gap.push_char(c)
      @spots_in_gap.push(Spot { piece, at, c })
    } else if prices.may_be_in_number(c) {
      @gap.push_char(c)
    } else {
      @reach(:other, piece)
    }
  }
}

// Ends the gap, and decides which of its decoration makes no difference.
fn Scan.reach(edit self, edge: Edge, piece: Size) {
  if not prices.is_open_after_sign(@gap) { @idle.extend(@opening) }
  @opening.clear()
  match (@before_gap, edge) {
    (:sign, :digit | :hidden) => @idle.extend(@spots_in_gap)
    (:digit | :hidden, :sign) => if prices.opens_before_sign(@gap) {
      @opening.extend(@spots_in_gap)
    } else {
      @idle.extend(@spots_in_gap)
    }
    (:digit | :hidden, :digit | :hidden) => if @is_in_price and prices.is_range_gap(@gap) {
      @idle.extend(@spots_in_gap)
    } else if joins_digits(@gap) {
      @idle.extend(@spots_in_gap.filter(spot => is_markdown(spot.c)))
    }
    (:digit, :letter) => @note_seam(@piece_before_gap, :end)
    (:letter, :digit | :capital) => @note_seam(piece, :start)
    else => {}
  }

  @before_gap = edge
  @piece_before_gap = piece
  if edge is not :digit | :hidden { @is_in_price = edge is :sign }
  @gap.clear()
  @spots_in_gap.clear()
}

fn Scan.note_seam(edit self, piece: Size, side: Side) {
  if not @gap.is_empty() and @gap.char_count() == @spots_in_gap.size {
    @seams.push(Seam { spots: @spots_in_gap, piece, side })
  }
}

// Reports whether the gap would join two digits, but for its Markdown.
fn joins_digits(gap: Str) -> Bool {
  not tokens.is_made_of(gap, is_markdown)
    and tokens.is_made_of(gap, c => is_markdown(c) or is_digit_separator(c))
}
