// Takes out the quotation marks, emphasis and link brackets that stand inside a number without
// ending it, so that ₺**50** is heard as ₺50 is.

import unicode

import ./divided
import ./passages { Passage }
import ./speech { Value }
import ./tokens { is_emphasis, is_quotation_mark }

pub fn take_out(edit passage: Passage) {
  var scan = Scan {}
  for index, piece in passage {
    match piece {
      :words(words) => scan.read(words, index, is_template: true)
      :value(value) if value.pronunciation is none =>
        scan.read(value.text, index, is_template: false)
      // A pronunciation may hide any digits.
      :value(_) => scan.reach(:digit)
      :choice(_) => scan.reach(:other)
    }
  }

  if scan.idle.is_empty() { return }
  idle = Set.of(scan.idle)
  for index, edit piece in passage {
    match edit piece {
      :words(words) => words = without(idle, words, index)
      :value(value) => if value.pronunciation is none {
        value = Value { ..value, text: without(idle, value.text, index) }
      }
      :choice(_) => {}
    }
  }
}

fn without(marks: Set<Mark>, text: Str, piece: Size) -> Text {
  var kept = ""
  for (at, c) in unicode.char_indices(text) {
    if not marks.has(Mark { piece, at, c }) { kept.push_char(c) }
  }

  kept
}

// A character of a passage, `at` bytes into one of its pieces.
data Mark { piece: Size, at: Int, c: Char }

// What's at one end of a gap.
type Edge = digit | sign | other

// Reads a passage from left to right. A gap is a run of marks, spaces and a number's punctuation.
data Scan {
  before_gap: Edge = :other,
  // Whether there have only been digits and gaps since a currency sign.
  is_in_price: Bool = false,
  gap: Text = "",
  marks_in_gap: List<Mark> = [],
  // The marks before the last currency sign, if they may be around the next number's price.
  opening: List<Mark> = [],
  // The marks that make no difference.
  idle: List<Mark> = [],
}

fn Scan.read(edit self, text: Str, piece: Size, is_template: Bool) {
  for (at, c) in unicode.char_indices(text) {
    if unicode.is_digit(c) {
      @reach(:digit)
    } else if tokens.is_currency(c) {
      @reach(:sign)
    } else if @before_gap is :other or unicode.is_default_ignorable(c) {
      continue
    } else if is_quotation_mark(c) or (is_template and is_emphasis(c)) {
      @gap.push_char(c)
      @marks_in_gap.push(Mark { piece, at, c })
    } else if divided.may_be_in_number(c) {
      @gap.push_char(c)
    } else {
      @reach(:other)
    }
  }
}

// Ends the gap, and decides which of its marks make no difference.
fn Scan.reach(edit self, edge: Edge) {
  // In 5 “₺ 6” the sign is the second number's, though in 5 “₺” 6 it's the first's.
  if not tokens.starts_with(@gap, c => c.is_space()) { @idle.extend(@opening) }
  @opening.clear()
  match (@before_gap, edge) {
    (:sign, :digit) => @idle.extend(@marks_in_gap)
    (:digit, :sign) => if tokens.visible(@gap).trim_end().has(' ') {
      @opening.extend(@marks_in_gap)
    } else {
      @idle.extend(@marks_in_gap)
    }
    (:digit, :digit) => if @is_in_price and joins_range(@gap) {
      @idle.extend(@marks_in_gap)
    } else if joins_digits(@gap) {
      @idle.extend(@marks_in_gap.filter(mark => is_emphasis(mark.c)))
    }
    else => {}
  }

  @before_gap = edge
  if edge is not :digit { @is_in_price = edge is :sign }
  @gap.clear()
  @marks_in_gap.clear()
}

// Reports whether the gap would join two digits, but for its emphasis.
fn joins_digits(gap: Str) -> Bool {
  not tokens.is_made_of(gap, is_emphasis)
    and tokens.is_made_of(gap, c => is_emphasis(c) or tokens.joins_digits(c))
}

// Reports whether the gap is just a range's dash, but for its marks.
fn joins_range(gap: Str) -> Bool {
  gap.char_list().filter(c => not is_quotation_mark(c) and not is_emphasis(c)) is [dash]
    and tokens.is_range_dash(dash)
}
