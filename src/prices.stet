// The shape of a number or a price, and which number a currency sign belongs to.
//
// A price has its sign first, as "$5", "$ 5" and "$-5" do, or last, as "5$" and "5 $" do. Either
// kind may go on to be a range, as in "$5-10" and "5$-10". `read_number` is the one place that
// reads this shape, for a number in one text and for one that's divided among several.

import unicode { split_prefix_where }

import ./characters {
  is_currency, is_decoration, is_digit_separator, is_plus_or_minus, is_range_dash,
}
import ./tokens { after_char, starts_with }

// A number at the start of a text, in the order that it's written, and the `rest` of that text. If
// it has no currency sign, it's all `before_sign`.
pub data Found { before_sign: Str = "", sign: Str = "", after_sign: Str = "", rest: Str }

pub fn Found.ends_in_sign(self) -> Bool { not @sign.is_empty() and @after_sign.is_empty() }

pub fn may_be_in_number(c: Char) -> Bool {
  unicode.is_digit(c)
    or is_digit_separator(c)
    or is_currency(c)
    or is_plus_or_minus(c)
    or is_range_dash(c)
    or c.is_space()
    or unicode.is_default_ignorable(c)
}

// Reads the number that a text begins with. Unless it `takes_range`, it stops at a range's dash.
// `is_digit` may also accept a character that stands for unknown digits.
pub fn read_number(text: Str, takes_range: Bool, is_digit: fn(Char) -> Bool) -> Found? {
  claim if result is some(found) { found.rest.size < text.size }

  if after_char(text, is_currency) is some(after_sign) {
    amount = after_sign.trim_prefix(" ")
    after_first = try after_digits(after_lead(amount), is_digit)
    rest = if takes_range { after_range(after_first, is_digit) } else { after_first }
    return Found { sign: up_to(text, after_sign), after_sign: up_to(amount, rest), rest }
  }

  after_first = try after_digits(text, is_digit)
  unsigned = Found { before_sign: up_to(text, after_first), rest: after_first }
  from_sign = after_first.trim_prefix(" ")
  after_sign = after_char(from_sign, is_currency) else return unsigned
  rest = if takes_range { after_range(after_sign, is_digit) } else { after_sign }

  // In "5 $ 6" the sign is the first number's. In "5 $6" it's the second's, since it touches that.
  if rest.size == after_sign.size and starts_with(after_lead(after_sign), is_digit) {
    return unsigned
  }

  Found {
    before_sign: up_to(text, from_sign),
    sign: up_to(from_sign, after_sign),
    after_sign: up_to(after_sign, rest),
    rest,
  }
}

// Returns the part of a text that comes before its `rest`.
fn up_to(text: Str, rest: Str) -> Str { text.first_bytes(text.size - rest.size) }

// Passes the character between the currency and the digits of "$-5" or "$.99".
fn after_lead(amount: Str) -> Str {
  digits = after_char(amount, c => is_plus_or_minus(c) or c is '.' | ',') else return amount
  if starts_with(digits, unicode.is_digit) { digits } else { amount }
}

// Passes the "-10" of "$5-10", if the text begins with such a dash and number.
fn after_range(text: Str, is_digit: fn(Char) -> Bool) -> Str {
  claim result.size <= text.size

  second = after_char(text, is_range_dash) else return text
  if not starts_with(second, unicode.is_digit) { return text }
  after_digits(second, is_digit) else text
}

// If the text begins with digits, passes them and any more that a separator or a space joins to
// them.
fn after_digits(text: Str, is_digit: fn(Char) -> Bool) -> Str? {
  claim if result is some(after) { after.size < text.size }

  if not starts_with(text, is_digit) { return none }
  var rest = text
  loop {
    invariant rest.size <= text.size and starts_with(rest, is_digit)
    decreases rest.size

    spec before = rest.size
    rest = split_prefix_where(rest, is_digit).1
    prove rest.size < before
    next = after_group_space(rest, is_digit) else split_prefix_where(rest, is_digit_separator).1
    if not starts_with(next, is_digit) { return rest }
    rest = next
  }
}

// Passes a space that's followed by three digits, or by fewer and then some that are unknown.
fn after_group_space(text: Str, is_digit: fn(Char) -> Bool) -> Str? {
  group = try text.strip_prefix(" ")
  (digits, after) = split_prefix_where(group, unicode.is_digit)
  count = digits.char_count()
  if count == 3 or (0 < count < 3 and starts_with(after, is_digit)) { group } else { none }
}

// A currency is said after its amount, so "$8" becomes "8$", and "$5-10" becomes "5-10$".
pub fn with_currency_last(text: Str) -> Text {
  var spoken = "", rest = text
  while not rest.is_empty() {
    decreases rest.size

    (words, from_number) = split_prefix_where(rest, c => not may_begin_number(c))
    spoken.add(words)
    rest = from_number
    if read_number(rest, takes_range: true, unicode.is_digit) is some(number) {
      spoken.add(number.before_sign)
      spoken.add(number.after_sign)
      spoken.add(number.sign)
      rest = number.rest
    } else if rest.next_char() is some(lone_sign) {
      spoken.push_char(lone_sign)
    }
  }

  spoken
}

fn may_begin_number(c: Char) -> Bool { unicode.is_digit(c) or is_currency(c) }

// Reports whether a number that was read is a range. Only a price has a dash after its first digit.
pub fn is_range(number: Str) -> Bool {
  (_, from_digit) = split_prefix_where(number, c => not unicode.is_digit(c))
  from_digit.char_list().any(is_range_dash)
}

// Reports whether the gap between two numbers is just a range's dash, but for its decoration.
pub fn is_range_gap(gap: Str) -> Bool {
  gap.char_list().filter(c => not is_decoration(c)) is [dash] and is_range_dash(dash)
}

// Decoration around a sign is taken out before a number is read, unless it opens before the sign
// and is still open after it. So 5 “$” 6 is read as 5 $ 6 is, but in 5 “$ 6” the quotation mark
// stays, and keeps the sign from the 5. These two are given the gaps on each side of the sign.
pub fn opens_before_sign(gap: Str) -> Bool { tokens.visible(gap).trim_end().has(' ') }
pub fn is_open_after_sign(gap: Str) -> Bool { starts_with(gap, c => c.is_space()) }
