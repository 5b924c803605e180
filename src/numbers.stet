// Finds the first or last word of a number's spoken name. No choice hears any more of it.

import unicode

import ./sounds { Side }

// How the digits after the decimal separator are said: "point one four", or "comma fourteen".
pub type Fraction = digits | whole

pub data Notation { decimal_separator: Ascii, group_separator: Ascii, fraction: Fraction }

pub data Numbers {
  // The respellings of each number that has a name of its own.
  names: Map<Int, List<Text>> = Map(),
  notation: Notation? = none,
  // Whether 1842 might be "eighteen forty-two".
  has_paired_years: Bool = false,
}

// Returns the respelling at this side for each way to say the number, or none if any is unknown.
pub fn Numbers.names_at(self, written: Str, side: Side) -> List<Text>? {
  var names = List<Text>()
  for number in try @spoken_at(with_ascii_digits(written), side) {
    for name in try @name_at(number, side) { names.push_unique(name) }
  }

  names
}

fn with_ascii_digits(written: Str) -> Text {
  var ascii = ""
  for c in written.chars {
    if unicode.digit_value(c) is some(digit) { ascii.add_int(digit) } else { ascii.push_char(c) }
  }

  ascii
}

fn is_digits(text: Str) -> Bool {
  not text.is_empty() and text.bytes.all(byte => byte.is_digit())
}

// Returns the whole number that's said at this side, for each way to say what's written. A time, a
// ratio or a version has none, since each language has its own ways to say those.
fn Numbers.spoken_at(self, written: Str, side: Side) -> List<Int>? {
  if is_digits(written) { return @plain_at(written, side) }
  notation = try @notation
  (grouped, fraction) = written.cut(notation.decimal_separator)
  whole = try without_groups(grouped, notation.group_separator)
  if fraction is some(digits) {
    if not is_digits(digits) { return none }
    if side is :end {
      return [
        try (if notation.fraction is :digits { digits.last_bytes(1) } else { digits }).to_int(),
      ]
    }
  }

  // A number with separators isn't a year, but it may still be read digit by digit.
  if whole.starts_with("0") { @plain_at(whole, side) } else { [try whole.to_int()] }
}

fn without_groups(grouped: Str, separator: Ascii) -> Text? {
  groups = grouped.split(separator).list()
  is_regular =
    groups.size == 1 or (groups[0].size <= 3 and groups[1..].all(group => group.size == 3))
  if is_regular and groups.all(is_digits) { groups.join("") } else { none }
}

fn Numbers.plain_at(self, digits: Str, side: Side) -> List<Int>? {
  number = try digits.to_int()

  // 08 may be "eight", or a code that's read digit by digit.
  if digits.starts_with("0") {
    return [number, if side is :start { 0 } else { number % 10 }]
  }

  if @has_paired_years and 1100 <= number <= 1999 {
    last_pair = if number % 100 == 0 { 100 } else { number % 100 }
    return [number, if side is :start { number / 100 } else { last_pair }]
  }

  [number]
}

// A scale is a power of ten that has a name. Returns the largest that's no more than the limit, or
// 1 if there isn't one.
fn Numbers.scale_within(self, limit: Int) -> Int {
  claim result == 1 or (1 < result <= limit and @names.has(result))

  var scale = 1, power = 1
  while power <= limit / 10 {
    power *= 10
    if @names.has(power) { scale = power }
  }

  scale
}

// If the scales end with billion and trillion, a thousand trillion has a name that we weren't told.
fn Numbers.is_within_scales(self, number: Int) -> Bool {
  top = @scale_within(Int.max_value())
  number / top < top / @scale_within(top - 1)
}

// A number with no name of its own is said as a count, the largest scale that fits and the rest, so
// 2,025 is "two", "thousand", "twenty-five". This follows one side of that until it meets a name.
fn Numbers.name_at(self, number: Int, side: Side) -> List<Text>? {
  if not @names.has(number) and not @is_within_scales(number) { return none }
  var part = number
  loop {
    decreases part

    if @names.get(part) is some(names) { return names }
    scale = @scale_within(part)
    if scale == 1 { return none }
    rest = part % scale
    part = match side {
      :start => if rest > 0 { part - rest } else { part / scale }
      :end => if rest > 0 { rest } else { scale }
    }
  }
}
