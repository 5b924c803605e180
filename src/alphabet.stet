// Turns letters into a language's sounds. All text here is in NFD, so that it doesn't matter how an
// accent was typed, and a Korean syllable comes apart into its letters.

import unicode

import ./sounds { Reading, Side, Sound }

pub type Alphabet {
  sounds: Set<Sound> = Set(),
  // The size of the longest sound, in bytes.
  longest: Size = 0,
  // Capitals whose small letter isn't Unicode's usual one, such as Turkish I.
  capitals: Map<Text, Text> = Map(),
}

pub fn Alphabet.new() -> Alphabet { Alphabet {} }

pub fn Alphabet.add_sound(edit self, sound: Str) {
  @sounds.add(sound)
  @longest = max(@longest, sound.size)
}

pub fn Alphabet.add_capital(edit self, capital: Str, small: Str) { @capitals[capital] = small }

pub fn Alphabet.has(self, sound: Str) -> Bool { @sounds.has(sound) }

fn is_accent(c: Char) -> Bool {
  Int(c) >= 0x300 and unicode.category(c) is :nonspacing_mark | :spacing_mark | :enclosing_mark
}

pub fn starts_with_accent(text: Str) -> Bool {
  var rest = text
  rest.next_char() is some(first) and is_accent(first)
}

pub fn is_in_word(c: Char) -> Bool { unicode.is_letter(c) or is_accent(c) }

// A script with no capitals has only small letters.
pub fn is_small(c: Char) -> Bool { is_in_word(c) and not unicode.is_upper(c) }

// Returns the first character with its accents, and then the rest.
pub fn split_letter(text: Str) -> (Str, Str) {
  var after_base = text
  _ = after_base.next_char()
  (_, rest) = unicode.split_prefix_where(after_base, is_accent)
  (text.first_bytes(text.size - rest.size), rest)
}

pub fn letters(word: Str) -> List<Str> {
  var found = List<Str>(), rest = word
  while not rest.is_empty() {
    (letter, after) = split_letter(rest)
    found.push(letter)
    rest = after
  }

  found
}

pub fn Alphabet.lower(self, text: Str) -> Text {
  var small = "", rest = text
  while not rest.is_empty() {
    (letter, after) = split_letter(rest)
    rest = after
    if @capitals.get(letter) is some(own) {
      small.add(own)
    } else {
      for c in letter.chars { small.push_char(unicode.lower_char(c)) }
    }
  }

  small
}

pub fn Alphabet.upper(self, small: Str) -> Text {
  var text = ""
  for letter in letters(small) {
    own = @capitals.keys().first_where(capital => @capitals.get(capital) == letter)
    text.add(own else unicode.upper(letter))
  }

  text
}

// Returns the longest sound that the text begins with, and then the rest. An accent makes a
// different letter, so no sound ends just before one, unless that accent is a sound of its own.
fn Alphabet.split_sound(self, text: Str) -> (Str, Str)? {
  for size in reverse 1..min(@longest, text.size) + 1 {
    sound = text.slice(0, size) else continue
    rest = text.last_bytes(text.size - size)
    if @has(sound) and (not starts_with_accent(rest) or @has(rest.first_chars(1))) {
      return (sound, rest)
    }
  }

  none
}

// Reads a word in small letters, from one side up to the first letter that has no sound.
pub fn Alphabet.sound_out(self, word: Str, side: Side) -> Reading {
  var reading = Reading {}, rest = word
  while not rest.is_empty() {
    if @split_sound(rest) is some((sound, after)) {
      reading.sounds.push(sound)
      rest = after
    } else {
      (letter, after) = split_letter(rest)
      reading.gap = :unknown_sound(unicode.nfc(letter))
      if side is :start { break }
      reading.sounds.clear()
      rest = after
    }
  }

  if side is :start { reading.sounds.reverse() }
  reading
}

// Reads only the letters of a text, in any case and any normal form.
pub fn Alphabet.sound_out_letters(self, text: Str, side: Side) -> Reading {
  word = unicode.split_where(unicode.nfd(text), c => not is_in_word(c)).join("")
  @sound_out(@lower(word), side)
}
