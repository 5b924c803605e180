// Decides whether letters are said as a word, or one by one.

import unicode

import ./alphabet { Alphabet, is_in_word }
import ./characters { is_apostrophe, is_decoration_or_invisible, is_silent }
import ./sounds { Side }
import ./tokens

pub data Initials {
  // The respellings of each small letter's name.
  names: Map<Text, List<Text>> = Map(),
  // Letters with none of these among them can't be said as a word. It's empty if that isn't known.
  vowels: Set<Text> = Set(),
}

// The ways to say some letters. At least one is possible.
pub data Ways { word: Text?, letter: Text? }

// Returns the word that may be said at this side, and the letter whose name may be.
pub fn Initials.ways(self, spelling: Alphabet, word: Str, side: Side) -> Ways {
  capitals = capitals_at(word, side)
  part = spelling.lower(capitals else word)
  letters = alphabet.letters(part)
  edge =
    (if side is :start { letters.first() } else { letters.last() }) else panic("a word has letters")
  is_named = letters.all(letter => @names.has(letter))
  is_unsayable =
    not @vowels.is_empty() and not letters.any(letter => @may_be_vowel(spelling, letter))

  if capitals is not none {
    // "NASA" is a word and "FBI" isn't, which their spelling doesn't show.
    if letters.size == 1 or is_unsayable {
      Ways { word: none, letter: edge }
    } else {
      Ways { word: part, letter: edge }
    }
  } else if is_named and letters.size == 1 {
    Ways { word: none, letter: edge }
  } else if is_named and is_unsayable and part == word {
    // "sms" is spelled out, but "mph" stands for words.
    Ways { word: part, letter: edge }
  } else {
    Ways { word: part, letter: none }
  }
}

// Reports whether a word ends in a lone capital, or in capitals that can't be said as a word.
pub fn Initials.are_at_end(self, spelling: Alphabet, word: Str) -> Bool {
  capitals_at(word, :end) is some(capitals) and @ways(spelling, capitals, :end).word is none
}

// A letter that the rules give neither a sound nor a name may be anything.
fn Initials.may_be_vowel(self, spelling: Alphabet, letter: Str) -> Bool {
  @vowels.has(letter) or not (@names.has(letter) or spelling.has(letter))
}

// Returns the run of capitals at this side, and then the rest.
fn split_capitals(word: Str, side: Side) -> (Str, Str) {
  letters = alphabet.letters(word)
  inward = if side is :start { copy letters } else { letters.reversed() }
  count = inward.find_where(letter => not letter.char_list().any(unicode.is_upper)) else inward.size
  tokens.split_at(word, side, inward[..count].join("").size)
}

// Returns the capitals at this side, as in "FBIs" or "macOS", unless they just begin a name.
pub fn capitals_at(word: Str, side: Side) -> Str? {
  (capitals, rest) = split_capitals(word, side)
  if capitals.is_empty() { return none }

  // A name begins with one capital, or with two if it has lost an apostrophe, as "OBrien" has.
  (count, small_letters) = (alphabet.letters(capitals).size, alphabet.letters(rest).size)
  is_name = (count == 1 and small_letters > 0) or (count == 2 and small_letters > 1)
  if side is :start and is_name { none } else { capitals }
}

// Reports whether a text's first letter is said by its name, as in "mRNA" and "X's". The text has
// to be as it was written, since only an apostrophe tells those from "l'Oreal" and "Ms".
pub fn begins_with_name(written: Str) -> Bool {
  (run, _) = tokens.split_run(from_first_word(written), :start, c => {
    is_in_word(c) or is_apostrophe(c) or unicode.is_default_ignorable(c)
  })

  word = tokens.visible(run)
  (first, rest) = alphabet.split_letter(tokens.split_run(word, :end, is_apostrophe).1)
  if tokens.starts_with(first, unicode.is_lower) {
    tokens.starts_with(rest, unicode.is_upper)
  } else {
    tokens.starts_with(first, unicode.is_upper) and tokens.after_char(rest, is_apostrophe) == "s"
  }
}

// What makes a lone I, V or X a numeral, as in Hungarian "V. kerület".
pub const numeral_stop = ". "

// If a text begins with an I, a V or an X, returns as much of what follows as a `numeral_stop`
// takes.
pub fn after_numeral_letter(written: Str) -> Text? {
  undecorated_start(try tokens.after_char(from_first_word(written), c => c is 'I' | 'V' | 'X'))
}

// Returns a text's first two characters, apart from decoration and invisible ones.
pub fn undecorated_start(text: Str) -> Text {
  (_, first) = tokens.split_run(text, :start, is_decoration_or_invisible)
  (_, second) =
    tokens.split_run(first.trim_prefix(first.first_chars(1)), :start, is_decoration_or_invisible)
  tokens.visible(first.first_chars(1) + second.first_chars(1))
}

fn from_first_word(text: Str) -> Str {
  tokens.split_run(text, :start, c => is_silent(c, :start) or is_decoration_or_invisible(c)).1
}

// "VIII" may be "eight" or "the eighth", and so may the start of "VIIIth". Other numerals, such as
// "CD" and "X", are more often letters.
pub fn roman_numeral_at(word: Str, side: Side) -> Str? {
  if tokens.edge_char(word, side) is not some('I' | 'V' | 'X') { return none }
  (capitals, _) = split_capitals(word, side)
  is_numeral = capitals.size > 1 and capitals.bytes.all(byte => byte is 'I' | 'V' | 'X')
  if is_numeral { capitals } else { none }
}
