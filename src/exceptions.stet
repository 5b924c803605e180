// Words, phrases and parts of words that aren't said as they're spelled.

import ./alphabet { Alphabet }
import ./sounds { Side }
import ./tokens

// `respellings` has each way to say it, and is empty if there's no telling.
pub data Exception { written: Text, respellings: List<Text> }

// An exception for the start or the end of a word.
pub data Stem { written: Text, small: Text, exception: Exception }

// Returns a word in small letters, with the stem that it has at this side respelled.
pub fn Stem.respell(self, word: Str, side: Side) -> Exception {
  rest = if side is :start { word.trim_prefix(@small) } else { word.trim_suffix(@small) }
  respellings = @exception.respellings.map(part => side.joined(rest, part))
  Exception { ..@exception, respellings }
}

fn Stem.has_capitals(self) -> Bool { @written != @small }

pub type Exceptions {
  phrases: Map<Text, Exception> = Map(),
  // Each stem is kept under its small letters.
  stems: Map<(Side, Text), Stem> = Map(),
  // These keep a search from going further into a text than any entry could reach.
  most_tokens: Size = 0,
  most_letters: Size = 0,
  most_letters_with_capitals: Size = 0,
}

pub fn Exceptions.new() -> Exceptions { Exceptions {} }

// Returns false if the phrase already has an entry.
pub fn Exceptions.add_phrase(edit self, phrase: Str, take exception: Exception) -> Bool {
  if @phrases.has(phrase) { return false }
  @phrases[phrase] = exception
  @most_tokens = max(@most_tokens, tokens.split_all(phrase).size)
  true
}

// Returns false if the stem already has an entry.
pub fn Exceptions.add_stem(
  edit self,
  spelling: Alphabet,
  written: Str,
  side: Side,
  take exception: Exception,
) -> Bool {
  stem = Stem { written, small: spelling.lower(written), exception }
  key = (side, copy stem.small)
  if @stems.has(key) { return false }
  @most_letters = max(@most_letters, alphabet.letters(stem.small).size)
  if stem.has_capitals() {
    @most_letters_with_capitals = max(@most_letters_with_capitals, alphabet.letters(written).size)
  }

  @stems[key] = stem
  true
}

// Finds the longest phrase at this side of the text. One in small letters matches any capitals.
pub fn Exceptions.phrase_at(self, spelling: Alphabet, text: Str, side: Side) -> Exception? {
  var found: Exception? = none, rest = text
  for _ in 0..@most_tokens {
    if rest.is_empty() { break }
    rest = tokens.split_token(rest, side).1
    size = text.size - rest.size
    phrase = if side is :start { text.first_bytes(size) } else { text.last_bytes(size) }
    if (@phrases.get(phrase) else @phrases.get(spelling.lower(phrase))) is some(exception) {
      found = exception
    }
  }

  found
}

// Finds the longest stem at this side of a word in small letters.
pub fn Exceptions.stem_at(self, word: Str, side: Side) -> read Stem? {
  from self

  for edge in reverse @edges(word, side) {
    if @stems.get((side, "{edge}")) is some(stem) { return stem }
  }

  none
}

// Finds the longest stem that's written with capitals, and that the word has in just that way.
pub fn Exceptions.capital_stem_at(self, spelling: Alphabet, word: Str, side: Side) -> read Stem? {
  from self

  if @most_letters_with_capitals == 0 { return none }
  edges = @edges(word, side)
  for edge in reverse edges.first_items(@most_letters_with_capitals) {
    stem = @stems.get((side, spelling.lower(edge))) else continue
    if stem.has_capitals() and stem.written == edge { return stem }
  }

  none
}

// Returns each start or end of a word that may be a stem, from the shortest up.
fn Exceptions.edges(self, word: Str, side: Side) -> List<Str> {
  from word

  letters = alphabet.letters(word)
  var found = List<Str>(), rest = word
  for count in 0..min(@most_letters, letters.size) {
    letter = letters[if side is :start { count } else { letters.size - 1 - count }]
    rest = tokens.split_at(rest, side, letter.size).1
    found.push(tokens.split_at(word, side.opposite(), rest.size).1)
  }

  found
}
