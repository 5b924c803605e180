// Words, phrases and parts of words that aren't said as they're spelled.

import ./alphabet { Alphabet }
import ./sounds { Side }
import ./tokens

// `respellings` has each way to say it, and is empty if there's no telling.
pub data Exception { written: Text, respellings: List<Text> }

pub type Exceptions {
  phrases: Map<Text, Exception> = Map(),
  // The beginnings and ends of words, in small letters.
  stems: Map<(Side, Text), Exception> = Map(),
  // Those of them that have capitals, as they're written.
  capital_stems: Set<(Side, Text)> = Set(),
  // These keep a search from going further into a text than any entry could reach.
  most_tokens: Size = 0,
  most_letters: Size = 0,
}

pub fn Exceptions.new() -> Exceptions { Exceptions {} }

// Returns false if the phrase already has an entry.
pub fn Exceptions.add_phrase(edit self, phrase: Str, take exception: Exception) -> Bool {
  if @phrases.has(phrase) { return false }
  @phrases[phrase] = exception
  @most_tokens = max(@most_tokens, tokens.split_all(phrase).size)
  true
}

// Returns false if the stem already has an entry.
pub fn Exceptions.add_stem(
  edit self,
  spelling: Alphabet,
  written: Str,
  side: Side,
  take exception: Exception,
) -> Bool {
  stem = spelling.lower(written)
  key = (side, "{stem}")
  if @stems.has(key) { return false }
  @stems[key] = exception
  if stem != written { @capital_stems.add((side, "{written}")) }
  @most_letters = max(@most_letters, alphabet.letters(stem).size)
  true
}

// Finds the longest phrase at this side of the text. One in small letters matches any capitals.
pub fn Exceptions.phrase_at(self, spelling: Alphabet, text: Str, side: Side) -> Exception? {
  var found: Exception? = none, rest = text
  for _ in 0..@most_tokens {
    if rest.is_empty() { break }
    rest = tokens.split_token(rest, side).1
    size = text.size - rest.size
    phrase = if side is :start { text.first_bytes(size) } else { text.last_bytes(size) }
    if (@phrases.get(phrase) else @phrases.get(spelling.lower(phrase))) is some(exception) {
      found = exception
    }
  }

  found
}

// Finds the longest stem at this side of a word in small letters.
pub fn Exceptions.stem_at(self, word: Str, side: Side) -> Text? {
  @longest_at(word, side, stem => @stems.has((side, "{stem}")))
}

// Finds the longest stem that's written with capitals, and that the word has in just that way.
pub fn Exceptions.capital_stem_at(self, word: Str, side: Side) -> Text? {
  if @capital_stems.is_empty() { return none }
  @longest_at(word, side, stem => @capital_stems.has((side, "{stem}")))
}

fn Exceptions.longest_at(self, word: Str, side: Side, is_stem: fn(Str) -> Bool) -> Text? {
  letters = alphabet.letters(word)
  for count in reverse 1..min(@most_letters, letters.size) + 1 {
    stem =
      (if side is :start { letters.first_items(count) } else { letters.last_items(count) }).join("")
    if is_stem(stem) { return stem }
  }

  none
}

// Returns a word with the stem that it has at this side respelled. Both are in small letters.
pub fn Exceptions.respell(self, word: Str, stem: Str, side: Side) -> Exception {
  exception = @stems.get((side, "{stem}")) else panic("the stem was found")
  rest = if side is :start { word.trim_prefix(stem) } else { word.trim_suffix(stem) }
  Exception { ..exception, respellings: exception.respellings.map(part => side.joined(rest, part)) }
}
