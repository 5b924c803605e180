// Words, phrases and parts of words that aren't said as they're spelled.

import ./alphabet { Alphabet }
import ./sounds { Side }
import ./tokens

// `respellings` has each way to say it, and is empty if there's no telling.
pub data Exception { written: Text, respellings: List<Text> }

pub type Exceptions {
  phrases: Map<Text, Exception> = Map(),
  // The beginnings and ends of words.
  stems: Map<(Side, Text), Exception> = Map(),
  // These keep a search from going further into a text than any entry could reach.
  most_tokens: Size = 0,
  most_letters: Size = 0,
}

pub fn Exceptions.new() -> Exceptions { Exceptions {} }

// Returns false if the phrase already has an entry.
pub fn Exceptions.add_phrase(edit self, phrase: Str, take exception: Exception) -> Bool {
  if @phrases.has(phrase) { return false }
  @phrases[phrase] = exception
  @most_tokens = max(@most_tokens, tokens.split_all(phrase).size)
  true
}

// Returns false if the stem already has an entry.
pub fn Exceptions.add_stem(edit self, stem: Str, side: Side, take exception: Exception) -> Bool {
  key = (side, "{stem}")
  if @stems.has(key) { return false }
  @stems[key] = exception
  @most_letters = max(@most_letters, alphabet.letters(stem).size)
  true
}

// Finds the longest phrase at this side of the text. One in small letters matches any capitals.
pub fn Exceptions.phrase_at(self, spelling: Alphabet, text: Str, side: Side) -> Exception? {
  var found: Exception? = none, rest = text
  for _ in 0..@most_tokens {
    if rest.is_empty() { break }
    rest = tokens.split_token(rest, side).1
    size = text.size - rest.size
    phrase = if side is :start { text.first_bytes(size) } else { text.last_bytes(size) }
    if (@phrases.get(phrase) else @phrases.get(spelling.lower(phrase))) is some(exception) {
      found = exception
    }
  }

  found
}

// Finds the longest stem at this side of a word in small letters. Returns the word with that stem
// respelled.
pub fn Exceptions.stem_at(self, word: Str, side: Side) -> Exception? {
  letters = alphabet.letters(word)
  for count in reverse 1..min(@most_letters, letters.size) + 1 {
    stem =
      (if side is :start { letters.first_items(count) } else { letters.last_items(count) }).join("")
    exception = @stems.get((side, stem)) else continue
    (_, rest) = tokens.split_at(word, side, stem.size)
    respellings =
      exception.respellings.map(part => if side is :start { part + rest } else { rest + part })
    return Exception { ..exception, respellings }
  }

  none
}
