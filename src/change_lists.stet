// The changes in spelling that a suffix may ask for, such as Turkish "kitap" to "kitab".

import unicode

import ./alphabet { Alphabet, is_in_word }
import ./speech { Speech }

// What a `change` line puts in place of a word or an ending. That's in small letters and in NFD.
pub data Entry { letters: Text, line: Int, wording: Text }

pub type Reach = whole_word | ending

pub type ChangeList {
  entries: Map<(Reach, Text), Entry> = Map(),
  // The size of the longest entry's old letters, in bytes.
  longest: Size = 0,
}

pub type ChangeLists = Map<Text, ChangeList>

pub fn ChangeList.new() -> ChangeList { ChangeList {} }

// Returns false if the list already has an entry for these letters.
pub fn ChangeList.add(edit self, reach: Reach, letters: Str, take entry: Entry) -> Bool {
  key = (reach, "{letters}")
  if @entries.has(key) { return false }
  @entries[key] = entry
  @longest = max(@longest, letters.size)
  true
}

// What a list is applied to. A form is only the end of a word, so no entry for a whole word fits
// it. A value may end in initials, and the last letters of "CSS" aren't a word's ending.
pub table Subject | is_whole_word: Bool | may_be_initials: Bool {
  value           | true                | true
  form            | false               | false
}

// Returns the entry for a word in NFD, and the start that it leaves alone, in small letters.
fn ChangeList.entry_for(self, speech: Speech, word: Str, subject: Subject) -> (Text, Entry)? {
  small = speech.alphabet.lower(word)
  if subject.is_whole_word and @entries.get((Reach.whole_word, "{small}")) is some(entry) {
    return ("", entry)
  }

  found = try @longest_ending(small)
  if subject.may_be_initials and speech.initials.are_at_end(speech.alphabet, word) { return none }
  found
}

fn ChangeList.longest_ending(self, small: Str) -> (Text, Entry)? {
  for size in reverse 1..min(@longest, small.size) + 1 {
    start = small.slice(0, small.size - size) else continue
    entry = @entries.get((Reach.ending, "{small.last_bytes(size)}")) else continue
    return (start, entry)
  }

  none
}

// A text whose last word has changed, and the entry that changed it.
pub data Respelled { text: Text, entry: Entry }

const soft_hyphen = '\u{ad}'

// Returns what comes before a text's last word, that word, and any invisible characters after it.
// The word is a run of letters and soft hyphens.
pub fn split_last_word(text: Str) -> (Str, Str, Str) {
  claim result.0.bytes + result.1.bytes + result.2.bytes == text.bytes

  (shown, after_word) = unicode.split_suffix_where(text, unicode.is_default_ignorable)
  (before_word, word) = unicode.split_suffix_where(shown, c => is_in_word(c) or c == soft_hyphen)
  (before_word, word, after_word)
}

// The texts differ, but only in the first one's last word.
pub spec fn is_in_last_word(before: Str, after: Str) -> Bool {
  (before_word, _, after_word) = split_last_word(before)
  after != before and after.starts_with(before_word) and after.ends_with(after_word)
}

// Changes a text's last word, if the list has an entry that gives it other letters.
pub fn ChangeList.respell(self, speech: Speech, text: Str, subject: Subject) -> Respelled? {
  claim if result is some(respelled) { is_in_last_word(text, respelled.text) }

  (before_word, hyphenated, after_word) = split_last_word(text)
  syllables = hyphenated.split_text("{soft_hyphen}")
  word = syllables.join("")
  (start, entry) = try @entry_for(speech, unicode.nfd(word), subject)
  new_word = written_like(speech.alphabet, word, start + entry.letters)
  changed = before_word + hyphenated_like(syllables, new_word) + after_word
  if changed == text { none } else { Respelled { text: changed, entry } }
}

// Writes a word's new spelling, which is given in small letters. It keeps the letters that the two
// share at their start, and any others follow the case of the old word's last letter.
fn written_like(spelling: Alphabet, word: Str, small: Str) -> Text {
  letters = alphabet.letters(word)
  var kept = "", rest = small
  for letter in letters {
    after = rest.strip_prefix(spelling.lower(unicode.nfd(letter))) else break

    // An accent makes a different letter.
    if alphabet.starts_with_accent(after) { break }
    kept.add(letter)
    rest = after
  }

  is_capital = letters.last() is some(last) and last.char_list().any(unicode.is_upper)
  kept + if is_capital { unicode.nfc(spelling.upper(rest)) } else { unicode.nfc(rest) }
}

// Puts a word's soft hyphens back, each after as many characters as it followed.
fn hyphenated_like(syllables: [Str], word: Str) -> Text {
  var hyphenated = "", rest = word
  for index, syllable in syllables {
    if index > 0 { hyphenated.push_char(soft_hyphen) }
    letters = rest.first_chars(syllable.char_count())
    hyphenated.add(letters)
    rest = rest.trim_prefix(letters)
  }

  hyphenated + rest
}
