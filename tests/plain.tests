// A plain version of README.md's rules, for a drawn language. It shares no code with the package.

import unicode

import endings { Chosen, Citation, Doubt, Value }

import ./drawn { Choice, Condition, Drawn, Side }

// One way to say a word, with its sounds in the order that they're said.
pub data Word { sounds: List<Text> }

fn joined<T: Copy>(side: Side, word: [T], addition: [T]) -> List<T> {
  if side is :before { addition + word } else { word + addition }
}

// Adds letters to a word, cut into the longest sounds that fit.
pub fn grown(language: Drawn, side: Side, word: Word, text: Str) -> Word {
  small = unicode.lower(text).replace("-", "")
  var rest: Str = small, sounds = List<Text>()
  while not rest.is_empty() {
    fitting = language.sounds.filter(sound => rest.starts_with(sound))
    longest = fitting.max_by(sound => sound.size) else panic("each letter is a sound")
    sounds.push(longest)
    rest = rest.trim_prefix(longest)
  }

  Word { sounds: joined(side, word.sounds, sounds) }
}

// Returns the respellings of a word in small letters, or of a digit.
fn respellings(language: Drawn, side: Side, word: Str) -> List<Text> {
  for kind in ["say", "number", "letter"] {
    if language.ways.get("{kind} {word}") is some(ways) { return ways }
  }

  if word.to_int() is not none { return [] }
  letters = word.char_list().map(c => "{c}")
  for size in reverse 1..letters.size + 1 {
    cut = if side is :before { size } else { letters.size - size }
    (start, end) = (letters[..cut].join(""), letters[cut..].join(""))
    key = if side is :before { "say {start}*" } else { "say *{end}" }
    if language.ways.get(key) is some(ways) {
      return ways.map(way => if side is :before { way + end } else { start + way })
    }
  }

  [word]
}

// Returns each way to say the word at one side of a value.
pub fn hear(language: Drawn, side: Side, value: Value) -> List<Word> {
  words = (value.pronunciation else value.text).words().list()
  word = unicode.lower(if side is :before { words[0] } else { words[words.size - 1] })
  ways = if value.pronunciation is none { respellings(language, side, word) } else { [word] }
  ways.map(way => grown(language, side, Word { sounds: [] }, way))
}

fn holds(condition: Condition, side: Side, word: Word) -> Bool {
  match condition {
    :edge(classes) => {
      size = classes.size
      edge = if side is :before {
        word.sounds.first_items(size)
      } else {
        word.sounds.last_items(size)
      }

      edge.size == size and List.filled_by(size, at => classes[at].has(edge[at])).all(has => has)
    }
    :nearest(among, class) => {
      inward = if side is :before { copy word.sounds } else { word.sounds.reversed() }
      at = inward.find_where(sound => among.has(sound)) else inward.size
      at < inward.size and class.has(inward[at])
    }
  }
}

// What a choice comes to, over all the ways to say its word.
data Findings { citations: List<Citation> = [], doubts: List<Doubt> = [] }

// Adds a choice's form to a word, and returns that form.
fn attach(language: Drawn, choice: Choice, edit word: Word, edit found: Findings) -> Text {
  fitting = choice.rules.filter(rule => rule.conditions.all(c => holds(c, choice.side, word)))
  rule = fitting.first() else {
    found.doubts.push(:no_rule_fits)
    return ""
  }

  found.citations.push_unique(rule.citation)
  if rule.form is none { found.doubts.push(:rule_is_unsure(rule.citation.line)) }
  pieces = rule.form else []
  var form = List<Text>()
  for piece in (if choice.side is :before { pieces.reversed() } else { copy pieces }) {
    text = match piece {
      :letters(letters) => {
        word = grown(language, choice.side, word, letters)
        copy letters
      }
      :echo(name) => {
        echoed = language.choices.first_where(other => other.name == name) else panic("it's drawn")
        attach(language, echoed, edit word, edit found)
      }
    }

    form = joined(choice.side, form, [text])
  }

  form.join("")
}

// Expects what was reported to be what the rules give, and adds that form to the word.
pub fn expect_choice(language: Drawn, choice: Choice, chosen: Chosen, edit words: List<Word>) {
  var found = Findings {}, forms = List<Text>()
  for edit word in words {
    forms.push_unique(attach(language, choice, edit word, edit found))
  }

  if forms.size > 1 { found.doubts.push(:readings_disagree(forms)) }
  expect chosen.name == choice.name
  if found.doubts.first() is some(doubt) {
    expect (chosen.form, chosen.reason) == ("neutral", :doubt(doubt))
  } else {
    expect (chosen.form, chosen.reason) == (forms[0], :rules(found.citations))
  }
}
