// A plain version of README.md's rules, for a drawn language. It shares no code with the package.
//
// It never says "unknown". It draws sounds for whatever the package can't know, and carries on. So
// a form that the package chose has to stand whatever is drawn.

import sim
import unicode

import endings { Chosen, Citation, Doubt, Value }

import ./drawn { Choice, Condition, Drawn, Side }

// One way to say a word, with its sounds in the order that they're said. If there's a gap, only the
// `known` sounds nearest to the choice are certain.
pub data Word { sounds: List<Text> = [], known: Int = 0, gap: Doubt? = none }

fn joined<T: Copy>(side: Side, word: [T], addition: [T]) -> List<T> {
  if side is :before { addition + word } else { word + addition }
}

// Adds what an unknown sound turns out to be, which may be several sounds or silence.
pub fn guessed(language: Drawn, side: Side, word: Word, take gap: Doubt) -> Word {
  guess = List.filled_by(Sim.below(4), _ => sim.one_of(language.sounds))
  Word { sounds: joined(side, word.sounds, guess), known: 0, gap }
}

// Cuts letters into the longest sounds that fit.
fn cut(language: Drawn, letters: Str) -> List<Text> {
  if letters.is_empty() { return [] }
  fitting = language.sounds.filter(sound => letters.starts_with(sound))
  longest = fitting.max_by(sound => sound.size) else panic("each letter is a sound")
  [longest] + cut(language, letters.trim_prefix(longest))
}

// Adds letters to a word. No class has an x.
pub fn grown(language: Drawn, side: Side, take word: Word, text: Str) -> Word {
  var runs = unicode.lower(text).replace("-", "").split('x').map(run => cut(language, run))
  if side is :before { runs.reverse() }
  var longer = word
  for index, run in runs {
    if index > 0 {
      longer = guessed(language, side, longer, :unknown_sound("x"))
    }

    longer.sounds = joined(side, longer.sounds, run)
    longer.known += run.size
  }

  longer
}

// Returns the line that says how a word in small letters or a digit is said, and its respellings.
fn respellings(language: Drawn, side: Side, word: Str) -> (Text, List<Text>) {
  for key in ["say {word}", "number {word}", "letter {word}"] {
    if language.ways.get(key) is some(ways) { return (key, ways) }
  }

  if word.to_int() is not none { return ("number {word}", []) }
  letters = word.char_list().map(c => "{c}")
  for size in reverse 1..letters.size + 1 {
    at = if side is :before { size } else { letters.size - size }
    (start, end) = (letters[..at].join(""), letters[at..].join(""))
    key = if side is :before { "say {start}*" } else { "say *{end}" }
    if language.ways.get(key) is some(ways) {
      return (key, ways.map(way => if side is :before { way + end } else { start + way }))
    }
  }

  ("", [word])
}

pub fn has_exception(language: Drawn, side: Side, word: Str) -> Bool {
  respellings(language, side, word).0.starts_with("say")
}

// Returns each way to say the word at one side of a value.
pub fn hear(language: Drawn, side: Side, value: Value) -> List<Word> {
  words = (value.pronunciation else value.text).words().list()
  if words.is_empty() { return [guessed(language, side, Word {}, :no_sound)] }
  word = unicode.lower(if side is :before { words[0] } else { words[words.size - 1] })
  if value.pronunciation is not none { return [grown(language, side, Word {}, word)] }
  (key, ways) = respellings(language, side, word)
  if ways.is_empty() and key.words().list() is [kind, written] {
    gap: Doubt = if kind == "number" {
      :unreadable_number(written)
    } else {
      :unknown_sound(written)
    }

    return [guessed(language, side, Word {}, gap)]
  }

  ways.map(way => grown(language, side, Word {}, way))
}

// Returns each way to say a word that has a small letter and then a capital, as an article hears
// it.
pub fn hear_first_letter(language: Drawn, letter: Str, rest: Str) -> List<Word> {
  text = letter + rest
  if has_exception(language, :before, unicode.lower(text).words().list()[0]) {
    return hear(language, :before, Value { name: "", text })
  }

  names = language.ways.get("letter {letter}") else []
  if names.is_empty() {
    return [guessed(language, :before, Word {}, :unknown_sound(letter))]
  }

  names.map(name => grown(language, :before, Word {}, name))
}

// What a choice comes to, over all the ways to say its word.
data Findings {
  citations: List<Citation> = [],
  doubts: List<Doubt> = [],
  // The gaps that a condition looked into.
  gaps: List<Doubt> = [],
}

fn holds(condition: Condition, side: Side, word: Word, edit found: Findings) -> Bool {
  (depth, is_met) = match condition {
    :edge(classes) => {
      size = classes.size
      edge = if side is :before {
        word.sounds.first_items(size)
      } else {
        word.sounds.last_items(size)
      }

      (
        size,
        edge.size == size and not List.filled_by(size, i => classes[i].has(edge[i])).has(false),
      )
    }
    :nearest(among, class) => {
      inward = if side is :before { copy word.sounds } else { word.sounds.reversed() }
      at = inward.find_where(sound => among.has(sound)) else inward.size
      (at + 1, at < inward.size and class.has(inward[at]))
    }
  }

  if depth > word.known and word.gap is some(gap) { found.gaps.push(gap) }
  is_met
}

// Adds a choice's form to a word, and returns that form.
fn attach(language: Drawn, choice: Choice, edit word: Word, edit found: Findings) -> Text {
  rule = choice.rules.first_where(each_rule => {
    each_rule.conditions.all(condition => holds(condition, choice.side, word, edit found))
  }) else {
    found.doubts.push(:no_rule_fits)
    return ""
  }

  found.citations.push_unique(rule.citation)
  if rule.form is none { found.doubts.push(:rule_is_unsure(rule.citation.line)) }
  pieces = rule.form else []
  var form = List<Text>()
  for piece in (if choice.side is :before { pieces.reversed() } else { copy pieces }) {
    text = match piece {
      :letters(letters) => {
        word = grown(language, choice.side, word, letters)
        copy letters
      }
      :echo(name) => {
        echoed = language.choices.first_where(other => other.name == name) else panic("it's drawn")
        attach(language, echoed, edit word, edit found)
      }
    }

    form = joined(choice.side, form, [text])
  }

  form.join("")
}

// Expects what was reported to be what the rules give, and adds that form to the word. The only
// other answer allowed is a doubt that names a gap which a rule looked into.
pub fn expect_choice(language: Drawn, choice: Choice, chosen: Chosen, edit words: List<Word>) {
  var found = Findings {}, forms = List<Text>()
  for edit word in words {
    forms.push_unique(attach(language, choice, edit word, edit found))
  }

  if forms.size > 1 { found.doubts.push(:readings_disagree(forms)) }
  expect chosen.name == choice.name
  if chosen.reason is :doubt(_) {
    words = words.map(word => guessed(language, choice.side, word, :next_to_neutral_form))
  }

  if chosen.reason is :doubt(doubt) and found.gaps.has(doubt) {
    expect chosen.form == "neutral"
  } else if found.doubts.first() is some(doubt) {
    expect (chosen.form, chosen.reason) == ("neutral", :doubt(doubt))
  } else {
    expect (chosen.form, chosen.reason) == (forms[0], :rules(found.citations))
  }
}
