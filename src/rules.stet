// Decides which rule fits a word, of which only a part may be known.

import ./sounds { Reading, Sound }

pub type Condition =
  // The sound that's this many sounds in from the edge is in the class.
  | at(distance: Size, class: List<Sound>)
  // The nearest sound that's among the first class is in the second, as in vowel harmony.
  | nearest(among: List<Sound>, class: List<Sound>)

// An echo names another choice, whose form goes in its place.
pub type Piece = letters(Text) | echo(Text)

// Says which rule is meant, by its line in the rule file, the choice it's under and its own words.
pub data Citation { line: Int, choice: Text, wording: Text }

Citation is Shown {
  fn text(self) -> Text { "{@choice}, line {@line}: {@wording}" }
}

// A rule fits if all of its conditions hold. It has no form if it says that nobody can tell.
pub data Rule {
  conditions: List<Condition>,
  form: List<Piece>?,
  citation: Citation,
  // The list of changes that it asks for, in what its form follows.
  list: Text? = none,
}

type Answer = yes | no | unknown

pub type Verdict = fits(Size) | none_fits | cannot_tell

// A word in a claim, which may be longer than any that code could hold.
pub spec data Sounds { all: [Sound] }

// What a condition means, for a word that's fully known.
spec fn holds(condition: Condition, word: [Sound]) -> Bool {
  match condition {
    :at(distance, class) => distance < word.size and class.has(word[word.size - 1 - distance])
    :nearest(among, class) => any i in 0..word.size {
      among.has(word[i])
        and class.has(word[i])
        and every j in i + 1..word.size { not among.has(word[j]) }
    }
  }
}

pub spec fn fits(rule: Rule, word: [Sound]) -> Bool {
  every condition in rule.conditions { holds(condition, word) }
}

// The word has the reading's sounds, and anything at all in its gap.
pub spec fn could_be(reading: Reading, word: [Sound]) -> Bool {
  hidden = word.size - reading.sounds.size
  hidden >= 0 and (hidden == 0 or reading.gap is not none) and word[hidden..] == reading.sounds
}

fn ask(condition: Condition, reading: Reading) -> Answer {
  claim if reading.gap is none { result != :unknown }
  claim every word: Sounds {
    if could_be(reading, word.all) and result != :unknown {
      holds(condition, word.all) == (result == :yes)
    }
  }

  sounds = reading.sounds
  match condition {
    :at(distance, class) => if distance < sounds.size {
      return if class.has(sounds[sounds.size - 1 - distance]) { :yes } else { :no }
    }
    :nearest(among, class) => if sounds.find_last_where(sound => among.has(sound)) is some(i) {
      return if class.has(sounds[i]) { :yes } else { :no }
    }
  }

  if reading.gap is none { :no } else { :unknown }
}

fn ask_all(rule: Rule, reading: Reading) -> Answer {
  claim if reading.gap is none { result != :unknown }
  claim every word: Sounds {
    if could_be(reading, word.all) and result != :unknown {
      fits(rule, word.all) == (result == :yes)
    }
  }

  var answer = Answer.yes
  for condition in rule.conditions {
    match ask(condition, reading) {
      :no => return :no
      :unknown => answer = :unknown
      :yes => {}
    }
  }

  answer
}

// Finds the first rule that fits. A rule that might fit stops the search, since to pass over it
// would be to guess that it doesn't.
pub fn first_fit(rules: [Rule], reading: Reading) -> Verdict {
  // A word that's fully known always gets an answer.
  claim if reading.gap is none { result != :cannot_tell }

  // Whatever the unknown sounds really are, the answer is right.
  claim if result is :fits(chosen) {
    chosen < rules.size and every word: Sounds {
      if could_be(reading, word.all) {
        fits(rules[chosen], word.all) and every i in 0..chosen { not fits(rules[i], word.all) }
      }
    }
  }

  claim if result is :none_fits {
    every word: Sounds {
      if could_be(reading, word.all) {
        every rule in rules { not fits(rule, word.all) }
      }
    }
  }

  for i, rule in rules {
    match ask_all(rule, reading) {
      :yes => return :fits(i)
      :unknown => return :cannot_tell
      :no => {}
    }
  }

  :none_fits
}
