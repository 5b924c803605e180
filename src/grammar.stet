// Chooses a form for a word that may be said in several ways.

import ./alphabet { Alphabet }
import ./rules { Citation, Rule }
import ./sounds { Doubt, Reading, Side }

// An article, a particle or a suffix. `side` is the side of the word that it goes on.
pub data Choice { side: Side, rules: List<Rule> }

// An echo only names a choice that's in this map, is on the same side and has no echo itself.
pub data Grammar { choices: Map<Text, Choice> = Map() }

pub type Reason = rules(List<Citation>) | doubt(Doubt)

// `word` has the form added to each of its readings, ready for the next choice in a chain.
pub data Decision { form: Text, reason: Reason, word: List<Reading> }

// The form that one reading takes.
data Attachment { form: Text, citations: List<Citation>, word: Reading }

type Attempt = attached(Attachment) | doubt(Doubt)

// allow(may-not-terminate): an echoed choice has no echo, so this goes two calls deep.
fn Grammar.attach(self, alphabet: Alphabet, choice: Choice, reading: Reading) -> Attempt {
  rule = match rules.first_fit(choice.rules, reading) {
    :fits(index) => choice.rules[index]
    :none_fits => return :doubt(:no_rule_fits)
    :cannot_tell => return :doubt(reading.gap else panic("a whole word always gets an answer"))
  }

  pieces = rule.form else return :doubt(:rule_is_unsure(rule.citation.line))
  var built = Attachment { form: "", citations: [rule.citation], word: reading }

  // A form is built outward from the word, so that an echo hears the pieces in between.
  outward = if choice.side is :end { copy pieces } else { pieces.reversed() }
  for piece in outward {
    added = match piece {
      :letters(letters) => {
        built.word.grow(alphabet.sound_out_letters(letters, choice.side))
        copy letters
      }
      :echo(name) => {
        echoed = @choices.get(name) else panic("an echo names a choice")
        match @attach(alphabet, echoed, built.word) {
          :doubt(doubt) => return :doubt(doubt)
          :attached(echo) => {
            built.word = echo.word
            built.citations.extend(echo.citations)
            echo.form
          }
        }
      }
    }

    built.form = if choice.side is :end { built.form + added } else { added + built.form }
  }

  :attached(built)
}

spec fn gives(attempt: Attempt, form: Str) -> Bool {
  attempt is :attached(attachment) and attachment.form == form
}

fn in_doubt(neutral: Str, take doubt: Doubt) -> Decision {
  Decision { form: neutral, reason: :doubt(doubt), word: [Reading { gap: :next_to_neutral_form }] }
}

// Chooses the form that every reading takes, or else the neutral one.
fn settle(attempts: [Attempt], neutral: Str) -> Decision {
  claim if result.reason is :doubt(_) {
    result.form == neutral
  } else {
    attempts.size > 0 and every attempt in attempts { gives(attempt, result.form) }
  }

  // There's no doubt without a cause.
  claim if attempts.first() is some(:attached(first)) {
    if every attempt in attempts { gives(attempt, first.form) } { result.reason is :rules(_) }
  }

  if attempts.is_empty() { return in_doubt(neutral, :no_sound) }
  var forms = List<Text>(), citations = List<Citation>(), word = List<Reading>()
  for attempt in attempts {
    match attempt {
      :doubt(doubt) => return in_doubt(neutral, doubt)
      :attached(attachment) => {
        forms.push_unique(attachment.form)
        for citation in attachment.citations { citations.push_unique(citation) }
        word.push(attachment.word)
      }
    }
  }

  [form] = forms else return in_doubt(neutral, :readings_disagree(forms))
  Decision { form, reason: :rules(citations), word }
}

pub fn Grammar.decide(
  self,
  alphabet: Alphabet,
  choice: Choice,
  word: [Reading],
  neutral: Str,
) -> Decision {
  claim if result.reason is :doubt(_) { result.form == neutral }

  settle(word.map(reading => @attach(alphabet, choice, reading)), neutral)
}
