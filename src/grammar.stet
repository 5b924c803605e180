// Chooses a form for a word that may be said in several ways.

import ./alphabet { Alphabet }
import ./meaning { Built, World }
import ./rules { Citation, Piece, Rule, Sounds, could_be }
import ./sounds { Doubt, Reading, Side }

// An article, a particle or a suffix. `side` is the side of the word that it goes on.
pub data Choice { side: Side, rules: List<Rule> }

// An echo only names a choice that's in this map, is on the same side, and has neither an echo
// nor a list itself.
pub data Grammar { choices: Map<Text, Choice> = Map() }

pub type Reason = rules(List<Citation>) | doubt(Doubt)

// `word` has the form added to each of its readings, ready for the next choice in a chain.
pub data Decision { form: Text, reason: Reason, word: List<Reading> }

// The form that one reading takes.
data Attachment { form: Text, citations: List<Citation>, word: Reading }

type Attempt = attached(Attachment) | doubt(Doubt)

// An attempt gives just what's meant. A whole word is only in doubt, or left with a gap, if the
// rules give it no form, or one with unknown letters.
spec fn agrees(attempt: Attempt, reading: Reading, meant: Built?) -> Bool {
  is_plain = reading.gap is none and meaning.is_known_form(meant)
  match attempt {
    :doubt(_) => not is_plain
    :attached(attachment) => meant is some(whole)
      and attachment.form.bytes == whole.form
      and attachment.citations == whole.citations
      and could_be(attachment.word, whole.word)
      and (attachment.word.gap is none or not is_plain)
  }
}

// allow(deep-input): an echoed choice has no echo, so this goes just two choices deep.
fn Grammar.attach(
  self,
  alphabet: Alphabet,
  choice: Choice,
  take reading: Reading,
  is_echo: Bool,
) -> Attempt {
  decreases (if is_echo { 0 } else { 1 }, 2)

  claim every word: Sounds, unknown: Sounds {
    world = World { grammar: self, alphabet, unknown: unknown.all }
    if could_be(old reading, word.all) {
      agrees(result, old reading, meaning.built(world, choice, word.all, is_echo))
    }
  }

  rule = match rules.first_fit(choice.rules, reading) {
    :fits(index) => choice.rules[index]
    :none_fits => return :doubt(:no_rule_fits)
    :cannot_tell => return :doubt(reading.gap else panic("a whole word always gets an answer"))
  }

  pieces = rule.form else return :doubt(:rule_is_unsure(rule.citation.line))

  // A form is built outward from the word, so that an echo hears the pieces in between.
  outward = if choice.side is :end { copy pieces } else { pieces.reversed() }
  @attach_pieces(alphabet, choice.side, rule.citation, outward, reading, is_echo)
}

fn Grammar.attach_pieces(
  self,
  alphabet: Alphabet,
  side: Side,
  citation: Citation,
  outward: [Piece],
  take reading: Reading,
  is_echo: Bool,
) -> Attempt {
  decreases (if is_echo { 0 } else { 1 }, 1)

  claim every word: Sounds, unknown: Sounds {
    world = World { grammar: self, alphabet, unknown: unknown.all }
    start = meaning.nothing_added(citation, word.all)
    if could_be(old reading, word.all) {
      agrees(result, old reading, meaning.with_pieces(world, side, start, outward, is_echo))
    }
  }

  var built = Attachment { form: "", citations: [citation], word: reading }
  for done, piece in outward {
    invariant every word: Sounds, unknown: Sounds {
      world = World { grammar: self, alphabet, unknown: unknown.all }
      start = meaning.nothing_added(citation, word.all)
      if could_be(old reading, word.all) {
        agrees(
          :attached(built),
          old reading,
          meaning.with_pieces(world, side, start, outward[..done], is_echo),
        )
      }
    }

    spec before = built.word
    attempt = @attach_piece(alphabet, side, piece, replace(edit built.word, Reading {}), is_echo)
    prove every word: Sounds, unknown: Sounds {
      world = World { grammar: self, alphabet, unknown: unknown.all }
      start = meaning.nothing_added(citation, word.all)
      if could_be(old reading, word.all) {
        meaning.with_pieces(world, side, start, outward[..done], is_echo) is some(inner)
          and agrees(
            attempt,
            before,
            meaning.built_piece(world, side, piece, Sounds { all: inner.word }.all, is_echo),
          )
      }
    }

    match take attempt {
      :doubt(doubt) => {
        prove every word: Sounds, unknown: Sounds {
          world = World { grammar: self, alphabet, unknown: unknown.all }
          start = meaning.nothing_added(citation, word.all)
          if could_be(old reading, word.all) {
            agrees(
              :doubt(doubt),
              old reading,
              meaning.with_pieces(world, side, start, outward, is_echo),
            )
          }
        } by {
          meaning.known_form_has_known_pieces(
            World { grammar: self, alphabet, unknown: unknown.all },
            side,
            meaning.nothing_added(citation, word.all),
            outward,
            is_echo,
            done + 1,
          )
        }

        return :doubt(doubt)
      }
      :attached(added) => {
        built.form = if side is :end { built.form + added.form } else { added.form + built.form }
        built.citations.extend(added.citations)
        built.word = added.word
      }
    }
  }

  :attached(built)
}

fn Grammar.attach_piece(
  self,
  alphabet: Alphabet,
  side: Side,
  piece: Piece,
  take reading: Reading,
  is_echo: Bool,
) -> Attempt {
  decreases (if is_echo { 0 } else { 1 }, 0)

  claim every word: Sounds, unknown: Sounds {
    world = World { grammar: self, alphabet, unknown: unknown.all }
    if could_be(old reading, word.all) {
      agrees(result, old reading, meaning.built_piece(world, side, piece, word.all, is_echo))
    }
  }

  match piece {
    :letters(letters) => {
      var word = reading
      word.grow(alphabet.sound_out_letters(letters, side))
      :attached(Attachment { form: letters, citations: [], word })
    }
    :echo(name) => {
      if is_echo { panic("an echoed choice has no echo") }
      echoed = @choices.get(name) else panic("an echo names a choice")
      @attach(alphabet, echoed, reading, true)
    }
  }
}

spec fn gives(attempt: Attempt, form: Str) -> Bool {
  attempt is :attached(attachment) and attachment.form == form
}

spec fn cites(attempt: Attempt, citation: Citation) -> Bool {
  attempt is :attached(attachment) and attachment.citations.has(citation)
}

spec fn is_unknown(word: [Reading]) -> Bool {
  word is [reading] and reading.sounds.is_empty() and reading.gap is not none
}

fn in_doubt(neutral: Str, take doubt: Doubt) -> Decision {
  Decision { form: neutral, reason: :doubt(doubt), word: [Reading { gap: :next_to_neutral_form }] }
}

fn cite(edit cited: List<Citation>, more: [Citation]) {
  claim every citation: Citation {
    cited.has(citation) == ((old cited).has(citation) or more.has(citation))
  }

  for citation in more { cited.push_unique(citation) }
}

// Chooses the form that every reading takes, or else the neutral one.
fn settle(attempts: [Attempt], neutral: Str) -> Decision {
  claim if result.reason is :doubt(_) {
    result.form == neutral
  } else {
    attempts.size > 0 and every attempt in attempts { gives(attempt, result.form) }
  }

  // It cites the rules that were used and no others, and each reading goes on with its form.
  claim if result.reason is :rules(cited) {
    every citation: Citation {
      cited.has(citation) == attempts.any(attempt => cites(attempt, citation))
    }
  }

  claim if result.reason is :rules(_) {
    result.word.size == attempts.size and every i, attempt in attempts {
      attempt is :attached(attachment) and result.word[i] == attachment.word
    }
  }

  claim if result.reason is :doubt(_) { is_unknown(result.word) }

  // There's no doubt without a cause.
  claim if attempts.first() is some(:attached(first)) {
    if every attempt in attempts { gives(attempt, first.form) } { result.reason is :rules(_) }
  }

  if attempts.is_empty() { return in_doubt(neutral, :no_sound) }
  var forms = List<Text>(), citations = List<Citation>(), word = List<Reading>()
  for attempt in attempts {
    match attempt {
      :doubt(doubt) => return in_doubt(neutral, doubt)
      :attached(attachment) => {
        forms.push_unique(attachment.form)
        cite(edit citations, attachment.citations)
        word.push(attachment.word)
      }
    }
  }

  [form] = forms else return in_doubt(neutral, :readings_disagree(forms))
  Decision { form, reason: :rules(citations), word }
}

pub fn Grammar.decide(
  self,
  alphabet: Alphabet,
  choice: Choice,
  word: [Reading],
  neutral: Str,
) -> Decision {
  claim if result.reason is :doubt(_) { result.form == neutral and is_unknown(result.word) }
  claim meaning.is_right(self, alphabet, choice, word, result.form, result.reason)

  // What the next choice hears is the word with this form added.
  claim if result.reason is :rules(_) {
    result.word.size == word.size and every i, reading in word {
      every sounds: Sounds, unknown: Sounds {
        world = World { grammar: self, alphabet, unknown: unknown.all }
        if could_be(reading, sounds.all) {
          meaning.built(world, choice, sounds.all, false) is some(whole)
            and could_be(result.word[i], whole.word)
        }
      }
    }
  }

  attempts = word.map(reading => @attach(alphabet, choice, reading, false))
  prove every i, reading in word {
    could_be(reading, Sounds { all: reading.sounds }.all)
      and agrees(
        attempts[i],
        reading,
        meaning.built(
          World { grammar: self, alphabet, unknown: Sounds { all: [] }.all },
          choice,
          reading.sounds,
          false,
        ),
      )
  }

  settle(attempts, neutral)
}

// Returns the list that a choice asks for, if it does so in every way to say its word.
pub fn Grammar.list_asked(self, name: Str, reason: Reason) -> Text? {
  :rules(cited) = reason else return none
  choice = @choices.get(name) else panic("the names were checked")
  var asked: Text? = none
  for rule in choice.rules {
    if not cited.has(rule.citation) { continue }
    if rule.list is none or (asked is not none and asked != rule.list) { return none }
    asked = rule.list
  }

  asked
}
