// Makes each choice in a template, from the word that it hears.

import ./alphabet { Alphabet }
import ./context { Context }
import ./earshot
import ./grammar { Grammar, Reason }
import ./meaning
import ./passages { Passage, Piece }
import ./sounds { Reading, Side, Source }
import ./speech { Speech }
import ./template { Placed }

// One way in which a word was taken to be said. A … in `sounds` stands for what's unknown.
pub data Heard { sounds: Text, source: Source }

fn as_reported(word: [Reading], side: Side) -> List<Heard> {
  word.map(way => Heard { sounds: way.spelled(side), source: way.source })
}

// What happened at one of a template's choices.
pub data Chosen {
  name: Text,
  // Where the choice is in the template, in bytes.
  at: Int,
  form: Text,
  reason: Reason,
  // The name of the nearest value that was heard, or none if only the template's own words were.
  value: Text?,
  heard: List<Heard>,
}

Chosen is Shown {
  fn text(self) -> Text {
    heard = @heard.map(each_way => "{each_way.sounds} ({each_way.source})").join(" or ")
    why = match @reason {
      :rules(citations) => "by {citations.map(citation => "{citation}").join("; ")}"
      :doubt(doubt) => "in doubt, as {doubt}"
    }

    "{@name}: \"{@form}\" for {heard}, {why}"
  }
}

// Makes every choice, keyed by its place in `parts`.
pub fn choose(
  speech: Speech,
  grammar: Grammar,
  parts: [Placed],
  take all_passages: List<Passage>,
) -> Map<Int, Chosen> {
  claim all_answer(result, parts) and all_follow_rules(result, grammar, speech.alphabet)

  var made = Map<Int, Chosen>()
  for edit passage in all_passages {
    choose_side(speech, grammar, parts, passage, :end, edit made)
    passage.reverse()
    choose_side(speech, grammar, parts, passage, :start, edit made)
  }

  made
}

// Makes a passage's choices on one side of their words, keyed by their place in `parts`. Its pieces
// come from left to right for suffixes and from right to left for articles, so each choice hears
// the word as built so far.
fn choose_side(
  speech: Speech,
  grammar: Grammar,
  parts: [Placed],
  pieces: [Piece],
  side: Side,
  edit made: Map<Int, Chosen>,
) {
  claim if all_answer(old made, parts) { all_answer(made, parts) }
  claim if all_follow_rules(old made, grammar, speech.alphabet) {
    all_follow_rules(made, grammar, speech.alphabet)
  }

  is_heard = earshot.which_are_heard(pieces, side, index => side_of(grammar, parts, index) == side)
  var context = Context.new()
  for step, piece in pieces {
    match piece {
      :words(words) => if is_heard[step] { context.pass_words(speech, words, pieces[..step], side) }
      :value(value, _) => if is_heard[step] {
        context.pass_value(speech, value, pieces[..step], side)
      }
      :choice(index) => {
        some(Placed { part: :choice(name, neutral), at }) =
          parts.get(index) else panic("a passage's choices are the template's")
        choice = grammar.choices.get(name) else panic("the names were checked")
        if choice.side != side {
          context.forget_word()
          continue
        }

        word = context.ways()
        heard = as_reported(word, side)
        decision = grammar.decide(speech.alphabet, choice, word, neutral)
        made[index] = Chosen {
          name,
          at,
          form: decision.form,
          reason: decision.reason,
          value: context.value(),
          heard,
        }

        context.pass_form(decision.word)
      }
    }
  }
}

fn side_of(grammar: Grammar, parts: [Placed], index: Size) -> Side {
  :choice(name, _) = parts.get(index)?.part else panic("a passage's choices are the template's")
  grammar.choices.get(name)?.side else panic("the names were checked")
}

// The choice is one of the template's, and if it's in doubt, it has the neutral form given there.
pub spec fn answers(chosen: Chosen, placed: Placed) -> Bool {
  placed.part is :choice(name, neutral)
    and chosen.name == name
    and chosen.at == placed.at
    and (chosen.reason is :rules(_) or chosen.form == neutral)
}

pub spec fn all_answer(made: Map<Int, Chosen>, parts: [Placed]) -> Bool {
  every index, chosen in made { 0 <= index < parts.size and answers(chosen, parts[index]) }
}

// The form and its reason are what the choice's rules give the word that's reported as heard.
pub spec fn follows_rules(chosen: Chosen, grammar: Grammar, alphabet: Alphabet) -> Bool {
  grammar.choices.get(chosen.name) is some(choice) and any word: [Reading] {
    is_reported_as(word, choice.side, chosen.heard) is some(true)
      and meaning.is_right(grammar, alphabet, choice, word, chosen.form, chosen.reason)
  }
}

// It's optional, since a spec can't suppose that code returns.
fn is_reported_as(word: [Reading], side: Side, heard: [Heard]) -> Bool? {
  as_reported(word, side) == heard
}

pub spec fn all_follow_rules(made: Map<Int, Chosen>, grammar: Grammar, alphabet: Alphabet) -> Bool {
  every _, chosen in made { follows_rules(chosen, grammar, alphabet) }
}
