// Makes each choice in a template, and joins the text.

import unicode { is_default_ignorable }

import ./alphabet { Alphabet }
import ./change_lists { ChangeLists }
import ./changing { Change }
import ./characters { is_parenthesis, is_silent }
import ./context { Context }
import ./digit_marks { Mark, MarkRule }
import ./divided
import ./grammar { Grammar, Reason }
import ./meaning
import ./names { Places, value_named }
import ./passages { Passage, Piece }
import ./sounds { Reading, Side, Source }
import ./speech { Speech, Value }
import ./template { Placed, TemplateError }
import ./tokens
import ./touching

// One way in which a word was taken to be said. A … in `sounds` stands for what's unknown.
pub data Heard { sounds: Text, source: Source }

fn as_reported(word: [Reading], side: Side) -> List<Heard> {
  word.map(way => Heard { sounds: way.spelled(side), source: way.source })
}

// What happened at one of a template's choices.
pub data Chosen {
  name: Text,
  // Where the choice is in the template, in bytes.
  at: Int,
  form: Text,
  reason: Reason,
  // The name of the nearest value that was heard, or none if only the template's own words were.
  value: Text?,
  heard: List<Heard>,
}

Chosen is Shown {
  fn text(self) -> Text {
    heard = @heard.map(each_way => "{each_way.sounds} ({each_way.source})").join(" or ")
    why = match @reason {
      :rules(citations) => "by {citations.map(citation => "{citation}").join("; ")}"
      :doubt(doubt) => "in doubt, as {doubt}"
    }

    "{@name}: \"{@form}\" for {heard}, {why}"
  }
}

// `choices`, `changes` and `marks` are in the template's order.
pub data Filled {
  text: Text,
  choices: List<Chosen>,
  changes: List<Change> = [],
  marks: List<Mark> = [],
}

// Returns the choices that got their neutral form.
pub fn Filled.doubts(self) -> List<Chosen> { @choices.filter(chosen => chosen.reason is :doubt(_)) }

fn check_names(grammar: Grammar, parts: [Placed], places: Places) fails TemplateError {
  for Placed { part, at } in parts {
    match part {
      :words(_) => {}
      :value(name, _) => match places.get(name) {
        none => fail TemplateError { at, problem: :missing_value(name) }
        some(:once(_)) => {}
        some(:repeated) => fail TemplateError { at, problem: :repeated_value(name) }
      }
      :choice(name, _) => if not grammar.choices.has(name) {
        fail TemplateError { at, problem: :unknown_choice(name) }
      }
    }
  }
}

fn side_of(grammar: Grammar, parts: [Placed], index: Size) -> Side {
  :choice(name, _) = parts.get(index)?.part else panic("a passage's choices are the template's")
  grammar.choices.get(name)?.side else panic("the names were checked")
}

// Reports whether a choice on this side may hear each piece. If not, it would be a waste to work
// out how that piece sounds.
fn which_are_heard(grammar: Grammar, parts: [Placed], pieces: [Piece], side: Side) -> List<Bool> {
  claim result.size == pieces.size

  var heard = List.filled(pieces.size, false)
  var has_choice = false, is_at_choice = false, is_at_aside = false, has_number = false
  for step, piece in reverse pieces {
    match piece {
      :choice(index) => {
        is_at_choice = side_of(grammar, parts, index) == side
        has_choice = has_choice or is_at_choice
        has_number = false
      }
      :words(words) => {
        if side is :end and has_choice {
          (plain, from_parenthesis) = tokens.split_run(words, :start, c => not is_parenthesis(c))
          is_at_aside = is_at_aside or not from_parenthesis.is_empty()
          has_number = is_at_aside and divided.has_digits_or_currency(plain)
        }

        heard[step] = is_at_choice or is_at_aside
      }
      :value(value, _) => {
        heard[step] = is_at_choice or is_at_aside

        // A number in the words after a blank value is heard in place of what's behind that value.
        is_at_aside = (is_at_aside and is_blank(value) and not has_number)
          or (heard[step] and side is :end and context.is_all_aside(value))
        is_at_choice = false
        has_number = false
      }
    }
  }

  heard
}

// A value with nothing to pronounce isn't the word before an aside, so what's behind it may be.
fn is_blank(value: Value) -> Bool {
  value.pronunciation is none
    and tokens.is_made_of(value.text, c => is_silent(c, :end) or is_default_ignorable(c))
}

// Makes a passage's choices on one side of their words, keyed by their place in `parts`. Its pieces
// come from left to right for suffixes and from right to left for articles, so each choice hears
// the word as built so far.
fn choose_side(
  speech: Speech,
  grammar: Grammar,
  parts: [Placed],
  pieces: [Piece],
  side: Side,
  edit made: Map<Int, Chosen>,
) {
  claim if all_answer(old made, parts) { all_answer(made, parts) }
  claim if all_follow_rules(old made, grammar, speech.alphabet) {
    all_follow_rules(made, grammar, speech.alphabet)
  }

  is_heard = which_are_heard(grammar, parts, pieces, side)
  var context = Context.new()
  for step, piece in pieces {
    match piece {
      :words(words) => if is_heard[step] { context.pass_words(speech, words, pieces[..step], side) }
      :value(value, _) => if is_heard[step] {
        context.pass_value(speech, value, pieces[..step], side)
      }
      :choice(index) => {
        some(Placed { part: :choice(name, neutral), at }) =
          parts.get(index) else panic("a passage's choices are the template's")
        choice = grammar.choices.get(name) else panic("the names were checked")
        if choice.side != side {
          context.forget_word()
          continue
        }

        word = context.ways()
        heard = as_reported(word, side)
        decision = grammar.decide(speech.alphabet, choice, word, neutral)
        made[index] = Chosen {
          name,
          at,
          form: decision.form,
          reason: decision.reason,
          value: context.value,
          heard,
        }

        context.pass_form(decision.word)
      }
    }
  }
}

pub fn fill(
  speech: Speech,
  grammar: Grammar,
  lists: ChangeLists,
  mark_rule: MarkRule?,
  parts: [Placed],
  values: [Value],
) -> Filled fails TemplateError {
  claim if succeeds {
    result.text.bytes == written_out(parts, values, result.choices, result.changes, result.marks)
  }

  claim if succeeds {
    result.choices.map(chosen => chosen.at) == choice_offsets(parts)
  }

  claim if succeeds {
    every chosen in result.choices {
      any placed in parts { answers(chosen, placed) }
    }
  }

  claim if succeeds {
    every chosen in result.choices { follows_rules(chosen, grammar, speech.alphabet) }
  }

  claim if succeeds {
    every change in result.changes {
      change_lists.is_in_last_word(change.before, change.after)
        and any placed in parts { changing.is_of(change, placed, values, result.choices) }
    }
  }

  claim if succeeds and template.is_in_order(parts) { changing.is_in_order(result.changes) }

  claim if succeeds {
    every mark in result.marks {
      mark_rule is some(rule)
        and any chosen in result.choices { digit_marks.is_of(mark, rule, grammar, chosen) }
    }
  }

  claim if succeeds and template.is_in_order(parts) { digit_marks.is_in_order(result.marks) }

  // It's only refused for a wrong name, and then at the first one.
  claim fails == parts.any(placed => is_misnamed(placed, grammar, values))
  claim if fails error {
    parts.first_where(placed => is_misnamed(placed, grammar, values))?.at == error.at
  }

  // The choices depend on no list or mark, and on no spelling that has a pronunciation beside it.
  spec heard = values.map(passages.audible)
  claim if succeeds {
    all_passages = passages.as_heard(passages.split(parts, heard, names.places_of(heard)))
    result.choices == in_order(parts, choose(speech, grammar, parts, all_passages))
  }

  audible = values.map(passages.audible)
  places = names.places_of(audible)
  prove names.describes(places, values)
  check_names(grammar, parts, places)
  stretches = passages.split(parts, audible, places)
  runs = touching.runs(stretches)

  // Hearing uses the stretches up, and only a language with a mark needs a copy.
  written = if mark_rule is none { [] } else { copy stretches }
  made = choose(speech, grammar, parts, passages.as_heard(stretches))
  requests = changing.requests(grammar, parts, values, places, made, runs)
  changes = changing.changes(speech, lists, parts, values, places, made, requests)
  marks = match mark_rule {
    some(rule) => {
      after_digits = digit_marks.after_digits(rule, written, values, places, made)
      digit_marks.marks(rule, grammar, parts, made, after_digits)
    }
    none => []
  }

  join(parts, values, places, made, changes, marks)
}

// Makes every choice, keyed by its place in `parts`.
fn choose(
  speech: Speech,
  grammar: Grammar,
  parts: [Placed],
  take all_passages: List<Passage>,
) -> Map<Int, Chosen> {
  claim all_answer(result, parts) and all_follow_rules(result, grammar, speech.alphabet)

  var made = Map<Int, Chosen>()
  for edit passage in all_passages {
    choose_side(speech, grammar, parts, passage, :end, edit made)
    passage.reverse()
    choose_side(speech, grammar, parts, passage, :start, edit made)
  }

  made
}

// The template with each value's own text, and each choice's reported form, in its place. Only a
// value with a ~ or a chosen form may differ from that, and then as it's reported to. A chosen
// form comes after any mark that's reported for it.
pub spec fn written_out(
  parts: [Placed],
  values: [Value],
  choices: [Chosen],
  changes: [Change],
  marks: [Mark],
) -> [u8] {
  last = parts.last() else return []
  earlier = parts[..parts.size - 1]
  match last.part {
    :words(words) => written_out(earlier, values, choices, changes, marks) + words.bytes
    :value(name, has_tilde) => {
      value = values.first_where(each_value => each_value.name == name) else return []
      written_out(earlier, values, choices, changes, marks)
        + if has_tilde { as_changed(value.text, last.at, changes) } else { value.text.bytes }
    }
    :choice(_, _) => {
      chosen = choices.last() else return []
      written_out(earlier, values, choices[..choices.size - 1], changes, marks)
        + match chosen.reason {
          :rules(_) => mark_bytes(last.at, marks) + as_changed(chosen.form, last.at, changes)
          :doubt(_) => chosen.form.bytes
        }
    }
  }
}

spec fn as_changed(text: Str, at: Int, changes: [Change]) -> [u8] {
  change = changing.made_at(changes, at) else return text.bytes
  change.after.bytes
}

spec fn mark_bytes(at: Int, marks: [Mark]) -> [u8] {
  mark = digit_marks.mark_at(marks, at) else return []
  mark.text.bytes
}

pub spec fn is_misnamed(placed: Placed, grammar: Grammar, values: [Value]) -> Bool {
  match placed.part {
    :words(_) => false
    :value(name, _) => values.count(value => value.name == name) != 1
    :choice(name, _) => not grammar.choices.has(name)
  }
}

// The choice is one of the template's, and if it's in doubt, it has the neutral form given there.
pub spec fn answers(chosen: Chosen, placed: Placed) -> Bool {
  placed.part is :choice(name, neutral)
    and chosen.name == name
    and chosen.at == placed.at
    and (chosen.reason is :rules(_) or chosen.form == neutral)
}

// The form and its reason are what the choice's rules give the word that's reported as heard.
pub spec fn follows_rules(chosen: Chosen, grammar: Grammar, alphabet: Alphabet) -> Bool {
  grammar.choices.get(chosen.name) is some(choice) and any word: [Reading] {
    is_reported_as(word, choice.side, chosen.heard) is some(true)
      and meaning.is_right(grammar, alphabet, choice, word, chosen.form, chosen.reason)
  }
}

// It's optional, since a spec can't suppose that code returns.
fn is_reported_as(word: [Reading], side: Side, heard: [Heard]) -> Bool? {
  as_reported(word, side) == heard
}

spec fn all_follow_rules(made: Map<Int, Chosen>, grammar: Grammar, alphabet: Alphabet) -> Bool {
  every _, chosen in made { follows_rules(chosen, grammar, alphabet) }
}

pub spec fn choice_offsets(parts: [Placed]) -> [Int] {
  parts.filter(placed => placed.part is :choice(_, _)).map(placed => placed.at)
}

spec fn in_order(parts: [Placed], made: Map<Int, Chosen>) -> [Chosen] {
  last = parts.last() else return []
  earlier = in_order(parts[..parts.size - 1], made)
  if last.part is :choice(_, _) and made.get(parts.size - 1) is some(chosen) {
    earlier + [chosen]
  } else {
    earlier
  }
}

pub spec fn all_answer(made: Map<Int, Chosen>, parts: [Placed]) -> Bool {
  every index, chosen in made { 0 <= index < parts.size and answers(chosen, parts[index]) }
}

fn join(
  parts: [Placed],
  values: [Value],
  places: Places,
  made: Map<Int, Chosen>,
  take changes: List<Change>,
  take marks: List<Mark>,
) -> Filled {
  proved require names.describes(places, values)

  claim result.text.bytes
    == written_out(parts, values, result.choices, result.changes, result.marks)
  claim every chosen in result.choices {
    any _, other in made { identical(other, chosen) }
  }

  claim result.choices == in_order(parts, made) and identical(result.changes, old changes)
  claim identical(result.marks, old marks)
  claim if all_answer(made, parts) {
    every _, chosen in made { result.choices.has(chosen) }
  }

  claim if all_answer(made, parts) {
    result.choices.map(chosen => chosen.at) == choice_offsets(parts)
  }

  claim if all_answer(made, parts) {
    every chosen in result.choices {
      any placed in parts { answers(chosen, placed) }
    }
  }

  changed = changing.new_texts(changes)
  mark_texts = digit_marks.texts(marks)
  var text = "", choices = List<Chosen>()
  for index, placed in parts {
    invariant if all_answer(made, parts) {
      choices.map(chosen => chosen.at) == choice_offsets(parts[..index])
    }

    invariant if all_answer(made, parts) {
      every place, chosen in made { place >= index or choices.has(chosen) }
    }

    match placed.part {
      :words(words) => text.add(words)
      :value(name, has_tilde) => {
        value = value_named(values, places, name)
        text.add(
          if has_tilde and changed.get(placed.at) is some(after) { after } else { value.text }
        )
      }
      :choice(_, _) => {
        chosen = made.get(index) else panic("each choice is on one side or the other")
        is_chosen = chosen.reason is :rules(_)
        if is_chosen and mark_texts.get(placed.at) is some(mark) { text.add(mark) }
        text.add(
          if is_chosen and changed.get(placed.at) is some(after) { after } else { chosen.form }
        )
        choices.push(chosen)
      }
    }
  }

  Filled { text, choices, changes, marks }
}
