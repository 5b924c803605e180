// Checks that each choice hears the word as built so far, in drawn chains of a drawn language's
// articles or suffixes, with neutral forms, the template's own letters and asides among them.

import sim

import endings { Chosen, Language, Value }

import ./drawn { Choice, Drawn, Side, any_language, any_value, any_word, chance, letters, quotes }
import ./helpers { reports }
import ./plain { Word }

// What a template has, going outward from its first word.
type Step = value(Value) | own_word(Text) | choice(Choice) | letters(Text) | open | close

data Chain { side: Side, steps: List<Step> = [], pattern: Text = "", values: List<Value> = [] }

fn Chain.add(edit self, take step: Step, written: Str) {
  @steps.push(step)
  @pattern = if @side is :before { written + @pattern } else { @pattern + written }
}

fn Chain.add_value(edit self) {
  value = any_value("x{@values.size}", if chance(3) { letters + ["x"] } else { copy letters })
  @values.push(value)
  @add(:value(value), "\{{value.name}}")
}

fn Chain.add_choice(edit self, rules: Drawn) {
  choice = rules.any_choice(@side)
  written = if @side is :before {
    choice.slot() + sim.one_of(["", " "])
  } else {
    sim.one_of(["", "", "'", "-", " "]) + choice.slot()
  }

  @add(:choice(choice), written)
}

fn any_chain(rules: Drawn, side: Side) -> Chain {
  var chain = Chain { side }, depth = 0
  if chance(4) {
    word = any_word(letters, 4)
    chain.add(:own_word(word), word)
    chain.add_choice(rules)
  } else {
    chain.add_value()
  }

  for _ in 0..Sim.below(20) {
    match Sim.below(6) {
      1 if chain.steps.last() is not some(:letters(_)) => {
        written = any_word(letters + ["x"], 2)
        chain.add(:letters(written), written)
      }
      2 if side is :after => {
        depth += 1
        chain.add(:open, sim.one_of(["(", " (", "（"]))
        chain.add_value()
      }
      3 | 4 if depth > 0 => {
        depth -= 1
        chain.add(:close, sim.one_of([")", "）"]))
      }
      else => chain.add_choice(rules)
    }
  }

  chain.add_choice(rules)
  chain
}

// The ways to say what was written last, and the name of the value that it's built on.
data Said {
  ways: List<Word> = [],
  row: List<Word> = [],
  value: Text? = none,
  has_form: Bool = false,
}

fn Said.takes_letters(self, have_exception: Bool) -> Bool {
  @has_form or (@value is not none and not have_exception)
}

fn is_digit(step: Step) -> Bool {
  step is :value(value) and value.pronunciation is none and value.text.to_int() is not none
}

fn expect_chain(rules: Drawn, chain: Chain, choices: [Chosen]) {
  side = chain.side
  var reported = if side is :before { copy choices } else { choices.reversed() }
  var said = Said {}, last_sounded = Said {}, before_asides = List<Said>()

  // The other ways to say it, which leave out an aside. Those of a row of asides that nothing has
  // been added to are in `row`, and are heard before the next aside too.
  var skipping = List<Word>(), row = List<Word>()
  for index, step in chain.steps {
    if step is :letters(_) | :choice(_) { skipping.append(replace(edit row, [])) }
    match step {
      :value(value) => {
        said = Said { ways: plain.hear(rules, side, value), value: value.name }
        skipping = []
        row = []
      }
      :own_word(text) => said = Said { ways: plain.hear(rules, side, Value { name: "", text }) }
      :letters(text) => if is_digit(chain.steps[index - 1]) {
        said.ways = plain.hear(rules, side, Value { name: "", text })
        if plain.has_exception(rules, side, text) { said.value = none }
      } else if side is :before
          and text.char_count() == 1
          and chain.steps[index - 1] is :value(value)
          and value.text.starts_with("K") {
        said.ways = plain.hear_first_letter(rules, text, value.text)
        if plain.has_exception(rules, side, text) { said.value = none }
      } else if not said.takes_letters(plain.has_exception(rules, side, text)) {
        said = Said { ways: plain.hear(rules, side, Value { name: "", text }) }
        skipping = []
      } else {
        said.ways = said.ways.map(word => plain.grown(rules, side, word, text))
        skipping = skipping.map(word => plain.grown(rules, side, word, text))
      }
      :choice(choice) => {
        chosen = reported.pop() else panic("a choice wasn't reported")
        var ways = said.ways + skipping
        plain.expect_choice(rules, choice, chosen, edit ways)
        expect chosen.value == said.value
        skipping = ways.split_off(said.ways.size)
        said.ways = ways
        said.has_form = true
      }
      :open => before_asides.push(last_sounded)
      :close => {
        before = before_asides.pop() else panic("it was opened")
        row.extend(before.ways + before.row)
        last_sounded.row.extend(before.ways + before.row)
        said.value = said.value else before.value
      }
    }

    if said.ways[0] is not Word { known: 0, gap: some(:no_sound), .. } {
      last_sounded = Said { ..said, row }
    }
  }

  expect reported.is_empty()
}

test "each choice in a chain fits the word so far, whatever a neutral form is" (count: u8) {
  rules = any_language()
  language = Language.parse(rules.source())
  for _ in 0..1 + count % 8 {
    chain = any_chain(rules, sim.one_of(Side.all))
    choices = language.fill(chain.pattern, chain.values).choices
    for _ in 0..3 { expect_chain(rules, chain, choices) }
  }
}

test "quotation marks around a chain's values change nothing that's reported" (count: u8) {
  rules = any_language()
  language = Language.parse(rules.source())
  for _ in 0..1 + count % 8 {
    chain = any_chain(rules, sim.one_of(Side.all))
    (open, close) = sim.one_of(quotes)
    var pattern = copy chain.pattern, values = copy chain.values
    for edit value in values {
      slot = "\{{value.name}}"
      if not chance(4) { pattern = pattern.replace(slot, open + slot + close) }
      if chance(4) { value.text = open + value.text + close }
    }

    expect reports(language.fill(pattern, values))
      == reports(language.fill(chain.pattern, chain.values))
  }
}
