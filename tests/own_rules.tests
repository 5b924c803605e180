// Checks drawn rule files against the plain version, through the package's own calls.

import sim
import unicode

import endings { Language, Value }

import ./drawn { Choice, Drawn, Side, any_language, any_word, chance, letters }
import ./plain

// A word or two, a name, a digit, or something with a pronunciation.
fn any_value(name: Str, from: [Text]) -> Value {
  word = any_word(from, sim.one_of([2, 5]))
  match Sim.below(7) {
    0 | 1 | 2 => Value { name, text: word }
    3 => Value { name, text: "{word} {any_word(from, 3)}" }
    4 => Value { name, text: "K{word}" }
    5 => Value { name, text: "{Sim.below(3)}" }
    else => Value { name, text: any_word(from, 2), pronunciation: word }
  }
}

fn slot(choice: Choice) -> Text { "\{{choice.name}|neutral}" }

test "the form and the lines that are cited are those of the first rules that fit" (count: u8) {
  rules = any_language()
  source = rules.source()
  language = Language.parse(source)
  for _ in 0..1 + count % 32 {
    choice = rules.any_choice(sim.one_of(Side.all))
    value = any_value("x", letters)
    var words = plain.hear(rules, choice.side, value)
    if words.is_empty() { continue }
    pattern = if choice.side is :before { slot(choice) + ` {x}` } else { `{x}` + slot(choice) }
    [chosen] = language.fill(pattern, [value]).choices else panic("it has one choice")
    plain.expect_choice(rules, choice, chosen, edit words)
    if chosen.reason is :rules(cited) {
      expect cited.all(rule => unicode.trim(source.lines()[rule.line - 1]) == rule.wording)
    }
  }
}
