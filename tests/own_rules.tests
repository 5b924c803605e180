// Checks drawn rule files against the plain version, through the package's own calls.

import sim
import unicode

import endings { Chosen, Language, Value }

import ./drawn { Choice, Side, any_language, any_value, any_word, chance, letters }
import ./plain

fn fill_one(language: Language, choice: Choice, value: Value) -> Chosen {
  pattern = if choice.side is :before { choice.slot() + ` {x}` } else { `{x}` + choice.slot() }
  language.fill(pattern, [value]).choices[0]
}

test "the form and the lines that are cited are those of the first rules that fit" (count: u8) {
  rules = any_language()
  source = rules.source()
  language = Language.parse(source)
  for _ in 0..1 + count % 32 {
    choice = rules.any_choice(sim.one_of(Side.all))
    value = any_value("x", letters)
    chosen = fill_one(language, choice, value)
    var words = plain.hear(rules, choice.side, value)
    plain.expect_choice(rules, choice, chosen, edit words)
    if chosen.reason is :rules(cited) {
      expect cited.all(rule => unicode.trim(source.lines()[rule.line - 1]) == rule.wording)
    }
  }
}

test "a form stands whatever an unknown letter turns out to be" (count: u8) {
  rules = any_language()
  language = Language.parse(rules.source())
  for _ in 0..1 + count % 16 {
    choice = rules.any_choice(sim.one_of(Side.all))
    value = any_value("x", letters + ["x", "x"])
    chosen = fill_one(language, choice, value)
    for _ in 0..8 {
      var words = plain.hear(rules, choice.side, value)
      plain.expect_choice(rules, choice, chosen, edit words)
    }
  }
}

// This one has no plain version, so it can take capitals, initials and any other spelling.
test "a form stands once the rules learn a letter that they didn't have" (count: u8) {
  rules = any_language()
  vowels = sim.one_of(["", "\nwords need a e é"])
  language = Language.parse(rules.source() + vowels)
  new_vowel = if not vowels.is_empty() and chance(2) { " x" } else { "" }
  wiser = Language.parse(rules.with_letter("x").source() + vowels + new_vowel)
  spelling: List<Text> = ["X", "X", "K", "S", "A", "x", "x", "k", "s", "a", " ", "-", "'", "(", ")"]
  for _ in 0..1 + count % 32 {
    choice = rules.any_choice(sim.one_of(Side.all))
    value = Value { name: "x", text: any_word(spelling, 4) }
    chosen = fill_one(language, choice, value)
    if chosen.reason is :rules(_) { expect fill_one(wiser, choice, value).form == chosen.form }
  }
}
