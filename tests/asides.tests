// Asides in parentheses. A suffix hears the same words around one, whoever wrote the parentheses.

import sim

import endings { Chosen, Value }

import ./drawn { chance }
import ./helpers { dative, fill_xyz, forms, korean, object, text_and_names, turkish }
import ./phrases { Sample }

test "a suffix after the template's parentheses has to fit both words" {
  expect object(`{x}({y})`, ["김철수", "팀장"]) == "김철수(팀장)을(를) | y?"
  expect object(`{x}({y})`, ["파일", "1"]) == "파일(1)을 | y"
  expect object(`{x}({y})`, ["Google=구글", "1"]) == "Google(1)을 | y"
  expect object(`({x})`, ["2"]) == "(2)를 | x"
}

test "with no word before the parentheses, only the inside is heard" {
  expect object(each(`“({y})`, `{x}({y})`), ["", "2"]).ends_with("(2)를 | y")
}

test "the word before the parentheses may be behind a comma or an empty value" {
  expect object(`{x}{y}({z})`, ["김철수", "", "팀장"]) == "김철수(팀장)을(를) | z?"
  expect object(`{x}, ({y})`, ["파일", "1"]) == "파일, (1)을 | y"
}

test "an empty aside or an empty pronunciation is a doubt" {
  expect object(`{x}({y})`, ["파일", ""]) == "파일()을(를) | y?"
  expect object(`{x}({y})`, ["파일=", "1"]) == "파일(1)을(를) | y?"
}

test "the words around a parenthesis may be links or numbers in pieces" {
  expect object(`[{x}]({y})({z})`, ["파일", "/p/2", "1"]) == "[파일](/p/2)(1)을 | z"
  expect dative(`{x}.000 ({y})`, ["5", "ev"]) == "5.000 (ev)'e | y"
  expect dative(`{x} ({y}.000)`, ["ev", "5"]) == "ev (5.000)'e | y"
  expect dative(`{x} (1)`, ["ev"]) == "ev (1)'e | x"
}

test "a number in pieces is still heard before its value's aside" {
  expect dative(`₺{x}`, ["50 (yarı)"]) == "₺50 (yarı)'ya | x"
  expect dative(`₺{x}`, ["50 (kedi)"]) == "₺50 (kedi)'(y)e | x?"
}

test "parentheses are paired, and the word before a row of asides is heard too" {
  expect object(`{x}({y}({z}))`, ["김철수", "팀장", "1"]) == "김철수(팀장(1))을(를) | z?"
  expect object(`{x}({y})({z})`, ["김철수", "팀장", "1"]) == "김철수(팀장)(1)을(를) | z?"
  expect object(`{x} ({y}) {z})`, ["김철수", "2", "1"]) == "김철수 (2) 1)을 | z"
}

test "a value's own parentheses are paired" {
  expect object(`{x}`, ["보고서 (복사본 (1))"]) == "보고서 (복사본 (1))을(를) | x?"
  expect object(`{x}`, ["보고서 (복사본 (2) 수정)"]) == "보고서 (복사본 (2) 수정)을(를) | x?"
  expect object(`{x}`, ["파일 (사과 (2) 수정)"]) == "파일 (사과 (2) 수정)을 | x"
}

test "a value that's all in parentheses is an aside to the word before it" {
  expect object(`{x}{y}`, ["보고서", " (1)"]) == "보고서 (1)을(를) | y?"
  expect object(`보고서 {x}`, ["(1)"]) == "보고서 (1)을(를) | x?"
  expect object(`{x} {y}`, ["파일", "(1)"]) == "파일 (1)을 | y"
  expect object(`{x}`, ["(2)"]) == "(2)를 | x"
}

test "any aside in a row may go unsaid" {
  expect object(`{x}`, ["보고서 (1) (3)"]) == "보고서 (1) (3)을(를) | x?"
  expect object(`{x}`, ["파일 (2) (1) (3)"]) == "파일 (2) (1) (3)을(를) | x?"
  expect object(`{x}`, ["파일 (사과 (1)) (3)"]) == "파일 (사과 (1)) (3)을(를) | x?"
  expect object(`{x}`, ["파일 (1) (3)"]) == "파일 (1) (3)을 | x"
  expect object(`{x}`, ["보고서 (2) 파일 (3)"]) == "보고서 (2) 파일 (3)을 | x"
  expect object(`{x} ({y}) ({z})`, ["보고서", "1", "3"]) == "보고서 (1) (3)을(를) | z?"
  expect object(`{x} ({y}), ({z})`, ["보고서", "1", "3"]) == "보고서 (1), (3)을(를) | z?"
  expect object(`{x} {y} ({z})`, ["보고서", "(1)", "3"]) == "보고서 (1) (3)을(를) | z?"
  expect object(`{x} {y}`, ["보고서", "(1) (3)"]) == "보고서 (1) (3)을(를) | y?"
}

test "a chain goes on from both words" {
  expect text_and_names(turkish, `{x} ({y}){plural|?}{dative|?}`, ["okul", "kapı"])
    == "okul (kapı)lara | y y"
  expect text_and_names(turkish, `{x} ({y})m{dative|?}`, ["kedi", "kapı"]) == "kedi (kapı)m? | y?"
}

test "a suffix inside the parentheses hears just its own word" {
  expect text_and_names(turkish, `{x} ({y}{plural|?}){dative|?}`, ["ev", "kapı"])
    == "ev (kapılar)? | y y?"
  expect text_and_names(turkish, `{x}({plural|?}){dative|?}`, ["ev"]) == "ev(ler)e | x x"
}

test "suffixes in parentheses don't multiply a word's readings" {
  filled = fill_xyz(turkish, `{x}` + `({plural|?}){genitive|?}`.repeat(40), ["ev"])
  expect filled.choices.map(chosen => chosen.heard.size).max() == 41
}

test "a neutral form in an aside doesn't hide the word before that aside" {
  pattern = `{x}({y}{dative|?}ki)({z}){dative|?}`
  expect text_and_names(turkish, pattern, ["okul", "MÜN", "kedi"]) == "okul(MÜN?ki)(kedi)? | y? z?"
  expect text_and_names(turkish, pattern, ["anne", "MÜN", "kedi"]) == "anne(MÜN?ki)(kedi)ye | y? z"
}

// The same text twice: as one value has it, and as a template that has a value for each word.
data Phrase { text: Text = "", pattern: Text = "", values: List<Value> = [] }

fn Phrase.add_punctuation(edit self, punctuation: Str) {
  @text.add(punctuation)
  @pattern.add(punctuation)
}

fn Phrase.add_word(edit self) {
  name = "w{@values.size}"
  text = sim.one_of(["보고서", "사과", "파일", "팀장", "서울", "1", "2"])
  @text.add(text)
  @pattern.add("\{{name}}")
  @values.push(Value { name, text })
}

fn Phrase.add_aside(edit self, depth: Int) {
  @add_punctuation(sim.one_of(["(", " (", "（", ", (“"]))
  @add_words(depth)
  @add_punctuation(sim.one_of([")", "）", "”) "]))
}

// Adds one or more words and asides, which may be nested this deep.
fn Phrase.add_words(edit self, depth: Int) {
  for step in 0..1 + Sim.below(3) {
    if depth > 0 and not chance(3) {
      @add_aside(depth - 1)
    } else {
      if step > 0 { @add_punctuation(" ") }
      @add_word()
    }
  }
}

// The form, and the words that were heard, in no particular order.
fn suffix_after(pattern: Str, values: [Value]) -> (Text, List<Text>) {
  Chosen { form, heard, .. } = korean.fill(pattern + `{object|?}`, values).choices[0]
  (form, heard.map(way => way.sounds).sorted())
}

test "asides in a value are heard as they are in a template" (count: u8) {
  for _ in 0..1 + count % 16 {
    var phrase = Phrase {}
    phrase.add_words(3)
    expect suffix_after(`{x}`, [Value { name: "x", text: phrase.text }])
      == suffix_after(phrase.pattern, phrase.values)
  }
}

test "the last aside is heard the same if it's a value of its own" (count: u8) {
  for _ in 0..1 + count % 16 {
    var phrase = Phrase {}
    if not chance(8) { phrase.add_words(2) }
    (text_before, pattern_before) = (phrase.text.size, copy phrase.pattern)
    phrase.add_aside(2)
    aside = Value { name: "x", text: phrase.text.last_bytes(phrase.text.size - text_before) }
    expect suffix_after(pattern_before + `{x}`, phrase.values + [aside])
      == suffix_after(phrase.pattern, phrase.values)
  }
}

// Adds a word or two and then a row of asides. Returns each word that may be the last one said.
fn Phrase.add_row(edit self, depth: Int) -> List<Text> {
  if depth > 0 and chance(3) {
    _ = @add_row(depth - 1)
    @add_punctuation(" ")
  }

  @add_word()
  var last_words: List<Text> = [copy @values[@values.size - 1].text]
  for _ in 0..if depth > 0 { Sim.below(5) } else { 0 } {
    @add_punctuation(sim.one_of(["(", " (", "（", ", (“"]))
    last_words.extend(@add_row(depth - 1))
    @add_punctuation(sim.one_of([")", "）", "”) "]))
  }

  last_words
}

test "a suffix after a row of asides hears each word that may be said last" (count: u8) {
  for _ in 0..1 + count % 16 {
    var phrase = Phrase {}
    alone = phrase.add_row(2).map(text => suffix_after(`{x}`, [Value { name: "x", text }]))
    form = if alone.all(word => word.0 == alone[0].0) { copy alone[0].0 } else { "?" }
    expected = (form, Set.of(alone.flat_map(word => word.1)))
    for (chosen, heard) in [
      suffix_after(phrase.pattern, phrase.values),
      suffix_after(`{x}`, [Value { name: "x", text: phrase.text }]),
    ] {
      expect (chosen, Set.of(heard)) == expected
    }
  }
}

test "a row of asides is heard the same if some of them are values of their own" (count: u8) {
  for _ in 0..1 + count % 16 {
    var phrase = Phrase {}, pattern = `{w0}`, values = List<Value>()
    phrase.add_word()
    for number in 0..1 + Sim.below(4) {
      (text_before, pattern_before) = (phrase.text.size, phrase.pattern.size)
      for _ in 0..1 + Sim.below(2) { phrase.add_aside(1) }
      text = phrase.text.last_bytes(phrase.text.size - text_before)
      values.push(Value { name: "x{number}", text })
      in_template = phrase.pattern.last_bytes(phrase.pattern.size - pattern_before)
      pattern.add(if chance(2) { "\{x{number}}" } else { "{in_template}" })
    }

    expect suffix_after(pattern, phrase.values + values)
      == suffix_after(phrase.pattern, phrase.values)
  }
}

const words: List<Text> = [
  "ev", "okul", "kapı", "b", "THY", "책", "사과", "2", "3.", "5.000", "$8", "東",
]

// A word that's a value, a pronounced value or the template's own, and the values that it needs.
fn word_of(name: Str, pick: u8, kind: u8) -> (Text, List<Value>) {
  word = words[pick % words.size]
  match kind % 3 {
    0 => ("\{{name}}", [Value { name, text: word }])
    1 => ("\{{name}}", [Value { name, text: "@", pronunciation: word }])
    else => (word, [])
  }
}

test "a suffix after an aside is chosen just if both words take it" (a: (u8, u8), b: (u8, u8)) {
  (main, main_values) = word_of("x", a.0, a.1)
  (aside, aside_values) = word_of("y", b.0, b.1)
  values = main_values + aside_values
  (open, close) = each(("(", ")"), (" (", ")"), ("（", "）"), (", (“", "”)"), (" <i>(그 ", ")</i>"))
  sample = each(Sample.korean, Sample.turkish)
  by_main = forms(sample.fill_around(main, values))
  by_aside = forms(sample.fill_around(aside, values))
  for index, form in forms(sample.fill_around(main + open + aside + close, values)) {
    expect form == if by_main[index] == by_aside[index] { by_main[index] } else { "?" }
  }
}
