// Checks that a suffix hears the same words around an aside, whoever wrote the parentheses.

import sim

import endings { Chosen, Language, Value }

import ./drawn { chance }
import ./helpers { korean }
import ../samples

// The same text twice: as one value has it, and as a template that has a value for each word.
data Phrase { text: Text = "", pattern: Text = "", values: List<Value> = [] }

fn Phrase.add_marks(edit self, marks: Str) {
  @text.add(marks)
  @pattern.add(marks)
}

fn Phrase.add_word(edit self) {
  name = "w{@values.size}"
  text = sim.one_of(["보고서", "사과", "파일", "팀장", "서울", "1", "2"])
  @text.add(text)
  @pattern.add("\{{name}}")
  @values.push(Value { name, text })
}

fn Phrase.add_aside(edit self, depth: Int) {
  @add_marks(sim.one_of(["(", " (", "（", ", (“"]))
  @add_words(depth)
  @add_marks(sim.one_of([")", "）", "”) "]))
}

// Adds one or more words and asides, which may be nested this deep.
fn Phrase.add_words(edit self, depth: Int) {
  for step in 0..1 + Sim.below(3) {
    if depth > 0 and not chance(3) {
      @add_aside(depth - 1)
    } else {
      if step > 0 { @add_marks(" ") }
      @add_word()
    }
  }
}

// The form, and the words that were heard, in no particular order.
fn suffix_after(pattern: Str, values: [Value]) -> (Text, List<Text>) {
  Chosen { form, heard, .. } = korean.fill(pattern + `{object|?}`, values).choices[0]
  (form, heard.map(way => way.sounds).sorted())
}

test "asides in a value are heard as they are in a template" (count: u8) {
  for _ in 0..1 + count % 16 {
    var phrase = Phrase {}
    phrase.add_words(3)
    expect suffix_after(`{x}`, [Value { name: "x", text: phrase.text }])
      == suffix_after(phrase.pattern, phrase.values)
  }
}

test "the last aside is heard the same if it's a value of its own" (count: u8) {
  for _ in 0..1 + count % 16 {
    var phrase = Phrase {}
    if not chance(8) { phrase.add_words(2) }
    (text_before, pattern_before) = (phrase.text.size, copy phrase.pattern)
    phrase.add_aside(2)
    aside = Value { name: "x", text: phrase.text.last_bytes(phrase.text.size - text_before) }
    expect suffix_after(pattern_before + `{x}`, phrase.values + [aside])
      == suffix_after(phrase.pattern, phrase.values)
  }
}

// Adds a word or two and then a row of asides. Returns each word that may be the last one said.
fn Phrase.add_row(edit self, depth: Int) -> List<Text> {
  if depth > 0 and chance(3) {
    _ = @add_row(depth - 1)
    @add_marks(" ")
  }

  @add_word()
  var last_words: List<Text> = [copy @values[@values.size - 1].text]
  for _ in 0..if depth > 0 { Sim.below(5) } else { 0 } {
    @add_marks(sim.one_of(["(", " (", "（", ", (“"]))
    last_words.extend(@add_row(depth - 1))
    @add_marks(sim.one_of([")", "）", "”) "]))
  }

  last_words
}

test "a suffix after a row of asides hears each word that may be said last" (count: u8) {
  for _ in 0..1 + count % 16 {
    var phrase = Phrase {}
    alone = phrase.add_row(2).map(text => suffix_after(`{x}`, [Value { name: "x", text }]))
    form = if alone.all(word => word.0 == alone[0].0) { copy alone[0].0 } else { "?" }
    expected = (form, Set.of(alone.flat_map(word => word.1)))
    for (chosen, heard) in [
      suffix_after(phrase.pattern, phrase.values),
      suffix_after(`{x}`, [Value { name: "x", text: phrase.text }]),
    ] {
      expect (chosen, Set.of(heard)) == expected
    }
  }
}

test "a row of asides is heard the same if some of them are values of their own" (count: u8) {
  for _ in 0..1 + count % 16 {
    var phrase = Phrase {}, pattern = `{w0}`, values = List<Value>()
    phrase.add_word()
    for number in 0..1 + Sim.below(4) {
      (text_before, pattern_before) = (phrase.text.size, phrase.pattern.size)
      for _ in 0..1 + Sim.below(2) { phrase.add_aside(1) }
      text = phrase.text.last_bytes(phrase.text.size - text_before)
      values.push(Value { name: "x{number}", text })
      in_template = phrase.pattern.last_bytes(phrase.pattern.size - pattern_before)
      pattern.add(if chance(2) { "\{x{number}}" } else { "{in_template}" })
    }

    expect suffix_after(pattern, phrase.values + values)
      == suffix_after(phrase.pattern, phrase.values)
  }
}
