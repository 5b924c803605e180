// Checks that a number keeps its currency and its digits, whatever marks are around its parts.

import sim

import endings { Heard, Language, Value }

import ./drawn { chance, quotes }
import ./helpers { english, turkish }
import ../samples

const emphasis: List<(Text, Text)> = [
  ("*", "*"),
  ("**", "**"),
  ("_", "_"),
  ("<b>__", "__</b>"),
  ("[", "](/p/6)"),
  ("**[", "](/wiki/5_(il))**"),
]

data Phrase { pattern: Text = "", values: List<Value> = [] }

fn Phrase.add(edit self, text: Str, is_value: Bool, pronunciation: Text?) {
  name = "v{@values.size}"
  @pattern.add(if is_value { "\{{name}}" } else { text })
  if is_value { @values.push(Value { name, text, pronunciation }) }
}

// What an article and a suffix hear of the phrase, and the forms that they take.
fn Phrase.sounds(self) -> List<(Text, List<Heard>)> {
  article = english.fill(`{a|?} ` + @pattern, @values)
  suffix = turkish.fill(@pattern + `'{accusative|?}`, @values)
  (article.choices + suffix.choices).map(chosen => (chosen.form, chosen.heard))
}

// The same phrase twice, without marks and with them.
data Pair {
  bare: Phrase = Phrase {},
  marked: Phrase = Phrase {},
  // A template has one language's quotation marks, since » may open or close.
  quote: (Text, Text) = ("", ""),
}

fn Pair.new() -> Pair { Pair { quote: sim.one_of(quotes) } }

fn Pair.add_words(edit self, words: Str) {
  @bare.pattern.add(words)
  @marked.pattern.add(words)
}

// Adds a value or the template's own text, which may be emphasized, and may be quoted.
fn Pair.add(edit self, text: Str, may_quote: Bool, pronunciation: Text? = none) {
  is_value = pronunciation is not none or not chance(3)
  @bare.add(text, is_value, pronunciation)
  outer = if chance(2) { sim.one_of(emphasis) } else { ("", "") }
  middle = if may_quote and chance(2) { copy @quote } else { ("", "") }
  inner = if may_quote and is_value and chance(3) { sim.one_of(quotes) } else { ("", "") }
  @marked.pattern.add(outer.0 + middle.0)
  @marked.add(inner.0 + text + inner.1, is_value, pronunciation)
  @marked.pattern.add(middle.1 + outer.1)
}

fn Pair.add_digits(edit self, digits: Str, may_quote: Bool) {
  @add(digits, may_quote, if chance(4) { "elli" } else { none })
}

// Adds a number in one piece, which may be quoted, or in several that are joined by marks.
fn Pair.add_amount(edit self) {
  groups = sim.one_of([0, 0, 1, 2])
  @add_digits(sim.one_of(["5", "8", "50", "100"]), may_quote: groups == 0)
  for _ in 0..groups {
    @add_words(sim.one_of([".", ".", ",", ":", "/", "'"]))
    @add_digits(sim.one_of(["000", "25", "800"]), may_quote: false)
  }
}

fn Pair.add_sign(edit self) { @add(sim.one_of(["₺", "$"]), may_quote: true) }

test "marks around a price's parts change nothing that's heard" (count: u8) {
  for _ in 0..1 + count % 16 {
    var pair = Pair.new()
    pair.add_sign()
    pair.add_words(sim.one_of(["", "", " "]))
    pair.add_amount()
    expect pair.marked.sounds() == pair.bare.sounds()
  }
}

test "marks don't move a currency sign from one number to the next" (count: u8) {
  for _ in 0..1 + count % 16 {
    var pair = Pair.new()
    pair.add_amount()
    pair.add_words(sim.one_of(["", " "]))
    pair.add_sign()
    pair.add_words(sim.one_of(["", " "]))
    pair.add_amount()
    expect pair.marked.sounds() == pair.bare.sounds()
  }
}

test "emphasis around a number's groups changes nothing that's heard" (count: u8) {
  for _ in 0..1 + count % 16 {
    var pair = Pair.new()
    pair.add_amount()
    expect pair.marked.sounds() == pair.bare.sounds()
  }
}

test "marks between two digits make two numbers" {
  (open, close) = each(emphasis + quotes.filter(quote => quote.0 != "'"))
  values = [Value { name: "x", text: "1" }, Value { name: "y", text: "800" }]
  marked = Phrase { pattern: `{x}` + each("", " ") + open + `{y}` + close, values }
  expect marked.sounds() == Phrase { pattern: `{x} ev {y}`, values }.sounds()
}

test "a range ends in its currency, and begins as its first price does" (count: u8) {
  lira = Phrase { pattern: "₺" }.sounds()[1]
  for _ in 0..1 + count % 16 {
    var pair = Pair.new()
    is_sign_first = not chance(4)
    if is_sign_first {
      pair.add("₺", may_quote: true)
      pair.add_words(sim.one_of(["", "", " ", "-"]))
    }

    pair.add_amount()
    if not is_sign_first {
      pair.add_words(sim.one_of(["", " "]))
      pair.add("₺", may_quote: true)
    }

    article = pair.bare.sounds()[0]
    pair.add(sim.one_of(["-", "–", "\u{2010}", "\u{2011}"]), may_quote: false)
    pair.add_amount()
    for phrase in [pair.bare, pair.marked] { expect phrase.sounds() == [article, lira] }
  }
}

test "an amount ends in a currency just if it does so without its pronunciation" (count: u8) {
  lira = Phrase { pattern: "₺" }.sounds()[1]
  for _ in 0..1 + count % 16 {
    var pair = Pair.new()
    pair.add_words(sim.one_of(["", "", "-", "ev ", "5", "5 ", "$5 "]))
    pair.add("₺", may_quote: false)
    pair.add_words(sim.one_of(["", "", " ", "  ", "\n"]))
    pair.add(sim.one_of(["", "-", "−", "+", ",", ".", "--", "- ", "–", "/"]), may_quote: false)
    pair.add("50", may_quote: true, pronunciation: "elli")
    for phrase in [pair.bare, pair.marked] {
      spelled = phrase.values.map(value => Value { ..value, pronunciation: none })
      is_price = Phrase { ..phrase, values: spelled }.sounds()[1] == lira
      expect phrase.sounds()[1].0 == if is_price { "yı" } else { "yi" }
    }
  }
}
