// Prices and ranges of them, which end in their currency wherever its sign is written.

import sim

import endings { Heard, Language, Value }

import ./drawn { chance, quotes }
import ./helpers { dative, english, forms, outcomes, text_and_names, turkish }
import ./phrases { Amount, Cut, Sample, divide, one_of }
import ../samples

test "a price in pieces is heard whole" {
  expect dative(`{x}{y}`, ["$", "6"]) == "$6'a | y"
  expect dative(`{x}{y}`, ["₺", "50"]) == "₺50'ya | y"
  expect text_and_names(english, `{a|a(n)} {x}{y} fee`, ["$", "8"]) == "an $8 fee | x"
  expect dative(`₺<b>{x}</b>`, ["50"]) == "₺<b>50</b>'ya | x"
  expect dative(`₺{x},{y}`, ["50", "25"]) == "₺50,25'ya | y"
}

test "a price in the template's own words doesn't swallow the next number" {
  expect dative(`$5 3`, []) == "$5 3'e | -"
}

test "a currency sign is said after the amount that it belongs to" {
  expect dative(`{x}`, ["₺-5"]) == "₺-5'ya | x"
  expect dative(`₺{x}`, ["-5"]) == "₺-5'ya | x"
  expect dative(`{x}`, ["₺,50"]) == "₺,50'ya | x"
  expect dative(`{x}`, ["50 ₺ 3"]) == "50 ₺ 3'e | x"
}

test "a currency sign is said after a pronounced amount" {
  expect dative(`₺{x}`, ["50=elli"]) == "₺50'ya | x"
  expect dative(`{x} {y}`, ["₺", "50=elli"]) == "₺ 50'ya | y"
  expect text_and_names(english, `{a|a(n)} {x}{y} fee`, ["$", "5=eight"]) == "an $5 fee | x"
  expect text_and_names(english, `{a|a(n)} $ {x} fee`, ["5=eight"]) == "an $ 5 fee | x"
}

test "a negative price keeps its currency, even with a pronunciation" {
  minus = each("-", "−")
  expect dative("₺{minus}\{x}", [each("50", "50=elli")]) == "₺{minus}50'ya | x"
  expect dative(`₺,{x}`, ["50=elli"]) == "₺,50'ya | x"
}

test "decoration between a currency sign and its amount makes no difference" {
  pattern = each(`₺**{x}**`, `₺“{x}”`, `**₺**{x}`, `₺[{x}](/p/6)`, `[₺](/p/6) _{x}_`, `₺ « {x} »`)
  expect dative(pattern, [each("50", "50=elli")]).ends_with("'ya | x")
  expect dative(`{x}`, [each("₺“50”", "“₺”50", "₺ « 50 »", "₺'50'")]).ends_with("'ya | x")
  expect text_and_names(english, `{a|a(n)} $**{x}** fee`, ["8"]) == "an $**8** fee | x"
}

test "a currency sign between two numbers keeps its own amount, whichever is decorated" {
  expect dative(each(`“{x}” ₺ {y}`, `{x} **₺** {y}`, `{x} ₺ “{y}”`), ["50", "3"])
    .ends_with("'e | y")
  expect dative(each(`{x} “₺ {y}”`, `*{x}* *₺ {y}*`, `{x} ₺**{y}**`), ["50", "3"])
    .ends_with("'ya | y")
}

test "parentheses, brackets that aren't a link's and a value's emphasis stay in a price" {
  expect dative(`₺({x})`, ["50"]) == "₺(50)'(y)e | x?"
  expect dative(`{x}.[{y}]`, ["5", "000"]) == "5.[000]'a | y"
  expect dative(`{x}.000`, ["**5**"]) == "**5**.000'a | -"
}

test "an exception still matches a value whose decoration makes no difference" {
  language = Language.parse(samples.turkish + "say ₺“5” = beşlik\nsay Le « Monde » = lö mond")
  expect text_and_names(language, `{x}'{dative|?}`, ["₺“5”"]) == "₺“5”'e | x"
  expect text_and_names(language, `{x}'{dative|?}`, ["Le « Monde »"]) == "Le « Monde »'a | x"
}

test "a range of prices ends in its currency" {
  expect dative(`{x}`, [each("₺5-10", "₺5–10", "₺5\u{2011}10", "5₺–10")]).ends_with("10'ya | x")
  expect dative(`{x}`, ["$5-6"]) == "$5-6'a | x"
  expect dative(`₺{x}–{y}`, [each("5", "5=beş"), each("10", "10=on")]) == "₺5–10'ya | y"
  expect dative(`₺{x}-10`, [each("5", "5=beş")]) == "₺5-10'ya | x"
  expect dative(each(`₺**{x}**-**{y}**`, `₺“{x}”-“{y}”`), ["5", "10"]).ends_with("'ya | y")
  expect text_and_names(english, `{a|a(n)} {x} fee`, ["$8-10"]) == "an $8-10 fee | x"
  expect text_and_names(english, `{a|a(n)} ${x}-{y} fee`, ["8", "10=ten"]) == "an $8-10 fee | x"
}

test "a currency sign reaches no further than a range's second number" {
  expect dative(`{x}`, ["5-6"]) == "5-6'ya | x"
  expect dative(`{x}`, ["₺5 milyon"]) == "₺5 milyon'a | x"
  expect dative(`{x}`, [each("₺5 - 10", "₺5- 10", "₺5—10", "₺2-5-10")]).ends_with("10'a | x")
  expect dative(`₺{x} – {y}`, ["5", "10=on"]) == "₺5 – 10'a | y"
}

const emphasis: List<(Text, Text)> = [
  ("*", "*"),
  ("**", "**"),
  ("_", "_"),
  ("<b>__", "__</b>"),
  ("[", "](/p/6)"),
  ("**[", "](/wiki/5_(il))**"),
]

data Phrase { pattern: Text = "", values: List<Value> = [] }

fn Phrase.add(edit self, text: Str, is_value: Bool, pronunciation: Text?) {
  name = "v{@values.size}"
  @pattern.add(if is_value { "\{{name}}" } else { text })
  if is_value { @values.push(Value { name, text, pronunciation }) }
}

// What an article and a suffix hear of the phrase, and the forms that they take.
fn Phrase.sounds(self) -> List<(Text, List<Heard>)> {
  article = english.fill(`{a|?} ` + @pattern, @values)
  suffix = turkish.fill(@pattern + `'{accusative|?}`, @values)
  (article.choices + suffix.choices).map(chosen => (chosen.form, chosen.heard))
}

// The same phrase twice, without decoration and with it.
data Pair {
  bare: Phrase = Phrase {},
  decorated: Phrase = Phrase {},
  // A template has one language's quotation marks, since » may open or close.
  quote: (Text, Text) = ("", ""),
}

fn Pair.new() -> Pair { Pair { quote: sim.one_of(quotes) } }

fn Pair.add_words(edit self, words: Str) {
  @bare.pattern.add(words)
  @decorated.pattern.add(words)
}

// Adds a value or the template's own text, which may be emphasized, and may be quoted.
fn Pair.add(edit self, text: Str, may_quote: Bool, pronunciation: Text? = none) {
  is_value = pronunciation is not none or not chance(3)
  @bare.add(text, is_value, pronunciation)
  outer = if chance(2) { sim.one_of(emphasis) } else { ("", "") }
  middle = if may_quote and chance(2) { copy @quote } else { ("", "") }
  inner = if may_quote and is_value and chance(3) { sim.one_of(quotes) } else { ("", "") }
  @decorated.pattern.add(outer.0 + middle.0)
  @decorated.add(inner.0 + text + inner.1, is_value, pronunciation)
  @decorated.pattern.add(middle.1 + outer.1)
}

fn Pair.add_digits(edit self, digits: Str, may_quote: Bool) {
  @add(digits, may_quote, if chance(4) { "elli" } else { none })
}

// Adds a number in one piece, which may be quoted, or in several that are joined by separators.
fn Pair.add_amount(edit self) {
  groups = sim.one_of([0, 0, 1, 2])
  @add_digits(sim.one_of(["5", "8", "50", "100"]), may_quote: groups == 0)
  for _ in 0..groups {
    @add_words(sim.one_of([".", ".", ",", ":", "/", "'"]))
    @add_digits(sim.one_of(["000", "25", "800"]), may_quote: false)
  }
}

fn Pair.add_sign(edit self) { @add(sim.one_of(["₺", "$"]), may_quote: true) }

test "decoration around a price's parts changes nothing that's heard" (count: u8) {
  for _ in 0..1 + count % 16 {
    var pair = Pair.new()
    pair.add_sign()
    pair.add_words(sim.one_of(["", "", " "]))
    pair.add_amount()
    expect pair.decorated.sounds() == pair.bare.sounds()
  }
}

test "decoration doesn't move a currency sign from one number to the next" (count: u8) {
  for _ in 0..1 + count % 16 {
    var pair = Pair.new()
    pair.add_amount()
    pair.add_words(sim.one_of(["", " "]))
    pair.add_sign()
    pair.add_words(sim.one_of(["", " "]))
    pair.add_amount()
    expect pair.decorated.sounds() == pair.bare.sounds()
  }
}

test "emphasis around a number's groups changes nothing that's heard" (count: u8) {
  for _ in 0..1 + count % 16 {
    var pair = Pair.new()
    pair.add_amount()
    expect pair.decorated.sounds() == pair.bare.sounds()
  }
}

test "decoration between two digits makes two numbers" {
  (open, close) = each(emphasis + quotes.filter(quote => quote.0 != "'"))
  values = [Value { name: "x", text: "1" }, Value { name: "y", text: "800" }]
  decorated = Phrase { pattern: `{x}` + each("", " ") + open + `{y}` + close, values }
  expect decorated.sounds() == Phrase { pattern: `{x} ev {y}`, values }.sounds()
}

test "a range ends in its currency, and begins as its first price does" (count: u8) {
  lira = Phrase { pattern: "₺" }.sounds()[1]
  for _ in 0..1 + count % 16 {
    var pair = Pair.new()
    is_sign_first = not chance(4)
    if is_sign_first {
      pair.add("₺", may_quote: true)
      pair.add_words(sim.one_of(["", "", " ", "-"]))
    }

    pair.add_amount()
    if not is_sign_first {
      pair.add_words(sim.one_of(["", " "]))
      pair.add("₺", may_quote: true)
    }

    article = pair.bare.sounds()[0]
    pair.add(sim.one_of(["-", "–", "\u{2010}", "\u{2011}"]), may_quote: false)
    pair.add_amount()
    for phrase in [pair.bare, pair.decorated] { expect phrase.sounds() == [article, lira] }
  }
}

test "an amount ends in a currency just if it does so without its pronunciation" (count: u8) {
  lira = Phrase { pattern: "₺" }.sounds()[1]
  for _ in 0..1 + count % 16 {
    var pair = Pair.new()
    pair.add_words(sim.one_of(["", "", "-", "ev ", "5", "5 ", "$5 "]))
    pair.add("₺", may_quote: false)
    pair.add_words(sim.one_of(["", "", " ", "  ", "\n"]))
    pair.add(sim.one_of(["", "-", "−", "+", ",", ".", "--", "- ", "–", "/"]), may_quote: false)
    pair.add("50", may_quote: true, pronunciation: "elli")
    for phrase in [pair.bare, pair.decorated] {
      spelled = phrase.values.map(value => Value { ..value, pronunciation: none })
      is_price = Phrase { ..phrase, values: spelled }.sounds()[1] == lira
      expect phrase.sounds()[1].0 == if is_price { "yı" } else { "yi" }
    }
  }
}

test "a range is heard the same however it's divided" (a: Amount, b: Amount, cuts: List<Cut>) {
  text = a.text() + each("-", "–") + b.text()
  (phrase, values) = divide(text, cuts)
  sample = each(Sample.all)
  expect outcomes(sample.fill_around(phrase, values)) == outcomes(sample.fill(text))
}

// Whether it has a currency sign, and where that's written.
type Priced = plain | sign_first | sign_last

test "a row of amounts ends in its last one's currency, or else its digits" (
  earlier: List<(u8, Priced, u8)>,
  last: (u8, Priced, u8),
) {
  var row = List<Text>()
  for (number, priced, pick) in earlier.first_items(2) + [last] {
    amount = one_of(["", "", "-", "+", "−"], pick) + "{number % 100}" + one_of(["", ",5"], pick / 5)
    space = " ".repeat(pick / 10 % 2)

    // In "5 ₺ 6" the sign is the first number's, so it's only set apart at the start of a row.
    row.push(match priced {
      :plain => amount
      :sign_first => if row.is_empty() { "₺{space}{amount}" } else { "₺{amount}" }
      :sign_last => "{amount}{space}₺"
    })
  }

  said = if last.1 is :plain { row[row.size - 1][..] } else { "lira" }
  expect forms(Sample.turkish.fill(row.join(" "))) == forms(Sample.turkish.fill(said))
}
