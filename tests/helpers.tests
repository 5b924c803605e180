// What most tests share: the samples, ways to fill a template, and ways to look at the result.

import endings { Chosen, Filled, Heard, Language, Reason, Value }

import ../samples

pub const english = Language.parse(samples.english)
pub const hungarian = Language.parse(samples.hungarian)
pub const korean = Language.parse(samples.korean)
pub const turkish = Language.parse(samples.turkish)

// The template may use `{x}`, and `{empty}`, which has no text.
pub fn fill(language: Language, pattern: Str, text: Str, pronunciation: Text? = none) -> Filled {
  values = [Value { name: "x", text, pronunciation }, Value { name: "empty", text: "" }]
  language.fill(pattern, values)
}

// The values are called x, y and z. One that's written "50=elli" has a pronunciation.
pub fn fill_xyz(language: Language, pattern: Str, texts: [Str]) -> Filled {
  var values = List<Value>()
  for index, written in texts {
    (text, pronunciation) = written.cut('=')
    values.push(Value { name: ["x", "y", "z"][index], text, pronunciation })
  }

  language.fill(pattern, values)
}

// Lets a test write ⟨ and ⟩ for the bidi isolates, and ¬ for a soft hyphen.
pub fn hidden(text: Str) -> Text {
  text.replace("⟨", "\u{2068}").replace("⟩", "\u{2069}").replace("¬", "\u{ad}")
}

// The template, the value and the text may all have `hidden` characters.
pub fn expect_text(language: Language, pattern: Str, value: Str, text: Str, doubts: Int = 0) {
  filled = fill(language, hidden(pattern), hidden(value))
  expect (filled.text, filled.doubts().size) == (hidden(text), doubts)
}

// Splits a list that has a semicolon or a line break between its examples.
pub fn split_examples(examples: Str) -> List<Text> {
  examples.replace("\n", "; ").split_text("; ").map(example => "{example}")
}

pub fn forms(filled: Filled) -> List<Text> { filled.choices.map(chosen => chosen.form) }

// What each choice heard and made of it, whichever value that came from.
pub fn outcomes(filled: Filled) -> List<(Text, Reason, List<Heard>)> {
  filled.choices.map(chosen => (chosen.form, chosen.reason, chosen.heard))
}

// All that's reported of the choices, apart from where they are in the template.
pub fn reports(filled: Filled) -> List<Chosen> {
  filled.choices.map(chosen => Chosen { ..chosen, at: 0 })
}

// The text, and then the value that the report names for each choice, with a ? if it's in doubt.
pub fn text_and_names(language: Language, pattern: Str, texts: [Str]) -> Text {
  filled = fill_xyz(language, pattern, texts)
  names = filled.choices.map(chosen => {
    (chosen.value else "-") + if chosen.reason is :doubt(_) { "?" } else { "" }
  })

  "{filled.text} | {names.join(" ")}"
}

// These give `text_and_names` for a phrase with a Turkish suffix, a Korean particle or a Hungarian
// article.
pub fn dative(phrase: Str, texts: [Str]) -> Text {
  text_and_names(turkish, phrase + `'{dative|(y)e}`, texts)
}

pub fn object(phrase: Str, texts: [Str]) -> Text {
  text_and_names(korean, phrase + `{object|을(를)}`, texts)
}

pub fn article(phrase: Str, texts: [Str]) -> Text {
  text_and_names(hungarian, `{a|a(z)} ` + phrase, texts)
}
