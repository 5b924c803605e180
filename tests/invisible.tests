// Invisible characters, in a value or a template, before a suffix or inside a word.

import endings { Filled, Language, Value }

import ../samples

const hungarian = Language.parse(samples.hungarian)
const turkish = Language.parse(samples.turkish)

// Here ⟨ and ⟩ stand for the bidi isolates, and ¬ for a soft hyphen.
fn hidden(text: Str) -> Text {
  text.replace("⟨", "\u{2068}").replace("⟩", "\u{2069}").replace("¬", "\u{ad}")
}

fn fill(language: Language, pattern: Str, text: Str) -> Filled {
  language.fill(hidden(pattern), [Value { name: "x", text: hidden(text) }])
}

fn expect_text(language: Language, pattern: Str, value: Str, text: Str) {
  filled = fill(language, pattern, value)
  expect filled.text == hidden(text) and filled.doubts().is_empty()
}

test "the mark goes after a bidi isolate" {
  expect_text(hungarian, `{x~}{in|ban}`, "⟨5⟩", "⟨5⟩-ben")
  expect_text(hungarian, `⟨{x~}⟩{in|ban}`, "5", "⟨5⟩-ben")
  expect_text(turkish, `{x}{dative|(y)e}`, "⟨6⟩", "⟨6⟩'ya")
  expect_text(hungarian, `{x}{in|ban}`, "⟨'5'⟩", "⟨'5'⟩-ben")
  expect_text(hungarian, `⟨«{x} ⟩»{in|ban}`, "5", "⟨«5 ⟩»-ben")
}

test "an isolate doesn't hide the template's own mark" {
  expect_text(turkish, `⟨{x}⟩'{dative|(y)e}`, "6", "⟨6⟩'ya")
  expect_text(turkish, `⟨{x}'⟩{dative|(y)e}`, "6", "⟨6'⟩ya")
  expect_text(turkish, `‘{x}’⟩{dative|(y)e}`, "6", "‘6’⟩ya")
}

test "a word changes behind an isolate" {
  expect_text(hungarian, `{x~}{in|ban}`, "⟨alma⟩", "⟨almá⟩ban")
  expect_text(hungarian, `⟨{x~}⟩{in|ban}`, "alma", "⟨almá⟩ban")
  expect_text(hungarian, `{x~}{with|val}`, "⟨CSS⟩", "⟨CSS⟩sel")
  unmarked = fill(hungarian, `{x}{in|ban}`, "⟨alma⟩")
  expect unmarked.text == hidden("⟨alma⟩ban")
  expect unmarked.changes.map(change => (change.after, change.is_made))
    == [(hidden("⟨almá⟩"), false)]
}

test "a soft hyphen doesn't affect which change applies" {
  (value, text) = each(
    ("hu¬kuk", "hu¬kuku"),
    ("ki¬tap", "ki¬tabı"),
    ("ki¬tap¬", "ki¬tab¬ı"),
    ("şe¬hir", "şe¬hri"),
    ("ren¬k", "ren¬gi"),
    ("il¬hak", "il¬hağı"),
  )

  expect_text(turkish, `{x~}{accusative|(y)i}`, value, text)
  expect_text(hungarian, `{x~}{with|val}`, "Post¬C¬SS", "Post¬C¬SSsel")
  expect_text(hungarian, `{x~}{with|val}`, "ANN¬A", "ANN¬Ával")
}
