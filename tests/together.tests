// Examples in which several features meet: markup, isolates, prices, asides, changes and marks.

import endings { Filled, Language }

import ./helpers { english, expect_text, fill, fill_xyz, hidden, hungarian, korean, turkish }
import ../samples

fn expect_result(filled: Filled, text: Str, changes: Int = 0, marks: Int = 0, doubts: Int = 0) {
  expect filled.text == hidden(text)
  expect (filled.changes.size, filled.marks.size, filled.doubts().size) == (changes, marks, doubts)
}

test "a title gets a change or a mark behind an isolate, and the address beside it doesn't" {
  link = hidden(`<a href="/{x~}{in|ban}" title="⟨{x~}⟩{in|ban}">`)
  expect_result(fill(hungarian, link, "alma"), `<a href="/almaban" title="⟨almá⟩ban">`, changes: 1)
  expect_result(fill(hungarian, link, "5"), `<a href="/5ben" title="⟨5⟩-ben">`, marks: 1)
}

test "a range between isolates ends in its currency, if it has one" {
  range = hidden(`⟨{x}⟩–⟨{y}⟩{dative|(y)e}`)
  texts = ["5", each("10", "10=on")]
  expect_result(fill_xyz(turkish, "₺" + range, texts), "₺⟨5⟩–⟨10⟩'ya", marks: 1)
  expect_result(fill_xyz(turkish, range, texts), "⟨5⟩–⟨10⟩'a", marks: 1)
}

test "a particle after an aside between isolates has to fit both words" {
  pattern = hidden(`⟨{x}⟩ (⟨{y}⟩){object|을(를)}`)
  expect_result(fill_xyz(korean, pattern, ["파일", "1"]), "⟨파일⟩ (⟨1⟩)을")
  expect_result(fill_xyz(korean, pattern, ["보고서", "1"]), "⟨보고서⟩ (⟨1⟩)을(를)", doubts: 1)
}

test "a chain goes on past a change and punctuation" {
  pattern = `“{x~}{its|}!” {too|de}`
  expect_result(fill(turkish, pattern, "kitap"), "“kitabı!” da", changes: 1)
  expect_result(fill(turkish, pattern, "renk"), "“rengi!” de", changes: 1)
}

test "an end in capitals applies to the word before an aside" {
  language = Language.parse(samples.turkish + "say *SQL = sikuıl")
  expect_text(language, `{x}'{dative|(y)e}`, "MySQL (9)", "MySQL (9)'a")
  expect_text(language, `{x}'{dative|(y)e}`, "MySQL (8)", "MySQL (8)'(y)e", doubts: 1)
}

test "an article hears a value between isolates, even an empty one" {
  pattern = `{a|a(n)} ⟨{x}⟩ pass`
  expect_text(english, pattern, "hour", "an ⟨hour⟩ pass")
  expect_text(english, pattern, "11-day", "an ⟨11-day⟩ pass")
  expect_text(english, pattern, "", "a(n) ⟨⟩ pass", doubts: 1)
}

test "one template suits initials, capitals that may be a word, and a digit" {
  pattern = `{a|a(z)} {x~}{with|val}`
  expect_result(fill(hungarian, pattern, "Audi TT"), "az Audi TTvel")
  expect_result(fill(hungarian, pattern, "IKEA"), "az IKEÁval", changes: 1)
  expect_result(fill(hungarian, pattern, "Audi A4"), "az Audi A4-gyel", marks: 1)
}

test "an ending applies to initials that have small letters after them" {
  expect_result(fill(hungarian, `{x~}{with|val}`, "GCCs"), "GCcsel", changes: 1)
}
