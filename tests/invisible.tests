// Invisible characters, in a value or a template, before a suffix or inside a word.

import sim
import unicode

import endings { Change, Filled, Language, Mark, Value }

import ./drawn { chance }
import ./helpers { expect_text, fill, hidden, hungarian, reports, turkish }
import ../samples

test "the mark goes after a bidi isolate" {
  expect_text(hungarian, `{x~}{in|ban}`, "⟨5⟩", "⟨5⟩-ben")
  expect_text(hungarian, `⟨{x~}⟩{in|ban}`, "5", "⟨5⟩-ben")
  expect_text(turkish, `{x}{dative|(y)e}`, "⟨6⟩", "⟨6⟩'ya")
  expect_text(hungarian, `{x}{in|ban}`, "⟨'5'⟩", "⟨'5'⟩-ben")
  expect_text(hungarian, `⟨«{x} ⟩»{in|ban}`, "5", "⟨«5 ⟩»-ben")
}

test "an isolate doesn't hide the template's own mark" {
  expect_text(turkish, `⟨{x}⟩'{dative|(y)e}`, "6", "⟨6⟩'ya")
  expect_text(turkish, `⟨{x}'⟩{dative|(y)e}`, "6", "⟨6'⟩ya")
  expect_text(turkish, `‘{x}’⟩{dative|(y)e}`, "6", "‘6’⟩ya")
}

test "a word changes behind an isolate" {
  expect_text(hungarian, `{x~}{in|ban}`, "⟨alma⟩", "⟨almá⟩ban")
  expect_text(hungarian, `⟨{x~}⟩{in|ban}`, "alma", "⟨almá⟩ban")
  expect_text(hungarian, `{x~}{with|val}`, "⟨CSS⟩", "⟨CSS⟩sel")
  held_back = fill(hungarian, `{x}{in|ban}`, hidden("⟨alma⟩"))
  expect held_back.text == hidden("⟨alma⟩ban")
  expect held_back.changes.map(change => (change.after, change.is_made))
    == [(hidden("⟨almá⟩"), false)]
}

test "a soft hyphen doesn't affect which change applies" {
  (value, text) = each(
    ("hu¬kuk", "hu¬kuku"),
    ("ki¬tap", "ki¬tabı"),
    ("ki¬tap¬", "ki¬tab¬ı"),
    ("şe¬hir", "şe¬hri"),
    ("ren¬k", "ren¬gi"),
    ("il¬hak", "il¬hağı"),
  )

  expect_text(turkish, `{x~}{accusative|(y)i}`, value, text)
  expect_text(hungarian, `{x~}{with|val}`, "Post¬C¬SS", "Post¬C¬SSsel")
  expect_text(hungarian, `{x~}{with|val}`, "ANN¬A", "ANN¬Ával")
}

fn pieces_of(list: Str) -> List<Text> { list.split('|').map(piece => "{piece}") }

// Unicode files the last three under accents and letters, so they're kept from a word's start.
const invisibles = pieces_of("\u{2068}|\u{2069}|\u{ad}|\u{200b}|\u{200e}|\u{fe0f}|\u{34f}|\u{3164}")

const words = pieces_of("alma|toll|hukuk|kitap|şehir|ANNA|CSS|m|cm|5|6|000|₺")
const signs = pieces_of("'|'|’|‘|„|”|“|«|»| |-|:|.|,|!|*|(|)")
const markup = pieces_of(`[|](/5)|<b>|<br>|<a href="|<img alt="|">`)
const slots = pieces_of(`{x~}|{x~}|{x}|{y~}`)
const suffixes = `{dative|} {dative|e} {with|} {bare|} {always|}`.words().map(slot => "{slot}")

fn more_rules(list: Str) -> Text {
  "after bare\nelse -> \"\"\nafter always\nelse -> \{{list}}ik\n"
}

const languages = [
  Language.parse(samples.hungarian + more_rules("long")),
  Language.parse(samples.turkish + more_rules("soft")),
]

fn any_invisible(from: [Text]) -> Text {
  if chance(2) { "" } else { sim.one_of(from) }
}

// Returns a value's text, and then the same with invisible characters where they mustn't matter.
fn any_value_text() -> (Text, Text) {
  word = if chance(5) { "" } else { sim.one_of(words) }
  start = if chance(3) { sim.one_of(signs) } else { "" }
  end = if chance(3) { sim.one_of(signs) } else { "" }
  hyphenated = word.char_list().map(c => "{c}" + if chance(4) { "\u{ad}" } else { "" }).join("")
  before = any_invisible(invisibles[..5]) + start + any_invisible(invisibles[..5])
  after = any_invisible(invisibles) + end + any_invisible(invisibles)
  (start + word + end, before + hyphenated + after)
}

fn without_invisibles(text: Str) -> Text {
  unicode.split_where(text, unicode.is_default_ignorable).join("")
}

fn only_invisibles(text: Str) -> List<Char> {
  text.char_list().filter(unicode.is_default_ignorable)
}

// All that a reader sees and that's reported, apart from where it is in the template.
fn as_seen(filled: Filled) -> Filled {
  Filled {
    text: without_invisibles(filled.text),
    choices: reports(filled),
    changes: filled.changes.map(change => {
      (before, after) = (without_invisibles(change.before), without_invisibles(change.after))
      Change { ..change, at: 0, before, after }
    }),
    marks: filled.marks.map(mark => Mark { ..mark, at: 0 }),
  }
}

test "invisible characters stay, and make no difference to any choice, change or mark" (count: u8) {
  language = languages[Sim.below(2)]
  for _ in 0..1 + count % 64 {
    (x, y) = (any_value_text(), any_value_text())
    pronunciation = if chance(4) { "alma" } else { none }
    var bare = "", pattern = "", inserted = List<Char>()
    for _ in 0..1 + Sim.below(8) {
      piece = sim.one_of(sim.one_of([slots, slots, suffixes, suffixes, signs, words, markup]))
      invisible = any_invisible(invisibles)
      bare.add(piece)
      pattern.add(piece + invisible)
      shown = if piece.starts_with("\{x") { x.1 } else if piece == `{y~}` { y.1 } else { "" }
      inserted.append(only_invisibles(shown + invisible))
    }

    filled = language.fill(pattern, [
      Value { name: "x", text: x.1, pronunciation },
      Value { name: "y", text: y.1 },
    ])

    plain = language.fill(bare, [
      Value { name: "x", text: x.0, pronunciation },
      Value { name: "y", text: y.0 },
    ])

    expect as_seen(filled) == as_seen(plain)
    expect only_invisibles(filled.text) == inserted
  }
}

test "an invisible character that Unicode files under accents isn't a template's letter" {
  expect as_seen(fill(hungarian, "\{x}\u{fe0f}\{x}\{dative|}", "'5'"))
    == as_seen(fill(hungarian, `{x}{x}{dative|}`, "'5'"))
}
