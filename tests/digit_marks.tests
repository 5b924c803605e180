// The mark between a digit and its suffix.

import endings { Filled, Language, Mark, Value }

import ./drawn { quotes }
import ./helpers { fill }

// `to` is a doubt after a consonant, and the others are always chosen.
const toy_rules = """
  class vowel = a e i o u
  class consonant = f g k l n r s t v w
  number 2 = two
  number 7 = seven
  change soft *k = g
  after to
    ends with vowel -> ta
  after in
    else -> \{soft}en
  after ness
    else -> lik
  after nothing
    else -> ""
  after dashed
    else -> -ne
  after apart
    else -> " ne"
  after square
    else -> 2
  before the
    else -> le
  """

const toy = Language.parse(toy_rules + "\ndigits need -")

fn toy_text(pattern: Str, text: Str = "2", pronunciation: Text? = none) -> Text {
  fill(toy, pattern, text, pronunciation).text
}

fn expect_no_mark(pattern: Str, text: Str = "2") {
  expect fill(toy, pattern, text) == fill(Language.parse(toy_rules), pattern, text)
}

test "a mark comes with its suffix and the line behind it, and is no part of the form" {
  filled = fill(toy, `Go {x}{to|}`, "gate 2")
  expect filled.text == "Go gate 2-ta"
  expect filled.choices.map(chosen => chosen.form) == ["ta"] and filled.changes.is_empty()
  expect filled.marks
    == [Mark { text: "-", choice: "to", at: 6, line: 22, wording: "digits need -" }]
  expect "{filled.marks[0]}" == `"-" before to, by line 22: digits need -`
}

test "rules without the line add no mark" {
  filled = fill(Language.parse(toy_rules), `{x}{to|}`, "2")
  expect filled.text == "2ta" and filled.marks.is_empty()
}

test "the digit may be a value's or the template's, in any script" {
  expect toy_text(`{x}{in|} {x~}{in|} 7{in|} {x}a7{in|} ٣{in|}`) == "2-en 2-en 7-en 2a7-en ٣-en"
}

test "a word that ends in anything else gets none" {
  expect_no_mark(`{x}{in|}`, each("tree", "2a", "2 ", "2-", "2%", "2.", "(2)", "*2*", "m²", ""))
  expect_no_mark(`{x}` + each("a", " ", "-", "'", "’", ":", ".", ")", "]") + `{in|}`)
}

test "the mark goes by the spelling, and not the pronunciation" {
  expect toy_text(`{x}{to|}`, "7", "setto") == "7-ta"
  expect toy_text(`7{x}{to|}`, "two", "two") == "7twota"
  expect toy_text(`7{x}{to|}`, "", "two") == "7-ta"
}

test "it goes after all that a suffix can touch a value through" {
  between =
    each("**", "_", "</b>", `<a href="/a">`, "](/a)", "](/a_(b))", "*</i>](/a)*", "\u{2069}")
  expect toy_text(`[{x}` + between + `{in|}`) == "[2{between}-en"
  expect toy_text(`[7` + between + `{empty}{in|}`) == "[7{between}-en"
}

test "it doesn't cross a line break or a link's opening bracket" {
  expect_no_mark(each(`{x}<br>{in|}`, `<p>{x}</p>{in|}`, "\{x}\n\{in|}", `{x}[{in|}](/a)`))
}

test "a digit in markup calls for none" {
  expect_no_mark(each(`<h7>{in|}`, `[a](/{x}){in|}`, `a<i id={x}>{in|}`, `{x}<i id="{in|}">`))
}

test "in a chain it goes once, on the first form that isn't empty" {
  expect toy_text(`{x}{nothing|}{empty}{ness|}{nothing|}{in|}`) == "2-ligen"
  expect toy_text(`{x}{to|}{in|}`, "7") == "7-en"
}

test "only a form that begins with a letter gets it" {
  expect_no_mark(`{x}` + each(`{dashed|}`, `{apart|}`, `{square|}`) + `{in|}`)
  expect_no_mark(`{x}{nothing|}`)
}

test "a neutral form or an article gets none, and nor does what follows it" {
  expect_no_mark(`{x}` + each(`{to|ta}`, `{to|-ta}`, `{to|7}`, `{the|}`) + `{in|}`, "7")
}

test "nothing in a link's address gets it" {
  expect_no_mark(
    each(
      `[{x}](/{x}{in|})`,
      `[{x}]({in|})`,
      `[a](/(7){x}{in|})`,
      `[a](</{x}{in|}>)`,
      `<a href="/{x}{in|}">`,
      `<a HREF=7{in|}>`,
    )
  )
}

test "a suffix in another attribute does, and marks are listed in the template's order" {
  filled = fill(toy, `{x}{to|} {x}<a href="7" title="{x}{in|}">{ness|}`, "2")
  expect filled.text == `2-ta 2<a href="7" title="2-en">-lik`
  expect filled.marks.map(mark => mark.choice) == ["to", "in", "ness"]
}

test "it goes after closing quotation marks, in the template or the value" {
  more: List<(Text, Text)> = [("„", "”"), ("‚", "‘"), ("›", "‹"), ("’", "’"), ("`", "`")]
  (open, close) = each(quotes + more)
  quoted = open + each("2", "gate 2", "Levi’s 2", "Levi's 2") + close
  expect toy_text(`Go {x}{in|}`, quoted) == "Go {quoted}-en"
  expect toy_text("Go ({quoted}\{in|})") == "Go ({quoted}-en)"
  expect toy_text("{open}**\{x}**{close}</b>\{in|}") == "{open}**2**{close}</b>-en"
  expect toy_text("{open}\{x}\{nothing|}{close}\{in|}") == "{open}2{close}-en"
  expect_no_mark("{open}\{x}a{close}\{in|}")
  expect_no_mark("{open}\{x}{close} \{in|}")
}

test "a mark that only closes needs no opening one" {
  close = each("”", "\"", "»", "」")
  expect toy_text(`{x}` + close + `{in|}`) == "2{close}-en"
  expect toy_text(`7{x}{in|}`, close) == "7{close}-en"
}

test "an opening quotation mark keeps it away, and so does a space that isn't a French mark's" {
  earlier = each("", "„a” ", "»a« ", "«a» ", "‚a‘ ")
  expect_no_mark(earlier + `{x}` + each("„", "“", "‘", "«", "‹", "「", " »", " ”") + `{in|}`)
  expect_no_mark(each(`“{x} ”{in|}`, "«\{x}\n»\{in|}"))
}

test "an apostrophe isn't taken for a closing quotation mark" {
  apostrophe = each("'", "’")
  earlier = each("Levi's ", "Levi’s ", "'a' ", "‘a’ ", "'Go!' ", `{x}'{in|} `, `“{x}”'{in|} `)
  expect_no_mark(earlier + `{x}` + apostrophe + `{in|}`)
  expect_no_mark(`{x}` + apostrophe + `{in|}`, each("'72", "‘72"))
  expect_no_mark(`‘{x}{in|}’`, "2" + apostrophe)
  expect_no_mark(`‘{x}’` + apostrophe + `{in|}`)
  expect_no_mark(`<img alt='{x}’{in|}'>`)
}

test "an apostrophe isn't put next to a single quotation mark" {
  mark = each("'", "’")
  language = Language.parse(toy_rules + "\ndigits need {mark}")
  expect fill(language, `'{x}'{in|} ‘{x}’*{in|}* “‘{x}’”{in|}`, "2").text
    == "'2'en ‘2’*en* “‘2’”{mark}en"
}
