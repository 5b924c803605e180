// Letters that are said by their names, and capitals that may be Roman numerals.

import unicode

import endings { Language, Value }

import ./helpers { article, dative, fill, forms, outcomes, text_and_names }
import ./phrases { Cut, Sample, divide, one_of }
import ../samples

test "a lone I, V or X before a full stop and a space may be a numeral" {
  expect article(`{x}`, ["V. kerület"]) == "a(z) V. kerület | x?"
  expect article(`{x}`, ["X. kerület"]) == "a(z) X. kerület | x?"
  expect article(`{x}. kerület`, ["V"]) == "a(z) V. kerület | x?"
  expect article(`{x} kerület`, ["I."]) == "a(z) I. kerület | x?"
  expect article(`**{x}**. kerület`, ["„V”"]) == "a(z) **„V”**. kerület | x?"
  expect article(`V. {x}`, ["kerület"]) == "a(z) V. kerület | -?"
}

test "any other letter or number before a full stop is said as it is elsewhere" {
  expect article(`{x}`, ["M. Nagy"]) == "az M. Nagy | x"
  expect article(`{x}. kerület`, ["5"]) == "az 5. kerület | x"
  expect article(`{x}. kerület`, ["V=ötödik"]) == "az V. kerület | x"
  expect article(`{x}.{y}`, ["X", " kerület=kerület"]) == "az X. kerület | x"
  expect article(`{x}.`, ["X"]) == "az X. | x"
  expect dative(`{x}`, ["V. X"]) == "V. X'e | x"
}

test "an exception comes before a lone numeral's doubt" {
  language = Language.parse(samples.hungarian + "say V. = ötödik")
  expect text_and_names(language, `{a|a(z)} {x}`, ["V. kerület"]) == "az V. kerület | x"
  expect text_and_names(language, `{a|a(z)} {x}. kerület`, ["V"]) == "az V. kerület | x"
}

test "a Roman numeral is a doubt whatever is behind it" (
  sample: Sample,
  picks: (u8, u8, List<u8>),
) {
  numeral = ([picks.0, picks.1] + picks.2.first_items(2)).map(pick => one_of(["I", "V", "X"], pick))
  behind = each("", " ev", "-", "e", "th", "ik", "리니지")
  is_article = sample is :english | :hungarian
  text = if is_article { numeral.join("") + behind } else { behind + numeral.join("") }
  expect sample.fill(text).choices.all(chosen => chosen.reason is :doubt(:unreadable_number(_)))
}

test "a first letter that's said by its name is heard as it is alone" (letter: u8, picks: [u8; 2]) {
  small = one_of("a b e é f h i l m n o ö p r s u x y".words().list(), letter)
  capital = unicode.upper(small)
  more = one_of(["", " ev", "-8", ", X"], picks[0])
  inner = one_of(["K", "RNA", "Kart", "Ékszer", "XIV", "\u{200d}B2"], picks[1]) + more

  // These rules have no exceptions, which would come first, and may not name the letter.
  language =
    Language.parse(samples.hungarian.replace("letter x = iksz", each("letter x = iksz / eks", "")))

  (pattern, text) = each(
    (`{x}`, small + inner),
    (`{x}`, "“{capital}'s{more}”"),
    (`{x}`, "{capital}’s{more}"),
    (small + `{x}`, inner),
    (small + `‘{x}’`, inner),
    (small + inner, ""),
  )

  expect outcomes(fill(language, `{a|?} ` + pattern, text))
    == outcomes(fill(language, `{a|?} {x}`, capital))
}

test "an article doubts a lone capital just if it may be a numeral, however that's divided" (
  picks: [u8; 3],
  cuts: List<Cut>,
) {
  capital = one_of(["I", "V", "X", "M", "A"], picks[0])
  after = one_of([". ev", ".\u{a0}ev", ". ", ".", ".8", ".ev", ".\nev", " ev", ", ev"], picks[1])
  (open, close) = each(("", ""), ("„", "”"), ("'", "'"), ("« ", " »"), ("[", "](/p/6)"), ("*", "*"))
  inside = after.first_chars(picks[2] % 2)
  (first, first_values) = divide(capital + inside, cuts)
  rest = Value { name: "x", text: after.trim_prefix(inside) }
  phrase = open + first + close + each(`{x}`, rest.text[..])
  values = first_values + [rest]
  sample = each(Sample.english, Sample.hungarian)
  expected = if "IVX".contains(capital) and after.first_chars(2) is ". " | ".\u{a0}" {
    ["?"]
  } else {
    forms(sample.fill(capital))
  }

  expect forms(sample.fill_around(phrase, values)) == expected
}
