// Quotation marks around a value, which change no choice unless they end a number.

import endings { Value }

import ./drawn { quotes }
import ./helpers { dative, forms, reports }
import ./phrases { Sample, text_of }

test "the space inside French quotation marks doesn't part a value from its letters" {
  expect dative(`« {x} »m`, ["okul"]) == "« okul »m'a | x"
  expect dative("«\u{a0}\{x}\u{a0}»'m", ["okul"]).ends_with("»'m'a | x")
  expect dative(`« {x} » ev`, ["okul"]) == "« okul » ev'e | -"
  expect dative(`»ev« {x} »m«`, ["okul"]) == "»ev« okul »m«'ye | -"
}

test "a quotation mark ends a number, unless it's between a currency sign and its amount" {
  expect dative(`₺“{x}”`, ["5"]) == "₺“5”'ya | x"
  expect dative(`₺{x}`, ["“5”"]) == "₺“5”'ya | x"
  expect dative(`{x} “{y}”`, ["5", "000"]) == "5 “000”'a | y"
  expect dative(`“{x}”.000`, ["5"]) == "“5”.000'a | -"
}

test "quotation marks change no choice" (sample: Sample, picks: List<u8>) {
  text = text_of(picks)
  (open, close) = each(("\"", "\""), ("'", "'"), ("‘", "’"), ("« ", " »"), ("„", "”"), ("『", "』"))
  expect forms(sample.fill(open + text + close)) == forms(sample.fill(text))
}

// The words on each side have no piece of a number, since a quotation mark would end that number.
fn words_of(picks: [u8]) -> Text {
  drawn_words = picks.first_items(3).map(pick => text_of([pick]))
  drawn_words
    .filter(word => not word.char_list().any(c => c is '0'..='9' | '٣' | '$' | '.'))
    .join("")
}

test "a template's quotation marks around a value change nothing that's reported" (
  sample: Sample,
  picks: List<u8>,
  around: (List<u8>, List<u8>),
  is_pronounced: Bool,
) {
  text = text_of(picks.first_items(4))
  values = [Value { name: "x", text, pronunciation: if is_pronounced { text } else { none } }]
  (before, after) = (words_of(around.0), words_of(around.1))
  (open, close) = each(quotes)
  expect reports(sample.fill_around(before + open + `{x}` + close + after, values))
    == reports(sample.fill_around(before + `{x}` + after, values))
}
