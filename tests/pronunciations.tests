// Values that have a pronunciation, alone and as pieces of a number.

import ./helpers { dative, english, fill_xyz, hungarian, text_and_names, turkish }
import ./phrases { Amount, Cut, Sample, divide, text_of }

test "a number with a pronounced piece further in is a doubt" {
  expect dative(`{x}.000`, ["5=beş"]) == "5.000'(y)e | x?"
  expect dative(`{x} 000`, ["5=beş"]) == "5 000'(y)e | x?"
  expect dative(`{x}{y}`, ["$=dolar", "6"]) == "$6'(y)e | y?"
  expect dative(`{x}{y}`, ["1=bir", "0 (okul)"]) == "10 (okul)'(y)e | y?"
  expect text_and_names(english, `{a|a(n)} 1{x}`, ["8=eight"]) == "a(n) 18 | x?"
  expect text_and_names(english, `{a|a(n)} 1 0{x}`, ["08=oh eight"]) == "a(n) 1 008 | x?"
  expect fill_xyz(turkish, `{x}.000'{dative|}`, ["5=beş"]).choices[0].reason
    == :doubt(:unreadable_number("….000"))
}

test "a pronounced piece next to the choice is heard" {
  expect dative(`{x}:{y}`, ["12", "00=on iki"]) == "12:00'ye | y"
  expect text_and_names(hungarian, `{A|A(z)} {x}00`, ["1=száz"]) == "A 100 | x"
}

test "a pronounced value that doesn't touch the number makes no doubt" {
  expect dative(`{x} {y}`, ["5=beş", "6"]) == "5 6'ya | y"
  expect dative(`{x}{y}`, ["5=beş", "0 ev"]) == "50 ev'e | y"
  expect dative(`{x}₺`, ["5=beş"]) == "5₺'ya | -"
  expect text_and_names(english, `{a|a(n)} {x} {y}`, ["8", "SQL=sequel"]) == "an 8 SQL | x"
}

test "spelling doesn't count beside a pronunciation" (sample: Sample, a: List<u8>, said: List<u8>) {
  expect sample.fill(text_of(a), text_of(said)).choices == sample.fill("", text_of(said)).choices
}

test "a pronounced piece's spelling doesn't count" (
  amount: Amount,
  cuts: List<Cut>,
  which: u8,
  spelling: List<u8>,
) {
  (phrase, values) = divide(amount.text(), cuts)
  if values.is_empty() { return }
  var pronounced = copy values
  pronounced[which % values.size].pronunciation = each("elli", "일")
  var respelled = copy pronounced
  respelled[which % values.size].text = text_of(spelling)
  sample = each(Sample.all)
  expect sample.fill_around(phrase, respelled).choices
    == sample.fill_around(phrase, pronounced).choices
}
