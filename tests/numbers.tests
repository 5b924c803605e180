// Numbers, which are heard by their spoken names, however they're divided among values and words.

import endings { Value }

import ./helpers { dative, english, fill_xyz, forms, hungarian, outcomes, text_and_names, turkish }
import ./phrases { Amount, Cut, Sample, divide }

test "a number in pieces is heard whole" {
  expect dative(`{x}.000`, ["5"]) == "5.000'e | x"
  expect text_and_names(hungarian, `{A|A(z)} {x}00 méter`, ["1"]) == "A 100 méter | x"
  expect text_and_names(hungarian, `{A|A(z)} {x}00 méter`, ["5"]) == "Az 500 méter | x"
  expect text_and_names(english, `{a|a(n)} 1{x}-day trip`, ["8"]) == "an 18-day trip | x"
}

test "a time in pieces is a doubt" {
  filled = fill_xyz(turkish, `Saat {x}:{y}'{locative|(de)}`, ["12", "00"])
  expect filled.text == "Saat 12:00'(de)"
  expect filled.choices[0].reason == :doubt(:unreadable_number("12:00"))
}

test "an empty value is a doubt only if it's next to the choice" {
  expect dative(each(`5{x}`, `5<b>{x}</b>`), [""]).ends_with("'(y)e | x?")
  expect text_and_names(english, `{a|a(n)} {x}8`, [""]) == "a(n) 8 | x?"
  expect text_and_names(english, `{a|a(n)} ${x}`, [""]) == "a(n) $ | x?"
  expect dative(`{x}{y}0`, ["1", ""]) == "10'a | x"
}

test "a value beside a number isn't part of it" {
  expect dative(`{x} 6`, ["5"]) == "5 6'ya | -"
  expect dative(`{x}-6`, ["5"]) == "5-6'ya | -"
  expect dative(`{x} {y}`, ["50 ₺", "3"]) == "50 ₺ 3'e | y"
  expect dative(`{x} {y}`, ["50 ₺", "Nike=nayki"]) == "50 ₺ Nike'ye | y"
  expect text_and_names(english, `{a|a(n)} ${x}`, ["apple"]) == "an $apple | x"
}

test "a full stop after a number is an ordinal's, unless a word follows" {
  expect fill_xyz(turkish, `{x}.'{dative|}`, ["3"]).choices[0].reason
    == :doubt(:unreadable_number("3."))
  expect dative(`{x}.b`, ["3"]) == "3.b'ye | -"
}

test "emphasis or a link beside a separator that joins digits makes no difference" {
  expect dative(`**{x}**.000`, ["5"]) == "**5**.000'e | x"
  expect dative(`[{x}](/p/6)._{y}_`, ["5", "000"]) == "[5](/p/6)._000_'e | y"
  expect text_and_names(turkish, `**{x}**:{y}'{locative|(de)}`, ["12", "00"])
    == "**12**:00'(de) | y?"
}

test "emphasis or a bracket between two digits ends a number" {
  expect dative(`{x}*{y}`, ["2", "0"]) == "2*0'a | y"
  expect dative(each(`{x} _{y}_`, `{x}[{y}](/p/6)`), ["5", "000"]).ends_with("'a | y")
}

// Says a number in full, from each language's own way of counting.
fn spoken(sample: Sample, n: Int) -> Text {
  (zero, ones, tens, scales) = match sample {
    :english => (
      "zero",
      "one two three four five six seven eight nine ten eleven twelve thirteen fourteen fifteen "
        + "sixteen seventeen eighteen nineteen",
      "ten twenty thirty forty fifty sixty seventy eighty ninety",
      "hundred:2 thousand:3 million:6 billion:9 trillion:12",
    )
    :hungarian => (
      "nulla",
      "egy kettő három négy öt hat hét nyolc kilenc",
      "tíz húsz harminc negyven ötven hatvan hetven nyolcvan kilencven",
      "száz:2 ezer:3 millió:6 milliárd:9 billió:12",
    )
    :korean => (
      "영",
      "일 이 삼 사 오 육 칠 팔 구",
      "십 이십 삼십 사십 오십 육십 칠십 팔십 구십",
      "백:2 천:3 만:4 억:8 조:12",
    )
    :turkish => (
      "sıfır",
      "bir iki üç dört beş altı yedi sekiz dokuz",
      "on yirmi otuz kırk elli altmış yetmiş seksen doksan",
      "yüz:2 bin:3 milyon:6 milyar:9 trilyon:12",
    )
  }

  if n == 0 { return zero }
  if ones.words().get(n - 1) is some(name) { return name }
  var size = 10, head = "{tens.words().get(n / 10 - 1) else ""}"
  for scale in scales.words() {
    [name, zeros] = scale.split(':').list() else panic("a scale has two parts")
    power = Int(10).pow(zeros.to_int() else panic("a scale has a size"))
    if power > n { break }
    says_one = sample is :english or power > 10_000
    head = if n / power == 1 and not says_one {
      "{name}"
    } else {
      "{spoken(sample, n / power)} {name}"
    }

    size = power
  }

  if n % size == 0 { head } else { "{head} {spoken(sample, n % size)}" }
}

fn expect_same_as_name(sample: Sample, n: Int) {
  // English may say these as years, in which case they begin with a vowel.
  is_year = sample is :english and (n / 100 == 11 or n / 100 == 18)
  by_name = sample.fill(spoken(sample, n))
  expect by_name.doubts().is_empty()
  expect forms(sample.fill("{n}")) == if is_year { ["?"] } else { forms(by_name) }
}

test "each small number takes the forms of its name" {
  sample = each(Sample.all)
  for n in 0..=2100 { expect_same_as_name(sample, n) }
}

type Lead = Int where 0 <= it <= 99_999
type Zeros = Int where 0 <= it <= 10

test "a large number takes the forms of its name" (
  sample: Sample,
  lead: Lead,
  zeros: Zeros,
  rest: u8,
) {
  n = lead * Int(10).pow(zeros)
  expect_same_as_name(sample, each(n, max(n - rest, 0)))
}

test "a leading zero needs both ways to say it to agree" (sample: Sample, n: u8, group: u8?) {
  (group_separator, decimal_separator) = if sample is :english | :korean {
    (",", ".")
  } else {
    (".", ",")
  }

  is_article = sample is :english | :hungarian
  thousands = group.map(digits => group_separator + Int(digits).zero_pad(3)) else ""
  fraction = if is_article { each("", "{decimal_separator}5") } else { "" }
  whole = "{1 + n % 99}{thousands}{fraction}"
  by_digit = forms(sample.fill(if is_article { "0" } else { whole.last_bytes(1) }))
  by_whole = forms(sample.fill(whole))
  for index, form in forms(sample.fill("0" + whole)) {
    expect form == if by_whole[index] == by_digit[index] { by_whole[index] } else { "?" }
  }
}

test "a number is heard the same however it's divided" (amount: Amount, cuts: List<Cut>) {
  (phrase, values) = divide(amount.text(), cuts)
  sample = each(Sample.all)
  (before, after) = each(("", ""), ("ev “", "” ev"), ("ev “", "”"), ("“", "” ev"))
  divided = sample.fill_around(before + phrase + after, values)
  whole = sample.fill_around(before + `{x}` + after, [Value { name: "x", text: amount.text() }])
  expect outcomes(divided) == outcomes(whole)
}
