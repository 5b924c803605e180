// Checks the rules in NOTES.md on generated input, against plain versions that share no code with
// the package.

import unicode

import endings { Language, TemplateError, Value }

import ./helpers { article, dative, fill, forms, outcomes, turkish }
import ./phrases { Amount, Cut, Sample, divide, one_of, text_of }
import ../samples

fn is_quote_or_bracket(c: Char) -> Bool {
  c is '"' | '\'' | '`' | '\u{ff02}' | '＇' | '❛'..='\u{275e}'
    or unicode.category(c) is :initial_punctuation | :final_punctuation | :close_punctuation
}

test "a value comes out as it went in" (sample: Sample, picks: List<u8>, any_text: Text) {
  text = each(text_of(picks), any_text)
  filled = sample.fill(text)

  // Only Turkish has a mark here. Other tests say which quotation marks it goes after.
  shown = unicode.split_where(text, unicode.is_default_ignorable).join("")
  unspaced = shown.replace(" »", "»").replace(" ›", "›")
  (unquoted, ending) = unicode.split_suffix_where(unspaced, is_quote_or_bracket)
  may_have_mark =
    sample is :turkish and unquoted.char_list().last() is some(c) and unicode.is_digit(c)
  written = filled.choices.map(chosen => {
    is_listed = filled.marks.any(mark => mark.at == chosen.at)
    has_mark = may_have_mark and chosen.reason is :rules(_) and (ending.is_empty() or is_listed)
    if has_mark { "'{chosen.form}" } else { chosen.form }
  })

  expect filled.text == match written {
    [article] => "{article} {text}"
    [first, second] => "{text}{first} {text}{second}"
    else => panic("a pattern has one choice or two")
  }

  for chosen in filled.choices {
    match chosen.reason {
      :doubt(_) => expect chosen.form == "?"
      :rules(cited) => expect chosen.form != "?" and cited[0].choice == chosen.name
    }
  }
}

test "spelling doesn't count beside a pronunciation" (sample: Sample, a: List<u8>, said: List<u8>) {
  expect sample.fill(text_of(a), text_of(said)).choices == sample.fill("", text_of(said)).choices
}

const words: List<Text> = [
  "ev", "okul", "kapı", "b", "THY", "책", "사과", "2", "3.", "5.000", "$8", "東",
]

// A word that's a value, a pronounced value or the template's own, and the values that it needs.
fn word_of(name: Str, pick: u8, kind: u8) -> (Text, List<Value>) {
  word = words[pick % words.size]
  match kind % 3 {
    0 => ("\{{name}}", [Value { name, text: word }])
    1 => ("\{{name}}", [Value { name, text: "@", pronunciation: word }])
    else => (word, [])
  }
}

test "a suffix after an aside is chosen just if both words take it" (a: (u8, u8), b: (u8, u8)) {
  (main, main_values) = word_of("x", a.0, a.1)
  (aside, aside_values) = word_of("y", b.0, b.1)
  values = main_values + aside_values
  (open, close) = each(("(", ")"), (" (", ")"), ("（", "）"), (", (“", "”)"), (" <i>(그 ", ")</i>"))
  sample = each(Sample.korean, Sample.turkish)
  by_main = forms(sample.fill_around(main, values))
  by_aside = forms(sample.fill_around(aside, values))
  for index, form in forms(sample.fill_around(main + open + aside + close, values)) {
    expect form == if by_main[index] == by_aside[index] { by_main[index] } else { "?" }
  }
}

// Turkish, as a grammar book gives it.
type Suffix = plural | accusative | dative | ablative | genitive | your | its | was

fn with_suffix(word: Str, suffix: Suffix) -> Text {
  letters = word.char_list().map(c => "{c}")
  last = letters[letters.size - 1]
  vowel = letters.last_where(letter => "aeıioöuü".contains(letter)) else panic("it has a vowel")
  a = if "aıou".contains(vowel) { "a" } else { "e" }
  i = match vowel {
    "a" | "ı" => "ı"
    "e" | "i" => "i"
    "o" | "u" => "u"
    else => "ü"
  }

  d = if "fıstıkçışahap".contains(last) and last != vowel { "t" } else { "d" }
  (y, n, s, linking) = if last == vowel { ("y", "n", "s", "") } else { ("", "", "", i) }
  word + match suffix {
    :plural => "l{a}r"
    :accusative => "{y}{i}"
    :dative => "{y}{a}"
    :ablative => "{d}{a}n"
    :genitive => "{n}{i}n"
    :your => "{linking}n{i}z"
    :its => "{s}{i}"
    :was => "{y}{d}{i}"
  }
}

test "a chain of suffixes agrees with a grammar book" (suffixes: List<Suffix>) {
  stem = each("okul", "göz", "kapı", "kedi", "Türk", "ağaç", "ütü", "radyo", "kardeş", "anne")
  var pattern = `{x}`, expected = "{stem}"
  for suffix in suffixes {
    pattern.add("\{{suffix.name}|?}")
    expected = with_suffix(expected, suffix)
  }

  expect fill(turkish, pattern, stem).text == expected
}

// The template spells out each suffix that isn't chosen, and the rules say each of those otherwise.
test "a chain agrees with the grammar book, whatever exceptions its letters have" (
  first: Suffix,
  steps: List<(Suffix, Bool)>,
) {
  stem = each("okul", "göz", "kapı", "kedi")
  var pattern = "\{x}\{{first.name}|?}", expected = with_suffix(stem, first)
  var letters = "", exceptions = Set<Text>()
  for (suffix, is_chosen) in steps.first_items(8) {
    added = "{with_suffix(expected, suffix).trim_prefix(expected)}"
    expected.add(added)
    pattern.add(if is_chosen { "\{{suffix.name}|?}" } else { added })
    letters = if is_chosen { "" } else { letters + added }
    if not is_chosen { exceptions.extend([copy letters, "*{added}"]) }
  }

  respelling = each("metre", "lira", "?")
  lines = exceptions.map(key => "say {key} = {respelling}\n")
  language = Language.parse(samples.turkish + lines.join(""))

  // The pronunciation keeps `say *ı` from respelling the stem itself.
  expect fill(language, pattern, stem, pronunciation: stem).text == expected
}

// Says a number in full, from each language's own way of counting.
fn spoken(sample: Sample, n: Int) -> Text {
  (zero, ones, tens, scales) = match sample {
    :english => (
      "zero",
      "one two three four five six seven eight nine ten eleven twelve thirteen fourteen fifteen "
        + "sixteen seventeen eighteen nineteen",
      "ten twenty thirty forty fifty sixty seventy eighty ninety",
      "hundred:2 thousand:3 million:6 billion:9 trillion:12",
    )
    :hungarian => (
      "nulla",
      "egy kettő három négy öt hat hét nyolc kilenc",
      "tíz húsz harminc negyven ötven hatvan hetven nyolcvan kilencven",
      "száz:2 ezer:3 millió:6 milliárd:9 billió:12",
    )
    :korean => (
      "영",
      "일 이 삼 사 오 육 칠 팔 구",
      "십 이십 삼십 사십 오십 육십 칠십 팔십 구십",
      "백:2 천:3 만:4 억:8 조:12",
    )
    :turkish => (
      "sıfır",
      "bir iki üç dört beş altı yedi sekiz dokuz",
      "on yirmi otuz kırk elli altmış yetmiş seksen doksan",
      "yüz:2 bin:3 milyon:6 milyar:9 trilyon:12",
    )
  }

  if n == 0 { return zero }
  if ones.words().get(n - 1) is some(name) { return name }
  var size = 10, head = "{tens.words().get(n / 10 - 1) else ""}"
  for scale in scales.words() {
    [name, zeros] = scale.split(':').list() else panic("a scale has two parts")
    power = Int(10).pow(zeros.to_int() else panic("a scale has a size"))
    if power > n { break }
    says_one = sample is :english or power > 10_000
    head = if n / power == 1 and not says_one {
      "{name}"
    } else {
      "{spoken(sample, n / power)} {name}"
    }

    size = power
  }

  if n % size == 0 { head } else { "{head} {spoken(sample, n % size)}" }
}

fn expect_same_as_name(sample: Sample, n: Int) {
  // English may say these as years, in which case they begin with a vowel.
  is_year = sample is :english and (n / 100 == 11 or n / 100 == 18)
  by_name = sample.fill(spoken(sample, n))
  expect by_name.doubts().is_empty()
  expect forms(sample.fill("{n}")) == if is_year { ["?"] } else { forms(by_name) }
}

test "each small number takes the forms of its name" {
  sample = each(Sample.all)
  for n in 0..=2100 { expect_same_as_name(sample, n) }
}

type Lead = Int where 0 <= it <= 99_999
type Zeros = Int where 0 <= it <= 10

test "a large number takes the forms of its name" (
  sample: Sample,
  lead: Lead,
  zeros: Zeros,
  rest: u8,
) {
  n = lead * Int(10).pow(zeros)
  expect_same_as_name(sample, each(n, max(n - rest, 0)))
}

test "a leading zero needs both ways to say it to agree" (sample: Sample, n: u8, group: u8?) {
  (group_mark, decimal_mark) = if sample is :english | :korean { (",", ".") } else { (".", ",") }
  is_article = sample is :english | :hungarian
  thousands = group.map(digits => group_mark + Int(digits).zero_pad(3)) else ""
  fraction = if is_article { each("", "{decimal_mark}5") } else { "" }
  whole = "{1 + n % 99}{thousands}{fraction}"
  by_digit = forms(sample.fill(if is_article { "0" } else { whole.last_bytes(1) }))
  by_whole = forms(sample.fill(whole))
  for index, form in forms(sample.fill("0" + whole)) {
    expect form == if by_whole[index] == by_digit[index] { by_whole[index] } else { "?" }
  }
}

test "a Roman numeral is a doubt whatever is behind it" (
  sample: Sample,
  picks: (u8, u8, List<u8>),
) {
  numeral = ([picks.0, picks.1] + picks.2.first_items(2)).map(pick => one_of(["I", "V", "X"], pick))
  behind = each("", " ev", "-", "e", "th", "ik", "리니지")
  is_article = sample is :english | :hungarian
  text = if is_article { numeral.join("") + behind } else { behind + numeral.join("") }
  expect sample.fill(text).choices.all(chosen => chosen.reason is :doubt(:unreadable_number(_)))
}

test "a first letter that's said by its name is heard as it is alone" (letter: u8, picks: [u8; 2]) {
  small = one_of("a b e é f h i l m n o ö p r s u x y".words().list(), letter)
  capital = unicode.upper(small)
  more = one_of(["", " ev", "-8", ", X"], picks[0])
  inner = one_of(["K", "RNA", "Kart", "Ékszer", "XIV", "\u{200d}B2"], picks[1]) + more

  // These rules have no exceptions, which would come first, and may not name the letter.
  language =
    Language.parse(samples.hungarian.replace("letter x = iksz", each("letter x = iksz / eks", "")))

  (pattern, text) = each(
    (`{x}`, small + inner),
    (`{x}`, "“{capital}'s{more}”"),
    (`{x}`, "{capital}’s{more}"),
    (small + `{x}`, inner),
    (small + `‘{x}’`, inner),
    (small + inner, ""),
  )

  expect outcomes(fill(language, `{a|?} ` + pattern, text))
    == outcomes(fill(language, `{a|?} {x}`, capital))
}

test "an article doubts a lone capital just if it may be a numeral, however that's divided" (
  picks: [u8; 3],
  cuts: List<Cut>,
) {
  capital = one_of(["I", "V", "X", "M", "A"], picks[0])
  after = one_of([". ev", ".\u{a0}ev", ". ", ".", ".8", ".ev", ".\nev", " ev", ", ev"], picks[1])
  (open, close) = each(("", ""), ("„", "”"), ("'", "'"), ("« ", " »"), ("[", "](/p/6)"), ("*", "*"))
  inside = after.first_chars(picks[2] % 2)
  (first, first_values) = divide(capital + inside, cuts)
  rest = Value { name: "x", text: after.trim_prefix(inside) }
  phrase = open + first + close + each(`{x}`, rest.text[..])
  values = first_values + [rest]
  sample = each(Sample.english, Sample.hungarian)
  expected = if "IVX".contains(capital) and after.first_chars(2) is ". " | ".\u{a0}" {
    ["?"]
  } else {
    forms(sample.fill(capital))
  }

  expect forms(sample.fill_around(phrase, values)) == expected
}

test "a number is heard the same however it's divided" (amount: Amount, cuts: List<Cut>) {
  (phrase, values) = divide(amount.text(), cuts)
  sample = each(Sample.all)
  (before, after) = each(("", ""), ("ev “", "” ev"), ("ev “", "”"), ("“", "” ev"))
  divided = sample.fill_around(before + phrase + after, values)
  whole = sample.fill_around(before + `{x}` + after, [Value { name: "x", text: amount.text() }])
  expect outcomes(divided) == outcomes(whole)
}

test "a range is heard the same however it's divided" (a: Amount, b: Amount, cuts: List<Cut>) {
  text = a.text() + each("-", "–") + b.text()
  (phrase, values) = divide(text, cuts)
  sample = each(Sample.all)
  expect outcomes(sample.fill_around(phrase, values)) == outcomes(sample.fill(text))
}

// Whether it has a currency sign, and where that's written.
type Priced = plain | sign_first | sign_last

test "a row of amounts ends in its last one's currency, or else its digits" (
  earlier: List<(u8, Priced, u8)>,
  last: (u8, Priced, u8),
) {
  var row = List<Text>()
  for (number, priced, pick) in earlier.first_items(2) + [last] {
    amount = one_of(["", "", "-", "+", "−"], pick) + "{number % 100}" + one_of(["", ",5"], pick / 5)
    space = " ".repeat(pick / 10 % 2)

    // In "5 ₺ 6" the sign is the first number's, so it's only set apart at the start of a row.
    row.push(match priced {
      :plain => amount
      :sign_first => if row.is_empty() { "₺{space}{amount}" } else { "₺{amount}" }
      :sign_last => "{amount}{space}₺"
    })
  }

  said = if last.1 is :plain { row[row.size - 1][..] } else { "lira" }
  expect forms(Sample.turkish.fill(row.join(" "))) == forms(Sample.turkish.fill(said))
}

// Small letters only add to a word that has a value in it, so this draws exactly one number, and
// has a value begin it.
test "small letters add to a divided number" (n: u32, ending: u8, cuts: List<Cut>) {
  text = Int(n).with_commas().replace(",", each("", ".", " ")) + one_of(["", ",5", " ₺"], ending)
  (phrase, values) = divide(text, [Cut.value] + cuts)
  whole = Sample.turkish.fill_around(`{x}'m`, [Value { name: "x", text }])
  expect outcomes(Sample.turkish.fill_around(phrase + "'m", values)) == outcomes(whole)
}

test "small letters that touch a number are heard as they are in one value" (
  amount: Amount,
  cuts: List<Cut>,
  picks: [u8; 3],
) {
  small = ["", "x", "h", "m", "cm", "kg", "th", "lar", "uni", "개"]
  (before, after) = (one_of(small, picks[0]), one_of(small, picks[1]))
  digits = Amount { ..amount, sign: 0, ending: 0 }.text()
  (phrase, values) = divide(digits, [Cut.value] + cuts)

  // This exception has the letters and the digits together. A space before four digits makes two
  // numbers, and no exception runs from one number to another across pieces.
  groups = digits.replace("\u{202f}", " ").words().list()[1..]
  is_one_number = groups.all(group => group.char_list().get(3) is not some('0'..='9' | '٣'))
  exception = one_of(["", before + digits, digits + after, before + digits + after], picks[2])
  rules = samples.turkish + "before a\nstarts with vowel -> an\nelse -> a\n"
  language = Language.parse(
    rules
      + if is_one_number and exception.size > digits.size { "say {exception} = ükü" } else { "" }
  )

  (open, close) = each(("", ""), ("“", "”"), ("**", "**"))
  divided = language.fill(`{a|?} ` + before + open + phrase + close + after + `{its|?}`, values)
  whole = fill(language, `{a|?} {x}{its|?}`, before + digits + after)
  expect outcomes(divided) == outcomes(whole)
}

test "a pronounced piece's spelling doesn't count" (
  amount: Amount,
  cuts: List<Cut>,
  which: u8,
  spelling: List<u8>,
) {
  (phrase, values) = divide(amount.text(), cuts)
  if values.is_empty() { return }
  var pronounced = copy values
  pronounced[which % values.size].pronunciation = each("elli", "일")
  var respelled = copy pronounced
  respelled[which % values.size].text = text_of(spelling)
  sample = each(Sample.all)
  expect sample.fill_around(phrase, respelled).choices
    == sample.fill_around(phrase, pronounced).choices
}

test "a damaged rule file is refused or works" (cuts: List<(u16, u8)>, picks: List<u8>) {
  var lines = samples.turkish.lines().map(line => "{line}")
  for (line, pick) in cuts {
    edit damaged = lines[line % lines.size]
    damaged = damaged.first_bytes(pick / 4) + text_of([pick])
  }

  language = Language.parse(lines.join("\n")) catch e {
    expect 1 <= e.line <= lines.size
    return
  }

  _ = fill(language, `{x}{was|}{your|}`, text_of(picks)) catch TemplateError {
    problem: :unknown_choice(_),
    ..,
  } {
    return  // The damage renamed a choice.
  }
}

test "any template is refused or filled" (picks: List<u8>, value: List<u8>) {
  parts = [`{x}`, `{dative|e}`, `{plural|}`, `{`, `}`, `|`, `<`, `>`]
  pattern = picks
    .map(pick => if pick % 2 == 0 { "{parts[pick / 2 % 8]}" } else { text_of([pick]) })
    .join("")
  _ = fill(turkish, pattern, text_of(value)) catch e { expect pattern[e.at] is '{' | '}' }
}
