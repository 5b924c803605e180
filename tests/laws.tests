// Checks the rules in NOTES.md on generated input, against plain versions that share no code with
// the package.

import unicode

import endings { Language, TemplateError, Value }

import ./helpers { article, dative, fill, forms, outcomes, turkish }
import ./phrases { Cut, Sample, divide, one_of, text_of }
import ../samples

fn is_quote_or_bracket(c: Char) -> Bool {
  c is '"' | '\'' | '`' | '\u{ff02}' | '＇' | '❛'..='\u{275e}'
    or unicode.category(c) is :initial_punctuation | :final_punctuation | :close_punctuation
}

test "a value comes out as it went in" (sample: Sample, picks: List<u8>, any_text: Text) {
  text = each(text_of(picks), any_text)
  filled = sample.fill(text)

  // Only Turkish has a mark here. Other tests say which quotation marks it goes after.
  shown = unicode.split_where(text, unicode.is_default_ignorable).join("")
  unspaced = shown.replace(" »", "»").replace(" ›", "›")
  (unquoted, ending) = unicode.split_suffix_where(unspaced, is_quote_or_bracket)
  may_have_mark =
    sample is :turkish and unquoted.char_list().last() is some(c) and unicode.is_digit(c)
  written = filled.choices.map(chosen => {
    is_listed = filled.marks.any(mark => mark.at == chosen.at)
    has_mark = may_have_mark and chosen.reason is :rules(_) and (ending.is_empty() or is_listed)
    if has_mark { "'{chosen.form}" } else { chosen.form }
  })

  expect filled.text == match written {
    [article] => "{article} {text}"
    [first, second] => "{text}{first} {text}{second}"
    else => panic("a pattern has one choice or two")
  }

  for chosen in filled.choices {
    match chosen.reason {
      :doubt(_) => expect chosen.form == "?"
      :rules(cited) => expect chosen.form != "?" and cited[0].choice == chosen.name
    }
  }
}

// Turkish, as a grammar book gives it.
type Suffix = plural | accusative | dative | ablative | genitive | your | its | was

fn with_suffix(word: Str, suffix: Suffix) -> Text {
  letters = word.char_list().map(c => "{c}")
  last = letters[letters.size - 1]
  vowel = letters.last_where(letter => "aeıioöuü".contains(letter)) else panic("it has a vowel")
  a = if "aıou".contains(vowel) { "a" } else { "e" }
  i = match vowel {
    "a" | "ı" => "ı"
    "e" | "i" => "i"
    "o" | "u" => "u"
    else => "ü"
  }

  d = if "fıstıkçışahap".contains(last) and last != vowel { "t" } else { "d" }
  (y, n, s, linking) = if last == vowel { ("y", "n", "s", "") } else { ("", "", "", i) }
  word + match suffix {
    :plural => "l{a}r"
    :accusative => "{y}{i}"
    :dative => "{y}{a}"
    :ablative => "{d}{a}n"
    :genitive => "{n}{i}n"
    :your => "{linking}n{i}z"
    :its => "{s}{i}"
    :was => "{y}{d}{i}"
  }
}

test "a chain of suffixes agrees with a grammar book" (suffixes: List<Suffix>) {
  stem = each("okul", "göz", "kapı", "kedi", "Türk", "ağaç", "ütü", "radyo", "kardeş", "anne")
  var pattern = `{x}`, expected = "{stem}"
  for suffix in suffixes {
    pattern.add("\{{suffix.name}|?}")
    expected = with_suffix(expected, suffix)
  }

  expect fill(turkish, pattern, stem).text == expected
}

// The template spells out each suffix that isn't chosen, and the rules say each of those otherwise.
test "a chain agrees with the grammar book, whatever exceptions its letters have" (
  first: Suffix,
  steps: List<(Suffix, Bool)>,
) {
  stem = each("okul", "göz", "kapı", "kedi")
  var pattern = "\{x}\{{first.name}|?}", expected = with_suffix(stem, first)
  var letters = "", exceptions = Set<Text>()
  for (suffix, is_chosen) in steps.first_items(8) {
    added = "{with_suffix(expected, suffix).trim_prefix(expected)}"
    expected.add(added)
    pattern.add(if is_chosen { "\{{suffix.name}|?}" } else { added })
    letters = if is_chosen { "" } else { letters + added }
    if not is_chosen { exceptions.extend([copy letters, "*{added}"]) }
  }

  respelling = each("metre", "lira", "?")
  lines = exceptions.map(key => "say {key} = {respelling}\n")
  language = Language.parse(samples.turkish + lines.join(""))

  // The pronunciation keeps `say *ı` from respelling the stem itself.
  expect fill(language, pattern, stem, pronunciation: stem).text == expected
}

test "a Roman numeral is a doubt whatever is behind it" (
  sample: Sample,
  picks: (u8, u8, List<u8>),
) {
  numeral = ([picks.0, picks.1] + picks.2.first_items(2)).map(pick => one_of(["I", "V", "X"], pick))
  behind = each("", " ev", "-", "e", "th", "ik", "리니지")
  is_article = sample is :english | :hungarian
  text = if is_article { numeral.join("") + behind } else { behind + numeral.join("") }
  expect sample.fill(text).choices.all(chosen => chosen.reason is :doubt(:unreadable_number(_)))
}

test "a first letter that's said by its name is heard as it is alone" (letter: u8, picks: [u8; 2]) {
  small = one_of("a b e é f h i l m n o ö p r s u x y".words().list(), letter)
  capital = unicode.upper(small)
  more = one_of(["", " ev", "-8", ", X"], picks[0])
  inner = one_of(["K", "RNA", "Kart", "Ékszer", "XIV", "\u{200d}B2"], picks[1]) + more

  // These rules have no exceptions, which would come first, and may not name the letter.
  language =
    Language.parse(samples.hungarian.replace("letter x = iksz", each("letter x = iksz / eks", "")))

  (pattern, text) = each(
    (`{x}`, small + inner),
    (`{x}`, "“{capital}'s{more}”"),
    (`{x}`, "{capital}’s{more}"),
    (small + `{x}`, inner),
    (small + `‘{x}’`, inner),
    (small + inner, ""),
  )

  expect outcomes(fill(language, `{a|?} ` + pattern, text))
    == outcomes(fill(language, `{a|?} {x}`, capital))
}

test "an article doubts a lone capital just if it may be a numeral, however that's divided" (
  picks: [u8; 3],
  cuts: List<Cut>,
) {
  capital = one_of(["I", "V", "X", "M", "A"], picks[0])
  after = one_of([". ev", ".\u{a0}ev", ". ", ".", ".8", ".ev", ".\nev", " ev", ", ev"], picks[1])
  (open, close) = each(("", ""), ("„", "”"), ("'", "'"), ("« ", " »"), ("[", "](/p/6)"), ("*", "*"))
  inside = after.first_chars(picks[2] % 2)
  (first, first_values) = divide(capital + inside, cuts)
  rest = Value { name: "x", text: after.trim_prefix(inside) }
  phrase = open + first + close + each(`{x}`, rest.text[..])
  values = first_values + [rest]
  sample = each(Sample.english, Sample.hungarian)
  expected = if "IVX".contains(capital) and after.first_chars(2) is ". " | ".\u{a0}" {
    ["?"]
  } else {
    forms(sample.fill(capital))
  }

  expect forms(sample.fill_around(phrase, values)) == expected
}

test "a damaged rule file is refused or works" (cuts: List<(u16, u8)>, picks: List<u8>) {
  var lines = samples.turkish.lines().map(line => "{line}")
  for (line, pick) in cuts {
    edit damaged = lines[line % lines.size]
    damaged = damaged.first_bytes(pick / 4) + text_of([pick])
  }

  language = Language.parse(lines.join("\n")) catch e {
    expect 1 <= e.line <= lines.size
    return
  }

  _ = fill(language, `{x}{was|}{your|}`, text_of(picks)) catch TemplateError {
    problem: :unknown_choice(_),
    ..,
  } {
    return  // The damage renamed a choice.
  }
}

test "any template is refused or filled" (picks: List<u8>, value: List<u8>) {
  parts = [`{x}`, `{dative|e}`, `{plural|}`, `{`, `}`, `|`, `<`, `>`]
  pattern = picks
    .map(pick => if pick % 2 == 0 { "{parts[pick / 2 % 8]}" } else { text_of([pick]) })
    .join("")
  _ = fill(turkish, pattern, text_of(value)) catch e { expect pattern[e.at] is '{' | '}' }
}
