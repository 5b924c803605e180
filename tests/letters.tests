// Which word a template's own small letters belong to, and whether punctuation alters that.

import sim

import endings { Heard, Language, Value }

import ./drawn { Side, chance, quotes }
import ./helpers {
  dative, english, fill, fill_xyz, hungarian, object, outcomes, text_and_names, turkish,
}
import ./phrases { Amount, Cut, Sample, divide, one_of }
import ../samples

test "two values of letters are heard apart" {
  expect dative(`{x}{y}`, ["sa", "at"]) == "saat'a | y"
}

test "letters after a suffix add to its word, even if that's the template's own" {
  expect text_and_names(turkish, `{x} TL'{its|?}n{locative|?}`, ["5"]) == "5 TL'sinde | - -"
  expect text_and_names(turkish, `{x}km'{its|?}n{dative|?}`, ["5"]) == "5km'sine | - -"
  expect text_and_names(turkish, `{x} okul{its|?}n{accusative|?}`, ["Ankara"])
    == "Ankara okulunu | - -"
}

const with_metre = Language.parse(samples.turkish + "say m = metre")

test "small letters that touch a digit are heard as they are in one value" {
  expect dative(`{x}cm`, ["6"]) == "6cm'(y)e | x?"
  expect dative(`{x}kg`, ["6"]) == "6kg'a | -"
  expect dative(`{x}.000m`, ["6"]) == "6.000m'ye | x"
  expect text_and_names(with_metre, `{x}m'{dative|(y)e}`, ["6"]) == "6m'ye | -"
  expect text_and_names(english, `{a|a(n)} x{x}`, ["86"]) == "an x86 | x"
  expect text_and_names(english, `{a|a(n)} h{x}`, ["1"]) == "an h1 | x"
  expect object(`{x}개`, ["3"]) == "3개를 | x"
}

test "decoration around a number doesn't part it from small letters" {
  pattern = each(`“{x}”cm`, `'{x}'cm`, `‘{x}’cm`, `« {x} »cm`, `**{x}**cm`, `[{x}](/p)cm`)
  expect dative(pattern, ["6"]).ends_with("cm'(y)e | x?")
  expect dative(`{x}cm`, ["‘6’"]) == "‘6’cm'(y)e | x?"
  expect text_and_names(english, `{a|a(n)} x'{x}'`, ["86"]) == "an x'86' | x"
}

test "an exception may have both the template's letters and a value's digits" {
  exceptions = "say mp3 = empetri\nsay mp30 = empetirti\nsay 4x4 = cip\nsay 3d = tridı"
  language = Language.parse(samples.turkish + exceptions)
  expect text_and_names(language, `mp{x}'{dative|?}`, ["3"]) == "mp3'ye | x"
  expect text_and_names(language, `{x}x{y}'{locative|?}`, ["4", "4"]) == "4x4'te | y"
  expect text_and_names(language, `{x}d'{dative|?}`, ["3"]) == "3d'ya | x"
  expect text_and_names(language, `{x}x4'{locative|?}`, ["4"]) == "4x4'te | -"
  expect text_and_names(language, `mp3{x}'{dative|?}`, ["0"]) == "mp30'ye | x"
  expect text_and_names(language, `{x}{y}'{dative|?}`, ["mp", "3"]) == "mp3'e | y"
}

test "letters beyond an apostrophe, a hyphen or a colon, or beside a pronunciation, are an affix" {
  expect text_and_names(turkish, `{x}'m{dative|(y)e}`, ["6"]) == "6'ma | x"
  pattern = each(`{x}’m`, `{x}-m`, `{x}:m`, `‘{x}’'m`, `**{x}**'m`)
  expect text_and_names(turkish, pattern + `{dative|(y)e}`, ["6"]).ends_with("ma | x")
  expect text_and_names(turkish, `5'{x}'m{dative|(y)e}`, ["000"]) == "5'000'm(y)e | x?"
  expect text_and_names(english, `{a|a(n)} l'‘{x}’`, ["8"]) == "a l'‘8’ | x"
  expect dative(`{x}cm`, ["6=altı"]) == "6cm'a | x"
  expect text_and_names(english, `{a|a(n)} x{x}`, ["86=eighty-six"]) == "a x86 | x"
}

test "small letters that touch a form are part of its word, even if they have an exception" {
  expect text_and_names(with_metre, `{x}{was|}m {too|de}`, ["hasta"]) == "hastaydım da | x x"
  expect text_and_names(with_metre, `{x}{was|}m, {too|de}`, ["hasta"]) == "hastaydım, da | x x"
  expect text_and_names(with_metre, `{x}{was|}'m {too|de}`, ["hasta"]) == "hastaydı'm da | x x"
  expect text_and_names(with_metre, `{x}{was|} m {too|de}`, ["hasta"]) == "hastaydı m de | x -"
}

test "a value that ends in a space or a hyphen doesn't take the template's letters" {
  value = each("új ", "új\n", "új\u{a0}", "Bond-", "Bond\u{2011}", "új, ", "„új ”", "új \u{2069}")
  expect text_and_names(hungarian, `{x}film{in|ban}`, [value]) == "{value}filmben | -"
  expect text_and_names(hungarian, `({x})film{in|ban}`, [value]) == "({value})filmben | -"
}

test "one that ends in its word does, and so does one with a pronunciation" {
  expect text_and_names(hungarian, `{x}film{in|ban}`, ["új"]) == "újfilmban | x"
  expect text_and_names(hungarian, `{x}film{in|ban}`, ["új =új"]) == "új filmban | x"
  expect text_and_names(hungarian, `{x}'film{in|ban}`, ["Yahoo!"]) == "Yahoo!'filmban | x"
}

test "nor does a value that begins with one, for an article" {
  expect text_and_names(english, `{a|a(n)} x{x}`, ["-ray"]) == "an x-ray | -"
  expect text_and_names(english, `{a|a(n)} m{x}`, [" key"]) == "an m key | -"
}

test "punctuation after a template's letters leaves them in their word" {
  punctuation = each("!", ",", ".", "?", "…")
  expect text_and_names(turkish, "“\{x}m{punctuation}” \{too|de}", ["araba"])
    == "“arabam{punctuation}” da | x"
  expect text_and_names(turkish, "**\{x}m**{punctuation} \{too|de}", ["araba"])
    == "**arabam**{punctuation} da | x"
  expect text_and_names(turkish, `{x}m, {too|de}`, ["okulu"]) == "okulum, da | x"
  expect text_and_names(hungarian, `„Kedves {x}né!”-{with|val}`, ["Kovács"])
    == "„Kedves Kovácsné!”-val | x"
  expect text_and_names(english, `{a|a(n)} …m{x}`, ["etre"]) == "a …metre | x"
}

test "nor does it hide a value, a form or the template's own word" {
  punctuation = each("!", ",", ".", "?", "…")
  expect text_and_names(turkish, "“\{x}{punctuation}” \{too|de}", ["araba"])
    == "“araba{punctuation}” da | x"
  expect text_and_names(turkish, "\{x}\{plural|}{punctuation} \{too|de}", ["okul"])
    == "okullar{punctuation} da | x x"
  expect text_and_names(turkish, "**\{x} km**{punctuation} \{too|de}", ["6"])
    == "**6 km**{punctuation} de | -"
}

test "a full stop that may be an ordinal's is still a doubt" {
  pattern = each(`{x}. {too|?}`, `**{x}**. {too|?}`, `“{x}.” {too|?}`)
  expect fill_xyz(turkish, pattern, [each("3", "3=üç")]).doubts().size == 1
  expect fill_xyz(turkish, `**3**. {too|?}`, []).doubts().size == 1
}

// These exceptions have a value's word and the template's letters together.
const with_phrases = Language.parse(
  samples.hungarian + """
    say új film = újdonság
    say film-új = ősfilm
    say km = kilométer
    """
)

const words: List<Text> = ["új", "Bond", "okul", "BKV", "e", "5", "20", "東", "ház (kert)"]
const letters: List<Text> = ["film", "m", "né", "ka", "sms", "km"]

// The form that a choice on this side of the phrase takes, and what it hears.
fn sounds(side: Side, phrase: Str, values: [Value]) -> (Text, List<Heard>) {
  pattern = if side is :before { `{a|?} ` + phrase } else { phrase + `{in|?}` }
  chosen = with_phrases.fill(pattern, values).choices.last() else panic("it has a choice")
  (chosen.form, chosen.heard)
}

fn outward(side: Side, far: Str, near: Str) -> Text {
  if side is :before { near + far } else { far + near }
}

test "letters beyond a value's space or hyphen are heard as they are in one value" (side: Side) {
  for _ in 0..16 {
    var text = if chance(8) { "" } else { sim.one_of(words) }
    text = outward(side, text, sim.one_of(["", "", ",", "!", "\u{2069}"]))
    text = outward(side, text, sim.one_of([" ", "\n", "\t", "\u{a0}", "-", "\u{2010}", " - "]))
    text = outward(side, text, sim.one_of(["", "", "", "\u{2069}", "…"]))
    (open, close) = if chance(3) { sim.one_of(quotes + [("(", ")")]) } else { ("", "") }
    added = sim.one_of(letters)
    (slot, value) = sim.one_of([(open + `{x}` + close, copy text), (`{x}`, open + text + close)])
    whole = outward(side, text, added)
    expect sounds(side, outward(side, slot, added), [Value { name: "x", text: value }])
      == sounds(side, `{x}`, [Value { name: "x", text: whole }])
  }
}

const ends_of_words: List<Text> =
  `{x} {x}m {x}né {x}'ka {x}km {x}{dative|?} {x}{dative|?}m {x}(ka) ({x})né alma`.words()
    .map(phrase => "{phrase}")

const joiners: List<Text> = ["", "", " ", "”", "’", "**", "_", "-", ":", "</b>", "\u{2069}"]

test "punctuation before a suffix never alters which word is heard" (count: u8) {
  for _ in 0..1 + count % 32 {
    phrase = sim.one_of(["", "ház ", "("]) + sim.one_of(ends_of_words)
    pronunciation = if chance(4) { "alma" } else { none }
    values = [Value { name: "x", text: sim.one_of(words), pronunciation }]
    (before, after) = (sim.one_of(joiners), sim.one_of(joiners))
    punctuation = sim.one_of([",", "!", "?", "…", "?!", "！", ".", "..."])

    // A full stop may be spoken if it isn't at the end, or if no letter is known to come before it.
    may_be_number = pronunciation is not none or values[0].text.to_int() is not none
    if punctuation.has('.')
        and phrase.ends_with("}")
        and (after is not " " | "”" or (may_be_number and phrase.ends_with(`{x}`))) {
      continue
    }

    expect sounds(:after, phrase + before + punctuation + after, values)
      == sounds(:after, phrase + before + after, values)
  }
}

// Small letters only add to a word that has a value in it, so this draws exactly one number, and
// has a value begin it.
test "small letters add to a divided number" (n: u32, ending: u8, cuts: List<Cut>) {
  text = Int(n).with_commas().replace(",", each("", ".", " ")) + one_of(["", ",5", " ₺"], ending)
  (phrase, values) = divide(text, [Cut.value] + cuts)
  whole = Sample.turkish.fill_around(`{x}'m`, [Value { name: "x", text }])
  expect outcomes(Sample.turkish.fill_around(phrase + "'m", values)) == outcomes(whole)
}

test "small letters that touch a number are heard as they are in one value" (
  amount: Amount,
  cuts: List<Cut>,
  picks: [u8; 3],
) {
  small = ["", "x", "h", "m", "cm", "kg", "th", "lar", "uni", "개"]
  (before, after) = (one_of(small, picks[0]), one_of(small, picks[1]))
  digits = Amount { ..amount, sign: 0, ending: 0 }.text()
  (phrase, values) = divide(digits, [Cut.value] + cuts)

  // This exception has the letters and the digits together. A space before four digits makes two
  // numbers, and no exception runs from one number to another across pieces.
  groups = digits.replace("\u{202f}", " ").words().list()[1..]
  is_one_number = groups.all(group => group.char_list().get(3) is not some('0'..='9' | '٣'))
  exception = one_of(["", before + digits, digits + after, before + digits + after], picks[2])
  rules = samples.turkish + "before a\nstarts with vowel -> an\nelse -> a\n"
  language = Language.parse(
    rules
      + if is_one_number and exception.size > digits.size { "say {exception} = ükü" } else { "" }
  )

  (open, close) = each(("", ""), ("“", "”"), ("**", "**"))
  divided = language.fill(`{a|?} ` + before + open + phrase + close + after + `{its|?}`, values)
  whole = fill(language, `{a|?} {x}{its|?}`, before + digits + after)
  expect outcomes(divided) == outcomes(whole)
}
