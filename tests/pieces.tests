// Text that's put together from several values and the template's own signs.

import endings { Language }

import ./helpers { article, dative, english, fill_xyz, hungarian, object, text_and_names, turkish }
import ../samples

test "two values of letters are heard apart" {
  expect dative(`{x}{y}`, ["sa", "at"]) == "saat'a | y"
}

test "letters after a suffix add to its word, even if that's the template's own" {
  expect text_and_names(turkish, `{x} TL'{its|?}n{locative|?}`, ["5"]) == "5 TL'sinde | - -"
  expect text_and_names(turkish, `{x}km'{its|?}n{dative|?}`, ["5"]) == "5km'sine | - -"
  expect text_and_names(turkish, `{x} okul{its|?}n{accusative|?}`, ["Ankara"])
    == "Ankara okulunu | - -"
}

const with_metre = Language.parse(samples.turkish + "say m = metre")

test "small letters that touch a digit are heard as they are in one value" {
  expect dative(`{x}cm`, ["6"]) == "6cm'(y)e | x?"
  expect dative(`{x}kg`, ["6"]) == "6kg'a | -"
  expect dative(`{x}.000m`, ["6"]) == "6.000m'ye | x"
  expect text_and_names(with_metre, `{x}m'{dative|(y)e}`, ["6"]) == "6m'ye | -"
  expect text_and_names(english, `{a|a(n)} x{x}`, ["86"]) == "an x86 | x"
  expect text_and_names(english, `{a|a(n)} h{x}`, ["1"]) == "an h1 | x"
  expect object(`{x}개`, ["3"]) == "3개를 | x"
}

test "marks around a number don't part it from small letters" {
  pattern = each(`“{x}”cm`, `'{x}'cm`, `‘{x}’cm`, `« {x} »cm`, `**{x}**cm`, `[{x}](/p)cm`)
  expect dative(pattern, ["6"]).ends_with("cm'(y)e | x?")
  expect dative(`{x}cm`, ["‘6’"]) == "‘6’cm'(y)e | x?"
  expect text_and_names(english, `{a|a(n)} x'{x}'`, ["86"]) == "an x'86' | x"
}

test "an exception may have both the template's letters and a value's digits" {
  exceptions = "say mp3 = empetri\nsay mp30 = empetirti\nsay 4x4 = cip\nsay 3d = tridı"
  language = Language.parse(samples.turkish + exceptions)
  expect text_and_names(language, `mp{x}'{dative|?}`, ["3"]) == "mp3'ye | x"
  expect text_and_names(language, `{x}x{y}'{locative|?}`, ["4", "4"]) == "4x4'te | y"
  expect text_and_names(language, `{x}d'{dative|?}`, ["3"]) == "3d'ya | x"
  expect text_and_names(language, `{x}x4'{locative|?}`, ["4"]) == "4x4'te | -"
  expect text_and_names(language, `mp3{x}'{dative|?}`, ["0"]) == "mp30'ye | x"
  expect text_and_names(language, `{x}{y}'{dative|?}`, ["mp", "3"]) == "mp3'e | y"
}

test "letters beyond an apostrophe, a hyphen or a colon, or beside a pronunciation, are an affix" {
  expect text_and_names(turkish, `{x}'m{dative|(y)e}`, ["6"]) == "6'ma | x"
  pattern = each(`{x}’m`, `{x}-m`, `{x}:m`, `‘{x}’'m`, `**{x}**'m`)
  expect text_and_names(turkish, pattern + `{dative|(y)e}`, ["6"]).ends_with("ma | x")
  expect text_and_names(turkish, `5'{x}'m{dative|(y)e}`, ["000"]) == "5'000'm(y)e | x?"
  expect text_and_names(english, `{a|a(n)} l'‘{x}’`, ["8"]) == "a l'‘8’ | x"
  expect dative(`{x}cm`, ["6=altı"]) == "6cm'a | x"
  expect text_and_names(english, `{a|a(n)} x{x}`, ["86=eighty-six"]) == "a x86 | x"
}

test "small letters that touch a form are part of its word, even if they have an exception" {
  expect text_and_names(with_metre, `{x}{was|}m {too|de}`, ["hasta"]) == "hastaydım da | x x"
  expect text_and_names(with_metre, `{x}{was|}m, {too|de}`, ["hasta"]) == "hastaydım, da | x x"
  expect text_and_names(with_metre, `{x}{was|}'m {too|de}`, ["hasta"]) == "hastaydı'm da | x x"
  expect text_and_names(with_metre, `{x}{was|} m {too|de}`, ["hasta"]) == "hastaydı m de | x -"
}

test "a lone I, V or X before a full stop and a space may be a numeral" {
  expect article(`{x}`, ["V. kerület"]) == "a(z) V. kerület | x?"
  expect article(`{x}`, ["X. kerület"]) == "a(z) X. kerület | x?"
  expect article(`{x}. kerület`, ["V"]) == "a(z) V. kerület | x?"
  expect article(`{x} kerület`, ["I."]) == "a(z) I. kerület | x?"
  expect article(`**{x}**. kerület`, ["„V”"]) == "a(z) **„V”**. kerület | x?"
  expect article(`V. {x}`, ["kerület"]) == "a(z) V. kerület | -?"
}

test "any other letter or number before a full stop is said as it is elsewhere" {
  expect article(`{x}`, ["M. Nagy"]) == "az M. Nagy | x"
  expect article(`{x}. kerület`, ["5"]) == "az 5. kerület | x"
  expect article(`{x}. kerület`, ["V=ötödik"]) == "az V. kerület | x"
  expect article(`{x}.{y}`, ["X", " kerület=kerület"]) == "az X. kerület | x"
  expect article(`{x}.`, ["X"]) == "az X. | x"
  expect dative(`{x}`, ["V. X"]) == "V. X'e | x"
}

test "an exception comes before a lone numeral's doubt" {
  language = Language.parse(samples.hungarian + "say V. = ötödik")
  expect text_and_names(language, `{a|a(z)} {x}`, ["V. kerület"]) == "az V. kerület | x"
  expect text_and_names(language, `{a|a(z)} {x}. kerület`, ["V"]) == "az V. kerület | x"
}

test "a value that ends in a space or a hyphen doesn't take the template's letters" {
  value = each("új ", "új\n", "új\u{a0}", "Bond-", "Bond\u{2011}", "új, ", "„új ”", "új \u{2069}")
  expect text_and_names(hungarian, `{x}film{in|ban}`, [value]) == "{value}filmben | -"
  expect text_and_names(hungarian, `({x})film{in|ban}`, [value]) == "({value})filmben | -"
}

test "one that ends in its word does, and so does one with a pronunciation" {
  expect text_and_names(hungarian, `{x}film{in|ban}`, ["új"]) == "újfilmban | x"
  expect text_and_names(hungarian, `{x}film{in|ban}`, ["új =új"]) == "új filmban | x"
  expect text_and_names(hungarian, `{x}'film{in|ban}`, ["Yahoo!"]) == "Yahoo!'filmban | x"
}

test "nor does a value that begins with one, for an article" {
  expect text_and_names(english, `{a|a(n)} x{x}`, ["-ray"]) == "an x-ray | -"
  expect text_and_names(english, `{a|a(n)} m{x}`, [" key"]) == "an m key | -"
}

test "punctuation after a template's letters leaves them in their word" {
  mark = each("!", ",", ".", "?", "…")
  expect text_and_names(turkish, "“\{x}m{mark}” \{too|de}", ["araba"]) == "“arabam{mark}” da | x"
  expect text_and_names(turkish, "**\{x}m**{mark} \{too|de}", ["araba"])
    == "**arabam**{mark} da | x"
  expect text_and_names(turkish, `{x}m, {too|de}`, ["okulu"]) == "okulum, da | x"
  expect text_and_names(hungarian, `„Kedves {x}né!”-{with|val}`, ["Kovács"])
    == "„Kedves Kovácsné!”-val | x"
  expect text_and_names(english, `{a|a(n)} …m{x}`, ["etre"]) == "a …metre | x"
}

test "nor does it hide a value, a form or the template's own word" {
  mark = each("!", ",", ".", "?", "…")
  expect text_and_names(turkish, "“\{x}{mark}” \{too|de}", ["araba"]) == "“araba{mark}” da | x"
  expect text_and_names(turkish, "\{x}\{plural|}{mark} \{too|de}", ["okul"])
    == "okullar{mark} da | x x"
  expect text_and_names(turkish, "**\{x} km**{mark} \{too|de}", ["6"]) == "**6 km**{mark} de | -"
}

test "a full stop that may be an ordinal's is still a doubt" {
  pattern = each(`{x}. {too|?}`, `**{x}**. {too|?}`, `“{x}.” {too|?}`)
  expect fill_xyz(turkish, pattern, [each("3", "3=üç")]).doubts().size == 1
  expect fill_xyz(turkish, `**3**. {too|?}`, []).doubts().size == 1
}
