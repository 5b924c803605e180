// Checks chains of Turkish suffixes against a plain version that shares no code with the package.

import endings { Language }

import ./helpers { dative, fill, turkish }
import ../samples

// Turkish, as a grammar book gives it.
type Suffix = plural | accusative | dative | ablative | genitive | your | its | was

fn with_suffix(word: Str, suffix: Suffix) -> Text {
  letters = word.char_list().map(c => "{c}")
  last = letters[letters.size - 1]
  vowel = letters.last_where(letter => "aeıioöuü".contains(letter)) else panic("it has a vowel")
  a = if "aıou".contains(vowel) { "a" } else { "e" }
  i = match vowel {
    "a" | "ı" => "ı"
    "e" | "i" => "i"
    "o" | "u" => "u"
    else => "ü"
  }

  d = if "fıstıkçışahap".contains(last) and last != vowel { "t" } else { "d" }
  (y, n, s, linking) = if last == vowel { ("y", "n", "s", "") } else { ("", "", "", i) }
  word + match suffix {
    :plural => "l{a}r"
    :accusative => "{y}{i}"
    :dative => "{y}{a}"
    :ablative => "{d}{a}n"
    :genitive => "{n}{i}n"
    :your => "{linking}n{i}z"
    :its => "{s}{i}"
    :was => "{y}{d}{i}"
  }
}

test "a chain of suffixes agrees with a grammar book" (suffixes: List<Suffix>) {
  stem = each("okul", "göz", "kapı", "kedi", "Türk", "ağaç", "ütü", "radyo", "kardeş", "anne")
  var pattern = `{x}`, expected = "{stem}"
  for suffix in suffixes {
    pattern.add("\{{suffix.name}|?}")
    expected = with_suffix(expected, suffix)
  }

  expect fill(turkish, pattern, stem).text == expected
}

// The template spells out each suffix that isn't chosen, and the rules say each of those otherwise.
test "a chain agrees with the grammar book, whatever exceptions its letters have" (
  first: Suffix,
  steps: List<(Suffix, Bool)>,
) {
  stem = each("okul", "göz", "kapı", "kedi")
  var pattern = "\{x}\{{first.name}|?}", expected = with_suffix(stem, first)
  var letters = "", exceptions = Set<Text>()
  for (suffix, is_chosen) in steps.first_items(8) {
    added = "{with_suffix(expected, suffix).trim_prefix(expected)}"
    expected.add(added)
    pattern.add(if is_chosen { "\{{suffix.name}|?}" } else { added })
    letters = if is_chosen { "" } else { letters + added }
    if not is_chosen { exceptions.extend([copy letters, "*{added}"]) }
  }

  respelling = each("metre", "lira", "?")
  lines = exceptions.map(key => "say {key} = {respelling}\n")
  language = Language.parse(samples.turkish + lines.join(""))

  // The pronunciation keeps `say *ı` from respelling the stem itself.
  expect fill(language, pattern, stem, pronunciation: stem).text == expected
}
