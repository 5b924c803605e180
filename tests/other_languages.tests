// Effects that no sample has, each written as a user would write it.

import endings { Language, Value }

import ./helpers { fill }

fn fill_each(rules: Str, pattern: Str, texts: [Str]) -> List<Text> {
  language = Language.parse(rules)
  texts.map(text => fill(language, pattern, text).text)
}

test "French elision takes the space with it" {
  rules = """
    class elides = a e é i o u h
    class other = b c d f g j l m n p r s t v z ħ
    say haricot* = ħarico
    before le
      starts with elides -> l’
      else -> "le "
    """
  expect fill_each(rules, `{le|le/l’}{x}`, ["été", "homme", "haricot", "vin"])
    == ["l’été", "l’homme", "le haricot", "le vin"]
}

test "an Italian article depends on two sounds" {
  rules = """
    class vowel = a e i o u
    class consonant = b c d f g l m n p r s t v z
    class takes_lo = z gn ps
    before il
      starts with vowel -> l’
      starts with s consonant -> "lo "
      starts with takes_lo -> "lo "
      else -> "il "
    """
  expect fill_each(rules, `{il|il/lo }{x}`, ["amico", "studente", "sole", "gnomo", "gatto"])
    == ["l’amico", "lo studente", "il sole", "lo gnomo", "il gatto"]
}

test "Finnish harmony looks past neutral vowels" {
  rules = """
    class deciding = a o u ä ö y
    class back = a o u
    class other = e i h k l m n p r s t v
    after in
      last deciding is back -> ssa
      else -> ssä
    """
  expect fill_each(rules, `{x}{in|:ssa/ssä}`, ["hotelli", "kylä", "tie", "cine"])
    == ["hotellissa", "kylässä", "tiessä", "cine:ssa/ssä"]
}
