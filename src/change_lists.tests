import ./rule_file

const rules = """
  capital I = ı
  capital İ = i
  change s *k = ğ
  change s *nk = ng
  change s *ç = c
  change s *c = x
  change s *a = á
  change s *y = i
  change s *ss = ß
  change s *ll = l
  change s *ᆸ = 우
  change s şehir = şehr
  change s hak = hakk
  change s bank = bank
  """

fn respelled(text: Str, subject: Subject = :value) -> Text? {
  (speech, _, lists, _) = rule_file.parse(rules)
  lists["s"].respell(speech, text, subject)?.text
}

test "a whole word wins, and then the longest ending" {
  expect respelled("hak") == "hakk"
  expect respelled("renk") == "reng"
  expect respelled("ilhak") == "ilhağ"
  expect respelled("k") == "ğ"
  expect respelled("toll") == "tol"
}

test "only endings apply to a part of a word" {
  expect respelled("hak", :form) == "hağ"
  expect respelled("şehir", :form) is none
}

test "there's no change without an entry that gives other letters" {
  expect respelled(each("ev", "bank", "BANK", "GROSS", "")) is none
}

test "the word is the run of letters that ends the text" {
  before = each("renk ", "4", "a-", "l'", "il\u{200b}")
  expect respelled("{before}hak") == "{before}hakk"
  expect respelled("hak" + each("4", ".", " ", "”", "*")) is none
}

test "invisible characters after the word stay there" {
  after = each("\u{200d}", "\u{2069}\u{ad}", "\u{fe0f}", "\u{3164}")
  expect respelled("hak{after}") == "hakk{after}"
  expect respelled(after) is none
}

test "a soft hyphen stays after as many letters as it followed, or else after them all" {
  expect respelled("\u{ad}re\u{ad}\u{ad}n\u{ad}k") == "\u{ad}re\u{ad}\u{ad}n\u{ad}g"
  expect respelled("s\u{327}\u{ad}eh\u{ad}ir") == "s\u{327}\u{ad}eh\u{ad}r"
  expect respelled("tol\u{ad}l") == "tol\u{ad}"
  expect respelled(each("ba\u{ad}nk", "a\u{ad}\u{301}")) is none
}

test "shared letters stay as written, and new ones follow the last letter's case" {
  expect respelled("Şehir") == "Şehr"
  expect respelled("ŞEHİR") == "ŞEHR"
  expect respelled("ŞEHİr") == "ŞEHr"
  expect respelled("haK") == "haKK"
  expect respelled("ANNA") == "ANNÁ"
  expect respelled("RAY") == "RAİ"
  expect respelled("ŞEHIR") is none
}

test "an accent belongs to its letter, however it's typed" {
  expect respelled("ag\u{306}ac\u{327}") == "ag\u{306}ac"
  expect respelled("s\u{327}ehir") == "s\u{327}ehr"
  expect respelled("c\u{327}ocuk") == "c\u{327}ocuğ"
  expect respelled(each("á", "a\u{301}")) is none
}

expect respelled("덥") == "더우"
