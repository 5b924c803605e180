import ./rule_file

fn spelled(readings: [Reading], side: Side) -> Text {
  readings.map(reading => reading.spelled(side)).join(" / ")
}

fn speech(rules: Str = "") -> Speech {
  rule_file.parse("class letter = a b c d e f g h i j k l m n o p q r s t u v w x y z\n{rules}").0
}

fn edges(text: Str, rules: Str = "") -> (Text, Text) {
  language = speech(rules)
  (spelled(language.hear(text, :start), :start), spelled(language.hear(text, :end), :end))
}

expect edges("Old Town") == ("old", "town")
expect edges("half-hour") == ("half", "hour")
expect edges("O’Brien's") == ("obriens", "obriens")
expect edges("\u{2068}ap\u{ad}ple\u{2069}") == ("apple", "apple")
expect edges("naïve") == ("na…", "…ve")
expect edges("@home+") == ("…", "…")
expect edges(".net.") == ("…", "net")
expect speech().hear(each("", " ", "“”"), each(Side.all)) == [Reading { gap: :no_sound }]

test "quotation marks are looked past" {
  quoted = each(`"up"`, "'up'", "“‘up’”", "„up“", "« up »", "»up«", "「up」", "(up)", "“¡up!”")
  expect edges(quoted) == ("up", "up")
}

test "a pronunciation replaces the spelling, even if it can't be read" {
  value = Value { name: "", text: "hour", pronunciation: "Ow-er glass" }
  expect spelled(speech().hear_value(value, :start), :start) == "ower"
  expect spelled(speech().hear_value(value, :end), :end) == "glass"
  unreadable = Value { ..value, pronunciation: each("", "ö", "5") }
  expect spelled(speech().hear_value(unreadable, :start), :start) == "…"
}

test "the longest exception at an edge wins, if it's made of whole words" {
  rules = "say new = nu\nsay new york = nu yok\nsay C++ = see plus plus\nsay inc. = ink"
  expect edges("“New\u{a0}York”", rules) == ("nu", "yok")
  expect edges("Newt renew", rules) == ("newt", "renew")
  expect edges("C++ Inc.", rules) == ("see", "ink")
  expect edges("Visual C++", rules) == ("visual", "plus")
}

test "an exception with capitals matches only those" {
  expect edges("SOS sos", "say SOS = es oh es") == ("es", "sos")
}

test "the longest stem is respelled" {
  rules = "say uni* = yuni\nsay unin* = unin\nsay *ville = vil\nsay n* = m"
  expect edges("Unit Nashville", rules) == ("yunit", "nashvil")
  expect edges("uninvited villes", rules) == ("uninvited", "villes")
  expect edges("ñu", rules).0 == "…"
}

test "an exception may have several readings, or none" {
  expect edges("herbs uh", "say herb* = erb / herb\nsay uh = ?") == ("erbs / herbs", "…")
}

test "no exception applies to a pronunciation" {
  value = Value { name: "", text: "one", pronunciation: "one" }
  expect spelled(speech("say one = wun").hear_value(value, :start), :start) == "one"
}

const numerals = """
  number 0 = zero
  number 3 = three
  number 8 = eight
  number 10 = ten
  number 100 = one hundred
  number 1000 = one thousand
  number 1000000 = one million
  decimal . digits
  say $ = dollars
  say 888 = triple eight
  """

test "digits are heard by their names" {
  expect edges("“300”", numerals) == ("three", "hundred")
  expect edges("8.3, mp3!", numerals) == ("eight", "three")
  expect edges("8th of 3-8", numerals) == ("eight", "eight")
  expect edges(each("8,000", "8 000", "8\u{202f}000"), numerals) == ("eight", "thousand")
  expect edges("3 8", numerals) == ("three", "eight")
}

test "an exception matches a whole number only" {
  expect edges("888", numerals) == ("triple", "eight")
  expect edges("888,000", numerals) == ("eight", "thousand")
}

test "a currency is said after its amount" {
  expect edges(each("$8", "$ 8", "8 $"), numerals) == ("eight", "dollars")
  expect edges("€8", numerals) == ("eight", "…")
}

test "a sign, an ordinal's dot or a time isn't passed over" {
  expect edges("-8.", numerals) == ("…", "…")
  expect speech(numerals).hear("8:00", :end)[0].gap == :unreadable_number("8:00")
}

const letter_names = """
  letter f = ef
  letter i = eye
  letter m = em
  letter s = es
  letter x = ex
  words need a e i o u
  """

test "a lone letter, and capitals that can't be a word, are said by name" {
  expect edges("X-ray f", letter_names) == ("ex", "ef")
  expect edges("SMS", letter_names) == ("es", "es")
  expect edges("MPs on ChatFM", letter_names) == ("em", "em")
  expect edges("Q", letter_names) == ("…", "…")
}

test "letters that may or may not be a word have both readings" {
  expect edges("FBI", letter_names) == ("fbi / ef", "fbi / eye")
  expect edges("sms macOS", letter_names) == ("sms / es", "os / es")
  expect edges("FBI") == ("fbi / …", "fbi / …")
}

expect edges("McFly Ms", letter_names) == ("mcfly", "ms")
expect edges("VIII", letter_names) == ("…", "…")

expect edges("“Seoul (Korea)”") == ("seoul", "korea / seoul")
expect edges("(Seoul) Korea") == ("seoul", "korea")
