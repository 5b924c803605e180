// The changes that the Turkish and Hungarian samples make.

import endings { Change, Filled, Language, Value }

import ./helpers { fill, hungarian, split_examples, turkish }
import ../samples

fn expect_filled(filled: Filled, text: Str, changes: Int, doubts: Int = 0) {
  expect (filled.text[..], filled.changes.size, filled.doubts().size) == (text, changes, doubts)
}

// Each example is a value, a > and the text that it gives.
fn expect_changed(language: Language, pattern: Str, examples: Str, changes: Int) {
  for example in split_examples(examples) {
    (value, some(text)) = example.cut_text(" > ") else panic("an example has two parts")
    expect_filled(fill(language, pattern, value), text, changes)
  }
}

const accusative = `{x~}{accusative|(y)i}`

test "Turkish words that change before a vowel" {
  examples = """
    kitap > kitabı; çocuk > çocuğu; renk > rengi; ağaç > ağacı; kağıt > kağıdı
    eski şehir > eski şehri; hak > hakkı; Şehir > Şehri; ag\u{306}ac\u{327} > ag\u{306}acı
    """
  expect_changed(turkish, accusative, examples, changes: 1)
  expect_filled(fill(turkish, accusative, "KİTAP", "kitap"), "KİTABı", changes: 1)
}

test "Turkish words that stay" {
  examples = """
    top > topu; saç > saçı; park > parkı; sepet > sepeti; saat > saati; araba > arabayı; 4 > 4'ü
    """
  expect_changed(turkish, accusative, examples, changes: 0)
}

test "only a Turkish suffix that begins with a vowel changes its word" {
  pattern = `{x~}{dative|} {x~}{genitive|} {x~}{its|}`
  expect_filled(fill(turkish, pattern, "kitap"), "kitaba kitabın kitabı", changes: 3)
  others = `{x~}{ablative|} {x~}{with|} {x~}{was|} {x~}{plural|}{accusative|}`
  expect_filled(fill(turkish, others, "kitap"), "kitaptan kitapla kitaptı kitapları", changes: 0)
}

fn line_of(wording: Str) -> Int {
  1 + (samples.turkish.lines().find_where(line => line == wording) else panic("it's in the rules"))
}

test "a Turkish change is listed, whether or not it's made" {
  wording = "change soft *p = b"
  change = Change {
    value: "x",
    at: 0,
    before: "kitap",
    after: "kitab",
    choice: "your",
    line: line_of(wording),
    wording,
    is_made: true,
  }

  made = fill(turkish, `{x~}{your|}{locative|}`, "kitap")
  expect made.text == "kitabınızda" and made.changes == [change]
  held_back = fill(turkish, `{x}{accusative|}`, "kitap")
  expect held_back.text == "kitapı"
  expect held_back.changes == [Change { ..change, choice: "accusative", is_made: false }]
  expect_filled(fill(turkish, `{x}: {x~}{dative|}`, "kitap"), "kitap: kitaba", changes: 1)
}

test "a Turkish suffix has to touch the value" {
  (pattern, text, changes) = each(
    (`<b>{x~}</b>`, "<b>kitab</b>ı", 1),
    (`**{x~}**`, "**kitab**ı", 1),
    (`[{x~}](/p/{x~})`, "[kitab](/p/kitap)ı", 1),
    (`“{x~}”`, "“kitap”ı", 0),
    (`{x~}'`, "kitap'ı", 0),
    (`{x~}lık`, "kitaplıkı", 0),
  )

  expect_filled(fill(turkish, pattern + `{accusative|}`, "kitap"), text, changes)
  names = "Zonguldak > Zonguldak'a; 50 TL > 50 TL'ye"
  expect_changed(turkish, `{x~}'{dative|(y)e}`, names, changes: 0)
}

test "a Turkish form changes in a chain" {
  language = Language.parse(samples.turkish + "after ness\nelse -> l\{I}k")
  pattern = `{x}{ness|lik}{accusative|(y)i}`
  filled = fill(language, pattern, "güzel")
  expect_filled(filled, "güzelliği", changes: 1)
  expect filled.choices.map(chosen => chosen.form) == ["lik", "i"]
  expect filled.changes[0] is Change { value: none, before: "lik", after: "liğ", is_made: true, .. }
  expect_filled(fill(language, pattern, "Linux"), "Linuxlik(y)i", changes: 0, doubts: 2)
}

test "a Turkish choice in doubt changes nothing" {
  text = each("KİTAP", "kitap (6)")
  expect_filled(fill(turkish, accusative, text), "{text}(y)i", changes: 0, doubts: 1)
}

test "a Hungarian accusative lengthens a final a or e, and is a doubt after a consonant" {
  pattern = `{x~}{accusative|(t)}`
  expect_changed(hungarian, pattern, "Anna > Annát; Emese > Emesét; ANNA > ANNÁt", changes: 1)
  expect_changed(hungarian, pattern, "kávé > kávét", changes: 0)
  expect_filled(fill(hungarian, pattern, "Péter"), "Péter(t)", changes: 0, doubts: 1)
  expect_filled(fill(hungarian, pattern, "Coca-Cola", "kokakóla"), "Coca-Colát", changes: 1)
}

test "Hungarian -ban and -nak" {
  inside = `{a|a(z)} {x~}{in|ban}`
  expect_changed(hungarian, inside, "alma > az almában; zene > a zenében", changes: 1)
  examples = "kávé > a kávéban; víz > a vízben; papír > a papírban; sofőr > a sofőrben"
  expect_changed(hungarian, inside, examples, changes: 0)
  expect_changed(hungarian, `{x~}{dative|nak}`, "Emese > Emesének; Anna > Annának", changes: 1)
  expect_changed(hungarian, `{x~}{dative|nak}`, "Péter > Péternek; Pál > Pálnak", changes: 0)
}

test "Hungarian -val takes on a final consonant" {
  pattern = `{x~}{with|val}`
  examples = """
    Anna > Annával; busz > busszal; toll > tollal; kulcs > kulccsal
    meggy > meggyel; lány > lánnyal; rozs > rozzsal; bridzs > briddzsel; stressz > stresszel
    """
  expect_changed(hungarian, pattern, examples, changes: 1)
  unchanged = "Péter > Péterrel; kávé > kávéval; ház > házzal; Tóth > Tóthtal; Max > Maxszal"
  expect_changed(hungarian, pattern, unchanged, changes: 0)
  expect_filled(fill(hungarian, pattern, "BUSZ", "busz"), "BUSszal", changes: 1)
  expect_filled(fill(hungarian, pattern, "Bach"), "Bachval", changes: 0, doubts: 1)
  apart = "5 > 5-tel; 3 > 3-mal; 1 > 1-gyel; 2 > 2-vel; 20 > 20-szal; Mariann > Mariann-nal"
  expect_changed(hungarian, `{x~}-{with|val}`, apart, changes: 0)
}

test "Hungarian -val writes each consonant as a long one, and never three times" {
  consonant = each("b c cs d dz dzs f g gy h j k l ly m n ny p r s sz t ty v z zs".words().list())
  long = consonant.first_chars(1) + consonant
  expect fill(hungarian, `{x~}{with|val}`, "ba" + each(consonant, long[..])).text == "ba{long}al"
}

test "a Hungarian ending leaves initials alone" {
  pattern = `{x~}{with|val}`
  examples = "CSS > CSSsel; PostCSS > PostCSSsel; Vitamin E > Vitamin Evel"
  expect_changed(hungarian, pattern, examples, changes: 0)
  expect_filled(fill(hungarian, pattern, "CSS", "céeses"), "CSSsel", changes: 0)
  expect_filled(fill(hungarian, `{x}{with|val}`, "CSS"), "CSSsel", changes: 0)
}

test "capitals that may be a word still change, and so does a lone small letter" {
  expect_changed(hungarian, `{x~}{with|val}`, "ANNA > ANNÁval; ISS > ISsel", changes: 1)
  expect_filled(fill(hungarian, `{x~}{in|ban}`, "május 5-e"), "május 5-ében", changes: 1)
}

test "a change for a whole word applies to initials, and can keep capitals as they are" {
  language = Language.parse(samples.hungarian + "change long e = é\nchange short iss = iss")
  expect_filled(fill(language, `{x~}{in|ban}`, "E"), "Ében", changes: 1)
  expect_filled(fill(language, `{x~}{with|val}`, "ISS"), "ISSsel", changes: 0)
}
