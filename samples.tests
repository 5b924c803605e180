import ./endings { Language, Value }
import ./tests/helpers { fill, split_examples }

// Each example is the whole text that should come out, with its value in square brackets.
fn expect_examples(rules: Str, pattern: Str, examples: Str) {
  language = Language.parse(rules)
  for example in split_examples(examples) {
    text = (example.cut('[').1 else panic("an example has a value")).cut(']').0
    filled = fill(language, pattern, text)
    expect filled.text == example.replace("[", "").replace("]", "")
  }
}

test "English articles" {
  expect_examples(
    english,
    `{a|a(n)} {x}`,
    """
      an [apple]; a [pear]; an [“Élan”]; a [year]; an [yttrium laser]; a [xylophone]
      an [hour]; an [HONEST man]; a [house]; a [one-off]; an [onerous task]; a [European]
      a [user]; an [usher]; a [unicorn]; an [uninstaller]; an [unidentified one]; an [umbrella]
      an [X-ray]; a [U-turn]; an [HTML file]; an [FBI agent]; a [NASA probe]; a [CEO]; an [API]
      an [8]; an [11th]; an [18-year-old]; a [110]; an [11,000]; a [1,800]; an [$80 fee]; a [-8]
      a(n) [herb]; a(n) [SQL query]; a(n) [RAM chip]; a(n) [1800s house]; a(n) [@name]; a(n) [東京]
      """,
  )
}

test "Hungarian articles" {
  expect_examples(
    hungarian,
    `{a|a(z)} {x}`,
    """
      az [alma]; a [szék]; az [„Őrség”]; az [M1]; a [BKV]; az [MTV]; a(z) [MÁV]; a(z) [XIV. Lajos]
      az [1.]; a [2.]; az [5]; a [10]; a [15]; az [50]; a [100]; az [500]; az [1956]; a [2027]
      a [10 000]; az [1 000 000]; az [5,5]
      """,
  )
}

test "Turkish suffixes" {
  expect_examples(
    turkish,
    `{x}'{dative|(y)e}`,
    """
      [Ankara]'ya; [İzmir]'e; [Iğdır]'a; [Kemal]'e; [“Ayşe”]'ye; [Google]'a; [THY]'ye; [ABD]'ye
      [6]'ya; [40]'a; [%50]'ye; [₺50]'ya; [3,10]'a; [Linux]'(y)e; [3.]'(y)e; [II]'(y)e
      [50 TL]'ye
      """,
  )
  expect_examples(turkish, `{x}'{locative|de}`, "[Sinop]'ta; [1923]'te; [2000]'de; [1.000.000]'da")
  expect_examples(
    turkish,
    `{x}{plural|}{your|}{ablative|} {question|}{was|}?`,
    """
      [okul]larınızdan mıydı?; [göz]lerinizden miydi?; [saat]lerinizden miydi?
      """,
  )
  expect_examples(turkish, `{x}{its|}n{accusative|}`, "[okul]unu; [köprü]sünü; [kapı]sını")
}

test "Korean particles" {
  expect_examples(
    korean,
    `{x}{object|을(를)}`,
    """
      [사과]를; [책]을; [「서울」]을; [3]을; [2]를; [20]을; [1,000,000]을; [1000000000000]를; [$8]를
      [PC]를; [HTML]을; [Apple]을(를); [파일(1)]을; [파일(2)]을(를); [🍎]을(를)
      """,
  )
  expect_examples(korean, `{x}{toward|(으)로}`, "[서울]로; [부산]으로; [제주]로; [7]로; [6]으로")
  expect_examples(korean, `{x}개{subject|이(가)}`, "[3]개가; [3/4]개가")
}

test "capitals with a foreign or an accented vowel may be a word" {
  expect_examples(english, `{a|a(n)} {x}`, "a(n) [FÜR]; a(n) [LŐR]; a [TÊTE]")
  expect_examples(hungarian, `{a|a(z)} {x}`, "a(z) [MÄN]")
  expect_examples(korean, `{x}{object|을(를)}`, "[MÜN]을(를)")
  expect_examples(turkish, `{x}'{dative|(y)e}`, "[BÉN]'(y)e; [KÂR]'(y)e; [BMW]'ye")
}

test "a Roman numeral is a doubt, even if other letters touch it" {
  expect_examples(english, `{a|a(n)} {x}`, "a(n) [VIIIth]; a(n) [IVth]; a [VIP]; an [Ivy]")
  expect_examples(korean, `{x}{object|을(를)}`, "[파이널판타지XV]을(를); [삼성TV]를")
  expect_examples(hungarian, `{a|a(z)} {x}`, "a [VÍZ]")
}

test "a leading zero may be said, even in a number with separators" {
  expect_examples(
    english,
    `{a|a(n)} {x} train`,
    "a(n) [08.30] train; a [09.30] train; a [0.8] train",
  )
  expect_examples(english, `{a|a(n)} {x}`, "a(n) [0,800]")
  expect_examples(turkish, `{x}'{dative|(y)e}`, "[0.500]'(y)e; [05,20]'ye")
}

test "a currency sign in the template is said after the amount" {
  expect_examples(english, `{a|a(n)} ${x} fee`, "an $[8] fee; a $[5] fee")
  expect_examples(turkish, `₺{x}'{dative|(y)e}`, "₺[50]'ya")
  expect_examples(korean, `£{x}{object|을(를)}`, "£[8]을(를)")
}

test "a letter that begins a word may be said by its name" {
  expect_examples(
    english,
    `{a|a(n)} {x}`,
    """
      an [mRNA]; an [fMRI]; an [iPhone]; a [pH]; a [uTube]; an [X's]; an [“S’s and Z’s”]; a [U's]
      a [macOS]; an [X.509]; a [Ms]; a [l'Oreal]; a [M'sila]
      """,
  )
  expect_examples(english, `{a|a(n)} m{x}`, "an m[RNA]; a m[etre]")
  expect_examples(english, `{a|a(n)} m“{x}”`, "an m“[RNA]”")
  expect_examples(english, `{a|a(n)} mac{x}`, "a mac[OS]")
}

test "an exception comes before a first letter's name" {
  rules = english + "say mRNA = messenger\nsay sq* = skw\nsay X's = kisses"
  expect_examples(rules, `{a|a(n)} {x}`, "a [mRNA]; a [sQuare]; a [X's]")
}
