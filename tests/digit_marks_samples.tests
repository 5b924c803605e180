// The marks that the Hungarian and Turkish samples put after a digit.

import endings { Language, Value }

import ./helpers { expect_text, hungarian, korean, turkish }
import ../samples

test "one Hungarian template suits numbers and words" {
  (value, text) = each(
    ("5", "5-tel"),
    ("20", "20-szal"),
    ("Windows 11", "Windows 11-gyel"),
    ("Anna", "Annával"),
    ("Péter", "Péterrel"),
  )

  expect_text(hungarian, `{x~}{with|val}`, value, text)
  expect_text(hungarian, `{a|a(z)} {x}{in|ban}`, "5", "az 5-ben")
}

test "one Turkish template suits numbers and words" {
  (value, text) = each(("6", "6'ya"), ("₺50", "₺50'ya"), ("araba", "arabaya"))
  expect_text(turkish, `{x}{dative|(y)e}`, value, text)
  expect_text(turkish, `{x~}{accusative|(y)i}`, "4", "4'ü")
  expect_text(turkish, `{x~}{accusative|(y)i}`, "kitap", "kitabı")
}

test "nothing is added after the template's own mark or a space" {
  expect_text(turkish, `{x}'{dative|(y)e}`, "6", "6'ya")
  expect_text(turkish, `{x}’{dative|(y)e}`, "6", "6’ya")
  expect_text(turkish, `{x} {too|de}`, "6", "6 da")
  expect_text(hungarian, `{x}-{with|val}`, "5", "5-tel")
}

test "the hyphen goes next to the suffix" {
  (pattern, value, text) = each(
    (`<b>{x}</b>`, "5", "<b>5</b>-ben"),
    (`**{x}**`, "5", "**5**-ben"),
    (`[{x}](/p/a)`, "5", "[5](/p/a)-ben"),
    (`„{x}”`, "5", "„5”-ben"),
    (`{x}.000`, "5", "5.000-ben"),
    (`[{x~}](/p/6)`, "alma", "[almá](/p/6)ban"),
  )

  expect_text(hungarian, pattern + `{in|ban}`, value, text)
}

test "a Turkish chain has one apostrophe" {
  expect_text(turkish, `{x}{plural|ler}{ablative|den}`, "90", "90'lardan")
  language =
    Language.parse(samples.turkish + "after ness\nelse -> l\{I}k\nafter bare\nelse -> \"\"")
  expect_text(language, `{x}{ness|lik}{accusative|(y)i}`, "5", "5'liği")
  expect_text(language, `{x}{bare|}{dative|(y)e}`, "6", "6'ya")
}

test "a Hungarian neutral form is left as it's written" {
  expect_text(hungarian, `{x}{in|-ban/-ben}`, "3/4", "3/4-ban/-ben", doubts: 1)
  expect_text(hungarian, `{x}{accusative|(t)}`, "5", "5(t)", doubts: 1)
}

test "other rules may have no mark, or a colon" {
  expect_text(korean, `{x}{object|을(를)}`, "3", "3을")
  with_colon = Language.parse(samples.hungarian.replace("digits need -", "digits need :"))
  expect_text(with_colon, `{x}{in|ban}`, "5", "5:ben")
}

test "a wrong or a second `digits need` is refused at its own line" {
  (rules, line) = each(
    (samples.korean, "digits need"),
    (samples.korean, "digits need x"),
    (samples.korean, "digits need - '"),
    (samples.hungarian, "digits need -"),
  )

  _ = Language.parse("{rules}{line}\n# The end") catch e {
    expect e.line == rules.lines().size + 1
    return
  }

  panic("the rules were accepted")
}
