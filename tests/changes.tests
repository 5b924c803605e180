// Suffixes that change the end of what they touch.

import endings { Change, Filled, Language, Value }

import ./helpers { fill }

// `to` asks for a change only after a consonant, and `ask` and `other` always do.
const toy = Language.parse("""
  class vowel = a e i o u
  class consonant = b d g h k l m n p r s t v
  change soft *p = b
  change soft *k = g
  change soft *nk = nd
  change soft lik = lek
  change hard *k = kk
  say dip = dip / dipa
  say sip = sip / sis
  say tip = tip / tit
  after to
    ends with vowel -> a
    ends with s -> \{hard}a
    ends with t -> \{soft}a
    ends with consonant -> \{soft}a
  after ask
    else -> \{soft}
  after other
    else -> \{hard}e
  after ness
    else -> lik
  after k
    ends with consonant -> k
  after nothing
    else -> ""
  """)

// The text, and then what each change gives, with a ? if it wasn't made.
fn text_and_changes(pattern: Str, text: Str, pronunciation: Text? = none) -> Text {
  filled = fill(toy, pattern, text, pronunciation)
  changes = filled.changes.map(change => change.after + if change.is_made { "" } else { "?" })
  ([filled.text] + changes).join(" | ")
}

test "a change comes with the choice and the line behind it" {
  filled = fill(toy, `An {x~}{to|}`, "old map")
  expect filled.text == "An old maba"
  expect filled.changes == [
    Change {
      value: "x",
      at: 3,
      before: "old map",
      after: "old mab",
      choice: "to",
      line: 3,
      wording: "change soft *p = b",
      is_made: true,
    },
  ]

  expect fill(toy, `{x}{to|} {x}{ness|}{to|}`, "map").changes.map(change => "{change}") == [
    `x: "map" to "mab" for to, by line 3: change soft *p = b, not made without a ~`,
    `a form: "lik" to "lig" for to, by line 4: change soft *k = g`,
  ]
}

test "only a value with a ~ changes" {
  expect text_and_changes(`{x}{to|} {x~}{to|} {x~} map{to|}`, "map")
    == "mapa maba map mapa | mab? | mab"
}

test "a pronounced value changes by its spelling" {
  expect text_and_changes(`{x~}{to|}`, "MAP", "mat") == "MABa | MAB"
  expect text_and_changes(`{x~}{to|}`, "MAT", "map") == "MATa"
}

test "empty values and forms may stand between" {
  expect text_and_changes(`{x~}{nothing|}{empty~}{empty}{k|}{other|}`, "sak") == "sakke | sakk"
  expect text_and_changes(`{x~}{k|?}{other|}`, "xak") == "xakkke | kk"
}

test "the nearest suffix that asks settles it" {
  expect text_and_changes(`{x~}{ask|}{other|}`, "sak") == "sage | sag"
  expect text_and_changes(`{x~}{other|}{ask|}`, "map") == "mape"
  expect text_and_changes(`{x~}{ask|}{ask|}{to|}`, "map") == "maba | mab"
}

test "a chosen form changes by the endings that lie within it" {
  expect text_and_changes(`{x}{ness|}{to|}`, "tan") == "tanliga | lig"
  expect text_and_changes(`{x~}{k|}{to|}`, "tan") == "tanga | g"
  expect text_and_changes(`{x~}{to|}`, "lik") == "leka | lek"
}

test "a neutral form doesn't change, and nor does what's behind it" {
  expect text_and_changes(`{x~}{to|k}{other|}`, "sak x") == "sak xke"
  expect text_and_changes(`{x~}{to|k}{other|}`, "sak", "x") == "sakke"
}

test "every way to say the word has to ask for the same list" {
  expect text_and_changes(`{x~}{to|?}`, "tip") == "tiba | tib"
  expect text_and_changes(`{x~}{to|?}`, "dip") == "dipa"
  expect text_and_changes(`{x~}{to|?}`, "sip") == "sipa"
}

test "a link's address never changes" {
  expect text_and_changes(`[{x~}](/{x~}{ask|}{ness|}{other|}){to|}`, "map")
    == "[mab](/maplike)a | mab"
  expect text_and_changes(`<a href="/{x~}{to|}">`, "map") == `<a href="/mapa">`
}

test "changes are listed in the template's order" {
  expect text_and_changes(`{x~}<img alt="{x~}{other|}">{to|}`, "sak")
    == `sag<img alt="sakke">a | sag | sakk`
}
