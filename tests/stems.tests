// Exceptions for a word's start or end that are written in capitals.

import sim

import endings { Filled, Heard, Language, Value }

import ./drawn { Side, any_word, chance }
import ./helpers { fill }
import ../samples

// The text, with a ? after it if there's a doubt.
fn text_and_doubt(rules: Str, pattern: Str, text: Str) -> Text {
  filled = fill(Language.parse(rules), pattern, text)
  filled.text + if filled.doubts().is_empty() { "" } else { "?" }
}

fn article_with(lines: Str, text: Str) -> Text {
  text_and_doubt(samples.english + lines, `{a|a(n)} {x}`, text)
}

fn dative_with(lines: Str, text: Str) -> Text {
  text_and_doubt(samples.turkish + lines, `{x}'{dative|(y)e}`, text)
}

test "an end in capitals settles how those capitals are said" {
  text = each("MySQL", "PostgreSQL", "MYSQL", "SQL", "Mysql")
  expect dative_with("say *SQL = sikuıl", text) == "{text}'a"
  expect dative_with("say *OS = os", "macOS") == "macOS'a"
  expect dative_with("say *MySQL = maysikuıl", "WebMySQL") == "WebMySQL'a"
  expect dative_with("say *SQL = ?", "MySQL") == "MySQL'(y)e?"
}

test "so does a start, after a whole word's exception" {
  text = each("SQLite", "SQLAlchemy", "SQLITE", "sqlite")
  expect article_with("say SQL* = sequel", text) == "a {text}"
  expect article_with("say SQL* = sequel", "SQL") == "a(n) SQL?"
}

test "a start or an end in small letters doesn't" {
  expect article_with("say x* = z", "XML") == "an XML"
  expect article_with("say x* = z", "xylophone") == "a xylophone"
  expect article_with("say sql* = sequel", "SQLite") == "an SQLite"
  expect dative_with("say *os = os", "macOS") == "macOS'(y)e?"
}

test "the longest start that applies still wins" {
  expect article_with("say U* = yoo", "Uninstaller") == "an Uninstaller"
  expect article_with("say UN* = yoo-en", "UNINSTALLER") == "a(n) UNINSTALLER?"
  expect article_with("say S* = es\nsay SQL* = sequel", "SQLite") == "a SQLite"
  expect article_with("say SQL* = sequel\nsay sqlite* = eskyoolite", "SQLite") == "a SQLite"
}

test "capitals after small letters are still heard as a word of their own" {
  expect text_and_doubt(samples.hungarian + "say *TV = tévé", `{x}-{in|ban}`, "DunaTV")
    == "DunaTV-ben"
}

test "capitals that may be a numeral are settled only if the exception has them all" {
  expect dative_with("say *II = iki", "TipII") == "TipII'ye"
  expect dative_with("say *II = iki", "VIII") == "VIII'(y)e?"
  expect article_with("say V* = vee", "V. Smith") == "a V. Smith"
}

const capitals: List<Text> = ["K", "S", "S", "A", "É"]
const small: List<Text> = ["k", "s", "a", "é"]

fn any_rules() -> Text {
  optional = ["words need a é", "letter k = ka", "letter s = és / sé", "letter a = a"]
  "class sound = a é k s z\nbefore before\nafter after\n"
    + optional.filter(_ => not chance(4)).map(line => "{line}\n").join("")
}

// What's heard of a word, if the rules say that a stem at its side is "za" or "az".
fn heard(rules: Str, stem: Str, side: Side, word: Str) -> List<Heard> {
  (key, pattern) = if side is :before {
    ("{stem}*", `{before|} {x}`)
  } else {
    ("*{stem}", `{x}{after|}`)
  }

  fill(Language.parse("{rules}say {key} = za / az"), pattern, word).choices[0].heard
}

test "a stem's own capitals are said just as it says, whatever the rest of the word is" (
  side: Side,
) {
  rules = any_rules()
  for _ in 0..8 {
    stem = any_word(capitals, 3)
    rest = if chance(6) { "" } else { any_word(sim.one_of([small, capitals, small + capitals]), 4) }
    ways = heard(rules, stem, side, if side is :before { stem + rest } else { rest + stem })
    edges = ways.map(way => {
      if side is :before { way.sounds.first_bytes(2) } else { way.sounds.last_bytes(2) }
    })

    expect edges == ["za", "az"] and ways.all(way => way.source is :exception)
  }
}

test "on any other word, a stem in capitals does what one in small letters does" (side: Side) {
  rules = any_rules()
  for _ in 0..8 {
    (stem, small_stem) = sim.one_of([("KS", "ks"), ("SA", "sa"), ("K", "k")])
    word = any_word(small + capitals, 4)
    if (if side is :before { word.starts_with(stem) } else { word.ends_with(stem) }) { continue }
    expect heard(rules, stem, side, word) == heard(rules, small_stem, side, word)
  }
}
