// Exceptions for a word's start or end that are written in capitals.

import endings { Filled, Language, Value }

import ../samples

fn fill(rules: Str, pattern: Str, text: Str) -> Filled {
  Language.parse(rules).fill(pattern, [Value { name: "x", text }])
}

// The text, with a ? after it if there's a doubt.
fn shown(filled: Filled) -> Text {
  filled.text + if filled.doubts().is_empty() { "" } else { "?" }
}

fn article(lines: Str, text: Str) -> Text {
  shown(fill(samples.english + lines, `{a|a(n)} {x}`, text))
}

fn dative(lines: Str, text: Str) -> Text {
  shown(fill(samples.turkish + lines, `{x}'{dative|(y)e}`, text))
}

test "an end in capitals settles how those capitals are said" {
  text = each("MySQL", "PostgreSQL", "MYSQL", "SQL", "Mysql")
  expect dative("say *SQL = sikuıl", text) == "{text}'a"
  expect dative("say *OS = os", "macOS") == "macOS'a"
  expect dative("say *MySQL = maysikuıl", "WebMySQL") == "WebMySQL'a"
  expect dative("say *SQL = ?", "MySQL") == "MySQL'(y)e?"
}

test "so does a start, after a whole word's exception" {
  text = each("SQLite", "SQLAlchemy", "SQLITE", "sqlite")
  expect article("say SQL* = sequel", text) == "a {text}"
  expect article("say SQL* = sequel", "SQL") == "a(n) SQL?"
}

test "a start or an end in small letters doesn't" {
  expect article("say x* = z", "XML") == "an XML"
  expect article("say x* = z", "xylophone") == "a xylophone"
  expect article("say sql* = sequel", "SQLite") == "an SQLite"
  expect dative("say *os = os", "macOS") == "macOS'(y)e?"
}

test "the longest start that applies still wins" {
  expect article("say U* = yoo", "Uninstaller") == "an Uninstaller"
  expect article("say UN* = yoo-en", "UNINSTALLER") == "a(n) UNINSTALLER?"
  expect article("say S* = es\nsay SQL* = sequel", "SQLite") == "a SQLite"
  expect article("say SQL* = sequel\nsay sqlite* = eskyoolite", "SQLite") == "a SQLite"
}

test "capitals after small letters are still heard as a word of their own" {
  expect shown(fill(samples.hungarian + "say *TV = tévé", `{x}-{in|ban}`, "DunaTV")) == "DunaTV-ben"
}

test "capitals that may be a numeral are settled only if the exception has them all" {
  expect dative("say *II = iki", "TipII") == "TipII'ye"
  expect dative("say *II = iki", "VIII") == "VIII'(y)e?"
  expect article("say V* = vee", "V. Smith") == "a V. Smith"
}
