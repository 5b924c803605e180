// Checks that odd rule files and templates work, or are refused at the place of their mistake.

import sim

import endings { Language, RulesError, TemplateError, TemplateProblem, Value }

import ./drawn { any_word, chance }
import ./helpers { fill, turkish }
import ./phrases { text_of }
import ../samples

const odd: List<Text> =
  "a|a|b|ab|A|İ|ß|é|\u{301}|\u{200d}|책|0|1|10|٣|.|,|-|'|*|?|/|=|$|(|)|\"| ".split('|')
    .map(piece => "{piece}")

const shapes: List<Text> = [
  "class N = N",
  "class N = W N",
  "capital W = W",
  "say W = W",
  "say W* = N / W",
  "say *W = N",
  "number D = N",
  "number D = ?",
  "decimal , whole",
  "decimal . digits",
  "years in pairs",
  "letter W = N",
  "words need W",
  "digits need W",
  "digits need -",
  "before N\nstarts with N N -> W\nfirst N is N -> F",
  "after N\nends with N and last N is N -> F\nelse -> F",
  "after N\nelse -> F",
  "change N W = W",
  "change N *W = W",
  "change c *N = W",
  "after N\nelse -> \{c}F",
  "W",
]

fn any_lines() -> Text {
  var lines = ""
  for c in sim.one_of(shapes).chars {
    lines.add(match c {
      'N' => any_word(["a", "b"], 2)
      'W' => any_word(odd, 2)
      'D' => sim.one_of(["0", "1", "2", "10", "1000", "1000000000000000000", "9223372036854775807"])
      'F' => any_word([`{a}`, `{b}`, "a", sim.one_of(odd)], 3)
      else => "{c}"
    })
  }

  lines + "\n"
}

// Draws lines, and keeps each that's accepted. Each of the others has to be refused at its place.
fn any_odd_rules() -> Text {
  var source = "class letters = a b\n"
  for _ in 0..Sim.below(30) {
    longer = source + any_lines()
    _ = Language.parse(longer) catch e {
      lines = longer.lines()
      expect source.lines().size < e.line <= lines.size
      expect Language.parse(lines[..e.line - 1].join("\n")) succeeds
      expect Language.parse(lines[..e.line].join("\n")) fails RulesError { .. }
      continue
    }

    source = longer
  }

  source
}

test "a rule file is refused at its first mistake, or fills any value" (count: u8) {
  source = any_odd_rules()
  language = Language.parse(source)
  var slots: List<Text> = [`{x}`, `{y}`, `{x~}`, `{y~}`]
  for line in source.lines() {
    if line.words().list() is ["before" | "after", name] { slots.push("\{{name}|?}") }
  }

  for _ in 0..1 + count % 16 {
    pattern = List.filled_by(6, _ => sim.one_of(sim.one_of([slots, slots, odd]))).join("")
    values = [
      Value { name: "x", text: any_word(odd, 4) + sim.one_of(["", "", "0".repeat(18)]) },
      Value {
        name: "y",
        text: "y",
        pronunciation: if chance(2) { any_word(odd, 3) } else { none },
      },
    ]

    expect language.fill(pattern, values).choices.size == pattern.count("|")
  }
}

type Part = words(Text) | value | choice

// Returns a template with no mistake, and the text that it gives if the sound of x is unknown.
fn written(parts: [Part], text: Str) -> (Text, Text) {
  var pattern = "", expected = ""
  for part in parts {
    (in_pattern, in_text): (Text, Text) = match part {
      :words(words) => (words.replace(`{`, `{{`).replace(`}`, `}}`), words)
      :value => (`{x}`, text)
      // The @ keeps a currency sign in the words from being heard after the value.
      :choice => (`@{x}{dative| a|e }`, "@{text} a|e ")
    }

    pattern.add(in_pattern)
    expected.add(in_text)
  }

  (pattern, expected)
}

test "any words and any value come out as they were written" (parts: List<Part>, text: Text) {
  (pattern, expected) = written(parts, text)
  expect turkish.fill(pattern, [Value { name: "x", text, pronunciation: "x" }]).text == expected
}

test "a template's mistake is refused at its place" (before: List<Part>, after: List<Part>) {
  (mistake, problem): (Str, TemplateProblem) = each(
    (`{x`, :unclosed_brace),
    (`}`, :unopened_brace),
    (`{|a}`, :no_name),
    (`{y}`, :missing_value("y")),
    (`{twice}`, :repeated_value("twice")),
    (`{x|}`, :unknown_choice("x")),
  )

  (start, _) = written(before, "")
  values = ["x", "twice", "twice"].map(name => Value { name, text: "" })
  _ = turkish.fill(start + mistake + `{x}` + written(after, "").0, values) catch e {
    expect e == TemplateError { at: start.size, problem }
    return
  }

  panic("the template was accepted")
}

test "a refusal or a doubt says where and why" {
  expect "{RulesError { line: 3, problem: :unknown_class("vowle") }}"
    == `line 3 of the rules: no class or sound above is called "vowle"`
  expect "{TemplateError { at: 2, problem: :missing_value("y") }}"
    == `at byte 2 of the template: no value is called "y"`
  doubts = turkish.fill(`{x}'{dative|(y)e}`, [Value { name: "x", text: "Linux" }]).doubts()
  expect doubts.map(doubt => "{doubt}")
    == [`dative: "(y)e" for … (spelling), in doubt, as the rules don't say how "x" sounds`]
}

test "a damaged rule file is refused or works" (cuts: List<(u16, u8)>, picks: List<u8>) {
  var lines = samples.turkish.lines().map(line => "{line}")
  for (line, pick) in cuts {
    edit damaged = lines[line % lines.size]
    damaged = damaged.first_bytes(pick / 4) + text_of([pick])
  }

  language = Language.parse(lines.join("\n")) catch e {
    expect 1 <= e.line <= lines.size
    return
  }

  _ = fill(language, `{x}{was|}{your|}`, text_of(picks)) catch TemplateError {
    problem: :unknown_choice(_),
    ..,
  } {
    return  // The damage renamed a choice.
  }
}

test "any template is refused or filled" (picks: List<u8>, value: List<u8>) {
  parts = [`{x}`, `{dative|e}`, `{plural|}`, `{`, `}`, `|`, `<`, `>`]
  pattern = picks
    .map(pick => if pick % 2 == 0 { "{parts[pick / 2 % 8]}" } else { text_of([pick]) })
    .join("")
  _ = fill(turkish, pattern, text_of(value)) catch e { expect pattern[e.at] is '{' | '}' }
}
