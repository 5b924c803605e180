// Checks changes in drawn templates, with drawn lists, against a plain version that shares no code
// with the package. The choices are taken as reported, since other tests check those.

import sim
import unicode

import endings { Change, Chosen, Filled, Language, Value }

import ./drawn { any_word, chance }
import ./helpers { reports }

const small: List<Text> = ["a", "á", "i", "ı", "k", "n"]
const capitals: List<Text> = ["A", "Á", "İ", "I", "K", "N"]

// Each of these suffixes has several rules, which may or may not ask for a list.
const suffixes: List<Text> = ["one", "two", "three"]

data Entry { list: Text, from: Text, to: Text, line: Int, wording: Text }

data Rules {
  lines: List<Text> = [
    "class vowel = a á i ı",
    "class consonant = k n",
    "capital I = ı",
    "capital İ = i",
    "say ka = ka / kan",
    "say *n = n / k",
  ],
  // Whether they say that a word needs a vowel.
  needs_vowel: Bool = false,
  entries: List<Entry> = [],
  // The list that the rule on each line asks for.
  asks: Map<Int, Text> = Map(),
}

fn in_any_form(text: Str) -> Text {
  if chance(3) { unicode.nfd(text) } else { "{text}" }
}

fn any_rules() -> Rules {
  var rules = Rules { needs_vowel: not chance(3) }
  if rules.needs_vowel { rules.lines.push("words need a á i ı") }
  for number in 0..2 + Sim.below(30) {
    list = ["s", "t"][number % 2]
    from = sim.one_of(["*", "*", ""]) + any_word(small, 2)
    if rules.entries.any(entry => entry.list == list and entry.from == from) { continue }
    to = sim.one_of(["", from.trim_prefix("*")]) + any_word(small, 2)
    wording = in_any_form("change {list} {from} = {to}")
    rules.lines.push(wording)
    rules.entries.push(Entry { list, from, to, line: rules.lines.size, wording })
  }

  for name in suffixes {
    rules.lines.push("after {name}")
    var letters = ""
    for number, condition in ["ends with vowel", "ends with k"].filter(_ => chance(2)) + ["else"] {
      list = sim.one_of(["", "s", "s", "t"])

      // Rules often share a form, so that the ways to say a word may differ only in their lists.
      if number == 0 or chance(3) {
        letters = if chance(3) { "" } else { any_word(small + ["K", "-"], 3) }
      }

      asked = if list.is_empty() { "" } else { "\{{list}}" }
      rules.lines.push("{condition} -> \"{asked}{letters}\"")
      if not list.is_empty() { rules.asks[rules.lines.size] = list }
    }
  }

  rules
}

fn lower(letter: Str) -> Text {
  composed = unicode.nfc(letter)
  capitals.find(composed).map(index => small[index]) else composed
}

fn ends_in_initials(rules: Rules, letters: [Text]) -> Bool {
  composed = letters.map(letter => unicode.nfc(letter))
  start = composed.find_last_where(letter => not capitals.has(letter)).map(at => at + 1) else 0
  last = composed[start..]
  last.size == 1
    or (last.size > 1 and rules.needs_vowel and last.all(letter => letter is "K" | "N"))
}

// Returns a text with its last word changed by a list, and the entry that was used.
fn respelled(rules: Rules, list: Str, text: Str, is_value: Bool) -> (Text, Entry)? {
  letters = unicode.graphemes(text).map(letter => "{letter}")
  start = letters.find_last_where(letter => not small.has(lower(letter))).map(at => at + 1) else 0
  word = letters[start..].map(letter => lower(letter)).join("")
  entries = rules.entries.filter(entry => entry.list == list)
  is_kept = is_value and ends_in_initials(rules, letters)
  endings = entries.filter(entry => {
    not is_kept and entry.from.strip_prefix("*") is some(ending) and word.ends_with(ending)
  })

  entry = try (entries.first_where(each_entry => is_value and each_entry.from == word)
    else endings.max_by(each_entry => each_entry.from.size))

  changed = word.trim_suffix(entry.from.trim_prefix("*")) + entry.to
  if changed == word { return none }
  is_capital = capitals.has(unicode.nfc(letters[letters.size - 1]))
  var after = letters[..start].join("")
  for index, c in changed.char_list() {
    after.add(
      if changed.first_chars(index + 1) == word.first_chars(index + 1) {
        letters[start + index]
      } else if is_capital {
        capitals[small.find("{c}") else panic("it's drawn")]
      } else {
        "{c}"
      }
    )
  }

  (after, entry)
}

// A piece of a template. A suffix doesn't touch what's behind a `wall`, and does past a `gap`.
type Step = value(Value, has_tilde: Bool) | suffix(Text) | gap(Text) | wall(Text)

fn any_step(name: Str) -> Step {
  match Sim.below(8) {
    0 | 1 => {
      letters = small + small + capitals + [" ", "-", "4"]
      text = if chance(6) { "" } else { in_any_form(any_word(letters, 4)) }
      pronunciation = if chance(3) { any_word(small, 3) } else { none }
      :value(Value { name, text, pronunciation }, not chance(3))
    }
    2 => :gap(sim.one_of(["*", "__", "<b>", "</a>", `<a href="/ka">`, "](/ka)", "\u{200d}"]))
    3 => :wall(sim.one_of(["'", "”", "-", " ", "ka", ")", "[", "<br>"]))
    else => :suffix(sim.one_of(suffixes))
  }
}

fn written(step: Step) -> Text {
  match step {
    :value(value, has_tilde) => `{` + value.name + if has_tilde { "~}" } else { "}" }
    :suffix(name) => "\{{name}|{if name == "one" { "" } else { "ka" }}}"
    :gap(text) | :wall(text) => text
  }
}

// The first step opens a link for each address that may follow.
fn any_steps() -> List<Step> {
  [Step.wall("[".repeat(12))] + List.filled_by(Sim.below(13), number => any_step("x{number}"))
}

fn fill_steps(language: Language, steps: [Step]) -> Filled {
  values = steps.filter_map(step => if step is :value(value, _) { value } else { none })
  language.fill(steps.map(written).join(""), values)
}

fn list_asked(rules: Rules, chosen: Chosen?) -> Text? {
  some(:rules(cited)) = chosen?.reason else return none
  lists = cited.map(citation => rules.asks.get(citation.line) else "")
  if lists[0] != "" and lists.all(list => list == lists[0]) { lists[0] } else { none }
}

fn expect_changes(rules: Rules, steps: [Step], filled: Filled) {
  offsets = List.filled_by(steps.size, index => steps[..index].sum(step => written(step).size))
  choices =
    offsets.map(at => filled.choices.first_where(chosen => chosen.at == at).map(c => copy c))
  texts = List.filled_by(steps.size, index => match steps[index] {
    :value(value, _) => copy value.text
    :suffix(_) => choices[index]?.form else panic("it's reported")
    :gap(text) | :wall(text) => copy text
  })

  var text = "", changes = List<Change>()
  for index, step in steps {
    var shown = copy texts[index]
    may_change = step is :value(_, _) or choices[index]?.reason is some(:rules(_))
    for next in index + 1..if may_change { steps.size } else { 0 } {
      if list_asked(rules, choices[next]) is some(list) {
        (after, entry) = respelled(rules, list, shown, is_value: step is :value(_, _)) else break
        change = Change {
          value: if step is :value(value, _) { value.name } else { none },
          at: offsets[index],
          before: shown,
          after,
          choice: choices[next]?.name else panic("it asked"),
          line: entry.line,
          wording: entry.wording,
          is_made: step is not :value(_, false),
        }

        if change.is_made { shown = change.after }
        changes.push(change)
        break
      }

      if steps[next] is not :gap(_) and not texts[next].is_empty() { break }
    }

    text.add(shown)
  }

  expect filled.text == text
  expect filled.changes == changes
}

test "the text and its changes are the plain version's" (count: u8) {
  rules = any_rules()
  language = Language.parse(rules.lines.join("\n"))
  for _ in 0..1 + count % 32 {
    steps = any_steps()
    expect_changes(rules, steps, fill_steps(language, steps))
  }
}

test "neither a ~ nor a change makes a difference to any choice" (count: u8) {
  rules = any_rules()
  language = Language.parse(rules.lines.join("\n"))

  // These lists have nothing for any word, and the rules keep their lines.
  var lines = copy rules.lines
  for index, entry in rules.entries {
    lines[entry.line - 1] = "change {entry.list} {"z".repeat(index + 1)} = z"
  }

  unchanging = Language.parse(lines.join("\n"))
  for _ in 0..1 + count % 32 {
    steps = any_steps()
    no_tildes =
      steps.map(step => if step is :value(value, _) { :value(value, false) } else { step })
    expect reports(fill_steps(language, steps)) == reports(fill_steps(unchanging, no_tildes))
  }
}

test "initials come out as they're written, unless their whole word is listed" (count: u8) {
  rules = any_rules()
  language = Language.parse(rules.lines.join("\n"))
  for _ in 0..1 + count % 32 {
    initials = if rules.needs_vowel and chance(2) {
      any_word(["K", "N"], 4)
    } else {
      sim.one_of(capitals)
    }

    start = sim.one_of(["", "", "ka", "Kán"])
    text = in_any_form(sim.one_of(["", "KA ", "A-", "4"]) + start + initials)
    word = unicode.graphemes(start + initials).map(letter => lower(letter)).join("")
    if rules.entries.any(entry => entry.from == word) { continue }
    value = Value { name: "x", text, pronunciation: if chance(3) { "kan" } else { none } }
    filled = fill_steps(language, [:value(value, true), :suffix(sim.one_of(suffixes))])
    expect filled.text == text + filled.choices[0].form and filled.changes.is_empty()
  }
}
