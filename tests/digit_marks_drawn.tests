// Checks the marks after digits in drawn templates. The plain version shares no code with the
// package, and is told what each piece is for. It takes the choices and changes as reported.

import sim
import unicode

import endings { Filled, Language, Mark, Value }

import ./drawn { any_word, chance, quotes }

// `to` is often a doubt, and the others are always chosen.
const rules = """
  class vowel = a i
  class consonant = k g n
  number 2 = iki
  number 7 = nan
  change soft *k = g
  after to
    ends with vowel -> na
  after in
    else -> \{soft}in
  after ness
    else -> nik
  after nothing
    else -> ""
  after dashed
    else -> -a
  after square
    else -> 2
  before the
    else -> ka
  before none
    else -> ""

  """

const choices: List<Text> =
  "to to in in ness nothing dashed square the none".words().map(w => "{w}")

const joiner = "\u{200d}"

// A suffix is still straight after a digit past a `gap` or a `closing` mark, but not past a `wall`.
type Step =
  | value(Value)
  | choice(Text, neutral: Text)
  | digit
  | gap(Text)
  | closing(Text)
  | wall(Text)

fn any_value(name: Str) -> Step {
  text = if chance(5) { "" } else { any_word(["a", "k", "2", "2", "7", "٣", "-", "*"], 3) }
  :value(Value { name, text, pronunciation: if chance(3) { "kiki" } else { none } })
}

// An apostrophe in a quotation would close it, so it's only drawn outside one.
fn add_steps(edit steps: List<Step>, is_quoted: Bool) {
  for _ in 0..Sim.below(if is_quoted { 4 } else { 12 }) {
    match Sim.below(12) {
      0 | 1 | 2 => steps.push(any_value("x{steps.size}"))
      3 => steps.push(:digit)
      4 => steps.push(:gap(sim.one_of([
        "*",
        "__",
        "<h7x>",
        "</a>",
        `<a href="/7">`,
        "](/7)",
        joiner,
      ])))
      5 => steps.push(:wall(sim.one_of(["-", ":", " a", "k", ")", "[a", "<br>a"])))
      6 if not is_quoted => {
        (open, close) = sim.one_of(quotes)
        steps.extend([Step.wall(" {open}"), any_value("x{steps.size}")])
        add_steps(edit steps, true)
        steps.push(:closing(close))
      }
      7 if not is_quoted => steps.push(:wall(sim.one_of(["'", "’"])))
      else => steps.push(:choice(sim.one_of(choices), sim.one_of(["", "a", "7"])))
    }
  }
}

// A single quotation mark before a letter or a digit is an apostrophe, as in ‘Levi’s 2’. So the
// next such mark closes its quotation instead.
fn with_late_closings(take steps: List<Step>) -> List<Step> {
  var marked = steps, unclosed = List<Text>()
  for index in 0..marked.size {
    is_inside_word =
      marked[index + 1..].first_where(step => step != :gap(joiner)) is some(:digit | :wall("k"))
    match copy marked[index] {
      :closing(mark) if mark is "'" | "’" and is_inside_word => {
        unclosed.push_unique(mark)
        marked[index] = :wall(mark)
      }
      :wall(mark) | :closing(mark) if unclosed.has(mark) and not is_inside_word => {
        unclosed.retain(other => other != mark)
        marked[index] = :closing(mark)
      }
      :closing("’”") => unclosed.retain(other => other != "’")
      else => {}
    }
  }

  marked
}

fn written(step: Step) -> Text {
  match step {
    :value(value) => "\{{value.name}~}"
    :choice(name, neutral) => "\{{name}|{neutral}}"
    :digit => "2"
    :gap(text) | :closing(text) | :wall(text) => text
  }
}

// Looks back from a suffix. `texts` has what each step before it gave.
fn is_due(steps: [Step], texts: [Text], mark: Str) -> Bool {
  var has_passed_quote = false
  for index, text in reverse texts {
    last = text.char_list().last() else continue
    match steps[index] {
      :gap(_) => {}
      :closing(_) => {
        if not has_passed_quote and last is '\'' | '’' and mark is "'" | "’" { return false }
        has_passed_quote = true
      }
      :value(_) | :digit => return last is '2' | '7' | '٣'
      :choice(_, _) | :wall(_) => return false
    }
  }

  false
}

fn expect_marks(steps: [Step], mark: Str, filled: Filled) {
  var texts = List<Text>(), marks = List<Mark>(), at = 0
  for step in steps {
    changed = filled.changes.first_where(change => change.at == at)?.after
    text = match step {
      :value(value) => changed else value.text
      :choice(name, _) => {
        chosen = filled.choices.first_where(other => other.at == at) else panic("it's reported")
        form = changed else chosen.form
        if name is "to" | "in" | "ness"
            and chosen.reason is :rules(_)
            and is_due(steps, texts, mark) {
          line = rules.lines().size + 1
          marks.push(Mark { text: mark, choice: name, at, line, wording: "digits need {mark}" })
          mark + form
        } else {
          "{form}"
        }
      }
      else => written(step)
    }

    texts.push(text)
    at += written(step).size
  }

  expect filled.text == texts.join("")
  expect filled.marks == marks
}

test "the text and its marks are the plain version's" (count: u8) {
  mark = sim.one_of(["-", "'", "’", ":"])
  language = Language.parse("{rules}digits need {mark}")
  for _ in 0..1 + count % 32 {
    // The first step opens a link for each address that may follow.
    var steps = [Step.wall("[".repeat(50) + "a")] + List<Step>()
    add_steps(edit steps, false)
    steps = with_late_closings(steps)
    values = steps.filter_map(step => if step is :value(value) { value } else { none })
    expect_marks(steps, mark, language.fill(steps.map(written).join(""), values))
  }
}

const odd: List<Text> =
  "2|7|2|7|a|k|\u{301}|-|:|'|’|‘|“|”|„|\"|«|»| |*|(|)|[|]|](|<a|<a href=|>|.".split('|')
    .map(piece => "{piece}")

// No other text has this hyphen, so the marks can be found in the result.
const hyphen = "\u{2010}"

test "in any template, a mark is all that's added, and follows no letter, hyphen or colon" (
  count: u8,
) {
  without = Language.parse(rules)
  language = Language.parse("{rules}digits need {hyphen}")
  slots = [`{x}`, `{x~}`, `{y}`].map(slot => "{slot}") + choices.map(name => "\{{name}|}")
  for _ in 0..1 + count % 32 {
    pattern = List.filled_by(12, _ => sim.one_of(sim.one_of([slots, odd]))).join("")
    values = [Value { name: "x", text: any_word(odd, 3) }, Value { name: "y", text: "2" }]
    filled = language.fill(pattern, values)
    expect Filled { ..filled, text: filled.text.replace(hyphen, ""), marks: [] }
      == without.fill(pattern, values)

    between = filled.text.split_text(hyphen).list()
    expect between.size == filled.marks.size + 1
    for index in 1..between.size {
      before = between[index - 1].trim_chars(ascii_set("*_")).char_list()
      expect before.last() is some(c) and not unicode.is_letter(c) and c is not '-' | ':' | ' '
      expect between[index].char_list().first() is some(c) and unicode.is_letter(c)
    }
  }
}
