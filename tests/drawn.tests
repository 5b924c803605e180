// Draws a rule file, as a user might write one, along with what each of its lines means.

import sim

import endings { Citation, Value }

// With so few letters, words often meet an exception or a sound of two letters.
pub const letters: List<Text> = ["a", "e", "é", "k", "s", "z"]

pub const quotes: List<(Text, Text)> = [
  ("\"", "\""),
  ("'", "'"),
  ("‘", "’"),
  ("“‘", "’”"),
  ("„", "“"),
  ("»", "«"),
  ("« ", " »"),
  ("‹\u{202f}", "\u{202f}›"),
  ("『", "』"),
]

pub type Side = before | after

pub type Condition =
  // One class for each sound at the edge, in the order that they're said.
  | edge(List<List<Text>>)
  | nearest(among: List<Text>, class: List<Text>)

pub type Piece = letters(Text) | echo(Text)

pub data Rule { conditions: List<Condition>, form: List<Piece>?, citation: Citation }

pub data Choice { name: Text, side: Side, rules: List<Rule> }

pub data Drawn {
  lines: List<Text> = [],
  sounds: List<Text> = [],
  classes: List<(Text, List<Text>)> = [],
  // The ways to say what each `say`, `number` and `letter` line names, such as "say ka*".
  ways: Map<Text, List<Text>> = Map(),
  choices: List<Choice> = [],
}

pub fn chance(one_in: Int) -> Bool { Sim.below(one_in) == one_in - 1 }

// Returns a word of one or more of these letters.
pub fn any_word(from: [Text], most: Int) -> Text {
  List.filled_by(1 + Sim.below(most), _ => sim.one_of(from)).join("")
}

// A word or two, a name, a digit, nothing, or something with a pronunciation.
pub fn any_value(name: Str, from: [Text]) -> Value {
  word = any_word(from, sim.one_of([2, 5]))
  match Sim.below(16) {
    0..=6 => Value { name, text: word }
    7 | 8 => Value { name, text: "{word} {any_word(from, 3)}" }
    9 | 10 => Value { name, text: "K{word}" }
    11 | 12 => Value { name, text: "{Sim.below(3)}" }
    13 => Value { name, text: "" }
    else => Value { name, text: any_word(from, 2), pronunciation: word }
  }
}

pub fn Choice.slot(self) -> Text { "\{{@name}|neutral}" }

pub fn any_language() -> Drawn {
  longer: List<Text> = ["sz", "szk", "ae"]
  var drawn = Drawn { sounds: letters + longer.filter(_ => chance(2)) }
  drawn.add_class("sound", copy drawn.sounds)
  for name in ["one", "two", "three"] {
    drawn.add_class(name, [sim.one_of(drawn.sounds)] + drawn.sounds.filter(_ => chance(2)))
  }

  for _ in 0..Sim.below(16) { drawn.add_ways() }
  for side in Side.all {
    for number in 0..4 {
      drawn.add_choice("{side.name}{number}", side, may_echo: number >= 2)
    }
  }

  drawn
}

pub fn Drawn.source(self) -> Text { @lines.join(sim.one_of(["\n", "\r\n"])) }

pub fn Drawn.any_choice(self, side: Side) -> Choice {
  sim.one_of(@choices.filter(choice => choice.side == side))
}

// Returns the language with one more sound, which is in some of its classes.
pub fn Drawn.with_letter(self, letter: Str) -> Drawn {
  lines = @lines.map(line => {
    is_added = line.contains("class sound") or (line.contains("class ") and chance(2))
    if is_added { "{line} {letter}" } else { copy line }
  })

  Drawn { ..self, lines }
}

// Blank lines and comments count toward a citation's line.
fn Drawn.add_line(edit self, line: Str) {
  if chance(5) { @lines.push(sim.one_of(["", "  ", "# else -> a"])) }
  @lines.push(sim.one_of(["", "  ", "\t"]) + line + sim.one_of(["", " "]))
}

fn Drawn.add_class(edit self, name: Str, take sounds: List<Text>) {
  @add_line("class {name} = {sounds.join(" ")}")
  @classes.push((name, sounds))
}

fn Drawn.add_ways(edit self) {
  word = any_word(letters, 2)
  key = match Sim.below(5) {
    0 => "say {word}"
    1 => "say {word}*"
    2 => "say *{word}"
    3 => "number {Sim.below(3)}"
    else => "letter {sim.one_of(letters)}"
  }

  if @ways.has(key) { return }
  ways = List.filled_by(sim.one_of([1, 1, 1, 2, 2, 0]), _ => any_word(letters, 4))
  @add_line("{key} = {if ways.is_empty() { "?" } else { ways.join(" / ") }}")
  @ways[key] = ways
}

fn Drawn.add_choice(edit self, name: Str, side: Side, may_echo: Bool) {
  @add_line("{side.name} {name}")
  var rules = List<Rule>()
  count = Sim.below(4)
  for number in 0..count + Int(not chance(5)) {
    clauses = List.filled_by(if number < count { 1 + Int(chance(4)) } else { 0 }, _ => {
      @any_condition(side)
    })

    asked = if clauses.is_empty() { "else" } else { clauses.map(clause => clause.0).join(" and ") }
    (written, form) = any_form(side, may_echo)
    wording = "{asked} -> {written}"
    @add_line(wording)
    citation = Citation { line: @lines.size, choice: name, wording }
    rules.push(Rule { conditions: clauses.map(clause => clause.1), form, citation })
  }

  @choices.push(Choice { name, side, rules })
}

fn Drawn.any_class(self) -> (Text, List<Text>) {
  sound = sim.one_of(@sounds)
  if chance(6) { (copy sound, [sound]) } else { sim.one_of(@classes) }
}

fn Drawn.any_condition(self, side: Side) -> (Text, Condition) {
  (edge, nearest) = if side is :before { ("starts", "first") } else { ("ends", "last") }
  if chance(3) {
    (among, class) = (@any_class(), @any_class())
    return ("{nearest} {among.0} is {class.0}", :nearest(among.1, class.1))
  }

  classes = List.filled_by(sim.one_of([1, 1, 2, 3]), _ => @any_class())
  ("{edge} with {classes.map(class => class.0).join(" ")}", :edge(classes.map(class => class.1)))
}

fn any_form(side: Side, may_echo: Bool) -> (Text, List<Piece>?) {
  if chance(16) { return ("?", none) }
  var written = "", pieces = List<Piece>()
  for _ in 0..sim.one_of([1, 1, 2, 3, 0]) {
    if may_echo and chance(2) {
      name = "{side.name}{Sim.below(2)}"
      written.add("\{{name}}")
      pieces.push(:echo(name))
    } else if pieces.last() is not some(:letters(_)) {
      text = any_word(letters + letters + ["K", "-", "x"], 3)
      written.add(text)
      pieces.push(:letters(text))
    }
  }

  (if written.is_empty() or chance(4) { "\"{written}\"" } else { written }, pieces)
}
