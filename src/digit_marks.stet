// Puts a hyphen, an apostrophe or a colon between a digit and its suffix, as in "5-tel". That goes
// by the spelling, so it's done once every choice has been made, and is no part of a form.

import unicode

import ./filling { Chosen }
import ./grammar { Grammar }
import ./names { Places, value_named }
import ./passages { Stretch }
import ./speech { Value }
import ./template { Placed }
import ./tokens
import ./touching { Attribute }

// A language's `digits need` line.
pub data MarkRule { mark: Text, line: Int, wording: Text }

pub fn is_allowed(mark: Str) -> Bool { mark is "-" | "\u{2010}" | "\u{2011}" | "'" | "’" | ":" }

// A mark that was put at the start of a suffix.
pub data Mark {
  text: Text,
  // The suffix's name, and where it is in the template, in bytes.
  choice: Text,
  at: Int,
  // The `digits need` line in the rules.
  line: Int,
  wording: Text,
}

Mark is Shown {
  fn text(self) -> Text { "\"{@text}\" before {@choice}, by line {@line}: {@wording}" }
}

pub spec fn mark_at(listed: [Mark], at: Int) -> Mark? { listed.last_where(mark => mark.at == at) }

// Returns the marks for the choices that are `after_digits`, in the template's order. Those and
// `made` are keyed by their place in `parts`.
pub fn marks(
  rule: MarkRule,
  grammar: Grammar,
  parts: [Placed],
  made: Map<Int, Chosen>,
  after_digits: Set<Int>,
) -> List<Mark> {
  var found = List<Mark>()
  for index in 0..parts.size {
    if not after_digits.has(index) { continue }
    chosen = made.get(index) else panic("each choice is on one side or the other")
    if chosen.reason is :rules(_)
        and grammar.choices.get(chosen.name)?.side is some(:end)
        and tokens.starts_with(chosen.form, unicode.is_letter) {
      found.push(Mark {
        text: rule.mark,
        choice: chosen.name,
        at: chosen.at,
        line: rule.line,
        wording: rule.wording,
      })
    }
  }

  found
}

// Returns each mark's text, keyed by its suffix's offset in the template.
pub fn texts(listed: [Mark]) -> Map<Int, Text> {
  claim every at: Int { result.get(at) == mark_at(listed, at)?.text }

  var found = Map<Int, Text>()
  for mark in listed { found[mark.at] = mark.text }
  found
}

// Returns the choices that are written straight after a digit, outside a link's address.
pub fn after_digits(
  stretches: [Stretch],
  values: [Value],
  places: Places,
  made: Map<Int, Chosen>,
) -> Set<Int> {
  var found = Set<Int>()
  for Stretch { pieces, setting } in stretches {
    if setting is :address { continue }
    var is_after_digit = false, attribute = Attribute.new()
    for piece in pieces {
      if setting is :tag { attribute.pass(piece) }
      match piece {
        :words(words) => if not touching.may_stand_between(words) {
          is_after_digit = ends_in_digit(tokens.split_run(words, :end, c => c is '*' | '_').1)
        }
        :value(audible, _) => {
          value = value_named(values, places, audible.name)
          if not value.text.is_empty() { is_after_digit = ends_in_digit(value.text) }
        }
        :choice(index) => {
          if is_after_digit and not attribute.is_address() { found.add(index) }
          chosen = made.get(index) else panic("each choice is on one side or the other")
          if not chosen.form.is_empty() { is_after_digit = false }
        }
      }
    }
  }

  found
}

fn ends_in_digit(text: Str) -> Bool {
  tokens.edge_char(text, :end) is some(c) and unicode.is_digit(c)
}
