// Puts a hyphen, an apostrophe or a colon between a digit and its suffix, as in "5-tel". That goes
// by the spelling, so it's done once every choice has been made, and is no part of a form.

import unicode

import ./characters { is_apostrophe, is_emphasis, is_hyphen, is_quotation_mark }
import ./choosing { Chosen }
import ./grammar { Grammar }
import ./quotations { Quotations }
import ./template { Placed }
import ./tokens
import ./touching { Trail }

// A language's `digits need` line.
pub data MarkRule { mark: Text, line: Int, wording: Text }

pub fn is_allowed(mark: Str) -> Bool {
  mark.char_list() is [c] and (is_hyphen(c) or is_apostrophe(c) or c == ':')
}

// A mark that was put at the start of a suffix.
pub data Mark {
  text: Text,
  // The suffix's name, and where it is in the template, in bytes.
  choice: Text,
  at: Int,
  // The `digits need` line in the rules.
  line: Int,
  wording: Text,
}

Mark is Shown {
  fn text(self) -> Text { "\"{@text}\" before {@choice}, by line {@line}: {@wording}" }
}

// The mark is the rules' own, and is for a suffix whose form was chosen and begins with a letter.
pub spec fn is_of(mark: Mark, rule: MarkRule, grammar: Grammar, chosen: Chosen) -> Bool {
  mark.text == rule.mark
    and mark.line == rule.line
    and mark.wording == rule.wording
    and mark.choice == chosen.name
    and mark.at == chosen.at
    and chosen.reason is :rules(_)
    and grammar.choices.get(chosen.name)?.side is some(:end)
    and begins_with_letter(chosen.form)
}

pub spec fn is_in_order(listed: [Mark]) -> Bool {
  every i in 0..listed.size, j in i + 1..listed.size { listed[i].at < listed[j].at }
}

pub spec fn mark_at(listed: [Mark], at: Int) -> Mark? { listed.last_where(mark => mark.at == at) }

// Returns the marks for the choices that are `after_digits`, in the template's order. Those and
// `made` are keyed by their place in `parts`.
pub fn marks(
  rule: MarkRule,
  grammar: Grammar,
  parts: [Placed],
  made: Map<Int, Chosen>,
  after_digits: Set<Int>,
) -> List<Mark> {
  claim every mark in result {
    any _, chosen in made { is_of(mark, rule, grammar, chosen) }
  }

  claim if choosing.all_answer(made, parts) and template.is_in_order(parts) { is_in_order(result) }

  var found = List<Mark>()
  for index in 0..parts.size {
    invariant if choosing.all_answer(made, parts) and template.is_in_order(parts) {
      is_in_order(found) and every mark in found {
        every later in parts[index..] { mark.at < later.at }
      }
    }

    if not after_digits.has(index) { continue }
    chosen = made.get(index) else panic("each choice is on one side or the other")
    if chosen.reason is :rules(_)
        and grammar.choices.get(chosen.name)?.side is some(:end)
        and begins_with_letter(chosen.form) {
      found.push(Mark {
        text: rule.mark,
        choice: chosen.name,
        at: chosen.at,
        line: rule.line,
        wording: rule.wording,
      })
    }
  }

  found
}

fn begins_with_letter(form: Str) -> Bool { tokens.starts_with(form, unicode.is_letter) }

// Returns each mark's text, keyed by its suffix's offset in the template.
pub fn texts(listed: [Mark]) -> Map<Int, Text> {
  claim every at: Int { result.get(at) == mark_at(listed, at)?.text }

  var found = Map<Int, Text>()
  for mark in listed { found[mark.at] = mark.text }
  found
}

// What has been written last, apart from closing quotation marks and what a suffix touches through.
// If the last of those marks is a ' or a ’, it's a `single_quoted_digit`.
type Behind = digit | single_quoted_digit | other

// Returns the choices that are written straight after a digit, outside a link's address.
pub fn after_digits(rule: MarkRule, trails: [Trail], made: Map<Int, Chosen>) -> Set<Int> {
  // Next to a single quotation mark, an apostrophe would look like a second mark.
  adds_apostrophe = tokens.starts_with(rule.mark, is_apostrophe)
  var found = Set<Int>()
  for trail in trails {
    var behind = Behind.other, quotations = Quotations.new()
    for step in trail {
      match step {
        :words(words) => behind = after_text(behind, words, edit quotations, is_template: true)
        :value(_, text) => behind = after_value(behind, text)
        :choice(index, is_in_address) => {
          is_due = behind is :digit or (behind is :single_quoted_digit and not adds_apostrophe)
          if is_due and not is_in_address { found.add(index) }
          chosen = made.get(index) else panic("each choice is on one side or the other")
          if not tokens.is_invisible(chosen.form) { behind = :other }
        }
      }

      if step is not :words(_) { quotations.pass_word() }
    }
  }

  found
}

fn after_value(behind: Behind, text: Str) -> Behind {
  last = tokens.visible_edge(text, :end) else return behind
  if not is_quotation_mark(last) { return after_char(last) }
  var quotations = Quotations.new()
  after_text(behind, text, edit quotations, is_template: false)
}

fn after_text(before: Behind, text: Str, edit quotations: Quotations, is_template: Bool) -> Behind {
  visible = tokens.visible(text)
  var behind = before, rest: Str = visible
  while rest.next_char() is some(c) {
    if is_template and is_emphasis(c) { continue }
    if not quotations.pass(c, rest) {
      behind = after_char(c)
    } else if behind is not :other {
      behind = if is_apostrophe(c) { :single_quoted_digit } else { :digit }
    }
  }

  behind
}

fn after_char(c: Char) -> Behind {
  if unicode.is_digit(c) { :digit } else { :other }
}
