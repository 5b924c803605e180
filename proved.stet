// Laws about more than one call. The package's users can't import this file.

import ./endings { Language }
import ./src/change_lists { ChangeLists }
import ./src/digit_marks { MarkRule }
import ./src/filling
import ./src/grammar { Grammar }
import ./src/sounds { Side }
import ./src/speech { Speech, Value }
import ./src/passages
import ./src/template { Placed }

pub proof fn pronunciation_overrides_spelling(speech: Speech, a: Value, b: Value, side: Side) {
  require a.pronunciation is not none and a.pronunciation == b.pronunciation

  claim speech.hear_value(a, side) == speech.hear_value(b, side)
}

// The values are the same, except that those with a pronunciation may be spelled in any way.
spec fn are_respelled(a: [Value], b: [Value]) -> Bool {
  a.size == b.size and every i in 0..a.size {
    a[i].name == b[i].name
      and a[i].pronunciation == b[i].pronunciation
      and (a[i].pronunciation is not none or a[i].text == b[i].text)
  }
}

pub proof fn spelling_changes_no_choice(language: Language, pattern: Str, a: [Value], b: [Value]) {
  require are_respelled(a, b)

  claim if language.fill(pattern, a) returns first and language.fill(pattern, b) returns second {
    first.choices == second.choices
  }

  // These are all that `fill` lets a choice see of the values.
  prove identical(a.map(passages.audible), b.map(passages.audible))
}

pub proof fn lists_change_no_choice(
  speech: Speech,
  grammar: Grammar,
  a: ChangeLists,
  b: ChangeLists,
  mark_rule: MarkRule?,
  parts: [Placed],
  values: [Value],
) {
  claim if filling.fill(speech, grammar, a, mark_rule, parts, values) returns first
      and filling.fill(speech, grammar, b, mark_rule, parts, values) returns second {
    first.choices == second.choices
  }
}

pub proof fn mark_changes_nothing_else(
  speech: Speech,
  grammar: Grammar,
  lists: ChangeLists,
  a: MarkRule?,
  b: MarkRule?,
  parts: [Placed],
  values: [Value],
) {
  claim if filling.fill(speech, grammar, lists, a, parts, values) returns first
      and filling.fill(speech, grammar, lists, b, parts, values) returns second {
    first.choices == second.choices and first.changes == second.changes
  }
}
