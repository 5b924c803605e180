// Takes a template through each stage of filling it. To read the package, start here.

import ./change_lists { ChangeLists }
import ./changing
import ./choosing { answers, choose, follows_rules }
import ./digit_marks { MarkRule }
import ./grammar { Grammar }
import ./joining { Filled, choice_offsets, in_order, written_out }
import ./names { is_misnamed }
import ./passages
import ./speech { Speech, Value }
import ./template { Placed, TemplateError }
import ./touching

pub fn fill(
  speech: Speech,
  grammar: Grammar,
  lists: ChangeLists,
  mark_rule: MarkRule?,
  parts: [Placed],
  values: [Value],
) -> Filled fails TemplateError {
  claim if succeeds {
    result.text.bytes == written_out(parts, values, result.choices, result.changes, result.marks)
  }

  claim if succeeds {
    result.choices.map(chosen => chosen.at) == choice_offsets(parts)
  }

  claim if succeeds {
    every chosen in result.choices {
      any placed in parts { answers(chosen, placed) }
    }
  }

  claim if succeeds {
    every chosen in result.choices { follows_rules(chosen, grammar, speech.alphabet) }
  }

  claim if succeeds {
    every change in result.changes {
      change_lists.is_in_last_word(change.before, change.after)
        and any placed in parts { changing.is_of(change, placed, values, result.choices) }
    }
  }

  claim if succeeds and template.is_in_order(parts) { changing.is_in_order(result.changes) }

  claim if succeeds {
    every mark in result.marks {
      mark_rule is some(rule)
        and any chosen in result.choices { digit_marks.is_of(mark, rule, grammar, chosen) }
    }
  }

  claim if succeeds and template.is_in_order(parts) { digit_marks.is_in_order(result.marks) }

  // It's only refused for a wrong name, and then at the first one.
  claim fails == parts.any(placed => is_misnamed(placed, grammar, values))
  claim if fails error {
    parts.first_where(placed => is_misnamed(placed, grammar, values))?.at == error.at
  }

  // The choices depend on no list or mark, and on no spelling that has a pronunciation beside it.
  spec heard = values.map(passages.audible)
  claim if succeeds {
    all_passages = passages.as_heard(passages.split(parts, heard, names.places_of(heard)))
    result.choices == in_order(parts, choose(speech, grammar, parts, all_passages))
  }

  audible = values.map(passages.audible)
  places = names.places_of(audible)
  prove names.describes(places, values)
  names.check(grammar, parts, places)
  stretches = passages.split(parts, audible, places)
  trails = touching.trails(stretches, values, places)
  made = choose(speech, grammar, parts, passages.as_heard(stretches))

  // Changes and marks go by the spelling, and no choice hears them.
  requests = changing.requests(grammar, trails, made)
  changes = changing.changes(speech, lists, parts, values, places, made, requests)
  marks = match mark_rule {
    some(rule) =>
      digit_marks.marks(rule, grammar, parts, made, digit_marks.after_digits(rule, trails, made))
    none => []
  }

  joining.join(parts, values, places, made, changes, marks)
}
