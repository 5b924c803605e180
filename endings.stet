// Chooses the articles, particles and suffixes around an inserted value from how it's pronounced.
//
//     language = Language.parse(rules)
//     filled = language.fill(`{a|a(n)} {item}`, [Value { name: "item", text: "apple" }])
//     Console.print(filled.text)
//
// README.md describes templates and rule files.

pub module

// Values come from users, so no index or sum may depend on them being sensible.
must only panic explicitly

import ./src/change_lists
import ./src/changing
import ./src/choosing
import ./src/digit_marks
import ./src/filling
import ./src/grammar
import ./src/joining
import ./src/names
import ./src/rule_file
import ./src/rules
import ./src/sounds
import ./src/speech
import ./src/template

pub type Value = speech.Value

pub type Filled = joining.Filled
pub type Chosen = choosing.Chosen
pub type Change = changing.Change
pub type Mark = digit_marks.Mark
pub type Heard = choosing.Heard
pub type Source = sounds.Source
pub type Reason = grammar.Reason
pub type Citation = rules.Citation
pub type Doubt = sounds.Doubt

pub type RulesError = rule_file.RulesError
pub type RulesProblem = rule_file.RulesProblem
pub type TemplateError = template.TemplateError
pub type TemplateProblem = template.TemplateProblem

// One language's sounds, exceptions and rules. Read it once, and use it for any number of
// templates.
pub type Language {
  speech: speech.Speech,
  grammar: grammar.Grammar,
  lists: change_lists.ChangeLists,
  mark_rule: digit_marks.MarkRule?,
}

pub fn Language.parse(source: Str) -> Language fails RulesError {
  claim terminates

  (its_speech, its_grammar, lists, mark_rule) = rule_file.parse(source)
  Language { speech: its_speech, grammar: its_grammar, lists, mark_rule }
}

// Inserts each `{value}`, and picks a form for each `{choice|neutral form}`. A sound that's unknown
// isn't a failure: it gives the neutral form, and is listed in the result's `doubts()`. A suffix
// may change the end of a `{value~}`, which is listed in the result's `changes`. One that follows
// a digit may get a hyphen, an apostrophe or a colon, which is listed in its `marks`.
pub fn Language.fill(self, pattern: Str, values: [Value]) -> Filled fails TemplateError {
  claim if succeeds {
    result.text.bytes == joining.written_out(
      template.parse(pattern),
      values,
      result.choices,
      result.changes,
      result.marks,
    )
  }

  claim if succeeds {
    every chosen in result.choices { choosing.follows_rules(chosen, @grammar, @speech.alphabet) }
  }

  // Each of the template's choices is reported, and one that's in doubt has its neutral form.
  claim if succeeds {
    parts = template.parse(pattern)
    result.choices.map(chosen => chosen.at) == joining.choice_offsets(parts)
      and every chosen in result.choices {
        any placed in parts { choosing.answers(chosen, placed) }
      }
  }

  // Each change is of a value or a chosen form, and is made unless it's of a value with no ~. It
  // leaves all but the last word alone, and nothing changes twice.
  claim if succeeds {
    changing.is_in_order(result.changes) and every change in result.changes {
      change_lists.is_in_last_word(change.before, change.after)
        and any placed in template.parse(pattern) {
          changing.is_of(change, placed, values, result.choices)
        }
    }
  }

  // Only rules with a `digits need` line add a mark. Each is that line's, and is for a chosen
  // suffix that begins with a letter. No suffix has two.
  claim if succeeds {
    digit_marks.is_in_order(result.marks) and every mark in result.marks {
      @mark_rule is some(rule)
        and any chosen in result.choices { digit_marks.is_of(mark, rule, @grammar, chosen) }
    }
  }

  // If its braces can be read, it's only refused for a wrong name, and then at the first one.
  claim if template.parse(pattern) returns parts {
    misnamed = parts.first_where(placed => names.is_misnamed(placed, @grammar, values))
    if fails error { misnamed?.at == error.at } else { misnamed is none }
  }

  claim terminates

  filling.fill(@speech, @grammar, @lists, @mark_rule, template.parse(pattern), values)
}
