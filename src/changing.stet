// Changes the values and forms that a suffix touches, once every choice has been made.

import ./change_lists { ChangeLists, Respelled, Subject, is_in_last_word }
import ./choosing { Chosen }
import ./grammar { Grammar }
import ./names { Places, value_named }
import ./speech { Speech, Value }
import ./template { Placed }
import ./tokens { is_invisible }
import ./touching { Trail }

// A change in spelling that a suffix asked for.
pub data Change {
  // The value's name, or none if it's another choice's form that changes.
  value: Text?,
  // Where that value or choice is in the template, in bytes.
  at: Int,
  before: Text,
  after: Text,
  // The name of the choice that asked.
  choice: Text,
  // The `change` line in the rules.
  line: Int,
  wording: Text,
  // This is false if the value has no ~, and so was left as it was.
  is_made: Bool,
}

Change is Shown {
  fn text(self) -> Text {
    subject = @value else "a form"
    note = if @is_made { "" } else { ", not made without a ~" }
    "{subject}: \"{@before}\" to \"{@after}\" for {@choice}, by line {@line}: {@wording}{note}"
  }
}

// The change is of this value's own text, or of the form that was chosen here. It's made unless
// that's a value with no ~.
pub spec fn is_of(change: Change, placed: Placed, values: [Value], choices: [Chosen]) -> Bool {
  change.at == placed.at and match placed.part {
    :words(_) => false
    :value(name, has_tilde) => change.value == name
      and change.is_made == has_tilde
      and values.first_where(value => value.name == name)?.text == change.before
    :choice(_, _) => change.value is none and change.is_made and any chosen in choices {
      chosen.at == placed.at and chosen.reason is :rules(_) and chosen.form == change.before
    }
  }
}

pub spec fn is_in_order(listed: [Change]) -> Bool {
  every i in 0..listed.size, j in i + 1..listed.size { listed[i].at < listed[j].at }
}

pub spec fn made_at(listed: [Change], at: Int) -> Change? {
  listed.last_where(change => change.is_made and change.at == at)
}

// A suffix, and the list that it asks for.
pub data Request { choice: Text, list: Text }

// Returns what's asked of each value or form, keyed by its place in `parts`, as `made` is.
pub fn requests(grammar: Grammar, trails: [Trail], made: Map<Int, Chosen>) -> Map<Int, Request> {
  var found = Map<Int, Request>()
  for trail in trails {
    // The nearest value or form that can be seen, until a suffix asks to change it.
    var stem: Size? = none
    for step in trail {
      match step {
        :words(_) | :choice(_, true) => stem = none
        :value(index, text) => if not is_invisible(text) { stem = index }
        :choice(index, false) => {
          chosen = made.get(index) else panic("each choice is on one side or the other")
          if stem is some(touched)
              and grammar.list_asked(chosen.name, chosen.reason) is some(list) {
            found[touched] = Request { choice: chosen.name, list }
            stem = none
          }

          if not is_invisible(chosen.form) { stem = index }
        }
      }
    }
  }

  found
}

// Returns the changes that the lists have for those requests, in the template's order.
pub fn changes(
  speech: Speech,
  lists: ChangeLists,
  parts: [Placed],
  values: [Value],
  places: Places,
  made: Map<Int, Chosen>,
  requested: Map<Int, Request>,
) -> List<Change> {
  proved require names.describes(places, values)

  claim every change in result { is_in_last_word(change.before, change.after) }
  claim if choosing.all_answer(made, parts) {
    every change in result {
      any placed in parts { is_of(change, placed, values, made.values()) }
    }
  }

  claim if template.is_in_order(parts) { is_in_order(result) }

  var found = List<Change>()
  for index, Placed { part, at } in parts {
    invariant if template.is_in_order(parts) {
      is_in_order(found) and every change in found {
        every later in parts[index..] { change.at < later.at }
      }
    }

    request = requested.get(index) else continue
    (value, before, is_made): (Text?, Str, Bool) = match part {
      :words(_) => continue
      :value(name, has_tilde) => (name, value_named(values, places, name).text, has_tilde)
      :choice(_, _) => {
        chosen = made.get(index) else panic("each choice is on one side or the other")
        if chosen.reason is :doubt(_) { continue }
        (none, chosen.form, true)
      }
    }

    list = lists.get(request.list) else panic("a rule's list is defined above it")
    subject = if value is none { Subject.form } else { :value }
    Respelled { text, entry } = list.respell(speech, before, subject) else continue
    found.push(Change {
      value,
      at,
      before,
      after: text,
      choice: request.choice,
      line: entry.line,
      wording: entry.wording,
      is_made,
    })
  }

  found
}

// Returns what each change that's made gives, keyed by its offset in the template.
pub fn new_texts(listed: [Change]) -> Map<Int, Text> {
  claim every at: Int { result.get(at) == made_at(listed, at)?.after }

  var texts = Map<Int, Text>()
  for change in listed {
    if change.is_made { texts[change.at] = change.after }
  }

  texts
}
