// Joins a template's words, values and forms, with their changes and marks, into the result.

import ./changing { Change }
import ./choosing { Chosen, all_answer, answers }
import ./digit_marks { Mark }
import ./names { Places, value_named }
import ./speech { Value }
import ./template { Placed }

// `choices`, `changes` and `marks` are in the template's order.
pub data Filled {
  text: Text,
  choices: List<Chosen>,
  changes: List<Change> = [],
  marks: List<Mark> = [],
}

// Returns the choices that got their neutral form.
pub fn Filled.doubts(self) -> List<Chosen> { @choices.filter(chosen => chosen.reason is :doubt(_)) }

// The template with each value's own text, and each choice's reported form, in its place. Only a
// value with a ~ or a chosen form may differ from that, and then as it's reported to. A chosen
// form comes after any mark that's reported for it.
pub spec fn written_out(
  parts: [Placed],
  values: [Value],
  choices: [Chosen],
  changes: [Change],
  marks: [Mark],
) -> [u8] {
  last = parts.last() else return []
  earlier = parts[..parts.size - 1]
  match last.part {
    :words(words) => written_out(earlier, values, choices, changes, marks) + words.bytes
    :value(name, has_tilde) => {
      value = values.first_where(each_value => each_value.name == name) else return []
      written_out(earlier, values, choices, changes, marks)
        + if has_tilde { as_changed(value.text, last.at, changes) } else { value.text.bytes }
    }
    :choice(_, _) => {
      chosen = choices.last() else return []
      written_out(earlier, values, choices[..choices.size - 1], changes, marks)
        + match chosen.reason {
          :rules(_) => mark_bytes(last.at, marks) + as_changed(chosen.form, last.at, changes)
          :doubt(_) => chosen.form.bytes
        }
    }
  }
}

spec fn as_changed(text: Str, at: Int, changes: [Change]) -> [u8] {
  change = changing.made_at(changes, at) else return text.bytes
  change.after.bytes
}

spec fn mark_bytes(at: Int, marks: [Mark]) -> [u8] {
  mark = digit_marks.mark_at(marks, at) else return []
  mark.text.bytes
}

pub spec fn choice_offsets(parts: [Placed]) -> [Int] {
  parts.filter(placed => placed.part is :choice(_, _)).map(placed => placed.at)
}

pub spec fn in_order(parts: [Placed], made: Map<Int, Chosen>) -> [Chosen] {
  last = parts.last() else return []
  earlier = in_order(parts[..parts.size - 1], made)
  if last.part is :choice(_, _) and made.get(parts.size - 1) is some(chosen) {
    earlier + [chosen]
  } else {
    earlier
  }
}

// Writes out the text. `made` has each choice, keyed by its place in `parts`.
pub fn join(
  parts: [Placed],
  values: [Value],
  places: Places,
  made: Map<Int, Chosen>,
  take changes: List<Change>,
  take marks: List<Mark>,
) -> Filled {
  proved require names.describes(places, values)

  claim result.text.bytes
    == written_out(parts, values, result.choices, result.changes, result.marks)
  claim every chosen in result.choices {
    any _, other in made { identical(other, chosen) }
  }

  claim result.choices == in_order(parts, made) and identical(result.changes, old changes)
  claim identical(result.marks, old marks)
  claim if all_answer(made, parts) {
    every _, chosen in made { result.choices.has(chosen) }
  }

  claim if all_answer(made, parts) {
    result.choices.map(chosen => chosen.at) == choice_offsets(parts)
  }

  claim if all_answer(made, parts) {
    every chosen in result.choices {
      any placed in parts { answers(chosen, placed) }
    }
  }

  changed = changing.new_texts(changes)
  mark_texts = digit_marks.texts(marks)
  var text = "", choices = List<Chosen>()
  for index, placed in parts {
    invariant if all_answer(made, parts) {
      choices.map(chosen => chosen.at) == choice_offsets(parts[..index])
    }

    invariant if all_answer(made, parts) {
      every place, chosen in made { place >= index or choices.has(chosen) }
    }

    match placed.part {
      :words(words) => text.add(words)
      :value(name, has_tilde) => {
        value = value_named(values, places, name)
        text.add(
          if has_tilde and changed.get(placed.at) is some(after) { after } else { value.text }
        )
      }
      :choice(_, _) => {
        chosen = made.get(index) else panic("each choice is on one side or the other")
        is_chosen = chosen.reason is :rules(_)
        if is_chosen and mark_texts.get(placed.at) is some(mark) { text.add(mark) }
        text.add(
          if is_chosen and changed.get(placed.at) is some(after) { after } else { chosen.form }
        )
        choices.push(chosen)
      }
    }
  }

  Filled { text, choices, changes, marks }
}
