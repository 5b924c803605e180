// Checks which word a template's own small letters belong to, whatever marks are around them.

import sim

import endings { Heard, Language, Value }

import ./drawn { Side, chance, quotes }
import ../samples

// These exceptions have a value's word and the template's letters together.
const hungarian = Language.parse(
  samples.hungarian + """
    say új film = újdonság
    say film-új = ősfilm
    say km = kilométer
    """
)

const words: List<Text> = ["új", "Bond", "okul", "BKV", "e", "5", "20", "東", "ház (kert)"]
const letters: List<Text> = ["film", "m", "né", "ka", "sms", "km"]

// The form that a choice on this side of the phrase takes, and what it hears.
fn sounds(side: Side, phrase: Str, values: [Value]) -> (Text, List<Heard>) {
  pattern = if side is :before { `{a|?} ` + phrase } else { phrase + `{in|?}` }
  chosen = hungarian.fill(pattern, values).choices.last() else panic("it has a choice")
  (chosen.form, chosen.heard)
}

fn outward(side: Side, far: Str, near: Str) -> Text {
  if side is :before { near + far } else { far + near }
}

test "letters beyond a value's space or hyphen are heard as they are in one value" (side: Side) {
  for _ in 0..16 {
    var text = if chance(8) { "" } else { sim.one_of(words) }
    text = outward(side, text, sim.one_of(["", "", ",", "!", "\u{2069}"]))
    text = outward(side, text, sim.one_of([" ", "\n", "\t", "\u{a0}", "-", "\u{2010}", " - "]))
    text = outward(side, text, sim.one_of(["", "", "", "\u{2069}", "…"]))
    (open, close) = if chance(3) { sim.one_of(quotes + [("(", ")")]) } else { ("", "") }
    added = sim.one_of(letters)
    (slot, value) = sim.one_of([(open + `{x}` + close, copy text), (`{x}`, open + text + close)])
    whole = outward(side, text, added)
    expect sounds(side, outward(side, slot, added), [Value { name: "x", text: value }])
      == sounds(side, `{x}`, [Value { name: "x", text: whole }])
  }
}
