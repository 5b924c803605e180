// Checks which word a template's own small letters belong to, whatever marks are around them.

import sim

import endings { Heard, Language, Value }

import ./drawn { Side, chance, quotes }
import ../samples

// These exceptions have a value's word and the template's letters together.
const with_phrases = Language.parse(
  samples.hungarian + """
    say új film = újdonság
    say film-új = ősfilm
    say km = kilométer
    """
)

const words: List<Text> = ["új", "Bond", "okul", "BKV", "e", "5", "20", "東", "ház (kert)"]
const letters: List<Text> = ["film", "m", "né", "ka", "sms", "km"]

// The form that a choice on this side of the phrase takes, and what it hears.
fn sounds(side: Side, phrase: Str, values: [Value]) -> (Text, List<Heard>) {
  pattern = if side is :before { `{a|?} ` + phrase } else { phrase + `{in|?}` }
  chosen = with_phrases.fill(pattern, values).choices.last() else panic("it has a choice")
  (chosen.form, chosen.heard)
}

fn outward(side: Side, far: Str, near: Str) -> Text {
  if side is :before { near + far } else { far + near }
}

test "letters beyond a value's space or hyphen are heard as they are in one value" (side: Side) {
  for _ in 0..16 {
    var text = if chance(8) { "" } else { sim.one_of(words) }
    text = outward(side, text, sim.one_of(["", "", ",", "!", "\u{2069}"]))
    text = outward(side, text, sim.one_of([" ", "\n", "\t", "\u{a0}", "-", "\u{2010}", " - "]))
    text = outward(side, text, sim.one_of(["", "", "", "\u{2069}", "…"]))
    (open, close) = if chance(3) { sim.one_of(quotes + [("(", ")")]) } else { ("", "") }
    added = sim.one_of(letters)
    (slot, value) = sim.one_of([(open + `{x}` + close, copy text), (`{x}`, open + text + close)])
    whole = outward(side, text, added)
    expect sounds(side, outward(side, slot, added), [Value { name: "x", text: value }])
      == sounds(side, `{x}`, [Value { name: "x", text: whole }])
  }
}

const ends_of_words: List<Text> =
  `{x} {x}m {x}né {x}'ka {x}km {x}{dative|?} {x}{dative|?}m {x}(ka) ({x})né alma`.words()
    .map(phrase => "{phrase}")

const joiners: List<Text> = ["", "", " ", "”", "’", "**", "_", "-", ":", "</b>", "\u{2069}"]

test "punctuation before a suffix never alters which word is heard" (count: u8) {
  for _ in 0..1 + count % 32 {
    phrase = sim.one_of(["", "ház ", "("]) + sim.one_of(ends_of_words)
    pronunciation = if chance(4) { "alma" } else { none }
    values = [Value { name: "x", text: sim.one_of(words), pronunciation }]
    (before, after) = (sim.one_of(joiners), sim.one_of(joiners))
    mark = sim.one_of([",", "!", "?", "…", "?!", "！", ".", "..."])

    // A full stop may be spoken if it isn't at the end, or if no letter is known to come before it.
    may_be_number = pronunciation is not none or values[0].text.to_int() is not none
    if mark.has('.')
        and phrase.ends_with("}")
        and (after is not " " | "”" or (may_be_number and phrase.ends_with(`{x}`))) {
      continue
    }

    expect sounds(:after, phrase + before + mark + after, values)
      == sounds(:after, phrase + before + after, values)
  }
}
