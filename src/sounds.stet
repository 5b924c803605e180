// What's known of how a word sounds, as heard from one of its ends.

import unicode

// One of a language's sounds, as its classes spell it.
pub type Sound = Text

// An article hears the start of a word, and a suffix hears its end.
pub type Side = start | end

pub fn Side.opposite(self) -> Side {
  if self is :start { :end } else { :start }
}

// Writes a text with another that's nearer to a choice on this side.
pub fn Side.joined(self, far: Str, near: Str) -> Text {
  if self is :start { near + far } else { far + near }
}

// Why a choice couldn't be made.
pub type Doubt =
  | no_sound
  | unknown_sound(Text)
  | unreadable_number(Text)
  | no_rule_fits
  | rule_is_unsure(line: Int)
  | readings_disagree(forms: List<Text>)
  | next_to_neutral_form

Doubt is Shown {
  fn text(self) -> Text {
    match self {
      :no_sound => "there's nothing to pronounce"
      :unknown_sound(written) => "the rules don't say how \"{written}\" sounds"
      :unreadable_number(written) => "the rules don't say how to read the number {written}"
      :no_rule_fits => "no rule fits the sound"
      :rule_is_unsure(line) => "the rule on line {line} says that the sound doesn't settle it"
      :readings_disagree(forms) => "it may be said in ways that take \"{forms.join("\" or \"")}\""
      :next_to_neutral_form => "it depends on another choice that's in doubt"
    }
  }
}

// Where a reading came from.
pub type Source = pronunciation | exception | number | letter_name | spelling

// One way to say a word. The sound that's nearest to the choice comes last, on either side, so a
// word grows by pushing.
pub data Reading {
  sounds: List<Sound> = [],
  // This is none if `sounds` is the whole word. Otherwise it says why what lies beyond is unknown.
  gap: Doubt? = none,
  source: Source = :spelling,
}

// Spells the known sounds in the order that they're said, with … for a gap.
pub fn Reading.spelled(self, side: Side) -> Text {
  var sounds = copy @sounds
  if @gap is not none { sounds.insert(0, "…") }
  if side is :start { sounds.reverse() }
  unicode.nfc(sounds.join(""))
}

// Adds to the word, on the side that it's heard from.
pub fn Reading.grow(edit self, take addition: Reading) {
  if addition.gap is not none {
    @sounds.clear()
    @gap = addition.gap
  }

  @sounds.extend(addition.sounds)
}

// Adds the readings that a word doesn't have yet. A value has as many as it has nested asides, so
// this doesn't compare each with every other.
pub fn add_new(edit word: List<Reading>, more: [Reading]) {
  if more is [only] { return word.push_unique(only) }
  if more.is_empty() { return }
  var known = Set.of(word)
  for reading in more {
    if known.add(reading) { word.push(reading) }
  }
}
