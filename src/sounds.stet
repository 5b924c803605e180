// What's known of how a word sounds, as heard from one of its ends.

// One of a language's sounds, as its classes spell it.
pub type Sound = Text

// An article hears the start of a word, and a suffix hears its end.
pub type Side = start | end

// Why a choice couldn't be made.
pub type Doubt = no_sound | unknown_sound(Text)

Doubt is Shown {
  fn text(self) -> Text {
    match self {
      :no_sound => "there's nothing to pronounce"
      :unknown_sound(written) => "the rules don't say how \"{written}\" sounds"
    }
  }
}

// One way to say a word. The sound that's nearest to the choice comes last, on either side, so a
// word grows by pushing.
pub data Reading {
  sounds: List<Sound> = [],
  // This is none if `sounds` is the whole word. Otherwise it says why what lies beyond is unknown.
  gap: Doubt? = none,
}
