// Works out what each suffix is written next to, for both changes and marks.

import unicode

import ./characters { is_emphasis, link_end }
import ./names { Places, value_named }
import ./passages { Piece, Stretch }
import ./speech { Value }
import ./tokens

// An `index` is a place in the template's parts.
pub type Step =
  // A value has its spelling here, even if it has a pronunciation.
  | value(index: Size, text: Str)
  // A choice in an `href` is written out, but it's in an address, and so touches nothing.
  | choice(index: Size, is_in_address: Bool)
  // The template's words, where a suffix can't touch anything through them.
  | words(Text)

// A stretch from left to right, without what a suffix touches through. So steps that are next to
// each other touch.
pub type Trail = List<Step>

// Nothing touches in a Markdown link's address, so that has no trail.
pub fn trails(stretches: [Stretch], values: [Value], places: Places) -> List<Trail> {
  from values, places

  var found = List<Trail>()
  for Stretch { pieces, setting } in stretches {
    if setting is :address { continue }
    var trail = Trail(), attribute = Attribute {}
    trail.reserve(pieces.size)
    for piece in pieces {
      if setting is :tag { attribute.pass(piece) }
      match piece {
        :words(words) => if not may_stand_between(words) { trail.push(:words(words)) }
        :value(audible, index) =>
          trail.push(:value(index, value_named(values, places, audible.name).text))
        :choice(index) => trail.push(:choice(index, attribute.is_address()))
      }
    }

    found.push(trail)
  }

  found
}

fn may_stand_between(words: Str) -> Bool {
  words == link_end
    or tokens.is_made_of(words, c => is_emphasis(c) or unicode.is_default_ignorable(c))
}

type Stage = before_equals | after_equals | quoted(Char) | unquoted

// The attribute that a tag has got to. `name` also has any bare words that came before it.
type Attribute { name: Text = "", stage: Stage = :before_equals }

fn Attribute.is_address(self) -> Bool { @stage is not :before_equals and @name.ends_with("href") }

fn Attribute.pass(edit self, piece: Piece) {
  match piece {
    :words(words) => @read(words)
    else => if @stage is :after_equals { @stage = :unquoted }
  }
}

fn Attribute.read(edit self, words: Str) {
  for c in words.chars {
    match @stage {
      :before_equals if c == '=' => @stage = :after_equals
      :before_equals => if not c.is_space() { @name.push_char(c.lower_ascii()) }
      :after_equals if c is '"' | '\'' => @stage = :quoted(c)
      :after_equals => if not c.is_space() { @stage = :unquoted }
      :quoted(quote) => if c == quote { self = Attribute {} }
      :unquoted => if c.is_space() { self = Attribute {} }
    }
  }
}
