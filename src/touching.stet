// Finds the values and choices that touch each other, since a suffix only changes what it touches.

import unicode

import ./characters { is_emphasis, link_end }
import ./passages { Piece, Stretch }
import ./tokens

// Two or more values and choices that touch, from left to right, by their places in the template's
// parts.
pub type Run = List<Size>

// Nothing touches in a link's address, and a tag's `href` is one too.
pub fn runs(stretches: [Stretch]) -> List<Run> {
  var found = List<Run>()
  for Stretch { pieces, setting } in stretches {
    if setting is not :address { add_runs(edit found, pieces, is_tag: setting is :tag) }
  }

  found
}

fn add_runs(edit found: List<Run>, pieces: [Piece], is_tag: Bool) {
  var previous: Size? = none, attribute = Attribute.new()
  for piece in pieces {
    if is_tag { attribute.pass(piece) }
    match piece {
      :words(words) => if not may_stand_between(words) { previous = none }
      :value(_, index) | :choice(index) => {
        if attribute.is_address() { continue }
        if previous is some(left) {
          if edit found.last() is some(run) and run.last() == left {
            run.push(index)
          } else {
            found.push([left, index])
          }
        }

        previous = index
      }
    }
  }
}

pub fn may_stand_between(words: Str) -> Bool {
  words == link_end
    or tokens.is_made_of(words, c => is_emphasis(c) or unicode.is_default_ignorable(c))
}

type Stage = before_equals | after_equals | quoted(Char) | unquoted

// The attribute that a tag has got to. `name` also has any bare words that came before it.
pub type Attribute { name: Text = "", stage: Stage = :before_equals }

pub fn Attribute.new() -> Attribute { Attribute {} }

pub fn Attribute.is_address(self) -> Bool {
  @stage is not :before_equals and @name.ends_with("href")
}

pub fn Attribute.pass(edit self, piece: Piece) {
  match piece {
    :words(words) => @read(words)
    else => if @stage is :after_equals { @stage = :unquoted }
  }
}

fn Attribute.read(edit self, words: Str) {
  for c in words.chars {
    match @stage {
      :before_equals if c == '=' => @stage = :after_equals
      :before_equals => if not c.is_space() { @name.push_char(c.lower_ascii()) }
      :after_equals if c is '"' | '\'' => @stage = :quoted(c)
      :after_equals => if not c.is_space() { @stage = :unquoted }
      :quoted(quote) => if c == quote { self = Attribute {} }
      :unquoted => if c.is_space() { self = Attribute {} }
    }
  }
}
