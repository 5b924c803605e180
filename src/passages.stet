// Takes the markup out of a template, which leaves what its choices can hear.

import ./characters { link_end, link_start }
import ./decoration
import ./names { Places, value_named }
import ./speech { Value }
import ./template { Placed }
import ./tokens

// A value with a pronunciation has no spelling here, so no choice can depend on that.
pub type Audible = Value where it.pronunciation is none or it.text.is_empty()

// An `index` is a place in the template's parts.
pub type Piece = words(Text) | value(Audible, index: Size) | choice(index: Size)

// Pieces that are read one after another. Words that are next to each other are one piece.
pub type Passage = List<Piece>

// Returns a piece's text, unless it's a choice or is hidden by a pronunciation.
pub fn spelling(piece: Piece) -> Str? {
  match piece {
    :words(words) => words
    :value(value, _) if value.pronunciation is none => value.text
    else => none
  }
}

pub fn audible(value: Value) -> Audible {
  if value.pronunciation is none { value } else { Value { ..value, text: "" } }
}

// A tag that's inside a Markdown link's address is in the `address`.
pub type Setting = text | tag | address

// A passage as it's written, with all its decoration. Each of its brackets is a piece of its own.
pub data Stretch { pieces: List<Piece>, setting: Setting }

// Returns the text without its tags and link addresses. Each of those that has a choice in it, as
// an image's `alt` may, is a stretch of its own.
pub fn split(parts: [Placed], values: [Audible], places: Places) -> List<Stretch> {
  tag_names = closed_tag_names(parts)
  var reader = Reader {}
  for index, placed in parts {
    match placed.part {
      :words(words) => {
        is_before_tag_name =
          parts.get(index + 1)?.part is some(:value(name, _)) and tag_names.has(name)
        reader.read_words(words, is_before_tag_name)
      }
      :value(name, _) => reader.text.push(:value(value_named(values, places, name), index))
      :choice(_, _) => reader.text.push(:choice(index))
    }
  }

  reader.finish()
}

// "<{x}>" may be an address or a placeholder that's meant to be read, so a value only begins a tag
// if the template also has "</{x}".
fn closed_tag_names(parts: [Placed]) -> Set<Text> {
  var closed = Set<Text>()
  for index, placed in parts {
    if placed.part is :value(name, _)
        and parts.get(index - 1)?.part is some(:words(words))
        and words.ends_with("</") {
      closed.add(name)
    }
  }

  closed
}

// Markup is only taken out of `text` when it's closed, since a lone "<" is an ordinary sign.
data Reader {
  text: List<Piece> = [],
  tag: Tag? = none,
  address: Address? = none,
  stretches: List<Stretch> = [],
}

// A tag that's still open, from `start` in the reader's text.
data Tag {
  start: Size,
  // The quote that will end an attribute's value, if one is being read.
  quote: Text? = none,
}

// A link's address that's still open, from `start` in the reader's text.
data Address {
  start: Size,
  // How many stretches had been kept when it began.
  kept_before: Size,
  open_parentheses: Int = 0,
  // It ends at its first ")", unless a later one pairs with its own "(".
  may_have_ended: Bool = false,
}

const markup_signs = ascii_set("<>[]()")
const signs_in_tag = ascii_set("<>[]()\"'")

fn Reader.read_words(edit self, words: Str, is_before_tag_name: Bool) {
  var rest = words
  loop {
    (plain, after_sign) = rest.cut_in(if @tag is none { markup_signs } else { signs_in_tag })
    if not plain.is_empty() { @text.push(:words(plain)) }
    after = after_sign else return
    sign = rest.last_bytes(after.size + 1).first_bytes(1)
    rest = after
    @text.push(:words(sign))
    match sign {
      "\"" | "'" => if edit @tag is some(tag) { tag.pass_quote(plain, sign) }
      "<" | ">" if @tag?.quote is not none => {}
      "<" => {
        is_tag = if rest.get(0) is some(first) { begins_tag(first) } else { is_before_tag_name }
        @tag = if is_tag { Tag { start: @text.size - 1 } } else { none }
      }
      ">" => if @tag?.start is some(start) { @close_tag(start) }
      "[" => {}
      "]" => if rest.starts_with("(") and (@address?.may_have_ended else true) {
        @address = Address { start: @text.size, kept_before: @stretches.size }
      }
      "(" => if edit @address is some(address) { address.open_parentheses += 1 }
      else => @close_parenthesis()
    }
  }
}

// The HTML tags that put what follows them on another line, or in another cell.
const breaking_tags = Set.of(
  (
    "br hr p div pre blockquote h1 h2 h3 h4 h5 h6 ul ol li dl dt dd table caption tr th td option "
      + "article aside section header footer nav figure figcaption details summary"
  ).words().map(name => "{name}")
)

fn Reader.close_tag(edit self, start: Size) {
  pieces = @take_from(start)
  if pieces.get(1) is some(:words(inside)) {
    (name, _) =
      tokens.split_run(inside.trim_prefix("/"), :start, c => not c.is_space() and c != '/')
    if breaking_tags.has(name.lower_ascii()) { @text.push(:words("\n")) }
  }

  @keep(pieces, :tag)
}

fn Tag.pass_quote(edit self, words_before: Str, quote: Str) {
  match @quote {
    some(open) => if open == quote { @quote = none }
    none => if words_before.trim_end().ends_with("=") { @quote = quote }
  }
}

fn Reader.close_parenthesis(edit self) {
  Address { start, kept_before, open_parentheses, may_have_ended } = @address else return
  is_last = open_parentheses <= 1
  if is_last or not may_have_ended {
    // Not even a choice that's inside an address hears it.
    @keep(@take_from(start).filter(piece => piece is :choice(_)), :address)
    rewrite(edit @text, start - 1, link_end)
    for index in kept_before..@stretches.size { @stretches[index].setting = :address }
  }

  if not is_last {
    @address = Address {
      start,
      kept_before,
      open_parentheses: open_parentheses - 1,
      may_have_ended: true,
    }
  }
}

fn begins_tag(first: u8) -> Bool { first == '/' or first.is_letter() or first.is_digit() }

fn Reader.take_from(edit self, start: Size) -> List<Piece> {
  if start > @text.size { panic("open markup is in the text") }
  if @tag is some(tag) and tag.start >= start { @tag = none }
  if @address is some(address) and address.start >= start { @address = none }
  @text.split_off(start)
}

fn Reader.keep(edit self, take pieces: List<Piece>, setting: Setting) {
  if not pieces.any(piece => piece is :choice(_)) { return }
  pair_link_brackets(edit pieces)
  @stretches.push(Stretch { pieces, setting })
}

// Returns what the choices in each stretch can hear.
pub fn as_heard(take stretches: List<Stretch>) -> List<Passage> {
  var heard = List<Passage>()
  for stretch in take stretches { heard.push(passage_of(take stretch.pieces)) }
  heard
}

fn passage_of(take pieces: List<Piece>) -> Passage {
  var passage = Passage()
  for piece in take pieces {
    if piece is :words(more) and edit passage.last() is some(:words(words)) {
      words.add(more)
    } else {
      passage.push(piece)
    }
  }

  drop_idle_decoration(edit passage)
  passage
}

fn drop_idle_decoration(edit passage: Passage) {
  drop_french_spaces(edit passage)
  decoration.take_out(edit passage)
}

// Returns a value's text as a passage has it, which is what an exception has to match.
pub fn without_idle_decoration(text: Str) -> Text {
  var passage: Passage = [:value(Value { name: "", text }, 0)]
  drop_idle_decoration(edit passage)
  [:value(value, _)] = passage else panic("the pieces stay as they were")
  value.text
}

// Finds the "[" of each link. With none, the "]" before an address is an ordinary bracket.
fn pair_link_brackets(edit pieces: List<Piece>) {
  var open = List<Size>()
  for index in 0..pieces.size {
    :words(sign) = pieces[index] else continue
    if sign == "[" {
      open.push(index)
    } else if sign == "]" {
      _ = open.pop()
    } else if sign == link_end {
      match open.pop() {
        some(start) => rewrite(edit pieces, start, link_start)
        none => rewrite(edit pieces, index, "]")
      }
    }
  }
}

fn rewrite(edit pieces: [Piece], index: Int, sign: Str) {
  edit bracket = pieces.get(index) else panic("a link's brackets are in the text")
  bracket = :words(sign)
}

// The template and each value may have quotation marks from different languages.
fn drop_french_spaces(edit passage: Passage) {
  var is_french: Bool? = none
  for edit piece in passage {
    match edit piece {
      :words(words) => {
        is_french = is_french else has_french_quotes(words)
        if is_french == true { words = without_french_spaces(words) }
      }
      :value(value, _) => if has_french_quotes(value.text) == true {
        value = Value { ..value, text: without_french_spaces(value.text) }
      }
      :choice(_) => {}
    }
  }
}

// German's point inward, as in »so«, and there a space beside one is between two words. It's none
// if the text has no such quotation marks.
fn has_french_quotes(text: Str) -> Bool? {
  if text.is_ascii() { return none }
  (_, from_quote) = tokens.split_run(text, :start, c => c is not '«' | '‹' | '»' | '›')
  tokens.edge_char(from_quote, :start).map(first => first is '«' | '‹')
}

// The spaces in « so » belong to the quotation, so they don't part a value from letters outside it.
fn without_french_spaces(words: Str) -> Text {
  tokens.visible(words).replace("« ", "«").replace(" »", "»").replace("‹ ", "‹").replace(" ›", "›")
}

fn Reader.finish(take self) -> List<Stretch> {
  @keep(@take_from(0), :text)
  @stretches
}
