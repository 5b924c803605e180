// Keeps the words that a suffix would follow if a template's asides went unsaid.
//
// A row is a word and the asides after it. Its words stay where they are in one stack, below those
// of any aside that's open, since copying a long row at each parenthesis would take too long.

import ./characters { is_silent, opens_aside }
import ./last_word { Word }
import ./sounds { Reading }
import ./speech { Value }
import ./tokens

// An aside that's still open. The row before it is from `row_start` up to `start` in the stack.
data Aside { row_start: Size, start: Size, value_before: Text? }

pub type Asides {
  stack: List<Reading> = [],
  row_start: Size = 0,
  open: List<Aside> = [],
  // Whether the last word that had a sound is in the row yet. It's only copied there when needed.
  has_last_word: Bool = true,
  // That word's value, once it's there.
  last_value: Text? = none,
  // Whether an aside has closed since the word was written, so that the row may be heard instead.
  has_just_closed: Bool = false,
}

pub fn Asides.new() -> Asides { Asides {} }

// Adds the other ways to say what ends here, from the nearest back, each of which leaves out an
// aside.
pub fn Asides.add_ways(self, edit ways: List<Reading>) {
  if not @has_just_closed { return }
  if @row_start > @stack.size { panic("a row is in the stack") }
  sounds.add_new(edit ways, @stack[@row_start..].reversed())
}

// Moves past a word that has just begun or grown. One with a sound begins a new row.
pub fn Asides.pass_word(edit self, word: Word) {
  @has_just_closed = false
  if word.is_silent() { return }
  @end_row()
  @has_last_word = false
}

// Moves past a form that's unknown, so that there's no word for an aside to follow.
pub fn Asides.pass_unknown(edit self) {
  @end_row()
  @has_last_word = true
  @last_value = none
  @has_just_closed = false
}

fn Asides.end_row(edit self) {
  @row_start = @open.last()?.start else 0
  @stack.truncate(@row_start)
}

// Puts the last word in the row, for an aside that may follow it.
pub fn Asides.keep(edit self, word: Word) {
  if not @has_last_word {
    @stack.append(word.readings.first_items(word.own_count).reversed())
  }

  @has_last_word = true
  if not word.is_silent() { @last_value = word.value }
}

pub fn Asides.open_after(edit self, word: Word) {
  @keep(word)
  @open.push(Aside { row_start: @row_start, start: @stack.size, value_before: @last_value })
}

// The innermost aside's words join the row that it's in. If it ends in a word of the template's,
// that takes on the value before the aside. A stray ")" closes nothing.
pub fn Asides.close_after(edit self, edit word: Word) {
  aside = @open.pop() else return
  @row_start = aside.row_start
  @has_just_closed = true
  if word.value is none { word.value = aside.value_before }
}

// A value such as " (2)" has no word of its own before its parentheses.
pub fn is_all_aside(value: Value) -> Bool {
  (_, from_parenthesis) = tokens.split_run(value.text, :start, c => not opens_aside(c))
  not from_parenthesis.is_empty()
    and tokens.before_asides(tokens.visible(value.text)).last() is some(main)
    and tokens.is_made_of(main, c => is_silent(c, :end))
}
