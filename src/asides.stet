// Keeps the words that a suffix would follow if a template's asides went unsaid.
//
// A row is a word and the asides after it. Its words stay where they are in one stack, below those
// of any aside that's open, since copying a long row at each parenthesis would take too long.

import ./sounds { Reading }

// An aside that's still open. The row before it is from `row_start` up to `start` in the stack.
pub data Aside { row_start: Size, start: Size, value_before: Text? }

pub type Asides { stack: List<Reading> = [], row_start: Size = 0, open: List<Aside> = [] }

pub fn Asides.new() -> Asides { Asides {} }

// Returns the ways to say the words of the latest row, from the nearest back.
pub fn Asides.row(self) -> List<Reading> {
  if @row_start > @stack.size { panic("a row is in the stack") }
  @stack[@row_start..].reversed()
}

pub fn Asides.add_to_row(edit self, word: [Reading]) { @stack.append(word.reversed()) }

pub fn Asides.end_row(edit self) {
  @row_start = @open.last()?.start else 0
  @stack.truncate(@row_start)
}

pub fn Asides.open_one(edit self, take value_before: Text?) {
  @open.push(Aside { row_start: @row_start, start: @stack.size, value_before })
}

// The innermost aside's words join the row that it's in. A stray ")" closes nothing.
pub fn Asides.close_one(edit self) -> Aside? {
  aside = try @open.pop()
  @row_start = aside.row_start
  aside
}
