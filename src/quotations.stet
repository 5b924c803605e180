// Tells the quotation marks that close from those that open, and from apostrophes.

import unicode

import ./alphabet { is_in_word }
import ./characters { is_apostrophe, is_quotation_mark }
import ./tokens

// Follows the quotations in one value, or in a template's own words.
pub type Quotations {
  // The quotation marks that may still be closed.
  open: List<Char> = [],
  // Whether there have only been quotation marks since the last space or opening bracket.
  is_before_word: Bool = true,
}

pub fn Quotations.new() -> Quotations { Quotations {} }

// Moves past a value or a choice.
pub fn Quotations.pass_word(edit self) { @is_before_word = false }

// Moves past a character that has `rest` after it. Reports whether it closes a quotation.
pub fn Quotations.pass(edit self, c: Char, rest: Str) -> Bool {
  if not is_quotation_mark(c) {
    if @is_french_space(c, rest) { return true }
    @is_before_word = c.is_space() or unicode.category(c) is :open_punctuation
    return false
  }

  if not @is_before_word {
    is_inside_word = is_apostrophe(c)
      and tokens.starts_with(rest, next => is_in_word(next) or unicode.is_digit(next))
    if not is_inside_word and @open.find_last_where(opener => closes(opener, c)) is some(at) {
      _ = @open.remove(at)
      return true
    }
  }

  if @is_before_word or not is_apostrophe(c) { @open.push_unique(c) }
  not is_apostrophe(c) and unicode.category(c) is not :open_punctuation | :initial_punctuation
}

// The space before the » of « so » belongs to that quotation mark.
fn Quotations.is_french_space(self, c: Char, rest: Str) -> Bool {
  c.is_space()
    and ((rest.starts_with("»") and @open.has('«')) or (rest.starts_with("›") and @open.has('‹')))
    and unicode.category(c) is :space_separator
}

// These are the pairs with a character that opens in some languages and closes in others.
table closes(opener: Char, c: Char) -> Bool {
  '\''              | '\''       => true
  '‘' or '‚' or '’' | '’'        => true
  '‚'               | '‘'        => true
  '„'               | '“' or '”' => true
  '«'               | '»'        => true
  '»'               | '«'        => true
  '‹'               | '›'        => true
  '›'               | '‹'        => true
  _                 | _          => false
}
