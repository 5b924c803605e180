// The kinds of character that the package tells apart, other than letters and digits.

import unicode

import ./sounds { Side }

pub fn is_hyphen(c: Char) -> Bool { c is '-' | '\u{2010}' | '\u{2011}' }

pub fn is_apostrophe(c: Char) -> Bool { c is '\'' | '’' }

pub fn opens_aside(c: Char) -> Bool { c is '(' | '（' }
pub fn closes_aside(c: Char) -> Bool { c is ')' | '）' }
pub fn is_parenthesis(c: Char) -> Bool { opens_aside(c) or closes_aside(c) }

// Unicode files „ and 「 with the brackets, so it's simplest to begin with both kinds.
pub fn is_quote_or_bracket(c: Char) -> Bool {
  c is '"' | '\'' | '`' | '\u{ff02}' | '＇' | '❛'..='\u{275e}'
    or unicode.category(c) is :initial_punctuation | :final_punctuation | :open_punctuation
      | :close_punctuation
}

pub fn is_quotation_mark(c: Char) -> Bool { is_quote_or_bracket(c) and not is_bracket(c) }

fn is_bracket(c: Char) -> Bool {
  is_parenthesis(c)
    or is_link_bracket(c)
    or c is '[' | ']' | '{' | '}' | '［' | '］' | '\u{ff5b}' | '\u{ff5d}'
}

// A passage has these for a Markdown link's brackets, to tell them from any others.
pub const link_start = "⟦"
pub const link_end = "⟧"

fn is_link_bracket(c: Char) -> Bool { c is '⟦' | '⟧' }

pub fn is_emphasis(c: Char) -> Bool { c is '*' | '_' }

pub fn is_markdown(c: Char) -> Bool { is_emphasis(c) or is_link_bracket(c) }

// Decoration is what's put around a text to set it off.
pub fn is_decoration(c: Char) -> Bool { is_quotation_mark(c) or is_markdown(c) }

pub fn is_decoration_or_invisible(c: Char) -> Bool {
  is_decoration(c) or unicode.is_default_ignorable(c)
}

// What has no sound at this side of a word, in a value or a template. A full stop is silent after a
// word, but it's spoken before one, as in ".NET".
pub fn is_silent(c: Char, side: Side) -> Bool {
  if c is '.' | '。' { return side is :end }
  c.is_space() or is_quote_or_bracket(c) or c is ',' | '!' | '?' | '¡' | '¿' | '…' | '！' | '？'
}

// What a template may put between a word and its choice without ending the word. That includes the
// hyphen or colon that some languages write before a suffix. Before a value, a hyphen could be a
// minus sign.
pub fn is_joiner(c: Char, side: Side) -> Bool {
  is_quote_or_bracket(c) or is_emphasis(c) or (side is :end and (is_hyphen(c) or c == ':'))
}

// All that a choice looks past in a template's own words.
pub fn is_looked_past(c: Char, side: Side) -> Bool { is_silent(c, side) or is_joiner(c, side) }

// Digits with one of these between them can't be read apart, as the end of 1'000 isn't "zero".
pub fn is_digit_separator(c: Char) -> Bool {
  c is '.' | ',' | ':' | '/' | '\'' | '’' | '\u{66b}' | '\u{66c}'
}

pub fn is_currency(c: Char) -> Bool { unicode.category(c) is :currency_symbol }

pub fn is_plus_or_minus(c: Char) -> Bool { c is '-' | '−' | '+' }

pub fn is_range_dash(c: Char) -> Bool { is_hyphen(c) or c == '–' }
