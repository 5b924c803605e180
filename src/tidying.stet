// Puts a text in the one form that words, numbers and exceptions are looked up in.

import unicode

import ./alphabet
import ./characters { is_apostrophe, is_currency }
import ./prices
import ./tokens

// Puts a text in NFD with plain spaces, and drops what mustn't split a word or a number: invisible
// characters, an apostrophe between letters and a space between groups of digits.
pub fn tidy(text: Str) -> Text {
  chars = unicode.nfd(text).char_list().filter(c => not unicode.is_default_ignorable(c))
  var kept = ""
  for at, c in chars {
    if not is_inner_apostrophe(chars, at) and not is_group_space(chars, at) {
      kept.push_char(tokens.plain_char(c))
    }
  }

  if chars.any(is_currency) { kept = prices.with_currency_last(kept) }
  if kept.has('\n') { kept.replace("\n", " ") } else { kept }
}

fn is_inner_apostrophe(chars: [Char], at: Size) -> Bool {
  require at < chars.size

  is_apostrophe(chars[at])
    and 0 < at < chars.size - 1
    and alphabet.is_in_word(chars[at - 1])
    and alphabet.is_in_word(chars[at + 1])
}

fn is_group_space(chars: [Char], at: Size) -> Bool {
  require at < chars.size

  tokens.plain_char(chars[at]) == ' '
    and is_digit_at(chars, at - 1)
    and not is_digit_at(chars, at + 4)
    and [1, 2, 3].all(offset => is_digit_at(chars, at + offset))
}

fn is_digit_at(chars: [Char], at: Int) -> Bool { chars.get(at) is some(c) and unicode.is_digit(c) }
