// The text that comes out, which has each value as it went in.

import unicode

import ./phrases { Sample, text_of }

fn is_quote_or_bracket(c: Char) -> Bool {
  c is '"' | '\'' | '`' | '\u{ff02}' | '＇' | '❛'..='\u{275e}'
    or unicode.category(c) is :initial_punctuation | :final_punctuation | :close_punctuation
}

test "a value comes out as it went in" (sample: Sample, picks: List<u8>, any_text: Text) {
  text = each(text_of(picks), any_text)
  filled = sample.fill(text)

  // Only Turkish has a mark here. Other tests say which quotation marks it goes after.
  shown = unicode.split_where(text, unicode.is_default_ignorable).join("")
  unspaced = shown.replace(" »", "»").replace(" ›", "›")
  (unquoted, ending) = unicode.split_suffix_where(unspaced, is_quote_or_bracket)
  may_have_mark =
    sample is :turkish and unquoted.char_list().last() is some(c) and unicode.is_digit(c)
  written = filled.choices.map(chosen => {
    is_listed = filled.marks.any(mark => mark.at == chosen.at)
    has_mark = may_have_mark and chosen.reason is :rules(_) and (ending.is_empty() or is_listed)
    if has_mark { "'{chosen.form}" } else { chosen.form }
  })

  expect filled.text == match written {
    [article] => "{article} {text}"
    [first, second] => "{text}{first} {text}{second}"
    else => panic("a pattern has one choice or two")
  }

  for chosen in filled.choices {
    match chosen.reason {
      :doubt(_) => expect chosen.form == "?"
      :rules(cited) => expect chosen.form != "?" and cited[0].choice == chosen.name
    }
  }
}
