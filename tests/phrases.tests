// Makes values and phrases from a test's generated inputs, and fills them in each of the samples.

import endings { Filled, Value }

import ./helpers { english, hungarian, korean, turkish }

// Each language with choices that tell its sounds apart. The neutral form is always a question
// mark.
pub table Sample | pattern: Str {
  english        | `{a|?} {x}`
  hungarian      | `{a|?} {x}`
  korean         | `{x}{toward|?} {x}{object|?}`
  turkish        | `{x}{accusative|?} {x}{locative|?}`
}

pub fn Sample.fill(self, text: Str, pronunciation: Text? = none) -> Filled {
  @fill_around(`{x}`, [Value { name: "x", text, pronunciation }])
}

// Fills the sample's pattern, with a phrase in place of its value.
pub fn Sample.fill_around(self, phrase: Str, values: [Value]) -> Filled {
  pattern = @pattern.replace(`{x}`, phrase)
  match self {
    :english => english.fill(pattern, values)
    :hungarian => hungarian.fill(pattern, values)
    :korean => korean.fill(pattern, values)
    :turkish => turkish.fill(pattern, values)
  }
}

pub fn one_of(options: [Str], pick: u8) -> Text { options[pick % options.size] }

const fragments: List<Text> = [
  "a",
  "el",
  "ut",
  "hour",
  "uni",
  "saat",
  "FBI",
  "M",
  "İ",
  "I",
  "책",
  "서울",
  "가",
  "東",
  "8",
  "11",
  "000",
  "1",
  "0",
  "٣",
  ".",
  ",",
  ":",
  "-",
  " ",
  "'",
  "“",
  "”",
  "(",
  ")",
  "$",
  "%",
  "\u{301}",
  "\u{200d}",
  "!",
]

pub fn text_of(picks: [u8]) -> Text { picks.map(pick => fragments[pick % fragments.size]).join("") }

// A number, a price or a time, which needn't be one that can be read.
pub data Amount { sign: u8, lead: u16, groups: List<(u8, u8)>, ending: u8 }

pub fn Amount.text(self) -> Text {
  var text = one_of(["", "", "$", "₺", "$ ", "$-", "-", "$."], @sign) + "{@lead}"
  for (separator, digits) in @groups.first_items(3) {
    text.add(match separator % 8 {
      0 => one_of([" 000", "\u{202f}500"], digits)
      else => one_of(["", ".", ",", ":", "/", "'", "\u{2069}.\u{2068}"], separator)
        + one_of(["0", "00", "000", "5", "25", "800", "٣"], digits)
    })
  }

  has_sign = @sign % 8 > 1
  text + one_of(if has_sign { ["", "", "", "."] } else { ["", ".", "$", " ₺"] }, @ending)
}

// What each character does: stay in the piece before it, or begin one of these.
pub type Cut = stay | words | value | tagged_words | tagged_value

// Returns a phrase and its values, which together spell the text.
pub fn divide(text: Str, cuts: [Cut]) -> (Text, List<Value>) {
  var phrase = "", values = List<Value>(), is_in_value = false
  for index, c in text.char_list() {
    cut = if cuts.is_empty() { Cut.value } else { cuts[index % cuts.size] }
    if cut is :tagged_words | :tagged_value { phrase.add("<i>") }
    if cut is not :stay { is_in_value = cut is :value | :tagged_value }
    if not is_in_value {
      phrase.push_char(c)
    } else if cut is :stay {
      values[values.size - 1].text.push_char(c)
    } else {
      phrase.add("\{v{index}}")
      values.push(Value { name: "v{index}", text: "{c}" })
    }
  }

  (phrase, values)
}
