// Reads a template such as "{a|a(n)} {item}".

pub type Part =
  | words(Text)
  // A value with a ~, as in "{item~}", may be changed by a suffix.
  | value(name: Text, has_tilde: Bool)
  | choice(name: Text, neutral: Text)

// `at` is where the part begins in the template, in bytes.
pub data Placed { part: Part, at: Int }

pub type TemplateProblem =
  | unclosed_brace
  | unopened_brace
  | no_name
  | unknown_choice(Text)
  | missing_value(Text)
  | repeated_value(Text)

// `at` counts bytes from the start of the template.
pub data TemplateError { at: Int, problem: TemplateProblem }

TemplateError is Shown {
  fn text(self) -> Text {
    reason = match @problem {
      :unclosed_brace => "this \{ is never closed"
      :unopened_brace => "this } closes nothing, so write }} for a brace"
      :no_name => "these braces name no value or choice"
      :unknown_choice(name) => "the rules have no choice called \"{name}\""
      :missing_value(name) => "no value is called \"{name}\""
      :repeated_value(name) => "more than one value is called \"{name}\""
    }

    "at byte {@at} of the template: {reason}"
  }
}

const braces = ascii_set("\{}")

// How some parts are written in a template.
pub spec fn source_of(parts: [Placed]) -> [u8] {
  last = parts.last() else return []
  source_of(parts[..parts.size - 1]) + match last.part {
    :words(words) => escaped(words.bytes)
    :value(name, false) => ['{'] + name.bytes + ['}']
    :value(name, true) => ['{'] + name.bytes + ['~', '}']
    :choice(name, neutral) => ['{'] + name.bytes + ['|'] + neutral.bytes + ['}']
  }
}

spec fn escaped(words: [u8]) -> [u8] {
  words.flat_map(byte => if byte is '{' | '}' { [byte, byte] } else { [byte] })
}

pub spec fn is_in_order(parts: [Placed]) -> Bool {
  every i in 0..parts.size, j in i + 1..parts.size { parts[i].at < parts[j].at }
}

// With these limits, there's just one way to read a template's braces.
pub spec fn is_well_formed(part: Part) -> Bool {
  match part {
    :words(_) => true
    :value(name, has_tilde) => is_name(name) and (has_tilde or not name.ends_with("~"))
    :choice(name, neutral) => is_name(name) and not neutral.has('{') and not neutral.has('}')
  }
}

spec fn is_name(name: Str) -> Bool {
  name.size > 0 and not name.has('{') and not name.has('}') and not name.has('|')
}

proof fn plain_words_are_not_escaped(words: [u8]) {
  require every byte in words { byte is not '{' | '}' }

  claim escaped(words) == words
}

// Words that are next to each other always come back as one part.
pub fn parse(template: Str) -> List<Placed> fails TemplateError {
  claim if succeeds { source_of(result) == template.bytes }
  claim if succeeds {
    every i, placed in result {
      is_well_formed(placed.part) and placed.at == source_of(result[..i]).size
    }
  }

  claim if succeeds { is_in_order(result) }

  var parts = List<Placed>(), rest = template
  while not rest.is_empty() {
    invariant source_of(parts) + rest.bytes == template.bytes

    at = template.size - rest.size
    (words, after_words) = split_words(rest)
    if not words.is_empty() {
      parts.push(Placed { part: :words(words), at })
      rest = after_words
      continue
    }

    opened = rest.strip_prefix("\{") else fail TemplateError { at, problem: :unopened_brace }
    (inside, closed) = opened.cut('}')
    rest = closed else fail TemplateError { at, problem: :unclosed_brace }
    if inside.has('{') { fail TemplateError { at, problem: :unclosed_brace } }
    part = read_braces(inside) else fail TemplateError { at, problem: :no_name }
    parts.push(Placed { part, at })
  }

  parts
}

// Reads what's between a pair of braces, unless that has no name.
fn read_braces(inside: Str) -> Part? {
  (name, neutral) = inside.cut('|')
  if name.is_empty() { return none }
  if neutral is some(form) { return :choice(name, form) }
  bare_name = name.strip_suffix("~") else return :value(name, false)
  if bare_name.is_empty() { none } else { :value(bare_name, true) }
}

// Returns the text up to the first brace that isn't doubled, and then the rest.
fn split_words(template: Str) -> (Text, Str) {
  claim escaped(result.0.bytes) + result.1.bytes == template.bytes

  var words = "", rest = template
  loop {
    invariant escaped(words.bytes) + rest.bytes == template.bytes

    (plain, _) = rest.cut_in(braces)
    proof plain_words_are_not_escaped(plain.bytes)
    words.add(plain)
    rest = rest.last_bytes(rest.size - plain.size)
    after = rest.strip_prefix("\{\{") else rest.strip_prefix("}}") else return (words, rest)
    words.add(rest.first_bytes(1))
    rest = after
  }
}
