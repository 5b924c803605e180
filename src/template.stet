// Reads a template such as "{a|a(n)} {item}".

pub type Part = words(Text) | value(name: Text) | choice(name: Text, neutral: Text)

// `at` is where the part begins in the template, in bytes.
pub data Placed { part: Part, at: Int }

pub type TemplateProblem =
  | unclosed_brace
  | unopened_brace
  | no_name
  | unknown_choice(Text)
  | missing_value(Text)
  | repeated_value(Text)

// `at` counts bytes from the start of the template.
pub data TemplateError { at: Int, problem: TemplateProblem }

TemplateError is Shown {
  fn text(self) -> Text {
    reason = match @problem {
      :unclosed_brace => "this \{ is never closed"
      :unopened_brace => "this } closes nothing, so write }} for a brace"
      :no_name => "these braces name no value or choice"
      :unknown_choice(name) => "the rules have no choice called \"{name}\""
      :missing_value(name) => "no value is called \"{name}\""
      :repeated_value(name) => "more than one value is called \"{name}\""
    }

    "at byte {@at} of the template: {reason}"
  }
}

const braces = ascii_set("\{}")

// Words that are next to each other always come back as one part.
pub fn parse(template: Str) -> List<Placed> fails TemplateError {
  var parts = List<Placed>(), rest = template
  while not rest.is_empty() {
    at = template.size - rest.size
    (words, after_words) = split_words(rest)
    if not words.is_empty() {
      parts.push(Placed { part: :words(words), at })
      rest = after_words
      continue
    }

    opened = rest.strip_prefix("\{") else fail TemplateError { at, problem: :unopened_brace }
    (inside, closed) = opened.cut('}')
    rest = closed else fail TemplateError { at, problem: :unclosed_brace }
    if inside.has('{') { fail TemplateError { at, problem: :unclosed_brace } }
    (name, neutral) = inside.cut('|')
    if name.is_empty() { fail TemplateError { at, problem: :no_name } }
    part: Part = if neutral is some(form) { :choice(name, form) } else { :value(name) }
    parts.push(Placed { part, at })
  }

  parts
}

// Returns the text up to the first brace that isn't doubled, and then the rest.
fn split_words(template: Str) -> (Text, Str) {
  var words = "", rest = template
  loop {
    (plain, _) = rest.cut_in(braces)
    words.add(plain)
    rest = rest.last_bytes(rest.size - plain.size)
    after = rest.strip_prefix("\{\{") else rest.strip_prefix("}}") else return (words, rest)
    words.add(rest.first_bytes(1))
    rest = after
  }
}
