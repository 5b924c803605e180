import ./tests/helpers { fill }

const toy = Language.parse("""
  class vowel = a e i o u
  class back = a o u
  class front = e i
  class consonant = b c d f g h j k l m n p r s t v y z
  say km = kilometre
  before a
    starts with vowel -> an
    else -> a
  before un
    starts with back -> u
    else -> n
  after A
    last vowel is back -> a
    last vowel is front -> e
  after plural
    else -> l\{A}r
  after to
    ends with vowel -> y\{A}
    else -> \{A}
  after ki
    else -> ki
  """)

test "the text comes with the rule behind each choice" {
  filled = fill(toy, `See {a|a(n)} {x}{to|(y)e}.`, "“ada”")
  expect filled.text == "See an “ada”ya."
  expect filled.doubts().is_empty()
  expect filled.choices[0] == Chosen {
    name: "a",
    at: 4,
    form: "an",
    reason: :rules([Citation { line: 7, choice: "a", wording: "starts with vowel -> an" }]),
    value: "x",
    heard: [Heard { sounds: "ada", source: :spelling }],
  }

  expect "{filled.choices[1]}"
    == `to: "ya" for ada (spelling), by to, line 18: ends with vowel -> `
      + `y{A}; A, line 13: last vowel is back -> a`
}

test "each choice in a chain hears the word as built so far" {
  expect fill(toy, `{x}{plural|}{to|}`, "ada").text == "adalara"
  expect fill(toy, `{x}{plural|}{ki|}{to|}`, "ada").text == "adalarkiye"
  expect fill(toy, `{a|} {un|}{x}`, "el").text == "a nel"
}

test "a pronunciation overrides the spelling" {
  filled = fill(toy, `{a|} {x}{to|}`, "hour", "awe")
  expect filled.text == "an hourye"
  expect filled.choices[0].heard == [Heard { sounds: "a…", source: :pronunciation }]
}

test "an unknown sound gives the neutral form, and so does what depends on that" {
  filled = fill(toy, `{x}{plural|l(a)r}{to|(y)e}{ki|?}{to|(y)e}`, "東京")
  expect filled.text == "東京l(a)r(y)ekiye"
  expect filled.doubts().map(chosen => chosen.reason)
    == [:doubt(:unknown_sound("京")), :doubt(:next_to_neutral_form)]
}

test "an empty value doesn't borrow its neighbor's sound" {
  filled = fill(toy, `Hello {x}{to|(y)e}, {a|a(n)} {x} is`, "")
  expect filled.text == "Hello (y)e, a(n)  is"
  expect filled.choices.map(chosen => chosen.reason) == [:doubt(:no_sound), :doubt(:no_sound)]
}

test "a value is never read as a template" { expect fill(toy, `{x}`, `{x} }{`).text == `{x} }{` }

test "a name that's wrong is refused" {
  expect fill(toy, `a {y}`, "") fails TemplateError { at: 2, problem: :missing_value("y") }
  expect fill(toy, `{x}{y|}`, "") fails TemplateError { at: 3, problem: :unknown_choice("y") }
  value = Value { name: "x", text: "" }
  expect Language.parse("").fill(`{x}`, [value, value]) fails TemplateError {
    at: 0,
    problem: :repeated_value("x"),
  }
}

test "a repeated name is only a mistake if the template uses it" {
  values = ["y", "x", "y", "y"].map(name => Value { name, text: name })
  expect Language.parse("").fill(`{x}{x}`, values).text == "xx"
  expect Language.parse("").fill(`{x}{y}`, values) fails TemplateError {
    at: 3,
    problem: :repeated_value("y"),
  }
}

test "a template's quotation marks, tags and joiners are looked past" {
  between = each(("“", "”"), ("<b>", "</b>"), ("**", "**"), ("", "'"), ("", "-"), ("« ", " » "))
  filled = fill(toy, `{a|} ` + between.0 + `{x}` + between.1 + `{to|}`, "el")
  expect filled.choices.map(chosen => chosen.form) == ["an", "e"]
  expect filled.choices.all(chosen => chosen.value == "x")
}

test "a suffix that the template spells out is part of the word" {
  expect fill(toy, `{x}'m{to|}`, "ada").text == "ada'ma"
  expect fill(toy, `{x}ki{to|}`, "東京").text == "東京kiye"
  expect fill(toy, `{x}km{to|}`, "ada").text == "adakmye"
}

test "a word of the template's own is heard in place of the value" {
  filled = fill(toy, `{a|} big {x} ev{to|}`, "ada")
  expect filled.text == "a big ada eve"
  expect filled.choices.all(chosen => chosen.value is none)
}

test "a template's sign that may be spoken is a doubt" {
  pattern = each(`{a|} -{x}`, `{a|} < {x}`, `{x}%{to|}`, `{x}.'{to|}`, `{x}{a|}`, `{a|}{to|} {x}`)
  expect fill(toy, pattern, "ada").choices.all(chosen => chosen.reason is :doubt(_))
}
