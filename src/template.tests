test "a template has words, values and choices" {
  expect parse(`Buy {a|a(n)} {item}{s|}`) == [
    Placed { part: :words("Buy "), at: 0 },
    Placed { part: :choice("a", "a(n)"), at: 4 },
    Placed { part: :words(" "), at: 12 },
    Placed { part: :value("item", false), at: 13 },
    Placed { part: :choice("s", ""), at: 19 },
  ]
}

test "a ~ lets a value change, but only at the end of its name" {
  expect parse(`{x~}{~x}{x~~}{a~|~}`).map(placed => placed.part)
    == [:value("x", true), :value("~x", false), :value("x~", true), :choice("a~", "~")]
}

test "doubled braces stand for themselves" (words: Text) {
  escaped = words.replace(`{`, `{{`).replace(`}`, `}}`)
  parts = parse(`{{` + escaped + `{x}}}`).map(placed => placed.part)
  expect parts == [:words(`{` + words), :value("x", false), :words(`}`)]
}

expect parse("").is_empty()
expect parse(`a {b`) fails TemplateError { at: 2, problem: :unclosed_brace }
expect parse(`{a {b}`) fails TemplateError { at: 0, problem: :unclosed_brace }
expect parse(`é}`) fails TemplateError { at: 2, problem: :unopened_brace }
expect parse(each(`{}`, `{|a}`, `{~}`)) fails TemplateError { at: 0, problem: :no_name }
