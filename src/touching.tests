import ./names
import ./speech { Value }
import ./template

// Each run of a template, as the names of its values and choices.
fn runs_of(pattern: Str) -> List<Text> {
  parts = template.parse(pattern)
  used = parts.filter_map(placed => if placed.part is :value(name, _) { name } else { none })
  values = Set.of(used).map(name => Value { name, text: "" })
  found = runs(passages.split(parts, values.map(passages.audible), names.places_of(values)))
  found.map(run => {
    run
      .map(index => match parts[index].part {
        :value(name, _) | :choice(name, _) => copy name
        :words(_) => panic("a run has no words")
      })
      .join("")
  })
}

expect runs_of(`{x}{y}{a|}{b|} {x} {y}{a|}`) == ["xyab", "ya"]

test "emphasis, tags and the end of a link may stand between" {
  between = each("**", "_", "</b>", `<a href="{y}">`, "](/p)", `](/{y}_(a))`, "*</i>](/p)*")
  expect runs_of(`[{x}` + between + `{a|}`) == ["xa"]
}

test "so may invisible characters" {
  expect runs_of(`[{x}` + each("\u{200d}", "*\u{2069}*", "\u{ad}](/p)\u{ad}") + `{a|}`) == ["xa"]
}

test "nothing else may" {
  between = each("'", "”", "-", " ", "m", ")", "]", "[", "⟧", "<br>", "</p>", "](/p)")
  expect runs_of(`{x}` + between + `{a|}`).is_empty()
  expect runs_of(each(`{x}[{a|}](/p)`, `«{x} »{a|}`, `{x}<b{a|}`)).is_empty()
}

test "a tag's own values and choices touch, and are apart from those outside it" {
  expect runs_of(`{x}<img alt="{y}{a|}">{b|}`) == ["ya", "xb"]
  address = each(`href={x}`, `href="/{x} '"`, `href='/'`)
  expect runs_of("<a {address} " + `title="href={y}{a|}">`) == ["ya"]
  expect runs_of(`href={x}{a|}`) == ["xa"]
}

test "nothing touches in a link's address" {
  link = each(
    `[ev](/{x}{a|}{b|})`,
    `[ev](/(1){x}{a|}{b|})`,
    `[ev](</{x}{a|}>)`,
    `<a href="/ {x}{a|}">`,
    `<a id=1 HREF = '{x}{a|}'>`,
    `<a href={x}{a|}>`,
  )

  expect runs_of(`<i title="{y}{b|}">` + link) == ["yb"]
}
