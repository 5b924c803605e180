import ./names
import ./template

// Each run of two or more values and choices that touch, as their names.
fn runs_of(pattern: Str) -> List<Text> {
  parts = template.parse(pattern)
  used = parts.filter_map(placed => if placed.part is :value(name, _) { name } else { none })
  values = Set.of(used).map(name => Value { name, text: "" })
  places = names.places_of(values)
  var runs = List<Text>()
  for trail in trails(passages.split(parts, values.map(passages.audible), places), values, places) {
    for run in trail.split_where(step => step is :words(_) | :choice(_, true)) {
      if run.size > 1 { runs.push(run.map(step => name_of(step, parts)).join("")) }
    }
  }

  runs
}

fn name_of(step: Step, parts: [template.Placed]) -> Text {
  :value(index, _) | :choice(index, _) = step else panic("a run has no words")
  :value(name, _) | :choice(name, _) = parts[index].part else panic("a step has its part's place")
  name
}

expect runs_of(`{x}{y}{a|}{b|} {x} {y}{a|}`) == ["xyab", "ya"]

test "emphasis, tags and the end of a link may stand between" {
  between = each("**", "_", "</b>", `<a href="{y}">`, "](/p)", `](/{y}_(a))`, "*</i>](/p)*")
  expect runs_of(`[{x}` + between + `{a|}`) == ["xa"]
}

test "so may invisible characters" {
  expect runs_of(`[{x}` + each("\u{200d}", "*\u{2069}*", "\u{ad}](/p)\u{ad}") + `{a|}`) == ["xa"]
}

test "nothing else may" {
  between = each("'", "”", "-", " ", "m", ")", "]", "[", "⟧", "<br>", "</p>", "](/p)")
  expect runs_of(`{x}` + between + `{a|}`).is_empty()
  expect runs_of(each(`{x}[{a|}](/p)`, `«{x} »{a|}`, `{x}<b{a|}`)).is_empty()
}

test "a tag's own values and choices touch, and are apart from those outside it" {
  expect runs_of(`{x}<img alt="{y}{a|}">{b|}`) == ["ya", "xb"]
  address = each(`href={x}`, `href="/{x} '"`, `href='/'`)
  expect runs_of("<a {address} " + `title="href={y}{a|}">`) == ["ya"]
  expect runs_of(`href={x}{a|}`) == ["xa"]
}

test "nothing touches in a link's address" {
  link = each(
    `[ev](/{x}{a|}{b|})`,
    `[ev](/(1){x}{a|}{b|})`,
    `[ev](</{x}{a|}>)`,
    `<a href="/ {x}{a|}">`,
    `<a id=1 HREF = '{x}{a|}'>`,
    `<a href={x}{a|}>`,
  )

  expect runs_of(`<i title="{y}{b|}">` + link) == ["yb"]
}
