// Text that's put together from several values and the template's own signs.

import endings { Filled, Language, Value }

import ../samples

const english = Language.parse(samples.english)
const turkish = Language.parse(samples.turkish)

// The values are called x, y and z. One that's written "50=elli" has a pronunciation.
fn fill(language: Language, pattern: Str, texts: [Str]) -> Filled {
  var values = List<Value>()
  for index, written in texts {
    (text, pronunciation) = written.cut('=')
    values.push(Value { name: ["x", "y", "z"][index], text, pronunciation })
  }

  language.fill(pattern, values)
}

// The text, and then the value that the report names for each choice, with a ? if it's in doubt.
fn shown(language: Language, pattern: Str, texts: [Str]) -> Text {
  filled = fill(language, pattern, texts)
  names = filled.choices.map(chosen => {
    (chosen.value else "-") + if chosen.reason is :doubt(_) { "?" } else { "" }
  })

  "{filled.text} | {names.join(" ")}"
}

test "a tag with a value in it is looked past" {
  link = `{a|a(n)} <a href="{y}">{x}</a>`
  expect shown(english, link, ["apple", "/p/6"]) == `an <a href="/p/6">apple</a> | x`
  expect shown(english, link, ["pear", "/p/6"]) == `a <a href="/p/6">pear</a> | x`
}

test "a Markdown link's address is looked past" {
  link = `[{x}]({y})'{dative|(y)e}`
  expect shown(turkish, link, ["İzmir", "/p/6"]) == "[İzmir](/p/6)'e | x"
  expect shown(turkish, link, ["İzmir", "/wiki/Ankara_(il)"]) == "[İzmir](/wiki/Ankara_(il))'e | x"
  expect shown(turkish, `[{x}](/p/6)'{dative|(y)e}`, ["İzmir"]) == "[İzmir](/p/6)'e | x"
}
