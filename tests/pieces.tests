// Text that's put together from several values and the template's own signs.

import endings { Filled, Language, Value }

import ../samples

const english = Language.parse(samples.english)
const hungarian = Language.parse(samples.hungarian)
const turkish = Language.parse(samples.turkish)

// The values are called x, y and z. One that's written "50=elli" has a pronunciation.
fn fill(language: Language, pattern: Str, texts: [Str]) -> Filled {
  var values = List<Value>()
  for index, written in texts {
    (text, pronunciation) = written.cut('=')
    values.push(Value { name: ["x", "y", "z"][index], text, pronunciation })
  }

  language.fill(pattern, values)
}

// The text, and then the value that the report names for each choice, with a ? if it's in doubt.
fn shown(language: Language, pattern: Str, texts: [Str]) -> Text {
  filled = fill(language, pattern, texts)
  names = filled.choices.map(chosen => {
    (chosen.value else "-") + if chosen.reason is :doubt(_) { "?" } else { "" }
  })

  "{filled.text} | {names.join(" ")}"
}

test "a tag with a value in it is looked past" {
  link = `{a|a(n)} <a href="{y}">{x}</a>`
  expect shown(english, link, ["apple", "/p/6"]) == `an <a href="/p/6">apple</a> | x`
  expect shown(english, link, ["pear", "/p/6"]) == `a <a href="/p/6">pear</a> | x`
}

test "a Markdown link's address is looked past" {
  link = `[{x}]({y})'{dative|(y)e}`
  expect shown(turkish, link, ["İzmir", "/p/6"]) == "[İzmir](/p/6)'e | x"
  expect shown(turkish, link, ["İzmir", "/wiki/Ankara_(il)"]) == "[İzmir](/wiki/Ankara_(il))'e | x"
  expect shown(turkish, `[{x}](/p/6)'{dative|(y)e}`, ["İzmir"]) == "[İzmir](/p/6)'e | x"
}

test "a value names a tag only if the template closes that tag" {
  expect shown(english, `{a|a(n)} <{y}>{x}</{y}>`, ["apple", "b"]) == "an <b>apple</b> | x"
  expect shown(english, `{a|a(n)} <{x}> element`, ["div"]) == "a(n) <div> element | -?"
}

test "markup that the template doesn't open and close is heard" {
  expect shown(english, `{a|a(n)} <b {x}`, ["apple"]) == "a(n) <b apple | -?"
  expect shown(english, `{a|a(n)} <b{x}apple`, [">"]) == "a(n) <b>apple | -?"
  expect shown(english, `{a|a(n)} {x}`, ["<b>apple</b>"]) == "a(n) <b>apple</b> | x?"
  expect shown(turkish, `{x}'{dative|(y)e}`, ["[ev](/p/6)"]) == "[ev](/p/6)'(y)e | x?"
  expect shown(turkish, `[ev]({x}'{dative|(y)e}`, ["6"]) == "[ev](6'ya | x"
}

test "a choice in a tag hears that tag, and one in an address hears nothing" {
  expect shown(english, `{a|a(n)} <a title="{a|a(n)} {y}">{x}</a>`, ["pear", "apple"])
    == `a <a title="an apple">pear</a> | x y`
  expect shown(turkish, `[{x}]({y}{dative|(y)e})'{dative|(y)e}`, ["İzmir", "6"])
    == "[İzmir](6(y)e)'e | -? x"
}

fn dative(phrase: Str, texts: [Str]) -> Text { shown(turkish, phrase + `'{dative|(y)e}`, texts) }

test "a price in pieces is heard whole" {
  expect dative(`{x}{y}`, ["$", "6"]) == "$6'a | y"
  expect dative(`{x}{y}`, ["₺", "50"]) == "₺50'ya | y"
  expect shown(english, `{a|a(n)} {x}{y} fee`, ["$", "8"]) == "an $8 fee | x"
  expect dative(`₺<b>{x}</b>`, ["50"]) == "₺<b>50</b>'ya | x"
  expect dative(`₺{x},{y}`, ["50", "25"]) == "₺50,25'ya | y"
}

test "a number in pieces is heard whole" {
  expect dative(`{x}.000`, ["5"]) == "5.000'e | x"
  expect shown(hungarian, `{A|A(z)} {x}00 méter`, ["1"]) == "A 100 méter | x"
  expect shown(hungarian, `{A|A(z)} {x}00 méter`, ["5"]) == "Az 500 méter | x"
  expect shown(english, `{a|a(n)} 1{x}-day trip`, ["8"]) == "an 18-day trip | x"
}

test "a time in pieces is a doubt" {
  filled = fill(turkish, `Saat {x}:{y}'{locative|(de)}`, ["12", "00"])
  expect filled.text == "Saat 12:00'(de)"
  expect filled.choices[0].reason == :doubt(:unreadable_number("12:00"))
}

test "a currency sign is said after a pronounced amount" {
  expect dative(`₺{x}`, ["50=elli"]) == "₺50'ya | x"
}

test "a number with a pronounced piece further in is a doubt" {
  expect dative(`{x}.000`, ["5=beş"]) == "5.000'(y)e | x?"
}
