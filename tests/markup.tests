// Tags and link addresses, which a choice looks past.

import endings { Value }

import ./helpers { dative, english, outcomes, reports, text_and_names, turkish }
import ./phrases { Amount, Sample, one_of, text_of }

test "a tag with a value in it is looked past" {
  link = `{a|a(n)} <a href="{y}">{x}</a>`
  expect text_and_names(english, link, ["apple", "/p/6"]) == `an <a href="/p/6">apple</a> | x`
  expect text_and_names(english, link, ["pear", "/p/6"]) == `a <a href="/p/6">pear</a> | x`
}

test "a Markdown link's address is looked past" {
  link = `[{x}]({y})'{dative|(y)e}`
  expect text_and_names(turkish, link, ["İzmir", "/p/6"]) == "[İzmir](/p/6)'e | x"
  expect text_and_names(turkish, link, ["İzmir", "/wiki/Ankara_(il)"])
    == "[İzmir](/wiki/Ankara_(il))'e | x"
  expect text_and_names(turkish, `[{x}](/p/6)'{dative|(y)e}`, ["İzmir"]) == "[İzmir](/p/6)'e | x"
}

test "an address may have parentheses of its own" {
  expect dative(`[{x}](/wiki/Ankara_(il)/{y})`, ["İzmir", "6"])
    == "[İzmir](/wiki/Ankara_(il)/6)'e | x"
}

test "an address with a parenthesis that's never closed ends at its first )" {
  sad = `[{x}](/6 ":(")`
  expect dative(sad, ["ev"]).ends_with("'e | x")
  expect dative(sad + ` okul (ev)`, ["ev"]).ends_with("'(y)e | -?")
  expect dative(sad + ` [{y}](/6)`, ["okul", "ev"]).ends_with("'e | y")
}

test "a value names a tag only if the template closes that tag" {
  expect text_and_names(english, `{a|a(n)} <{y}>{x}</{y}>`, ["apple", "b"]) == "an <b>apple</b> | x"
  expect text_and_names(english, `{a|a(n)} <{x}> element`, ["div"]) == "a(n) <div> element | -?"
}

test "markup that the template doesn't open and close is heard" {
  expect text_and_names(english, `{a|a(n)} <b {x}`, ["apple"]) == "a(n) <b apple | -?"
  expect text_and_names(english, `{a|a(n)} <b{x}apple`, [">"]) == "a(n) <b>apple | -?"
  expect text_and_names(english, `{a|a(n)} {x}`, ["<b>apple</b>"]) == "a(n) <b>apple</b> | x?"
  expect text_and_names(turkish, `{x}'{dative|(y)e}`, ["[ev](/p/6)"]) == "[ev](/p/6)'(y)e | x?"
  expect text_and_names(turkish, `[ev]({x}'{dative|(y)e}`, ["6"]) == "[ev](6'ya | x"
}

test "a choice in a tag hears that tag, and one in an address hears nothing" {
  expect text_and_names(english, `{a|a(n)} <a title="{a|a(n)} {y}">{x}</a>`, ["pear", "apple"])
    == `a <a title="an apple">pear</a> | x y`
  expect text_and_names(turkish, `[{x}]({y}{dative|(y)e})'{dative|(y)e}`, ["İzmir", "6"])
    == "[İzmir](6(y)e)'e | -? x"
}

test "a < or a > in a quoted attribute doesn't end its tag" {
  expect text_and_names(english, `{a|a(n)} <a href="/find?price>8">{x}</a>`, ["pear"])
    == `a <a href="/find?price>8">pear</a> | x`
  expect text_and_names(english, `{a|a(n)} <a title='Home > Shop' href="{y}">{x}</a>`, [
    "apple", "/p",
  ]) == `an <a title='Home > Shop' href="/p">apple</a> | x`
  expect dative(`{x}<img src="/okul<8">`, ["ev"]) == `ev<img src="/okul<8">'e | x`
}

test "a new line or a new cell ends a word or a number" {
  expect dative(`<td>₺{x}</td><td>{y}`, ["50", "3"]) == "<td>₺50</td><td>3'e | y"
  expect dative(`{x} toplam<br>saat`, ["5"]) == "5 toplam<br>saat'e | -"
  expect text_and_names(english, `{a|a(n)} {x}<br/>{y}`, ["1", "8"]) == "a 1<br/>8 | x"
  expect dative("₺\{x}\n\{y}", ["50", "100"]) == "₺50\n100'e | y"
  expect text_and_names(english, `{a|a(n)}<br>{x}`, ["8"]) == "an<br>8 | x"
}

// Each kind of markup, and what's left of it when it's looked past.
const markup: List<(Text, Text)> = [
  (`<b>`, ""),
  (`</a>`, ""),
  (`<a href="{url}">`, ""),
  (`<a href="/{url}?q=(1)" title="{x} 5">`, ""),
  (`<h{url}>`, ""),
  (`<{url}></{url}>`, ""),
  (`](/p/6)`, "]"),
  (`]({url})`, "]"),
  (`](/{url}/{x} "a")`, "]"),
  (`](/wiki/{x}_(il)/{url})`, "]"),
  (`](/((1)2)/{url} "(a) 6")`, "]"),
]

test "markup and what's in it make no difference to any choice" (
  steps: List<(u8, u8)>,
  text: List<u8>,
  address: List<u8>,
  is_pronounced: Bool,
) {
  var with_markup = "", bare = ""
  for (kind, pick) in steps.first_items(8) {
    (written, left) = match kind % 3 {
      0 => markup[pick % markup.size]
      1 => (`{x}`, `{x}`)
      else => (" ".repeat(pick % 2) + text_of([pick]), " ".repeat(pick % 2) + text_of([pick]))
    }

    with_markup.add(written)
    bare.add(left)
  }

  // The bare text would have a link of its own.
  if bare.contains("](") { return }
  values = [
    Value { name: "x", text: text_of(text.first_items(2)) },
    Value {
      name: "url",
      text: text_of(address) + each("", ">", ")"),
      pronunciation: if is_pronounced { text_of(address) } else { none },
    },
  ]

  sample = each(Sample.all)
  expect reports(sample.fill_around(with_markup, values))
    == reports(sample.fill_around(bare, values))
}

test "nothing in a quoted attribute makes a difference to any choice" (
  sample: Sample,
  picks: List<u8>,
  text: List<u8>,
) {
  signs = ["<", ">", "<b>", "/>", "=", "\"", "'", "](", ")", " ", "8", "ev", `{x}`]
  (equals, quote) = each(("=", "\""), ("=", "'"), (" = ", "\""))
  content = picks.map(pick => one_of(signs, pick)).join("").replace(quote, "")
  tag = "<a title{equals}{quote}{content}{quote}>"
  values = [Value { name: "x", text: text_of(text.first_items(2)) }]
  expect reports(sample.fill_around(tag + `{x}` + tag, values))
    == reports(sample.fill_around(`{x}`, values))
}

test "what's on another line isn't heard" (
  sample: Sample,
  far: Amount,
  near: Amount,
  picks: [u8; 4],
) {
  texts = [
    one_of([far.text(), text_of([picks[0]])], picks[1]),
    one_of([near.text(), "100", "saat", "m"], picks[2]),
  ]

  values = [Value { name: "far", text: texts[0] }, Value { name: "x", text: texts[1] }]
  far_phrase = one_of([`{far}`, texts[0]], picks[3])
  near_phrase = one_of([`{x}`, texts[1]], picks[3] / 2)
  gap = each("\n", "\t", "\u{2028}", "<br>", "<BR />", "</td><td>", "</p>", `<li class="{x}">`)
  is_article = sample is :english | :hungarian
  phrase = if is_article { near_phrase + gap + far_phrase } else { far_phrase + gap + near_phrase }
  expect outcomes(sample.fill_around(phrase, values))
    == outcomes(sample.fill_around(near_phrase, values))
}
