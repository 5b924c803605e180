// Fills templates with far more text than a message ever has, to catch work that grows too fast.

import endings { Language, Value }

import ../samples

// Each takes a fraction of a second. Work that grew with the square of the size would take far
// longer than this, which leaves room for a slow machine.
const limit = 5s

fn check(language: Language, name: Str, template: Str, text: Str, ending: Str) {
  check_values(language, name, template, [Value { name: "x", text }], ending)
}

fn check_values(language: Language, name: Str, template: Str, values: [Value], ending: Str) {
  started = Clock.monotonic()
  filled = language.fill(template, values)
  taken = Clock.monotonic() - started
  if not filled.text.ends_with(ending) { panic("{name} doesn't end with {ending}") }
  if taken > limit { panic("{name} took {taken}") }
  Console.print("{name}: {taken}")
}

// A row of pieces is only heard as far back as the word before an aside, so each row ends in one.
fn check_rows(turkish: Language) {
  for mark in ["", ".", "1", "$", " ", ",", "-", "\u{200d}", ".1", "1.", "$ ", "m", "<b>", "()"] {
    for text in ["", ".", "7", "(6)"] {
      row = "5" + (`{x}` + mark).repeat(30_000) + `(東)'{dative|(y)e}`
      check(turkish, "a row of \"{text}\" and \"{mark}\"", row, text, ")'(y)e")
    }
  }
}

fn check_changes(turkish: Language) {
  changed = `{x~}{dative|(y)e}`
  check(turkish, "a long word that changes", changed, "e" + "k".repeat(1_000_000), "kğe")
  check(turkish, "many changes", (changed + " ").repeat(50_000), "kitap", "kitaba ")
  check(turkish, "changes in tags", `<img alt="{x~}{dative|}">`.repeat(50_000), "renk", `ge">`)
  check(turkish, "a long address", `<a href="` + changed.repeat(50_000) + `">`, "renk", `ke">`)

  far = `{x~}` + `{y}</b>*`.repeat(100_000) + `{y}{dative|}`
  empty = Value { name: "y", text: "", pronunciation: "kitap" }
  values = [Value { name: "x", text: "kitap" }, empty]
  check_values(turkish, "a far change", far, values, "kitab" + "</b>*".repeat(100_000) + "a")
}

fn check_marks(turkish: Language) {
  dative = `{x}{dative|(y)e}`
  check(turkish, "many marks", (dative + " ").repeat(50_000), "6", "6'ya ")
  check(turkish, "marks in tags", `<img alt="{x}{dative|}">`.repeat(50_000), "6", `6'ya">`)
  check(turkish, "tags in an address", "[ev](" + "<a {dative}>".repeat(50_000) + ")", "6", "6ya>)")
  check(turkish, "a quoted digit", dative, "„".repeat(150_000) + "6" + "”".repeat(150_000), "”'ya")
  check(turkish, "many quotations", "‘{dative}’ ".repeat(50_000) + `«{x} »{dative|}`, "6", " »'ya")

  far = `{x}` + `{y}</b>*”`.repeat(100_000) + `{y}{dative|}`
  empty = Value { name: "y", text: "", pronunciation: "altı" }
  check_values(turkish, "a far mark", far, [Value { name: "x", text: "6" }, empty], "”'ya")
}

fn check_word_ends(turkish: Language) {
  changed = `{x~}{dative|(y)e}`
  isolates = "\u{2069}".repeat(300_000)
  check(turkish, "long initials", changed, "K".repeat(1_000_000), "KKye")
  check(turkish, "soft hyphens", changed, "e" + "k\u{ad}".repeat(300_000) + "k", "k\u{ad}ğe")
  check(turkish, "isolates after a word", changed, "kitap" + isolates, "b{isolates}a")
  check(turkish, "isolates after a digit", changed, "6" + isolates, "\u{2069}'ya")
  check(turkish, "many isolates", "\u{2068}\{x~}\u{2069}\{dative|} ".repeat(50_000), "6", "'ya ")
  check(turkish, "spaces before letters", `{x}ev{dative|}`, "okul" + " ".repeat(1_000_000), " eve")
  check(turkish, "many ended values", `{x}ev{dative|} `.repeat(50_000), "okul-", "okul-eve ")
  check(turkish, "punctuation", `{x}m` + "*!.".repeat(300_000) + ` {too|}`, "araba", " da")
  check(turkish, "a chain with commas", `{x}` + `, {too|}`.repeat(1000), "araba", " da")

  pronounced = [Value { name: "x", text: "50", pronunciation: "elli" }]
  check_values(turkish, "negative prices", `₺-{x}{dative|} `.repeat(50_000), pronounced, "'ya ")

  with_stem = Language.parse(samples.turkish + "say *SQL = sikuıl")
  check(with_stem, "a stem in capitals", `{x}'{dative|}`, "K".repeat(1_000_000) + "SQL", "L'a")
}

fn main() {
  turkish = Language.parse(samples.turkish)
  dative = `{x}'{dative|(y)e}`
  check(turkish, "many words", dative, "ev ".repeat(300_000) + "okul", "okul'a")
  check(turkish, "one word", dative, "e" + "k".repeat(1_000_000), "k'e")
  check(turkish, "capitals", dative, "K".repeat(1_000_000), "K'ye")
  check(turkish, "quotes", dative, "okul" + "”".repeat(300_000), "”'a")
  check(turkish, "digits", dative, "7".repeat(1_000_000), "7'(y)e")
  check(turkish, "prices", dative, "$1 ".repeat(300_000) + "$2", "$2'a")
  check(turkish, "ranges", dative, "$1-2 ".repeat(200_000) + "$5-6", "6'a")
  check(turkish, "quotes in a price", dative, "₺" + "“".repeat(300_000) + "50", "50'ya")
  check(turkish, "prices in links", `₺[{x}](/p) `.repeat(50_000) + `{dative|}`, "50", " ya")
  check(turkish, "many choices", (dative + " ").repeat(50_000), "1923", "1923'e ")
  check(turkish, "one chain", `{x}` + `{plural|}`.repeat(1000), "ev", "lerler")

  suffix = `'{dative|(y)e}`
  check(turkish, "many pieces", `{x}`.repeat(100_000) + suffix, "7", "7'(y)e")
  check(turkish, "letters and digits", `{x}x`.repeat(100_000) + `m` + suffix, "7", "xm'(y)e")
  check(turkish, "quoted digits", `'{x}'m`.repeat(100_000) + suffix, "7", "m'ye")
  check(turkish, "large pieces", `{x}.{x}` + suffix, "7".repeat(500_000), "7'(y)e")
  check(turkish, "empty pieces", `{x}.`.repeat(100_000) + `(6)` + suffix, "", "6)'ya")
  check(turkish, "many tags", `ev` + `<a href="{x}">`.repeat(50_000) + suffix, "6", ">'e")
  check(turkish, "open markup", `<a ]({x}`.repeat(50_000) + suffix, "6", "6'ya")
  check(turkish, "many asides", `({x})`.repeat(100_000) + suffix, "6", ")'ya")
  check(turkish, "deep asides", `{x}(`.repeat(50_000) + ")".repeat(50_000) + suffix, "6", ")'ya")
  check_rows(turkish)
  check_changes(turkish)
  check_marks(turkish)
  check_word_ends(turkish)

  pronounced = [Value { name: "x", text: "5", pronunciation: "beş" }]
  long_range = "₺" + `{x}`.repeat(100_000) + `-{x}` + suffix
  check_values(turkish, "a range in pronounced pieces", long_range, pronounced, "-5'ya")

  nested = List.filled_by(100_000, number => "{number.to_radix(26, 1)}a (").join("")
  closed = nested + "ev" + ")".repeat(100_000)
  check(turkish, "asides in a value", `{x}({x})` + suffix, closed, "'(y)e")
  check(
    turkish,
    "one aside in a value",
    dative,
    "(".repeat(500_000) + "ev" + ")".repeat(500_000),
    ")'e",
  )

  row = List.filled_by(120_000, number => " ({number.to_radix(26, 1)}ev)").join("")
  check(turkish, "a row of asides in a value", dative, "okul" + row, ")'(y)e")
  check(turkish, "a row of like asides in a value", dative, "ev" + " (1)".repeat(300_000), ")'e")
  check(turkish, "a row of asides in the template", `{x}` + row + suffix, "okul", ")'(y)e")
  check(turkish, "nested asides in the template", closed + suffix, "", "'(y)e")

  values = List.filled_by(100_000, number => Value { name: "x{number}", text: "{number}" })
  all_values = values.map(value => "\{{value.name}}").join(" ")
  check_values(turkish, "many values", all_values + suffix, values, " 99999'a")
}
