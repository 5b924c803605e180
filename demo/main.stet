// Fills a few templates in four languages, and prints the reason for each choice, change and mark.

import endings { Language, Value }

import ../samples

fn show(language: Language, template: Str, text: Str, pronunciation: Text? = none) {
  filled = language.fill(template, [Value { name: "it", text, pronunciation }])
  Console.print(filled.text)
  for chosen in filled.choices { Console.print("    {chosen}") }
  for change in filled.changes { Console.print("    {change}") }
  for mark in filled.marks { Console.print("    {mark}") }
}

fn main() {
  english = Language.parse(samples.english)
  for item in ["“hour” pass", "unicorn", "11-day trip", "SQL course"] {
    show(english, `You won {a|a(n)} {it}!`, item)
  }

  show(english, `You won {a|a(n)} {it}!`, "SQL course", pronunciation: "sequel course")
  show(Language.parse(samples.hungarian), `{A|A(z)} {it}. oldal`, "512")
  show(Language.parse(samples.korean), `{it}{object|을(를)} 삭제할까요?`, "사진 3")

  // A program can add exceptions of its own to a language.
  turkish = Language.parse(samples.turkish + "say YouTube = yutub\n")
  for place in ["İzmir", "YouTube", "Linux"] {
    show(turkish, `{it}'{ablative|den} {question|mi}?`, place)
  }

  // A ~ lets a suffix change the end of the value.
  show(turkish, `{it~}{accusative|(y)i} sil`, "kitap")

  // The rules put an apostrophe after a digit, so the same template suits a number.
  show(turkish, `{it~}{accusative|(y)i} sil`, "sayfa 4")
}
