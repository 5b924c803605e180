# endings
A Stet package that chooses the articles, particles and suffixes around an inserted value from how it's pronounced: *an hour* but *a unicorn*, *İzmir'den* but *YouTube'dan*, *책을* but *사과를*. You supply each language's rules. You get the joined text and the rule behind each choice. Where the sound is unknown, you get the template's neutral form and the reason.

Add it with `stet add PATH/TO/THIS/FOLDER local/endings`.

```stet
import local/endings { Language, Value }
import local/endings/samples

fn main() {
  english = Language.parse(samples.english)
  template = `You won {a|a(n)} {prize}!`
  for prize in [
    Value { name: "prize", text: "11-day trip" },
    Value { name: "prize", text: "SQL course" },
    Value { name: "prize", text: "SQL course", pronunciation: "sequel course" },
  ] {
    filled = english.fill(template, [prize])
    Console.print(filled.text)
    for doubt in filled.doubts() { Console.print("  {doubt}") }
  }
}
```
```
You won an 11-day trip!
You won a(n) SQL course!
  a: "a(n)" for eskyooel (exception) or sequel (exception), in doubt, as it may be said in ways that take "an" or "a"
You won a SQL course!
```
`samples` has `english`, `hungarian`, `korean` and `turkish`, from [languages/](languages). They're starting points, with few exceptions, and no native speaker has checked them. [demo/main.stet](demo/main.stet) uses all four: build it with `stet build demo/main.stet -o tmp/demo`.

## Templates
- `{name}` inserts a value.
- `{choice|neutral form}` makes one of the language's choices. The neutral form may be empty.
- `{{` and `}}` are braces.

An article hears what follows it, and a suffix hears the word as built so far. With "okul", `{x}{plural|ler}{ablative|den}` gives "okullardan". Quotation marks, brackets and Markdown's `*` and `_` may stand between a value and its choice, and so may an apostrophe, a hyphen or a colon before a suffix.

This markup is looked past, along with any values inside it, if the template itself opens and closes it:
- A tag, from a `<` that's followed by a letter, a digit or a `/` to the next `>`, as in `<a href="{url}">`. `<{name}>` is a tag if the template also has `</{name}>`.
- A Markdown link's address, from `](` to the `)` that pairs with it, as in `[{x}]({url})`. If none does, it ends at the next `)`.

Markup inside a value isn't looked past. A choice that's inside a tag, as in `<img alt="{a|a(n)} {x}">`, hears that tag's own text, and one inside an address hears nothing.

A number, with its marks and its currency sign, is heard as it would be in one value, however it's divided among values, tags and the template's words. So `{x}.000` with "5" is five thousand, and `{h}:{m}` is a time, which is a doubt.

An aside in parentheses may or may not be said. So a suffix after `{x}({y})` is chosen only if the word before the parentheses, if there is one, and the last word inside them take the same form.

A value's `pronunciation` is a respelling in the language's own sounds, such as "gugıl" for Google in Turkish. It's used in place of the spelling, and no exception applies to it. If such a value is a piece of a number, it's heard when it's the piece next to the choice. Further in, it makes the choice a doubt.

`fill` returns the `text`, and in `choices`, these for each choice:

| Field | What it holds |
|-|-|
| `name`, `at` | The choice, and its byte offset in the template |
| `form` | What was written |
| `reason` | `:rules(citations)`, with each rule's line and wording, or `:doubt(why)` |
| `value` | The name of the nearest value that was heard, if any |
| `heard` | Each way that the word may be said, and whether that came from a pronunciation, an exception, a number, a letter's name or the spelling |

`fill` fails with a `TemplateError` if the template is malformed, or names a choice that doesn't exist or a value that isn't given exactly once. It escapes nothing, for HTML or otherwise.

## Rules
```
class vowel = a e ı i o ö u ü
class back = a ı o u
class consonant = b c ç d f g ğ h j k l m n p r s ş t v y z
say Google = gugıl
number 6 = altı

after A
  last vowel is back -> a
  else -> e
after dative
  ends with vowel -> y{A}
  else -> {A}
```
With these, `{x}'{dative|(y)e}` gives "Google'a", "6'ya" and "Linux'(y)e". Define a thing above the lines that use it. A line that begins with # is a comment. `Language.parse` fails with a `RulesError`, which gives the line.

| Line | What it says |
|-|-|
| `class NAME = a e sz` | These sounds form a class. A word is cut into the longest sounds that fit, and a letter that's in no class is unknown |
| `capital I = ı` | A capital's small letter, where it isn't the usual one |
| `say C++ = see plus plus` | How a word, phrase or sign is said. If it's in small letters, it matches capitals too |
| `say hour* = our`, `say *ville = vil` | How a word's start is said, for articles, or its end, for suffixes. The longest wins |
| `number 20 = twenty` | A number's name. List the digits, the scales (10, 100, 1000, …) and each number whose name doesn't begin with its largest part and end with its smallest |
| `decimal . digits`, `decimal , whole` | The decimal mark, and whether a fraction is said digit by digit or as a whole number. The other mark groups thousands |
| `years in pairs` | 1100 to 1999 may be said as in "eighteen forty-two" |
| `letter f = ef` | A letter's name, for initials |
| `words need a e i o u` | Capitals with none of these letters are initials. Others may be initials or a word, and so may those with a letter that has no class and no name |
| `before NAME`, `after NAME` | Begins a choice that goes before or after its word |

In `say`, `number` and `letter`, write `erb / herb` for several ways to say it, or `?` if there's no telling. A form is chosen only if every way takes the same one.

Under a choice, each rule is `CONDITION -> FORM`, and the first that fits is used. If none fits, that's a doubt.

| Before a word | After a word | It holds if |
|-|-|-|
| `starts with s consonant` | `ends with vowel` | The sounds at that edge are in these classes. A single sound can stand for a class |
| `first vowel is back` | `last vowel is back` | The nearest sound of the first class is in the second |
| `else` | `else` | The rules above are known not to fit |

Join conditions with `and`. A form is plain text, `"le "` to keep a space, `""` for nothing, or `?` for a doubt. `{A}` in a form echoes the choice A, which can't have an echo itself. [NOTES.md](NOTES.md) has the fine points of how values are heard.

## What's proved
- The text is the template's words, each value's own text and each reported form, in order and unchanged. Every choice is reported, and one that's in doubt has its neutral form. Reading the template's braces is only tested.
- The rule that's found for a word is the first that fits, whatever its unknown sounds really are. The search never gives up on a word whose sounds are all known.
- A form is chosen only if every way to say the word takes it, and is always chosen if they all do.
- Two values with the same pronunciation are heard alike, however they're spelled. Such a value's spelling is dropped before any choice is made.
- No index, sum or conversion in the package can fail. Its few `panic` calls, which state what it assumes of itself, aren't proved unreachable, and neither is it proved that its loops end.

## What's only tested
Reading rule files, looking past markup, putting a divided number together, finding the words around an aside, working out a value's sounds, building a form from its rule and citing that rule, and carrying the word along a chain. Generated tests compare numbers with their full spoken names in four languages, and chains of Turkish suffixes with a plain version. They also check that quotation marks, markup and the way that a number is divided change no choice, that a suffix after an aside fits both words, that spelling changes none beside a pronunciation, and that damaged rules and templates don't panic. A script fills values of a megabyte, and templates with tens of thousands of pieces, each in under a second.
