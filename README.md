# endings
This Stet package fills in message templates whose wording depends on how an inserted value sounds. English says *an hour* but *a unicorn*, Turkish says *İzmir'den* but *YouTube'dan*, and Korean says *책을* but *사과를*. You give it a language's rules, and it chooses each article, particle or suffix and tells you which rule it used. If it can't tell how a value sounds, it writes a neutral form such as "a(n)", and reports the doubt.

## Filling a template
Add the package with `stet add PATH/TO/THIS/FOLDER local/endings`. Parse a language's rules once, and then call `fill` with a template and its values. This program prints the lines below it.

```stet
import local/endings { Language, Value }
import local/endings/samples

fn main() {
  english = Language.parse(samples.english)
  template = `You won {a|a(n)} {prize}!`
  for prize in [
    Value { name: "prize", text: "11-day trip" },
    Value { name: "prize", text: "SQL course" },
    Value { name: "prize", text: "SQL course", pronunciation: "sequel course" },
  ] {
    filled = english.fill(template, [prize])
    Console.print(filled.text)
    for doubt in filled.doubts() { Console.print("  {doubt}") }
  }
}
```
```
You won an 11-day trip!
You won a(n) SQL course!
  a: "a(n)" for eskyooel (exception) or sequel (exception), in doubt, as it may be said in ways that take "an" or "a"
You won a SQL course!
```
`samples` has rules for `english`, `hungarian`, `korean` and `turkish`, from [languages/](languages). They're starting points, and no native speaker has checked them. [demo/main.stet](demo/main.stet) uses all four, and you can run it with `stet run demo/main.stet`.

A template is ordinary text with these in it:
- `{name}` inserts a value.
- `{name~}` inserts it, and lets a suffix [change its end](#changes).
- `{choice|neutral form}` makes one of the language's choices. The neutral form may be empty.
- `{{` and `}}` are braces.

An article hears what follows it, and a suffix hears the word as built so far. So with "okul", the Turkish `{x}{plural|ler}{ablative|den}` gives "okullardan". Digits are heard by their spoken names, and quotation marks and the template's HTML or Markdown are looked past.

If a value's spelling would mislead, give it a `pronunciation`. That's a respelling in the language's own sounds, such as "gugıl" for Google in Turkish. It's heard in place of the spelling, and no exception applies to it.

### What `fill` returns
The result has the finished `text`, and three lists in the template's order: `choices`, [`changes`](#changes) and [`marks`](#marks-after-digits). Its `doubts()` are the choices that got their neutral form. Each choice has these fields:

| Field | What it holds |
|-|-|
| `name`, `at` | The choice, and its byte offset in the template |
| `form` | What was chosen, before any change or mark |
| `reason` | `:rules(citations)`, with each rule's line and wording, or `:doubt(why)` |
| `value` | The name of the nearest value that was heard, if any |
| `heard` | Each way that the word may be said, and whether that came from a pronunciation, an exception, a number, a letter's name or the spelling |

`fill` fails with a `TemplateError` if the template is malformed, or names a choice that doesn't exist or a value that isn't given exactly once. It escapes nothing, for HTML or otherwise.

## Writing rules
A rule file says what a language's sounds are, how some words are said, and which form each choice takes. To extend a sample, append your own lines to it.
```
class vowel = a e ı i o ö u ü
class back = a ı o u
class consonant = b c ç d f g ğ h j k l m n p r s ş t v y z
say Google = gugıl
number 6 = altı

after A
  last vowel is back -> a
  else -> e
after dative
  ends with vowel -> y{A}
  else -> {A}
```
With these, `{x}'{dative|(y)e}` gives "Google'a", "6'ya" and "Linux'(y)e". Define a thing above the lines that use it. A line that begins with # is a comment. `Language.parse` fails with a `RulesError`, which gives the line.

| Line | What it says |
|-|-|
| `class NAME = a e sz` | These sounds form a class. A word is cut into the longest sounds that fit, and a letter that's in no class is unknown |
| `capital I = ı` | A capital's small letter, where it isn't the usual one |
| `say C++ = see plus plus` | How a word, phrase or sign is said. If it's in small letters, it matches capitals too |
| `say hour* = our`, `say *ville = vil` | How a word's start is said, for articles, or its end, for suffixes. A whole word comes first, and then the longest wins |
| `number 20 = twenty` | A number's name. List the digits, the scales (10, 100, 1000, …) and each number whose name doesn't begin with its largest part and end with its smallest |
| `decimal . digits`, `decimal , whole` | The decimal separator, and whether a fraction is said digit by digit or as a whole number. The other one groups thousands |
| `years in pairs` | 1100 to 1999 may be said as in "eighteen forty-two" |
| `letter f = ef` | A letter's name, for initials |
| `words need a e i o u` | Capitals with none of these letters are initials. Others may be initials or a word, and so may those with a letter that has no class and no name |
| `digits need -` | A suffix after a digit gets this [mark](#marks-after-digits): a hyphen, an apostrophe (`'` or `’`) or a colon. There's one such line at most |
| `change soft *k = ğ`, `change soft şehir = şehr` | Adds an ending or a whole word to a list of [changes](#changes) |
| `before NAME`, `after NAME` | Begins a choice that goes before or after its word |

In `say`, `number` and `letter`, write `erb / herb` for several ways to say it, or `?` if there's no telling. A form is chosen only if every way takes the same one.

Under a choice, each rule is `CONDITION -> FORM`, and the first that fits is used. If none fits, that's a doubt.

| Before a word | After a word | It holds if |
|-|-|-|
| `starts with s consonant` | `ends with vowel` | The sounds at that edge are in these classes. A single sound can stand for a class |
| `first vowel is back` | `last vowel is back` | The nearest sound of the first class is in the second |
| `else` | `else` | The rules above are known not to fit |

Join conditions with `and`. A form is plain text, `"le "` to keep a space, `""` for nothing, or `?` for a doubt. `{A}` in a form echoes the choice A, which can't have an echo itself.

### Changes
A suffix may change the end of its word, as in Turkish *kitabı* or Hungarian *Annát*.
```
change soft *k = ğ
change soft *nk = ng
change soft şehir = şehr
change soft ok = ok

after dative
  ends with vowel -> y{A}
  else -> {soft}{A}
```
With these, `{x~}{dative|(y)e}` gives "çocuğa", "renge", "şehre" and "oka". A whole word wins, and then the longest ending. If none matches, or it gives the same letters, there's no change. Both sides are small letters, and match capitals and decomposed accents.

A suffix's rule asks for a list by beginning its form with the list's name. A list can't go later in a form, in an article or in a choice that's echoed, and can't have a choice's name. You can add to it below the rules that use it, but can't repeat an entry.

Each of the result's `changes` has these fields:

| Field | What it holds |
|-|-|
| `value`, `at` | The value's name, or none for a form, and its byte offset in the template |
| `before`, `after` | Its whole text, without the change and with it |
| `choice` | The name of the choice that asked |
| `line`, `wording` | The `change` line |
| `is_made` | False if only a missing `~` held it back, which shows a template to mend |

### Marks after digits
A *mark* is the hyphen, apostrophe or colon that some languages write between a digit and its suffix. With `digits need -`, the Hungarian `{x~}{with|val}` gives "5-tel" and "Windows 11-gyel", but "Annával". The Turkish sample has `digits need '`, which gives "6'ya" but "arabaya".

Each of the result's `marks` has its `text`, the name and byte offset of its suffix (`choice` and `at`), and the `line` and `wording` of the `digits need` line.

## What's proved
These hold for every rule file, template and value, in each call that returns. They begin at the rules as they were read and the word as it was heard, so they'd still hold if a line were misread, or if the wrong word were heard, or none.
- **The text.** It's the template's words, each value's own text and each reported form, in order, with each mark in `marks` just before its form. A value with a `~` or a chosen form may differ from that, but only as a listed change says. Every choice is reported, and one that's in doubt has its neutral form.
- **Changes.** A listed change alters the last word of a value or a chosen form, and leaves what's before that word and the invisible characters after it. It's made unless its value has no `~`. Changes are in the template's order, with one at most for each place. What the lists hold makes no difference to `choices`.
  - Only tested: that a change is listed when it's called for and not otherwise, where the last word begins and ends, the new letters, the choice and line that it cites, and that a `~` makes no difference to any choice.
- **Marks after digits.** Only rules with a `digits need` line add any. Each is that line's mark, and is for a chosen suffix whose form begins with a letter. They're in the template's order, with one at most for each suffix. The mark, or having none, makes no difference to `choices` or `changes`.
  - Only tested: that a suffix after a digit does get its mark, and that none is added after a letter, after a mark that's already there or in a link's address.
- **The rule.** A chosen form is what the first rule that fits gives, with its echoes, for every way that the heard word may be said. The rules that are cited are just the ones that were used.
  - Only tested: their order in the list, and each one's line and wording.
- **Unknown sounds.** If part of the heard word is unknown, a chosen form and its rules would be the same whatever that part was. There's no doubt if the whole word is known, and the rules give every way to say it the same form, in letters that they know.
  - Only tested: which reason a doubt gives.
- **Pronunciations.** Changing the spelling of any values that have a pronunciation changes nothing in `choices`.
  - Only tested: that the pronunciation is heard in the spelling's place.
- **One link of a chain.** A choice hands on no sounds but those of its word with the form added, and none at all if it's in doubt.
  - Only tested: that it hands on every sound that's known, and that the next choice is the one to hear them.
- **Names.** Once its braces are accepted, a template is refused just if it names a choice that doesn't exist, or a value that isn't given exactly once, and then at the first such place.
  - Only tested: which braces are refused.
- **No hangs or stray crashes.** `Language.parse` and `fill` always end, and no index, sum or conversion can fail, which `stet release` proves. Counts of parentheses and the depth of the stack are checked at run time. The package's few `panic` calls, which state what it assumes of itself, aren't proved unreachable.

The proofs also trust the code in three things, which are only tested: that `heard` shows the word that was heard, with a … for what's unknown; how a form's letters are cut into sounds; and whether a form begins with a letter. [src/meaning.stet](src/meaning.stet) says what the proofs take rules to mean.

## What's only tested
Everything between the written text and the word that's heard is only tested. That's reading rule files, looking past markup and quotation marks, putting a divided number together, finding the words around an aside, working out the sounds of a value and of the letters that touch it, and carrying the word along a chain. So are finding what a suffix touches, respelling it, and finding the digit before a suffix.

Beside the examples, there are three kinds of generated test:
- **Some compare with a plain version** that shares no code with the package. They cover rule files, unknown sounds, chains, numbers' spoken names, changes and marks. The plain version of hearing knows only words, names, lone letters and single digits.
- **Some compare two fills** that have to agree, such as a price in one value and in several, or a template with and without its quotation marks, markup, punctuation or invisible characters. Capitals, phrases and asides are checked in this way too.
- **Some use odd and damaged input,** and expect no panic, and each mistake to be refused at its place.

## Fine points
[NOTES.md](NOTES.md) has the rules that must always hold, and some finer points than these.

### What's looked past
Quotation marks, brackets and Markdown's `*` and `_` may stand between a value and its choice, and so may an apostrophe, a hyphen or a colon before a suffix. A suffix also looks past `,` `!` `?` `…` and a full stop that ends a sentence, so `“{x}m!” {too|de}` with "araba" hears "arabam".

This markup is looked past, along with any values inside it, if the template itself opens and closes it:
- A tag, from a `<` that's followed by a letter, a digit or a `/` to the next `>` that isn't in a quoted attribute, as in `<a href="{url}">`. `<{name}>` is a tag if the template also has `</{name}>`.
- A Markdown link's address, from `](` to the `)` that pairs with it, as in `[{x}]({url})`. If none does, it ends at the next `)`.

HTML's tags for lines, blocks and cells, such as `<br>`, `<p>` and `<td>`, count as a line break, which ends a word or a number. Markup inside a value isn't looked past. A choice that's inside a tag, as in `<img alt="{a|a(n)} {x}">`, hears that tag's own text, and one inside an address hears nothing.

### Numbers and prices
A number, with its separators and its currency sign, is heard as it would be in one value, however it's divided among values, tags and the template's words on one line. So `{x}.000` with "5" is five thousand, and `{h}:{m}` is a time, which is a doubt. A piece with a pronunciation is heard when it's next to the choice. Further in, it makes the choice a doubt, unless the number is a range of prices.

A currency sign before a number is said after it. Quotation marks between the two make no difference, in a value or the template. Nor do the template's `*`, `_` and Markdown links, there or beside a separator. So with "50", `₺“{x}”` and `₺**{x}**` end in "lira", and `**{x}**.000` is fifty thousand. Anywhere else these end a number, as in `{a}*{b}`, `{a} **{b}**` and `“{x}”.000`. So do parentheses, brackets that aren't a link's, and a `*` or `_` inside a value.

If a hyphen or an en dash, with no spaces, joins a second number to a price, the currency is said after the second. So "₺5-10" ends in "lira", however it's divided, quoted or emphasized, and if either end has a pronunciation. The sign reaches no further: "₺5 - 10" and "₺2-5-10" end in "on".

### A template's own letters
Small letters that touch a value, or a number with a value in it, on the choice's side, add to its word, even beyond an apostrophe, a hyphen or a colon. They don't if they have an exception, as a unit may. Those that touch a form always do, so `say m = metre` makes no difference to `{x}{was|}m`.

If they directly touch a digit that has no pronunciation, they're heard as the same text would be in one value. So `x{x}` with "86" takes "an", and `{x}cm` with "6" is a doubt until the rules say how cm sounds. A suffix that the template spells out after a number needs its apostrophe, as in `{x}'m`.

If a value ends in a space, a line break or a hyphen, the letters after it are a word of their own, as they'd be in one value. So `{x}film{in|ban}` gives "új filmben" for "új ", but "újfilmban" for "új", and for any value that's pronounced "új". For an article, the same goes for a value's start.

### Asides
An aside in parentheses may or may not be said, and so may each one in a row, in a value or the template. So a suffix after `{x} ({y}) ({z})` is chosen only if the word before the row, if there is one, and the last word of each aside take the same form. A word, a form or letters between two asides end the row, and are heard as they're written.

### Capitals
An exception for a start or an end in capitals, such as `say SQL* = sequel` or `say *SQL = sequel`, settles how those capitals are said in "SQLite" or "MySQL", with no reading by letters' names. One in small letters doesn't, so `say x* = z` leaves "XML" alone.

For an article, a word's first letter is said by its name if it's small and a capital follows it, as in "mRNA" or `m{x}` with "RNA", or if it's a capital with only 's after it, as in "X's". An exception still comes first, and a letter that the rules don't name is a doubt. Spelling can't show more than that, so "siRNA" and "Xs" are read as words, and "mBank" begins with "em".

For an article, a lone I, V or X before a full stop and a space, even the template's, is a doubt, as "XI" is. That suits Hungarian "V. kerület", but it also takes in an initial, as in "I. M. Pei", and an X that ends a sentence. Any other lone capital is a letter, even the L of "L. kerület", and so is one with a line break or nothing after its full stop. An exception or a pronunciation settles any of these.

### When a change is made
- **What may change** is a value with a `~`, or a chosen form in a chain, as in "güzel-liğ-i". A form needs no `~`, and only endings that lie within it apply. `{x}`, the template's own words, a neutral form and a link's address never change.
- **The suffix has to touch it.** Only `*`, `_`, invisible characters such as bidi isolates, tags that don't break a line, a link's closing bracket and address, and empty values and forms may stand between. So `<b>{x~}</b>` changes, and `{x~}'` and `“{x~}”` don't. Each value or form changes once at most, for the nearest suffix that asks.
- **The word** is the run of letters that ends the value, as it's spelled, even if it has a pronunciation. Soft hyphens inside it and invisible characters after it are looked past, and stay in the text. Letters that the old and new spellings share at their start stay as written, and the new ones are capitals if the word's last letter was.
- **Initials keep their letters.** No ending applies to a value that ends in a lone capital, as "Vitamin E" does, or in capitals that `words need` shows to be initials, as "PostCSS" does. That goes by the spelling too. A change for the whole word still applies.
- **A choice in doubt changes nothing,** and nor does one whose ways to say the word disagree on the list.

The Turkish sample changes a word before a vowel. The Hungarian one has `in`, `dative`, `with` and `accusative`, which is a doubt after a consonant. Its `with` repeats a final consonant in full, as "20-szal" needs, and shortens the word to suit, so "busszal" and "tollal" need the `~`.

### When a mark is added
- **The digit** may be a value's or the template's, and no `~` is needed. It's the spelling that counts, even if the value has a pronunciation.
- **Closing quotation marks may stand between,** and so may all that a suffix can [touch](#when-a-change-is-made) a value through. The mark goes after those, and after any invisible characters, as in "„5”-ben" and `<b>5</b>-ben`. A `'` or `’` that closes no quotation is an apostrophe, and no apostrophe is added right next to one that does.
- **Only a form that begins with a letter gets it.** So in a chain it goes once, on the first form that isn't empty, as in "90'lardan".
- **Nothing is added** after a space, a hyphen, an apostrophe or a colon, to a neutral form, to an article, or inside a link's address. A neutral form can have its own, as in `{in|-ban/-ben}`.
- **A mark after initials, a sign or a Turkish name still belongs in the template,** as in "BKV-val", "5%-kal" and "İzmir'den". A template that has it there suits a number too.

The mark isn't escaped, so if it's `'`, put an HTML attribute that has a suffix in double quotes.

## Limits
Most of these give a wrong form with no doubt, as can the simple rules above for prices, letters and numerals. A pronunciation or an exception is the usual cure.

### Guesses from spelling
- A guess isn't a doubt, or nearly every choice would be one. So a foreign name in familiar letters is read as a native word, and two capitals before small letters give "a XPath". Each choice's `heard` says where its sounds came from.
- A possessive or a plural loses its word's exception, as in "an Ouija's pointer" and "an ufos".
- "₺5 milyon" ends in "milyon", unless its sign is written last. A range with a `~`, such as "$100~200", loses its currency too.
- A currency sign before a pronounced value is always said after it, so `₺{x}` ends in "lira" even if x is pronounced "elli kuruş", and so does `₺ {name}`.
- Two values of letters that touch are heard apart, so `{x}{y}` with "okulu" and "m" ends in the letter's name. The same goes for a template's letters on a value's far side, unless they touch a digit.
- Harmony crosses a template's hyphen, so `{x}-film{in|ban}` gives "Bond-filmban".

### Changes that go wrong
- Spelling can't show which words change. A word that isn't listed follows its ending, even if it's a name, as in "Facebooğu", or a compound of a listed word. The cure is a `change` line for that word.
- Capitals that may be a word change as one, even with a pronunciation, so Hungarian gives "ISsel" as well as "ANNÁval". So do initials with small letters after them, and "GCCs" gives "GCcsel". The cure is a line such as `change short iss = iss`.
- A change to a word's first letter drops its capital, so `úr = ur` turns "Úr" into "ur".
- No choice hears a change, even one that would alter a later suffix's vowel.

### Markup
- HTML entities are heard as text, so `₺&nbsp;{x}` loses its currency and "5&nbsp;000" is two numbers.
- So are footnotes (`<sup>1</sup>` and `[^1]`), reference links (`[{x}][6]`), BBCode and a terminal's color codes.
- A `)` in a link's title, or an escaped one, ends the address, and the rest is heard.
- A number runs on across `<legend>`, `<form>`, `<fieldset>`, `<address>` and `<main>`, and from a `<del>` into an `<ins>`.
- Only an `href` or a Markdown link is an address, so a value in a `src` or in `<https://…>` may get a change or a mark.
- A choice inside a tag may hear that tag's values, even in an `href`. They make no difference to any choice outside that tag.
- A `<` before a digit begins a tag if a `>` follows, even in "<8 or >8".

### Quotation marks
- A single quotation mark that opens straight after a sign, as in `Találat:'{x}'` or `alt="'{x}'"`, is taken for an apostrophe, so a digit inside gets no mark. Nor does one at the end of nested quotations, as in `„a „b“ {x}“`.
- An apostrophe that begins a word is taken to open a quotation, so `A '90-es {x}'{in|ban}` gives "5'-ben".

### Rules that are accepted but miss
- A class can't hold classes. `class voiceless = hard hissing` makes two sounds of those names.
- A start or an end with a hyphen or a digit, as in `say x-r*`, misses its words.
- A start or an end in capitals also matches small letters, so `say US* = yoo-es` gives "a usher".
- A second `capital` line for a letter replaces the first.

### Unicode
- Full-width punctuation splits a number, so "５，０００" ends in zero.
- U+2010 or U+2011 in a pronunciation ends the word, though `-` only parts syllables.
- A final Σ doesn't match the ς of a `say` or a `change` line.
- A change that adds a final consonant leaves a Korean syllable in two pieces.
- A template is refused if it spells a choice's name with a decomposed accent, even if the rules do too.

### The samples
- They have few exceptions.
- Hungarian gives "5000 Ft-ben", "huszonnégyban" and "hídben", and hears "1000,-" as ending in "mínusz".
- Turkish has no n between `its` and a case, so it gives "kitabıda" unless the template writes that n.

## Speed
A script fills values of a megabyte, and templates with 30,000 to 100,000 values, choices, changes, marks, tags, asides or empty pieces. Each takes a fraction of a second, and the script fails at five seconds.

Each choice reports its whole word, in every way that it may be said, and each aside in a row keeps a copy of its own. So the work grows with the square of the size in a single chain of suffixes, and where many parentheses in a row begin with a suffix or a letter. It grows with the cube in a row of asides that hold nothing but suffixes. A chain of 1,000 suffixes takes 0.03 s, one of 4,000 takes 0.6 s, and a row of 200 such asides takes 0.4 s.

## Working on the package
[src/filling.stet](src/filling.stet) runs each stage of `fill` in turn, so start there. [tests/](tests) has a file for each subject, and what they share is in helpers.tests, phrases.tests, drawn.tests and plain.tests. Check a change with `stet prove --thorough`, and then `stet test --thorough --scripts`.
