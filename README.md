# endings
A Stet package that chooses the articles, particles and suffixes around an inserted value from how it's pronounced: *an hour* but *a unicorn*, *İzmir'den* but *YouTube'dan*, *책을* but *사과를*. You supply each language's rules. You get the joined text and the rule behind each choice. Where the sound is unknown, you get the template's neutral form and the reason.

Add it with `stet add PATH/TO/THIS/FOLDER local/endings`.

```stet
import local/endings { Language, Value }
import local/endings/samples

fn main() {
  english = Language.parse(samples.english)
  template = `You won {a|a(n)} {prize}!`
  for prize in [
    Value { name: "prize", text: "11-day trip" },
    Value { name: "prize", text: "SQL course" },
    Value { name: "prize", text: "SQL course", pronunciation: "sequel course" },
  ] {
    filled = english.fill(template, [prize])
    Console.print(filled.text)
    for doubt in filled.doubts() { Console.print("  {doubt}") }
  }
}
```
```
You won an 11-day trip!
You won a(n) SQL course!
  a: "a(n)" for eskyooel (exception) or sequel (exception), in doubt, as it may be said in ways that take "an" or "a"
You won a SQL course!
```
`samples` has `english`, `hungarian`, `korean` and `turkish`, from [languages/](languages). They're starting points, with few exceptions, and no native speaker has checked them. [demo/main.stet](demo/main.stet) uses all four: build it with `stet build demo/main.stet -o tmp/demo`.

## Templates
- `{name}` inserts a value.
- `{name~}` inserts it, and lets a suffix [change its end](#changes).
- `{choice|neutral form}` makes one of the language's choices. The neutral form may be empty.
- `{{` and `}}` are braces.

An article hears what follows it, and a suffix hears the word as built so far. With "okul", `{x}{plural|ler}{ablative|den}` gives "okullardan". Quotation marks, brackets and Markdown's `*` and `_` may stand between a value and its choice, and so may an apostrophe, a hyphen or a colon before a suffix. A suffix also looks past `,` `!` `?` `…` and a full stop that ends a sentence, so `“{x}m!” {too|de}` with "araba" hears "arabam".

This markup is looked past, along with any values inside it, if the template itself opens and closes it:
- A tag, from a `<` that's followed by a letter, a digit or a `/` to the next `>` that isn't in a quoted attribute, as in `<a href="{url}">`. `<{name}>` is a tag if the template also has `</{name}>`.
- A Markdown link's address, from `](` to the `)` that pairs with it, as in `[{x}]({url})`. If none does, it ends at the next `)`.

HTML's tags for lines, blocks and cells, such as `<br>`, `<p>` and `<td>`, count as a line break, which ends a word or a number. Markup inside a value isn't looked past. A choice that's inside a tag, as in `<img alt="{a|a(n)} {x}">`, hears that tag's own text, and one inside an address hears nothing.

A number, with its marks and its currency sign, is heard as it would be in one value, however it's divided among values, tags and the template's words on one line. So `{x}.000` with "5" is five thousand, and `{h}:{m}` is a time, which is a doubt.

Quotation marks between a currency sign and its amount make no difference, in a value or the template. Nor do the template's `*`, `_` and Markdown links, there or beside a mark that joins digits. So with "50", `₺“{x}”` and `₺**{x}**` end in "lira", and `**{x}**.000` is fifty thousand. Anywhere else these marks end a number, as in `{a}*{b}`, `{a} **{b}**` and `“{x}”.000`. So do parentheses, brackets that aren't a link's, and a `*` or `_` inside a value.

If a hyphen or an en dash, with no spaces, joins a second number to a price, the currency is said after the second. So "₺5-10" ends in "lira", however it's divided, with those marks around either end, and if either has a pronunciation. The sign reaches no further: "₺5 - 10" and "₺2-5-10" end in "on".

The template's small letters that directly touch a digit are heard as the same text would be in one value. So `x{x}` with "86" takes "an", and `{x}cm` with "6" is a doubt until the rules say how cm sounds. Letters beyond an apostrophe, a hyphen or a colon, or beside a pronounced value, add to the word, unless they have an exception. So a suffix that the template spells out after a number needs its apostrophe, as in `{x}'m`. Small letters that touch a form are part of its word even if they have an exception, so `say m = metre` makes no difference to `{x}{was|}m`.

If a value ends in a space, a line break or a hyphen, the template's small letters after it are a word of their own, as they'd be in one value. So `{x}film{in|ban}` gives "új filmben" for "új ", but "újfilmban" for "új", and for any value that's pronounced "új". For an article, the same goes for a value's start.

An aside in parentheses may or may not be said, and so may each one in a row, in a value or the template. So a suffix after `{x} ({y}) ({z})` is chosen only if the word before the row, if there is one, and the last word of each aside take the same form. A word, a form or letters between two asides end the row, and are heard as they're written.

For an article, a word's first letter is said by its name if it's small and a capital follows it, as in "mRNA" or `m{x}` with "RNA", or if it's a capital with only 's after it, as in "X's". An exception still comes first, and a letter that the rules don't name is a doubt. Spelling can't show more than that, so "siRNA" and "Xs" are read as words, and "mBank" begins with "em".

For an article, a lone I, V or X before a full stop and a space, even the template's, is a doubt, as "XI" is. That suits Hungarian "V. kerület", but it also takes in an initial, as in "I. M. Pei", and an X that ends a sentence. Any other lone capital is a letter, even the L of "L. kerület", and so is one with a line break or nothing after its full stop. An exception or a pronunciation settles any of these.

A value's `pronunciation` is a respelling in the language's own sounds, such as "gugıl" for Google in Turkish. It's used in place of the spelling, and no exception applies to it. If such a value is a piece of a number, it's heard when it's the piece next to the choice. Further in, it makes the choice a doubt, unless the number is a range of prices.

`fill` returns the `text`, the [`changes`](#changes), the [`marks`](#a-mark-after-a-digit), and in `choices`, these for each choice:

| Field | What it holds |
|-|-|
| `name`, `at` | The choice, and its byte offset in the template |
| `form` | What was chosen, before any change or mark |
| `reason` | `:rules(citations)`, with each rule's line and wording, or `:doubt(why)` |
| `value` | The name of the nearest value that was heard, if any |
| `heard` | Each way that the word may be said, and whether that came from a pronunciation, an exception, a number, a letter's name or the spelling |

`fill` fails with a `TemplateError` if the template is malformed, or names a choice that doesn't exist or a value that isn't given exactly once. It escapes nothing, for HTML or otherwise.

## Rules
```
class vowel = a e ı i o ö u ü
class back = a ı o u
class consonant = b c ç d f g ğ h j k l m n p r s ş t v y z
say Google = gugıl
number 6 = altı

after A
  last vowel is back -> a
  else -> e
after dative
  ends with vowel -> y{A}
  else -> {A}
```
With these, `{x}'{dative|(y)e}` gives "Google'a", "6'ya" and "Linux'(y)e". Define a thing above the lines that use it. A line that begins with # is a comment. `Language.parse` fails with a `RulesError`, which gives the line.

| Line | What it says |
|-|-|
| `class NAME = a e sz` | These sounds form a class. A word is cut into the longest sounds that fit, and a letter that's in no class is unknown |
| `capital I = ı` | A capital's small letter, where it isn't the usual one |
| `say C++ = see plus plus` | How a word, phrase or sign is said. If it's in small letters, it matches capitals too |
| `say hour* = our`, `say *ville = vil` | How a word's start is said, for articles, or its end, for suffixes. A whole word comes first, and then the longest wins |
| `say SQL* = sequel`, `say *SQL = sequel` | The same, and it settles how those capitals are said, as in "SQLite" and "MySQL", with no reading by letters' names. One in small letters doesn't, so `say x* = z` leaves "XML" alone |
| `number 20 = twenty` | A number's name. List the digits, the scales (10, 100, 1000, …) and each number whose name doesn't begin with its largest part and end with its smallest |
| `decimal . digits`, `decimal , whole` | The decimal mark, and whether a fraction is said digit by digit or as a whole number. The other mark groups thousands |
| `years in pairs` | 1100 to 1999 may be said as in "eighteen forty-two" |
| `letter f = ef` | A letter's name, for initials |
| `words need a e i o u` | Capitals with none of these letters are initials. Others may be initials or a word, and so may those with a letter that has no class and no name |
| `digits need -` | A suffix after a digit gets this [mark](#a-mark-after-a-digit): a hyphen, an apostrophe (`'` or `’`) or a colon. There's one such line at most |
| `change soft *k = ğ`, `change soft şehir = şehr` | Adds an ending or a whole word to a list of [changes](#changes) |
| `before NAME`, `after NAME` | Begins a choice that goes before or after its word |

In `say`, `number` and `letter`, write `erb / herb` for several ways to say it, or `?` if there's no telling. A form is chosen only if every way takes the same one.

Under a choice, each rule is `CONDITION -> FORM`, and the first that fits is used. If none fits, that's a doubt.

| Before a word | After a word | It holds if |
|-|-|-|
| `starts with s consonant` | `ends with vowel` | The sounds at that edge are in these classes. A single sound can stand for a class |
| `first vowel is back` | `last vowel is back` | The nearest sound of the first class is in the second |
| `else` | `else` | The rules above are known not to fit |

Join conditions with `and`. A form is plain text, `"le "` to keep a space, `""` for nothing, or `?` for a doubt. `{A}` in a form echoes the choice A, which can't have an echo itself. [NOTES.md](NOTES.md) has the fine points of how values are heard.

## Changes
A suffix may change the end of its word, as in Turkish *kitabı* or Hungarian *Annát*.
```
change soft *k = ğ
change soft *nk = ng
change soft şehir = şehr
change soft ok = ok

after dative
  ends with vowel -> y{A}
  else -> {soft}{A}
```
With these, `{x~}{dative|(y)e}` gives "çocuğa", "renge", "şehre" and "oka". A whole word wins, and then the longest ending. If none matches, or it gives the same letters, there's no change. Both sides are small letters, and match capitals and decomposed accents. You can add to a list below the rules that use it, but can't repeat an entry.

A suffix's rule asks for a list by beginning its form with the list's name. A list can't go later in a form, in an article or in a choice that's echoed, and can't have a choice's name.

- **What may change** is a value with a `~`, or a chosen form in a chain, as in "güzel-liğ-i". A form needs no mark, and only endings that lie within it apply. `{x}`, the template's own words, a neutral form and a link's address never change.
- **The suffix has to touch it.** Only `*`, `_`, invisible characters such as bidi isolates, tags that don't break a line, a link's closing bracket and address, and empty values and forms may stand between. So `<b>{x~}</b>` changes, and `{x~}'` and `“{x~}”` don't. Each value or form changes once at most, for the nearest suffix that asks.
- **The word** is the run of letters that ends the value, as it's spelled, even if it has a pronunciation. Soft hyphens inside it and invisible characters after it are looked past, and stay in the text. Letters that the old and new spellings share at their start stay as written, and the new ones are capitals if the word's last letter was.
- **Initials keep their letters.** No ending applies to a value that ends in a lone capital, as "Vitamin E" does, or in capitals that `words need` shows to be initials, as "PostCSS" does. That goes by the spelling too. A change for the whole word still applies.
- **A choice in doubt changes nothing,** and nor does one whose ways to say the word disagree on the list.

`changes` has these for each one, in the template's order:

| Field | What it holds |
|-|-|
| `value`, `at` | The value's name, or none for a form, and its byte offset in the template |
| `before`, `after` | Its whole text, without the change and with it |
| `choice` | The name of the choice that asked |
| `line`, `wording` | The `change` line |
| `is_made` | False if only a missing `~` held it back, which shows a template to mend |

The Turkish sample changes a word before a vowel. The Hungarian one has `in`, `dative`, `with` and `accusative`, which is a doubt after a consonant. Its `with` repeats a final consonant in full, as "20-szal" needs, and shortens the word to suit, so "busszal" and "tollal" need the `~`.

## A mark after a digit
With `digits need -`, a chosen suffix that's written straight after a digit gets a hyphen at its start. So the Hungarian `{x~}{with|val}` gives "5-tel" and "Windows 11-gyel", but "Annával". The Turkish sample has `digits need '`, which gives "6'ya" but "arabaya".

- **The digit** may be a value's or the template's, and no `~` is needed. It's the spelling that counts, even if the value has a pronunciation.
- **Closing quotation marks may stand between,** and so may all that a suffix can [touch](#changes) a value through. The mark goes after those, and after any invisible characters, as in "„5”-ben" and `<b>5</b>-ben`. A `'` or `’` that closes no quotation is an apostrophe, and no apostrophe is added right next to one that does.
- **Only a form that begins with a letter gets it.** So in a chain it goes once, on the first form that isn't empty, as in "90'lardan".
- **Nothing is added** after a space, a hyphen, an apostrophe or a colon, to a neutral form, to an article, or inside a link's address. A neutral form can have its own, as in `{in|-ban/-ben}`.
- **A mark after initials, a sign or a Turkish name still belongs in the template,** as in "BKV-val", "5%-kal" and "İzmir'den". A template that has it there suits a number too.

The mark isn't escaped, so if it's `'`, put an HTML attribute that has a suffix in double quotes.

`marks` has these for each one, in the template's order:

| Field | What it holds |
|-|-|
| `text` | The mark |
| `choice`, `at` | The suffix that it was put before, and its byte offset in the template |
| `line`, `wording` | The `digits need` line |

## Limits
Each of these can give a wrong form with no doubt, as can the simple rules above for prices, letters and numerals. A pronunciation or an exception is the usual cure.
- **A guess from spelling isn't a doubt,** or nearly every choice would be one. So a foreign name in familiar letters is read as a native word. Each choice's `heard` says where its sounds came from.
- **Spelling can't show which words change.** Turkish "kitap" does and "top" doesn't, so a word that isn't listed follows its ending, even if it's a name or a compound of a listed word. The cure is a `change` line for that word.
- **Capitals that may be a word change as one.** Spelling can't tell "ISS" from "ANNA", so Hungarian `{x~}{with|val}` gives "ISsel" as well as "ANNÁval", even with a pronunciation. The cure is a line that keeps that word, such as `change short iss = iss`. An ending also applies to initials with small letters after them, so "GCCs" gives "GCcsel".
- **No choice hears a change.** Each is made from the sounds before any change, so a change that would alter a later suffix, by its vowel for instance, doesn't.
- **A choice inside a tag may hear that tag's values,** even one that the template writes into an `href`. They make no difference to any choice outside that tag.
- **"₺5 milyon" ends in "milyon".** To have the currency heard, write its sign last, or give a pronunciation.
- **A currency sign before a pronounced value is said after it,** since that value's spelling can't show whether it's a number. So `₺{x}` ends in "lira" even if x is pronounced "elli kuruş", and so does `₺ {name}`.
- **Two values of letters that touch are heard apart.** So `{x}{y}` with "okulu" and "m" ends in the letter's name. The same goes for a template's letters on a value's far side, unless they touch a digit.
- **Reference links and BBCode aren't looked past.** In `[{x}][6]` and `[b]{x}[/b]`, the 6 and the b are heard. And a `<` before a digit begins a tag if a `>` follows, even in "<8 or >8".

## Speed
A script fills values of a megabyte, and templates with 30,000 to 100,000 values, choices, changes, marks, tags, asides or empty pieces. Each takes a fraction of a second, and the script fails at five seconds.

Each choice reports its whole word, in every way that it may be said, and each aside in a row keeps a copy of its own. So the work grows with the square of the size in a single chain of suffixes, and where many parentheses in a row begin with a suffix or a letter. It grows with the cube in a row of asides that hold nothing but suffixes. A chain of 1,000 suffixes takes 0.03 s, one of 4,000 takes 0.6 s, and a row of 200 such asides takes 0.4 s.

## What's proved
These hold for every rule file, template and value, in each call that returns. They begin at the rules as they were read and the word as it was heard, so they'd still hold if a line were misread, or if the wrong word were heard, or none.
- **The text.** It's the template's words, each value's own text and each reported form, in order, with each mark in `marks` just before its form. A value with a `~` or a chosen form may differ from that, but only as a listed change says. Every choice is reported, and one that's in doubt has its neutral form.
- **Changes.** A listed change alters the last word of a value or a chosen form, and leaves what's before that word and the invisible characters after it. It's made unless its value has no `~`. Changes are in the template's order, with one at most for each place. What the lists hold makes no difference to `choices`.
  - Only tested: that a change is listed when it's called for and not otherwise, where the last word begins and ends, the new letters, the choice and line that it cites, and that a `~` makes no difference to any choice.
- **Marks after digits.** Only rules with a `digits need` line add any. Each is that line's mark, and is for a chosen suffix whose form begins with a letter. They're in the template's order, with one at most for each suffix. The mark, or having none, makes no difference to `choices` or `changes`.
  - Only tested: that a suffix after a digit does get its mark, and that none is added after a letter, after a mark that's already there or in a link's address.
- **The rule.** A chosen form is what the first rule that fits gives, with its echoes, for every way that the heard word may be said. The rules that are cited are just the ones that were used.
  - Only tested: their order in the list, and each one's line and wording.
- **Unknown sounds.** If part of the heard word is unknown, a chosen form and its rules would be the same whatever that part was. There's no doubt if the whole word is known, and the rules give every way to say it the same form, in letters that they know.
  - Only tested: which reason a doubt gives.
- **Pronunciations.** Changing the spelling of any values that have a pronunciation changes nothing in `choices`.
  - Only tested: that the pronunciation is heard in the spelling's place.
- **One link of a chain.** A choice hands on no sounds but those of its word with the form added, and none at all if it's in doubt.
  - Only tested: that it hands on every sound that's known, and that the next choice is the one to hear them.
- **Names.** Once its braces are accepted, a template is refused just if it names a choice that doesn't exist, or a value that isn't given exactly once, and then at the first such place.
  - Only tested: which braces are refused.
- **No hangs or stray crashes.** `Language.parse` and `fill` always end, and no index, sum or conversion can fail, which `stet release` proves. Counts of parentheses and the depth of the stack are checked at run time. The package's few `panic` calls, which state what it assumes of itself, aren't proved unreachable.

The proofs also trust the code in three things, which are only tested: that `heard` shows the word that was heard, with a … for what's unknown; how a form's letters are cut into sounds; and whether a form begins with a letter. [src/meaning.stet](src/meaning.stet) says what the proofs take rules to mean.

## What's only tested
Reading rule files, looking past markup and quotation marks, putting a divided number together, finding the words around an aside, working out a value's sounds and those of the letters that touch it, carrying the word along a chain, finding what a suffix touches, respelling it, and finding the digit before a suffix.

| Generated tests draw | And expect |
|-|-|
| Rule files, with their own classes, exceptions, names and echoes | The form, the cited lines and the doubts of a plain version |
| Sounds for each unknown letter and each neutral form | That every chosen form stands |
| Chains of articles or suffixes, with a template's own letters and nested asides | The plain version's forms, and for Turkish suffixes, a grammar book's, whatever exceptions the letters after a form have |
| Numbers, in the four samples | The forms of their full spoken names, and the same forms however they're divided |
| Words that begin with a letter's name, and lone capitals before a full stop | What's heard of that letter alone, or a doubt if it may be a numeral |
| Exceptions for a word's start or end in capitals, and words in mixed case | Just the exception's ways to say those capitals, and elsewhere what small letters would give |
| Prices in a row, leading zeros and Roman numerals | The last price's own currency, and a doubt where the ways to say it may differ |
| Quotation marks, emphasis and links around each part of a price | What's heard without them |
| Signs and spaces between a currency and a pronounced amount | The currency at the end, just if it's there with no pronunciation |
| Ranges of prices, in pieces that may have pronunciations | Their currency at the end, and the same forms however they're divided |
| Small letters on each side of a number, and exceptions that have both | What's heard of the same text in one value |
| Small letters beyond a space or a hyphen at a value's edge | What's heard of the same text in one value |
| Punctuation before a suffix, after a value, a form or the template's letters | What's heard without it |
| Nested asides and rows of them, in the template, in a value or as values | That each word which may be said last is heard, and no other |
| Quotation marks in the value or the template, tags, their attributes, link addresses and text on another line | No change to any choice, unless a mark ends a number |
| Lists of changes, and templates with marks, markup, empty pieces and doubts | The text and the changes of a plain version, the same choices with no marks and no changes, and initials as they were written |
| Templates with digits, quotations, apostrophes, markup, empty pieces and doubts | The text and the marks of a plain version, and that `digits need` adds nothing else |
| Invisible characters around values and between a template's pieces, and soft hyphens in words | That they stay, and the same text, choices, changes and marks as without them |
| Odd and damaged rule files, templates and values | No panic, and each mistake refused at its place |

The plain version knows words, names, lone letters and single digits. Capitals, phrases and longer numbers are checked by examples, and by tests that compare two fills.
