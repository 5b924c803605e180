# Reviews

## 2027-01-09, at afcf360
I read all the code, and called the library from a program of my own:
- About 450 chosen cases, in the four samples and a few other rules: numbers, prices, names, initials, quotations, markup, changes and marks.
- 800,000 random templates, each filled with and without `digits need` and `~`. Nothing panicked, no choice differed, and the mark was all that the line added.
- 1.4 million numbers, prices and asides, divided among values and a template, against the same text in one value. They differed only in odd cases, such as a "(" that a value opens and the template closes, or "5/$10", or by giving a doubt.
- About 280 values that repeat a few characters 100,000 times. None took over 1.5 s.

### Bugs, worst first
None of these gives a doubt, and none is serious.

1. **Some closing quotation marks lose the mark after a digit.** The ticket lets them stand between, and NOTES.md says that they close a quotation which the template or the value opened. In Hungarian, with "5":

   | Template | Right | Got |
   |-|-|-|
   | `<img alt="'{x}'{in\|ban}">` | `<img alt="'5'-ben">` | `<img alt="'5'ben">` |
   | `Találat:'{x}'{in\|ban}` | `Találat:'5'-ben` | `Találat:'5'ben` |
   | `„a „b“ {x}“{in\|ban}` | `„a „b“ 5“-ben` | `„a „b“ 5“ben` |

   `<img alt="a '{x}'{in|ban}">` and `Találat: '{x}'{in|ban}` do get the hyphen. A value loses it too, as "típus='5'" does in `{x}{in|ban}`.

2. **A change misses a Greek word in capitals that ends in Σ.** With the rules below, `{x~}{vocative|}` turns "Μάρκος" into "Μάρκε". "ΜΑΡΚΟΣ" should give "ΜΑΡΚΕ", since README.md says that a change's small letters match capitals. It gave "ΜΑΡΚΟΣ", and listed no change. A `say νικος` line misses "ΝΙΚΟΣ" in the same way.
   ```
   class vowel = α ε ο ά
   class consonant = κ μ ρ σ ς
   change call *ος = ε
   after vocative
     else -> {call}
   ```

3. **A number runs on across some of HTML's blocks.** Turkish `<legend>Adım 2</legend>{x}{dative|(y)e}` with "0" should end in "0'a", as it does with `<p>`, since README.md says that tags for blocks end a number. It gave "0'ye", having heard twenty. So did `<form>`, `<fieldset>`, `<address>` and `<main>`.

4. **A suffix gets a second mark after an earlier apostrophe.** Hungarian `A '90-es {x}'{in|ban}` with "5" should give "A '90-es 5'ben", since the template already has an apostrophe there (the ticket, and rule 12 of NOTES.md). It gave "A '90-es 5'-ben".

5. **A change that adds a final consonant leaves a Korean syllable in pieces.** Add `change polite 보 = 봅`, `after formal` and `else -> {polite}니다` to the Korean sample. `{x~}{formal|}` with "보" should give "봅니다", beginning with U+BD05, since the rule and the value are both composed, and NOTES.md says that new letters are. It began with U+BCF4 U+11B8, so a plain comparison or search doesn't find the word.

### For the owner to decide
README.md, NOTES.md or a sample allows each of these, but each gives a reader wrong text with no doubt.
- **A `~` damages names and initials,** in just the template that the ticket wants for a product's name. Hungarian `{x~}{with|val}` gives "CSsel" for "CSS", "Ével" for "E" and "5/ával" for "5/a". Turkish `{x~}{accusative|(y)i}` gives "Facebooğu", and "Jacği" even with a pronunciation. The change is listed. Should a word that's said by its letters' names change at all?
- **The Turkish mark ends a single-quoted attribute.** `<img alt='{x}{dative|(y)e} git'>` with "6" gives `<img alt='6'ya git'>`, though neither the template nor the value has a stray quote.
- **Only an `href` or a Markdown link counts as an address.** Hungarian `<img src="/{x~}{in|ban}.png">` and `<https://a.hu/{x~}{in|ban}>` turn "alma" into "almában" inside the address, and a digit there gets its hyphen.
- **An invisible character keeps the mark and the change away.** A value between bidi isolates, which some translation tools add to every value, gives Hungarian "5ben". A soft hyphen inside "hukuk" gives Turkish "hukuğu".
- **Harmony crosses a hyphen in the template, but not in a value.** Hungarian `{x}-film{in|ban}` with "Bond" gives "Bond-filmban", while the value "Bond-film" gives the right "Bond-filmben".
- **The Hungarian sample is wrong for common text.** It gives "5000 Ft-ben" for "5000 Ft-ban", and hears the price "1000,-" as ending in "mínusz". "24" gives the right "24-ben", but its name gives "huszonnégyban", against rule 6 of NOTES.md. The test of that rule writes a number's name as separate words.
- **The Turkish sample has no n between `its` and a case.** `{x~}{its|}{locative|}` gives "kitabıda" for "kitabında".
- **README.md's limits hold as it describes them.** The likeliest to be met are "₺5 milyon", which is heard without its currency, and the reference link `[{x}][6]{in|ban}`, which gives "[5][6]ban".

### What's called proved
In a scratch copy I made three slips, and every claim was still proved: no marks after a template's first few parts, a chain that forgets the known sounds of a partly unknown word, and a `heard` with no … for its gap. README.md now says that those things are only tested.

## 2027-01-09, second review, at e84be3f
I read all the code, and called the library from a program of my own, where the first review hadn't looked:
- About 700 chosen cases: exceptions that meet capitals and apostrophes, a template's letters beside punctuation, pronunciations, HTML entities, full-width numbers, and odd lines in rule files.
- 100,000 drawn sentences in the four samples, each filled with decomposed accents and with CRLF in the rules. Neither made a difference.
- The same sentences after another one, and inside an attribute. Apart from added doubts, that found only the first review's bug 1.
- Rule files with 200,000 exceptions, stems or changes, or 50,000 rules or choices, and long lists and tables. None took over 0.4 s. Only a word with 2,000 ways to say it (3 ms a choice), and an exception of 200 words with a value that ends in 10,000 full stops (7 s), were slower. No real user would have those.

Nothing panicked. The code hasn't changed since the first review, so its five bugs stand.

### Bugs, worst first
Bugs 1 to 6 give a wrong form with no doubt.

1. **An exception for a word's start or end is ignored if the capitals there have no vowel.** README.md says that such a line gives how that part is said, and that a guess is cured by an exception.

   | Sample, and the added line | Template | Value | Right | Got |
   |-|-|-|-|-|
   | Turkish, `say *SQL = sikuıl` | `{x}'{dative\|(y)e}` | "MySQL" | "MySQL'a" | "MySQL'ye" |
   | English, `say SQL* = sequel` | `{a\|a(n)} {x}` | "SQLite" | "a SQLite" | "an SQLite" |

   Each was heard by a letter's name alone. The same lines do work for "Mysql" and "sqlite", and writing them in small letters doesn't help.

2. **Punctuation after a template's letters takes them out of the value's word.** Hungarian `„Kedves {x}né!”-{with|val}` with "Kovács" should end in "-val", or be a doubt. NOTES.md says that small letters which touch a value are part of its word, and that `!` is looked past. It gave "„Kedves Kovácsné!”-vel", having heard just "né". It's right without the `!`, and with the whole phrase in one value. Turkish `“{x}m!” {too|de}` with "araba" gave "“arabam!” de" for "“arabam!” da", and `,` `.` and `?` do the same.

3. **Harmony crosses a space that ends a value.** Hungarian `{a|a(z)} {x}film{in|ban}` with "új ", as when an optional word brings its own space, should give "az új filmben". NOTES.md says that harmony doesn't cross a space. It gave "az új filmban", having heard "újfilm". A line break does the same, and "Bond-" is heard as "mínuszfilm".

4. **A possessive loses its word's exception.** English `{a|a(n)} {x}` with "Ouija's pointer" should give "a Ouija's pointer", since the sample has `say ouija = weeja`, and an 's doesn't alter how a word begins. It gave "an Ouija's pointer", though `{x}'s` with "Ouija" is right. Likewise "ufo’s light" takes "an", and "SQL's syntax" takes "an" where "SQL syntax" is a doubt.

5. **A number with full-width punctuation is heard by its last group.** Full-width digits are read, so each of these should get its name's form or a doubt, by rule 6 of NOTES.md and its line on times.
   - Turkish `{x}'{dative|(y)e}` with "５，０００" gave "５，０００'a", having heard zero. Five thousand takes "e".
   - Korean `{x}{object|을(를)}` with "１０：３０" gave "１０：３０을", where "10:30" is a doubt.

6. **A pronunciation is cut short at a typographic hyphen.** Hungarian `{x}{in|ban}` with the pronunciation "pa‐pír", whose hyphen is U+2010 or U+2011, should take "ban", as it does with `-`. NOTES.md says that a hyphen there only parts syllables. It took "ben", having heard just "pír".

7. **A choice whose name has a decomposed accent can't be used as it's spelled.** Add `after tárgy` and `else -> t` to the Hungarian sample, and fill `{x}{tárgy|t}` with "autó", writing the á as a and U+0301 in both. It should give "autót", since the rules define that very name. It was refused, with "the rules have no choice called "tárgy"".

### For the owner to decide
README.md or NOTES.md allows each of these, or doesn't rule it out, but each gives a reader wrong text with no doubt. The Turkish templates end in `'{dative|(y)e}`.
- **An HTML entity loses a currency, or splits a number.** Turkish `₺&nbsp;{x}` and `&euro;{x}` with "50" take "ye" for "ya", and the value "5&nbsp;000" takes "a" for "e". README.md's limits don't mention entities, though `&nbsp;` is the usual way to write a price in HTML.
- **Two capitals before small letters are read as a word.** English gives "a XPath", "a RStudio", "a HBase" and "a MPhil", though "xPath" takes "an" and "XPATH" is a doubt. Should these be doubts?
- **A class of classes is accepted, and matches nothing that was meant.** After `class hard = k p t` and `class hissing = s`, the line `class voiceless = hard hissing` makes two sounds of those names. So `ends with voiceless` misses "kitap", which takes the `else`. Should rule 7 refuse it? A stem with a hyphen or a digit, as in `say x-r*`, is accepted and misses its words too, and a second `capital I` isn't refused.
- **A stem in capitals matches small letters.** English with `say US* = yoo-es` gives "a usher", though `say US` matches only capitals.
- **A change to a word's first letter drops its capital.** With `change low úr = ur`, Hungarian "Úr" gives "urat" for "Urat".
- **A Korean range of prices is usually written with `~`,** which loses the currency. "$100~200" takes "을", and "$100-200" the right "를".
- **A `)` in a link's title, or an escaped one, ends the address.** The rest then decides the form, despite rule 8. With "okul", Turkish `[{x}](/p "Adım 1) git")` takes "e" and `[{x}](/a\)6)` takes "ya", for "a".
- **Some markup is heard, or joins two numbers.** A footnote in `{x}<sup>1</sup>` or `{x}[^1]` is heard in place of the value, and so is the m that ends a terminal's color code. `<del>2</del><ins>0</ins>` is heard as twenty.
