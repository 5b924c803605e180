# Reviews

## 2027-01-09, at afcf360
I read all the code, and called the library from a program of my own:
- About 450 chosen cases, in the four samples and a few other rules: numbers, prices, names, initials, quotations, markup, changes and marks.
- 800,000 random templates, each filled with and without `digits need` and `~`. Nothing panicked, no choice differed, and the mark was all that the line added.
- 1.4 million numbers, prices and asides, divided among values and a template, against the same text in one value. They differed only in odd cases, such as a "(" that a value opens and the template closes, or "5/$10", or by giving a doubt.
- About 280 values that repeat a few characters 100,000 times. None took over 1.5 s.

### Bugs, worst first
None of these gives a doubt, and none is serious.

1. **Some closing quotation marks lose the mark after a digit.** The ticket lets them stand between, and NOTES.md says that they close a quotation which the template or the value opened. In Hungarian, with "5":

   | Template | Right | Got |
   |-|-|-|
   | `<img alt="'{x}'{in\|ban}">` | `<img alt="'5'-ben">` | `<img alt="'5'ben">` |
   | `Találat:'{x}'{in\|ban}` | `Találat:'5'-ben` | `Találat:'5'ben` |
   | `„a „b“ {x}“{in\|ban}` | `„a „b“ 5“-ben` | `„a „b“ 5“ben` |

   `<img alt="a '{x}'{in|ban}">` and `Találat: '{x}'{in|ban}` do get the hyphen. A value loses it too, as "típus='5'" does in `{x}{in|ban}`.

2. **A change misses a Greek word in capitals that ends in Σ.** With the rules below, `{x~}{vocative|}` turns "Μάρκος" into "Μάρκε". "ΜΑΡΚΟΣ" should give "ΜΑΡΚΕ", since README.md says that a change's small letters match capitals. It gave "ΜΑΡΚΟΣ", and listed no change. A `say νικος` line misses "ΝΙΚΟΣ" in the same way.
   ```
   class vowel = α ε ο ά
   class consonant = κ μ ρ σ ς
   change call *ος = ε
   after vocative
     else -> {call}
   ```

3. **A number runs on across some of HTML's blocks.** Turkish `<legend>Adım 2</legend>{x}{dative|(y)e}` with "0" should end in "0'a", as it does with `<p>`, since README.md says that tags for blocks end a number. It gave "0'ye", having heard twenty. So did `<form>`, `<fieldset>`, `<address>` and `<main>`.

4. **A suffix gets a second mark after an earlier apostrophe.** Hungarian `A '90-es {x}'{in|ban}` with "5" should give "A '90-es 5'ben", since the template already has an apostrophe there (the ticket, and rule 12 of NOTES.md). It gave "A '90-es 5'-ben".

5. **A change that adds a final consonant leaves a Korean syllable in pieces.** Add `change polite 보 = 봅`, `after formal` and `else -> {polite}니다` to the Korean sample. `{x~}{formal|}` with "보" should give "봅니다", beginning with U+BD05, since the rule and the value are both composed, and NOTES.md says that new letters are. It began with U+BCF4 U+11B8, so a plain comparison or search doesn't find the word.

### For the owner to decide
README.md, NOTES.md or a sample allows each of these, but each gives a reader wrong text with no doubt.
- **A `~` damages names and initials,** in just the template that the ticket wants for a product's name. Hungarian `{x~}{with|val}` gives "CSsel" for "CSS", "Ével" for "E" and "5/ával" for "5/a". Turkish `{x~}{accusative|(y)i}` gives "Facebooğu", and "Jacği" even with a pronunciation. The change is listed. Should a word that's said by its letters' names change at all?
- **The Turkish mark ends a single-quoted attribute.** `<img alt='{x}{dative|(y)e} git'>` with "6" gives `<img alt='6'ya git'>`, though neither the template nor the value has a stray quote.
- **Only an `href` or a Markdown link counts as an address.** Hungarian `<img src="/{x~}{in|ban}.png">` and `<https://a.hu/{x~}{in|ban}>` turn "alma" into "almában" inside the address, and a digit there gets its hyphen.
- **An invisible character keeps the mark and the change away.** A value between bidi isolates, which some translation tools add to every value, gives Hungarian "5ben". A soft hyphen inside "hukuk" gives Turkish "hukuğu".
- **Harmony crosses a hyphen in the template, but not in a value.** Hungarian `{x}-film{in|ban}` with "Bond" gives "Bond-filmban", while the value "Bond-film" gives the right "Bond-filmben".
- **The Hungarian sample is wrong for common text.** It gives "5000 Ft-ben" for "5000 Ft-ban", and hears the price "1000,-" as ending in "mínusz". "24" gives the right "24-ben", but its name gives "huszonnégyban", against rule 6 of NOTES.md. The test of that rule writes a number's name as separate words.
- **The Turkish sample has no n between `its` and a case.** `{x~}{its|}{locative|}` gives "kitabıda" for "kitabında".
- **README.md's limits hold as it describes them.** The likeliest to be met are "₺5 milyon", which is heard without its currency, and the reference link `[{x}][6]{in|ban}`, which gives "[5][6]ban".

### What's called proved
In a scratch copy I made three slips, and every claim was still proved: no marks after a template's first few parts, a chain that forgets the known sounds of a partly unknown word, and a `heard` with no … for its gap. README.md now says that those things are only tested.
