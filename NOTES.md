# Notes

## Rules that must always hold
1. My template's words and my values with no `~` come out exactly as I wrote them. A value with a `~` differs only in its last word, and I'm told of every change.
2. A form is chosen by the first of my rules that fits the sound, and I'm told which rule that was.
3. A sound that isn't known never decides a form. I get the template's neutral form, and I'm told why.
4. If I give a pronunciation, the value's spelling makes no difference to any choice.
5. Each suffix fits the word as built so far, with the suffixes before it, whatever exceptions my rules have.
6. Quotation marks around a value change no choice, unless they end a number that the value is a piece of. Neither they nor emphasis ever lose an amount its currency.
7. A number gets the same forms as its spoken name, unless a template's small letters touch it. It gets the same forms however I divide it between my template and my values, if none is empty or has a pronunciation.
8. A link's address never decides a form, apart from a choice that my template writes into an `href` itself.
9. Between a word and its suffix, punctuation that's looked past never alters which word is heard. An invisible character just before the suffix makes no difference to any choice, change or mark.
10. No `~`, change or mark makes a difference to any choice, and no mark to any change.
11. `digits need` adds only its mark, and I'm told of each one. A suffix never gets a second mark from it, and a word that ends in a letter gets none.
12. At a value's end, a lone capital, or capitals that can only be initials, come out as I wrote them, unless I've listed a change for that whole word.
13. No value, template or rule file crashes my program. A mistake in a template or a rule file is refused, and I'm told where it is.

## Other rules that a user would notice
These add to README.md's.

### The word that's heard
- Only the word at a value's edge is heard, so vowel harmony doesn't cross a space or a hyphen. In a pronunciation or a respelling, a hyphen only parts syllables.
- In a value, spaces, quotation marks, brackets, invisible characters and `, ! ? …` are looked past at either edge, and so is a full stop at its end. Any other sign or emoji is unknown, unless it has an exception.
- A template's full stop with no letters between it and a value or a form may be spoken, and is a doubt, as in `{x}.'{dative|(y)e}`, unless a space or a quotation mark other than `'` or `’` follows. After a number or a pronounced value it's a doubt even then, since it may be an ordinal's. Punctuation that's all a template has between an article and its value is a doubt too.
- An empty value next to a choice, or an empty or unreadable pronunciation, is a doubt. Neither the neighboring word nor the spelling stands in for it.
- A choice whose only rule is `else` is made even if the sound is unknown. After a neutral form, the sound is unknown until a later suffix supplies enough of it.
- A value, each form and the template's letters are cut into sounds separately. So a word's last s and a suffix's z aren't the one sound sz.
- A form keeps its own capitals, so a sentence's first article needs a choice of its own, such as the samples' `A`.

### A template's small letters
- They join a value that ends in punctuation, as "Yahoo!" does, unless there's a space or a hyphen among it. They join a form even beyond an apostrophe, a hyphen or a colon.
- Quotation marks, emphasis and a link's brackets don't part them from a digit, so `**{x}**cm` is heard as "6cm" is. A single quotation mark there is an apostrophe, unless it pairs with one on the value's other side.
- The spaces inside « French » quotation marks belong to those, so letters just outside them still touch the value. If the first such quotation mark in a template or a value is », they're taken to be German, and a space is a space.

### Asides
- An aside that ends inside another may go unsaid too. A value that's only asides belongs to the word before it, if there is one.
- The word before a template's parentheses may be behind a comma or an empty value, and so may an earlier aside in the row.

### Capitals
- A lone letter is said by its name. Small letters with no vowel may be a word or initials, and have both readings. Capitals at a word's edge that are just two or more of I, V and X may be a Roman numeral, and are a doubt.
- An exception for a start or an end may mix capitals and small letters. It settles a word that has them in just that way, unless a longer start or end applies. It settles a Roman numeral only if it has all of it.

### Numbers and prices
- A number with a leading zero may be said whole or digit by digit.
- A space before exactly three digits groups thousands, but a line break or a tab doesn't. So a suffix after a pronounced value, a space and three digits is a doubt. A space before a pronounced value ends the number.
- Ratios and versions (3/4, 1.2.3) are doubts, as times are, and so is "3." before a suffix. Outside a range of prices, a hyphen separates numbers, so a date or a phone number needs a pronunciation.
- The largest scale that's named reaches as far as the step up to it did. With billion and trillion, a thousand trillion is a doubt.
- One space may stand between a currency sign and its amount, and so may the number's own minus sign or decimal separator. In "5 $ 6" the sign is the first number's, and in "5 $6" it's the second's. It's the second's in `5 “$ 6”` too, where a quotation opens just before the sign.

### Changes and marks
- A suffix in an attribute other than `href` may change a value in that attribute, or get a mark.
- A link's opening bracket keeps a suffix from touching a value. A value or a form that has only invisible characters counts as empty.
- An apostrophe ends the run of letters that may change, and so does an invisible character between letters, unless it's a soft hyphen. Each soft hyphen stays after as many characters as before, or else at the word's end.
- The nearest suffix that asks for a change settles it, even if its form is empty or its list has nothing for the word. A choice that's in doubt, or whose ways disagree on the list, doesn't ask.
- A capital straight after small letters, as in "planE", is a lone one, so no ending applies to it. A form is never taken for initials.
- A change's new letters have composed accents, however the rules or the value were typed.
- A digit in a form, even a neutral one, calls for no mark.
- A hyphen in `digits need` may also be U+2010, or the non-breaking U+2011. No dash is one.
- A closing quotation mark between a digit and its suffix may be the value's or the template's, and French ones take their space with them. Parentheses, brackets and a value's own `*` or `_` keep the mark away.
- There, `'` `’` `‘` `“` `«` and `‹` only close a quotation that the same value, or the template, has opened. Otherwise the first two are apostrophes, and the others open one. A `'` or `’` that has a letter or a digit next, as in "‘Levi’s 501’", closes nothing.
