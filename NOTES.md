# Notes

## Open questions
- Should initials keep their letters if small ones follow? The ticket's rule is for a value that ends in them, so for now an ending still applies to "GCCs", and Hungarian `{x~}{with|val}` gives "GCcsel".
- Should `{x}.'{dative|(y)e}` hear its value? The ticket says that punctuation which is looked past never alters the word, but this full stop may be an abbreviation's, and has always been a doubt. For now it still is, though `“{x}.” {too|de}` hears the value.

## Rules that must always hold
1. My template's words and my unmarked values come out exactly as I wrote them. A marked value differs only in its last word, and I'm told of every change.
2. A form is chosen by the first of my rules that fits the sound, and I'm told which rule that was.
3. A sound that isn't known never decides a form. I get the template's neutral form, and I'm told why.
4. If I give a pronunciation, the value's spelling makes no difference to any choice.
5. Each suffix fits the word as built so far, with the suffixes before it, whatever exceptions my rules have.
6. Quotation marks around a value change no choice, unless they end a number that the value is a piece of. A number gets the same forms as its spoken name, unless a template's small letters touch it.
7. No value, template or rule file crashes my program. A mistake in a template or a rule file is refused, and I'm told where it is.
8. A link's address never decides a form, apart from a choice that my template writes into an `href` itself.
9. A number gets the same forms however I divide it between my template and my values, if none is empty or has a pronunciation.
10. Quotation marks or emphasis around an amount never lose its currency.
11. Neither a `~` nor a change makes a difference to any choice.
12. A suffix never gets a second mark from `digits need`, and a word that ends in a letter gets none.
13. That mark is all that `digits need` adds. It makes no difference to any choice or change, and I'm told of each one.
14. At a value's end, a lone capital, or capitals that can only be initials, come out as I wrote them, unless I've listed a change for that whole word.
15. An invisible character just before a suffix makes no difference to any choice, change or mark.
16. Punctuation that's looked past, between a word's last letter and its suffix, never alters which word is heard.

## Other rules that a user would notice
- Only the word at a value's edge is heard, so vowel harmony doesn't cross a space or a hyphen. In a pronunciation or a respelling, a hyphen only parts syllables.
- Spaces, quotation marks, brackets, invisible characters and `, ! ? …` are looked past, and so is a full stop at the end. Any other sign or emoji is unknown, unless it has an exception.
- A template's full stop with no letters between it and a value or a form may be spoken, and is a doubt, unless a space or a quotation mark other than `'` or `’` follows. After a number or a pronounced value it's a doubt even then, since it may be an ordinal's. Punctuation that's all a template has between an article and its value is a doubt too.
- An empty value next to a choice, or an empty or unreadable pronunciation, is a doubt. Neither the neighboring word nor the spelling stands in for it.
- A choice whose only rule is `else` is made even if the sound is unknown. After a neutral form, the sound is unknown until a later suffix supplies enough of it.
- Small letters that touch a value or a number with a value in it, on the choice's side, are part of its word, unless they have an exception, as a unit may, or directly touch a digit. Those that touch a form always are, even beyond an apostrophe, a hyphen or a colon.
- Those letters still join a value that ends in punctuation, as "Yahoo!" does, unless there's a space or a hyphen among it. They also join it across the template's own hyphen, as in `{x}-film`.
- Quotation marks, emphasis and a link's brackets don't part a digit from a template's small letters, so `**{x}**cm` is heard as "6cm" is. A single quotation mark there is an apostrophe, unless it pairs with one on the value's other side.
- The spaces inside « French » quotation marks belong to the marks, so letters just outside them still touch the value. If the first such mark in a template or a value is », its marks are taken to be German, and a space is a space.
- A value, each form and the template's letters are cut into sounds separately. So a word's last s and a suffix's z aren't the one sound sz.
- A value that ends in parentheses, such as "file (2)", may be said with or without them, and so may each aside that ends inside those. If it's only asides, they belong to the word before it, if there is one.
- The word before a template's parentheses may be behind a comma or an empty value, and so may an earlier aside in the row.
- A lone letter is said by its name. Capitals that may be a word or initials have both readings, and so do small letters with no vowel. Capitals at a word's edge that are just two or more of I, V and X may be a Roman numeral, and are a doubt.
- An exception for a start or an end may mix capitals and small letters. It settles a word that has them in just that way, unless a longer start or end applies. It settles a Roman numeral only if it has all of it. On other words it does what one in small letters would.
- A number with a leading zero may be said whole or digit by digit. A space before exactly three digits groups thousands, but a line break or a tab doesn't.
- Times, ratios and versions (10:30, 3/4, 1.2.3) are doubts, and so is "3." before a suffix, since it may be an ordinal. Outside a range of prices, a hyphen separates numbers, so a date or a phone number needs a pronunciation.
- The largest scale that's named reaches as far as the step up to it did. With billion and trillion, a thousand trillion is a doubt.
- A currency sign before a number is said after it, and so is one before any value with a pronunciation. One space may stand between them, and so may the number's own minus sign or decimal mark. In "5 $ 6" the sign is the first number's, and in "5 $6" it's the second's. It's the second's in `5 “$ 6”` too, where a mark opens just before the sign.
- A space between a pronounced value and exactly three digits may group thousands, so a suffix after those digits is a doubt. A space before a pronounced value ends the number.
- A form keeps its own capitals, so a sentence's first article needs a choice of its own, such as the samples' `A`.
- An `href` is a link's address, so nothing in it changes, even for a suffix that's written there. A value in any other attribute may change, for a suffix in that attribute.
- A link's opening bracket keeps a suffix from touching a value. In a value, an apostrophe ends the run of letters that may change, and so does an invisible character between letters, unless it's a soft hyphen.
- A value or a form that has only invisible characters counts as empty, for changes and marks.
- A changed word keeps its soft hyphens, each after as many characters as before, or else at its end.
- The nearest suffix that asks for a change settles it, even if its form is empty or its list has nothing for the word. A choice that's in doubt, or whose ways disagree on the list, doesn't ask.
- A capital straight after small letters, as in "planE", is a lone one, so no ending applies to it. A form is never taken for initials.
- A change's new letters have composed accents, however the rules or the value were typed.
- The mark after a digit goes by the spelling, even of a value with a pronunciation. So "5" said as "öt" gets one, and "öt" doesn't. A digit in a form, even a neutral one, calls for none.
- A hyphen in `digits need` may also be U+2010, or the non-breaking U+2011. No dash is one.
- A closing quotation mark between a digit and its suffix may be the value's or the template's, and French ones take their space with them. Parentheses, brackets and a value's own `*` or `_` keep the mark away.
- There, `'` `’` `‘` `“` `«` and `‹` only close a quotation that the same value, or the template, has opened. Otherwise the first two are apostrophes, and the others open one. A `'` or `’` that has a letter or a digit next, as in "‘Levi’s 501’", closes nothing.
- An apostrophe isn't added next to a closing `'` or `’`, where it would look like a second mark. So it's Turkish "‘6’ya", but Hungarian "‘5’-ben".
- Nothing in an `href` gets the mark, but a suffix in any other attribute may.
