# Notes

## Open questions
- **May a suffix change the value?** Turkish turns "kitap" into "kitabı", and Hungarian "Anna" into "Annát". The spec speaks only of what goes around a value, so a value is never changed. A rule can answer `?` for such words, which gives the neutral form.
- **Is a guess from spelling a doubt?** Taken as no, or nearly every choice would be one. So a foreign name in familiar letters is read as a native word, unless it has an exception or a pronunciation. Each choice says where its sounds came from.

## Rules that must always hold
1. My value and my template's own words come out exactly as I wrote them.
2. A form is chosen by the first of my rules that fits the sound, and I'm told which rule that was.
3. A sound that isn't known never decides a form. I get the template's neutral form, and I'm told why.
4. If I give a pronunciation, the value's spelling makes no difference to any choice.
5. Each suffix fits the word as built so far, with the suffixes before it.
6. Quotation marks around a value change no choice, and a number gets the same forms as its spoken name.
7. No value, template or rule file crashes my program. A mistake in a template or a rule file is refused, and I'm told where it is.
