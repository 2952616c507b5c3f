# Notes

## Open questions about the spec
- `Mix.only(Kind.all)` asks for every kind, so it turns `swapped_keys` on, and gives other results than it did with nine kinds. That's an exception to rules 15 and 17, since the package can't tell it from a list that names all ten. Leaving `:swapped_keys` out of the list gives the earlier results. Does any saved test of yours build its mix from `Kind.all`?

## Rules that must always hold
1. Undoing the recorded slips gives me my text back exactly.
2. Every slip changes my text, and slips never add up to no change.
3. No two slips overlap.
4. What I protect, and the character on each side of it, come out just as I gave them.
5. From `mistype`, I get as many slips as I asked for, and fewer only if no eligible place remains.
6. A neighboring-key slip uses a key that really touches the one I meant.
7. Each slip's label says what really happened.
8. However I order and group the undoing, each step leaves an exact record of just the remaining slips, and the last gives me my text back.
9. A word that I protect is protected everywhere that it appears. If I find it with case ignored, that's in any case.
10. No input makes a call panic or run forever.
11. No two misspellings in a list are the same, and none is my own text or one that I said to avoid.
12. I get as many misspellings as I asked for, and fewer only if no other exists.
13. Each misspelling has exactly as many slips as I asked for, leaves what I protect alone, and undoes to my text.
14. With case ignored, texts that differ only in case are the same text in rules 2, 11 and 12. So no slip only changes case, nor do all of them together, and no text in a list differs only in case from another, from my own or from one that I avoid.
15. Unless I ask to ignore case, every call gives just what it did before there was such a setting.
16. A program that uses this package as README.md shows can be released.
17. The calls that I've already written give exactly what they did, for the same numbers. So `swapped_keys` has no weight unless I give it one.
18. With case ignored, "the same character comes next" ignores case too. Otherwise two slips could add up to only a change of case, as repeating the "O" of "Oops" and dropping the "o" would. That also rules out a few harmless slips, such as the extra "R" in "FRr" for "Fr".

## Other rules
- Both kinds of "swapped hands" are made. In `swapped_hands` the two hands land in the wrong order ("the" becomes "teh"), and in `mirrored_key` the wrong hand makes the right movement ("kind" becomes "dind").
- Slips never cancel each other, as dropping one "o" of "book" and repeating the other would. So a few places aren't eligible that otherwise would be (rule 2).
- `mistype` doesn't pack slips to fit the budget. They're drawn one at a time and never moved, and "no eligible place remains" means beside those already made (rule 5). So a swap can use up "he" where two smaller slips would have fitted, and a budget of 3 on "the" falls short about half of the time.
- What the layout has no key for passes through unchanged, and no slip reaches across it. In the built-in layouts, that includes line breaks, tabs and anything that needs a dead key or AltGr.
- A letter with a combining mark, or a digit inside an emoji, is left alone unless the layout has a key for every part of it. Text isn't normalized.
- Protected spans may overlap and come in any order. One that's refused is named as I gave it, without its margin.
- Only protected spans have margins. A slip may be right beside something that the layout can't type.
- The character that "comes next" is the next code point, even if that's protected or has a combining mark. So the first "e" of "eé" can be dropped only if the "é" is one code point.
- A capital is always typed with shift, and never with caps lock. Shift stays as it was for a neighboring, extra or mirrored key.
- A likelier neighbor is one that shares more of an edge, is in the same row (twice as likely), or is a letter for a letter or a non-letter for a non-letter (eight times).
- An extra key that lands after the right one is never the character that comes next anyway. That would be a repeated key.
- The numbers have to cover the whole budget, even if the text is too short to use them. Any beyond it are ignored.
- A layout with two ways to type one character is refused. Blank out the one that isn't used.
- `undo` checks the result's own slips before the picks, and names the first that's at fault, counting from 0.
- In a list of misspellings, a set of slips is as likely as the product of the odds that each has as `mistype`'s only slip. A text that several sets type has the sum of their odds.
- The first misspelling has the odds of `mistype`'s one slip, but needn't be the one that `mistype` makes from the same number.
- With case ignored, a slip's other outcomes at a place share the odds of those that aren't eligible. Of the texts that count as the same, a list has the first that's drawn, and they have the sum of their odds.
- Avoiding a text only takes it out of the list. The others keep their order and their records.
- `misspellings` checks the number of slips before the spans.
