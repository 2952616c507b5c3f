# Notes

## Rules that must always hold
1. Undoing a result's slips gives me my text back exactly, whichever call made it. However I order and group the undoing, each step leaves an exact record of just the remaining slips.
2. Every slip changes my text, and slips never add up to no change, so no misspelling is my own text. With case ignored, a change of case alone is no change, and to keep slips from adding up to one, "the same character comes next" ignores case too.
3. No two slips overlap.
4. Each slip's label says what really happened. So a neighboring-key slip uses a key that really touches the one I meant.
5. What I protect, and the character on each side of it, come out of both calls just as I gave them. A word that I protect is protected everywhere that it appears, and in any case if I find it with case ignored.
6. From `mistype`, I get as many slips as I asked for, and fewer only if no eligible place remains.
7. From `misspellings`, I get as many texts as I asked for, and fewer only if no other exists. Each has exactly as many slips as I asked for, no two are the same, and none is one that I said to avoid. With case ignored, texts that differ only in case are the same.
8. The calls that I've already written keep giving the same results for the same numbers.
9. No input makes a call panic or run forever.
10. A program that uses this package as README.md shows can be released.

## Other rules
- `mistype` doesn't pack slips to fit the budget. They're drawn one at a time and never moved. So a swap can use up "he" where two smaller slips would have fitted, and a budget of 3 on "the" falls short about half of the time.
- The numbers have to cover the whole budget, even if the text is too short to use them.
- No slip reaches across what the layout has no key for, though one may be right beside it. In the built-in layouts, that includes line breaks, tabs and anything that needs a dead key or AltGr.
- Protected spans may come in any order. One that's refused is named as I gave it, without its margin.
- The character that "comes next" is the next code point, even if that's protected or has a combining mark. So the first "e" of "eé" can be dropped only if the "é" is one code point.
- A capital is always typed with shift, and never with caps lock. Shift stays as it was for a neighboring, extra or mirrored key.
- A likelier neighbor is one that shares more of an edge, is in the same row (twice as likely), or is a letter for a letter or a non-letter for a non-letter (eight times).
- In a list of misspellings, a text that several sets of slips type has the sum of their odds.
- The first misspelling needn't be the one that `mistype` makes from the same number.
- With case ignored, a slip's other outcomes at a place share the odds of those that aren't eligible. Of the texts that count as the same, a list has the first that's drawn, and they have the sum of their odds.
- Avoiding a text only takes it out of the list. The others keep their order and their records.
- `misspellings` checks the number of slips before the spans.
- `undo` checks the result's own slips before the picks, and names the first that's at fault, counting from 0.
