# Reviews

## 2027-01-09, of b25d6a5
**No bug found.**

### What I tried
All of it went through a separate program that imported the package.
- About 9,000 random requests against a model written afresh, two thirds of them with case ignored. They had QWERTY, QWERTZ, AZERTY and random layouts with letters such as "ſ", "ς", "İ" and "ẞ", spans, combining marks, extreme weights, texts to avoid and 1 to 5 slips. Full lists (2.2 million texts), their records, shorter lists, short and raised budgets, and undoing in steps all agreed.
- The odds of `mistype`, of a list's first and second texts, and of two slips, with 60,000 draws each on four texts. All fitted.
- 2,976 pairs of characters related by case, against Go's Unicode tables, both as a slip and as a text to avoid. All agreed.
- Texts of up to a megabyte, with case ignored and not: prose, one letter, "aA", spaces, flags, emoji, combining marks and Cyrillic. Also 200,000 overlapping spans, a million texts to avoid, and long words that overlap themselves. None took over 5 s.
- Empty text, a mix of zeros, a layout with no rows, bad spans and slip counts, and README.md's five examples, which give what it shows.

### Known gaps, for the owner to decide
README.md or NOTES.md names each of these, so none is counted as a bug. I saw each, and each could hurt a user with no warning.
1. **`undo` garbles a result whose text was changed, if its slips are dropped keys.** "Send the book", with a budget of 2 and the numbers 1 and 3, gives "Sed te book". Put "> " in front of that and undo both, and you get "> nSedh te book". With the text "Another record", you get "Annothher record". Neither is refused.
2. **A word isn't protected where it's written another way.** `occurrences` doesn't find "Zoe" in "ZOE", though the other calls may be ignoring case, as the ticket asked. Nor does it find "Zoë" with a one-code-point "ë" in "Zoë" with a combining mark, which looks the same. That name then slips, to "Zë" or "oë".
3. **Ignoring case loses some real misspellings** (the open question in NOTES.md). With two slips, the full list for "Lloyd" has 3,647 texts and lacks 20, such as "lyd". That one is listed with the setting off, and neither of its slips only changes case. "Aaron" lacks 36, and "Fred" lacks 8, such as "freed". With one slip and the default mix, these three lost none. With only dropped keys and "ps" protected, "Oops" gets no slip, though "ops" is a real miss.
4. **A slip beyond the margin can change how protected text reads.** Take a layout that has keys for U+0E01 and U+0E34, and U+0E32 beside U+0E48. The Thai text U+0E01 U+0E34 U+0E32, with bytes 0..3 protected, can become U+0E01 U+0E34 U+0E48, so the protected letter gains a tone mark. On QWERTY, "$ 100" with "100" protected can become "4 100" or "R$ 100".
5. **Text that the layout can't type comes back clean.** "привет" on QWERTY has no misspellings, and "привет мир" has just two, both at the space. So a wrong layout flatters a score, unless the caller counts the slips.
6. **Only memory limits a request for a billion.** All the two-slip misspellings of a 72-character product name are 706,284 texts, in 3 s and 390 MB. Each further slip multiplies that by hundreds. I didn't run it out of memory.
