# Reviews
Nothing below is still open. A caller can now be released, keys under one hand can be swapped, and a word can be found in any case. The owner kept the other gaps as limits, which README.md gives.

## 2027-01-09, of b25d6a5
**No bug found.**

### What I tried
All of it went through a separate program that imported the package.
- About 9,000 random requests against a model written afresh, two thirds of them with case ignored. They had QWERTY, QWERTZ, AZERTY and random layouts with letters such as "ſ", "ς", "İ" and "ẞ", spans, combining marks, extreme weights, texts to avoid and 1 to 5 slips. Full lists (2.2 million texts), their records, shorter lists, short and raised budgets, and undoing in steps all agreed.
- The odds of `mistype`, of a list's first and second texts, and of two slips, with 60,000 draws each on four texts. All fitted.
- 2,976 pairs of characters related by case, against Go's Unicode tables, both as a slip and as a text to avoid. All agreed.
- Texts of up to a megabyte, with case ignored and not: prose, one letter, "aA", spaces, flags, emoji, combining marks and Cyrillic. Also 200,000 overlapping spans, a million texts to avoid, and long words that overlap themselves. None took over 5 s.
- Empty text, a mix of zeros, a layout with no rows, bad spans and slip counts, and README.md's five examples, which give what it shows.

### Known gaps, for the owner to decide
README.md or NOTES.md names each of these, so none is counted as a bug. I saw each, and each could hurt a user with no warning.
1. **`undo` garbles a result whose text was changed, if its slips are dropped keys.** "Send the book", with a budget of 2 and the numbers 1 and 3, gives "Sed te book". Put "> " in front of that and undo both, and you get "> nSedh te book". With the text "Another record", you get "Annothher record". Neither is refused.
2. **A word isn't protected where it's written another way.** `occurrences` doesn't find "Zoe" in "ZOE", though the other calls may be ignoring case, as the ticket asked. Nor does it find "Zoë" with a one-code-point "ë" in "Zoë" with a combining mark, which looks the same. That name then slips, to "Zë" or "oë".
3. **Ignoring case loses some real misspellings** (the open question in NOTES.md). With two slips, the full list for "Lloyd" has 3,647 texts and lacks 20, such as "lyd". That one is listed with the setting off, and neither of its slips only changes case. "Aaron" lacks 36, and "Fred" lacks 8, such as "freed". With one slip and the default mix, these three lost none. With only dropped keys and "ps" protected, "Oops" gets no slip, though "ops" is a real miss.
4. **A slip beyond the margin can change how protected text reads.** Take a layout that has keys for U+0E01 and U+0E34, and U+0E32 beside U+0E48. The Thai text U+0E01 U+0E34 U+0E32, with bytes 0..3 protected, can become U+0E01 U+0E34 U+0E48, so the protected letter gains a tone mark. On QWERTY, "$ 100" with "100" protected can become "4 100" or "R$ 100".
5. **Text that the layout can't type comes back clean.** "привет" on QWERTY has no misspellings, and "привет мир" has just two, both at the space. So a wrong layout flatters a score, unless the caller counts the slips.
6. **Only memory limits a request for a billion.** All the two-slip misspellings of a 72-character product name are 706,284 texts, in 3 s and 390 MB. Each further slip multiplies that by hundreds. I didn't run it out of memory.

## 2027-01-09, second review, of 212a487
**One bug found: a program that uses the package can't be released.** I found no wrong answer from any call.

### Bug 1: `stet release` fails in a program that calls `mistype` or `misspellings`
**Input.** With stet 20270105-b000e3838, in a folder outside this one:
```sh
mkdir -p caller/src && cd caller
echo 'stet 55' > package.stet
stet add PATH/TO/THIS/FOLDER local/typos
cat > src/main.stet <<'END'
import local/typos

fn main() { Console.print(typos.mistype("the", typos.qwerty, 1, [1]).text) }
END
stet release
```

**The right answer.** It writes out/main. SPEC.md asks for "a package that other programs import", this is how README.md says to add it, and a release is how a Stet program is shipped. The caller has no claims or `must` lines of its own.

**What it did.** It exited with 1 and built nothing. In part:
```
deps/local.typos/planner.stet:36: not proved: it depends on `can_type`, which isn't proved. The search got stuck at presses.stet:134.
  It couldn't prove `text.size <= 1 << 48` for `text.chars` (presses.stet:134).
The release wasn't built.
release: FAILED: the claim at deps/local.typos/planner.stet:36 isn't proved.
```
- README.md's first example fails in the same way, also on a second try, with `--no-tests`, and in a project from `stet new DIR tool` that released before. `stet prove` there exits with 3, so the caller's own CI would fail too.
- A caller of `misspellings` fails at odds.stet:28, and so does `stet release --lib js` of a library that calls the package.
- These pass, so they don't show it: `stet build` and `stet prove deps` in the caller, the release of a caller that only uses `occurrences`, and `stet release` and `stet release demo/main.stet` in this folder.
- The last ticket didn't bring it in. The same caller fails with the package as of 0811812, 029f1ab and f8f9867.

### What else I tried
I looked where the first review hadn't, through separate programs that imported the package.
- 20,000 random requests with case not ignored, against the package from before that setting (0811812), and those for `mistype` against the one from before `misspellings` (029f1ab). Every result was the same.
- 3,001 requests through JavaScript and WebAssembly builds, including all 57,919 two-slip misspellings of "wireless headphones". Each gave just what the native build does, in the same order.
- The odds of a list's first and second texts with three, four and five slips of four kinds, against exact sums, with 100,000 lists each on five texts. Also pairs of related numbers in one call, such as n and n + 2^63. Nothing was skewed.
- On 4,000 lists, avoiding some of their texts left the others in order, with the same records.
- 10,000 results saved as JSON, read back and undone, and then mistyped again on another layout and undone. Also 200 tasks sharing a layout, and picks from another result.
- Russian, Turkish, Thai and Arabic layouts, and one of 4,000 characters.
- README.md's table of times and memory, which is about right. Also texts where many sets of slips type the same thing, megabytes with almost no place or that are one grapheme, a count of 2^56, a million numbers that differ only in their high bits, and a long word that nearly matches everywhere. None was slow for the size of its answer.

### More known gaps, for the owner to decide
These follow from rules that README.md gives, so none is counted as a bug. The first review's six are still open.
1. **Two keys under one hand are never swapped.** With only swaps, "12345" and "great" have no misspellings on QWERTY. On README.md's keypad, every key is under the right hand, so no digits are ever transposed. A duplicate finder for phone or account numbers would be scored without that common mistake.
2. **Ignoring case lets Turkish changes of case through.** On a Turkish layout, with only shift slips and case ignored, "İzmir" gives "izmir", "Işık" gives "ışık" and "Kim" gives "Kİm". That's simple case folding, as the ticket asked, but a Turkish search box would treat each as the same word.
3. **Some slips test nothing in a search box.** About 1 in 120 one-slip results for "red shoes" only doubles the space, and 1 in 30 for "a b c". With case ignored, "M" becomes the empty text about a quarter of the time. `misspellings` can avoid such texts, but `mistype` can't, short of turning off the whole kind.
4. **Ignoring case can lose a one-slip misspelling too,** which adds to the first review's third gap. On AZERTY, take "Ft", U+0301 and "k". The list with case ignored has no text that begins with "Ftt" in any case, though it has one with the setting off. In 4,000 random texts, 20 lost some. The seven that I looked at each had a combining mark.
