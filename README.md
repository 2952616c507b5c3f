# typos
This Stet package adds believable typing mistakes to clean text, so that you can test a search box or a duplicate finder with the misspellings that people really make.

You give it a text, a keyboard layout, a budget of mistakes and some random numbers. It returns what would have been typed, and an exact, labeled record of each mistake, which it calls a **slip**. Undoing the slips gives your text back, and whatever you protect is left alone. [Those promises are proved](#whats-proved), while the odds of each slip are only tested. The package uses no clock, file or randomness of its own, so the same arguments always give the same result.

## A first program
Create a project in a folder outside this one, and add the package to it:

```sh
stet new try-typos tool empty
cd try-typos
stet add PATH/TO/THIS/FOLDER local/typos
```

Replace that project's src/main.stet with this program. It makes two slips in a sentence, keeps them away from the name, and then undoes them.

```stet
import random
import local/typos

fn main() {
  var rng = random.new(2027)
  numbers = List.filled_by(2, _ => rng.next())  // One for each slip in the budget.

  text = "Send the book to Zoe"
  mistyped = typos.mistype(text, typos.qwerty, 2, numbers, typos.occurrences(text, "Zoe"))
  Console.print(mistyped.text)
  for slip in mistyped.slips {
    Console.print("{slip.kind.name} at {slip.span.start}: '{slip.intended}' -> '{slip.typed}'")
  }

  Console.print(typos.undo(mistyped, mistyped.slips).text)
}
```

Build it and run it, from the try-typos folder:

```sh
stet build
tmp/main
```

It prints the mistyped text, its slips and the original:

```
Snd the book ti Zoe
dropped_key at 1: 'e' -> ''
neighboring_key at 15: 'o' -> 'i'
Send the book to Zoe
```

Each later example is a whole src/main.stet too, followed by what it prints. To ship a program, run `stet release`. demo/main.stet is one more example, which you can run in this folder with `stet run demo/main.stet`.

## The kinds of slip
| Kind | Example | Where it's eligible | Weight |
|-|-|-|-:|
| `neighboring_key` | the → thw | A key with a neighbor | 30 |
| `mirrored_key` | kind → dind | A key with a counterpart under the other hand | 3 |
| `swapped_hands` | the → teh | Two keys in a row by different hands. The thumb, on the space bar, counts as a third hand | 16 |
| `wrong_double` | book → bokk, bbok | A double letter beside another letter, all typed with shift or all without | 6 |
| `late_shift` | The → THe | A shifted key, and then a plain one that shift changes | 6 |
| `missed_shift` | The → the | A shifted key that also has a plain character | 4 |
| `dropped_key` | the → te | Any key, unless the same character comes next | 18 |
| `repeated_key` | the → thhe | Any key, unless the same character comes next | 7 |
| `extra_key` | the → thre, ther | A key with a neighbor. It lands before the right key, or after it unless that's the character that comes next | 10 |
| `swapped_keys` | John → Jhon | Two different characters in a row by the same hand. Each keeps its own shift | 0 |

A place isn't eligible if it's part of another slip, or is [protected](#protecting-text) or right beside what is, or has a character that the layout can't type with one key and shift. So a letter with a combining mark, or a digit inside an emoji, is left alone unless the layout has a key for every part of it. The character after a dropped one is always typed correctly, so that slips can't cancel each other.

In `mistype`, each slip's kind is drawn by weight from the kinds that still have a place, and then each of its places is as likely as any other. The weights are a judgment, and not measurements. To change them, pass `mix: typos.Mix { late_shift: 0, dropped_key: 40 }`, or `mix: typos.Mix.only([:neighboring_key])`.

**`swapped_keys` is never made unless you give it a weight.** It's a very common mistake in names and account numbers, so turn it on to score a duplicate finder. `typos.Mix.only(typos.Kind.all)` turns it on too, since that asks for every kind. With other weights, the same numbers give other results.

```stet
import local/typos

fn main() {
  mix = typos.Mix { swapped_keys: 5 }  // The other weights stay as they are.
  for mistyped in typos.misspellings("John", typos.qwerty, 1, 100, 2027, mix: mix) {
    if mistyped.slips[0].kind is :swapped_keys { Console.print(mistyped.text) }
  }
}
```
```
Jonh
oJhn
Jhon
```

## The calls
| Call | What it does |
|-|-|
| `mistype(text, layout, budget, numbers, protected = [], mix = Mix {}, ignore_case = false)` | Returns the mistyped `text` and its `slips`, from left to right. There are fewer than `budget` only if no eligible place remains. It fails if there are fewer numbers than `budget`, or a protected span isn't whole characters of the text. |
| `misspellings(text, layout, slips_each, count, number, protected = [], mix = Mix {}, avoid = [], ignore_case = false)` | Returns a list of `count` results with different texts, or all that there are. Each has exactly `slips_each` slips. |
| `undo(mistyped, picks)` | Puts right the slips that you pick from a result, in any order. Returns a new result with just the other slips, which you can undo in turn. |
| `occurrences(text, part, ignore_case = false)` | Returns the spans where `part` appears, for you to protect. They may overlap, or lie inside a longer word. |
| `qwerty`, `dvorak`, `qwertz`, `azerty` | These are the US, US Dvorak, German and French layouts. |
| `Layout.new(rows)` | Builds a layout of your own. |

A `Span { start, end }` counts **bytes**, and leaves out `end`. A `Slip` has its `kind`, the `intended` and `typed` texts, its `span` in the original, and its `typed_start` in the mistyped text.

The numbers can be any `u64`s, even 1, 2, 3 or 7, 7, 7, and any beyond the budget are ignored. With the same numbers, a larger budget keeps the slips of a smaller one.

### Protecting text
Pass `mistype` or `misspellings` the spans that must stay as they are, such as those that `occurrences` finds for a name or a model number.

A protected span has a **margin**: the one code point just before it and the one just after it are left alone too, whatever they are. So with "100" protected, "$100" can't become "4100". The margin goes no further, however spans meet or overlap. An empty span protects nothing, and has no margin.

To protect a word in every case, pass `ignore_case: true` to `occurrences`. It's off unless you ask for it there, whatever you tell the other calls.

```stet
import local/typos

fn main() {
  text = "Zoe and ZOE"
  zoe = typos.occurrences(text, "Zoe", ignore_case: true)
  for span in zoe { Console.print("{span.start}..{span.end}") }
  Console.print(typos.mistype(text, typos.qwerty, 1, [2], zoe, ignore_case: true).text)
}
```
```
0..3
8..11
Zoe ans ZOE
```

The spans count bytes of your own text, so one may be longer or shorter than the word. "groß" has five bytes, and is found at 0..6 in "GROẞ".

### Many misspellings of one text
To test a search box, ask for a set of them, and say which real queries to avoid:

```stet
import local/typos

fn main() {
  real_queries: List<Text> = ["shoe", "shows"]
  for mistyped in typos.misspellings("shoes", typos.qwerty, 1, 4, 2027, avoid: real_queries) {
    Console.print("{mistyped.text} ({mistyped.slips[0].kind.name})")
  }

  all = typos.misspellings("shoes", typos.qwerty, 1, 1_000_000_000, 2027, avoid: real_queries)
  Console.print("{all.size} in all")
}
```
```
sheos (swapped_hands)
shoed (neighboring_key)
shoea (neighboring_key)
shoel (mirrored_key)
100 in all
```

Each is a whole result, by the same rules as `mistype`, and you can `undo` it. Texts are compared whole and byte for byte, with each other and with `avoid`, unless you [ignore case](#ignoring-case). If different slips type the same text, it comes once, with one of their records. A list that's shorter than `count` has every misspelling that you didn't avoid, however unlikely.

The likelier ones tend to come first, so a short list is a fair sample. With one slip, each text is drawn from those that are left, by the odds that it has from `mistype`. With several, a set of slips has the product of the odds that each has alone. The one random number can be any `u64`. If you only raise `count`, the longer list begins with the shorter one.

| `misspellings` fails with | If, even when `count` is 0 |
|-|-|
| `BadSlipCount { slips_each }` | The number of slips isn't from 1 to 5. |
| `RequestError.bad_span(span)` | That protected span isn't whole characters of the text, as with `mistype`. |

### Undoing in steps
To find which slip broke your search, take them out one by one:

```stet
import local/typos

fn main() {
  mistyped = typos.mistype("Send the book", typos.qwerty, 2, [1, 3])
  once = typos.undo(mistyped, [mistyped.slips[0]])
  twice = typos.undo(once, [mistyped.slips[1]])
  for step in [mistyped, once, twice] { Console.print("{step.text} ({step.slips.size} left)") }
}
```
```
Sed te book (2 left)
Send te book (1 left)
Send the book (0 left)
```

The remaining slips stay as they were, except that each `typed_start` is right for the new text. A pick is known by its `kind`, `span`, `intended` and `typed`. Its `typed_start` is ignored, so you may take it from the first result or a later one.

| `undo` fails with | If |
|-|-|
| `Mismatch { index }` | That slip of the result, picked or not, is out of order or listed twice, or the text doesn't have what it typed at its `typed_start`. |
| `PickError.unknown_pick(index)` | That pick isn't one of this result's slips, as when it has been undone already. |
| `PickError.repeated_pick(index)` | That pick is the same as an earlier one. |

### Ignoring case
If your search box treats "ANna" as "Anna", pass `ignore_case: true` to `mistype` or `misspellings`:

```stet
import local/typos

fn main() {
  shifts = typos.Mix.only([:late_shift, :missed_shift])
  mistyped = typos.mistype("BMW X5", typos.qwerty, 1, [7], mix: shifts, ignore_case: true)
  Console.print(mistyped.text)  // It's never "bMW X5".

  avoid: List<Text> = ["shows", "SHOE"]
  list = typos.misspellings("Shoes", typos.qwerty, 1, 500, 7, avoid: avoid, ignore_case: true)
  Console.print("{list.size}")  // It has no "Shows", "Shoe", "shoes" or "SHoes".
}
```
```
BMW X%
100
```

Texts that differ only in case then count as the same. That goes by Unicode's simple case folding, one code point at a time, so "Ü" matches "ü", but "ß" doesn't match "ss", and "é" doesn't match "e".
- A slip that would only change case isn't eligible, whatever its kind, and the budget goes to others. A shift slip that types another character, such as "%" for "5", is still made.
- Slips never add up to only a change of case, as "OOps" would for "Oops". To see to that, the character that comes next counts as the same in either case. So the "O" of "Oops" isn't dropped or repeated, though the "o" may be, and no extra "R" lands after the "F" of "Fr".
- A list has just one of the texts that count as the same, and none that you avoid in any case.
- Nothing is put in lower case. Results and their slips show the capitals that were typed, and `undo` gives yours back.
- The setting changes neither what's protected nor which requests are refused.

### A layout of your own
Give the rows from the top. `indent` is in hundredths of a key, and a space stands for a gap or a key that types nothing. Keys are neighbors if they share some of an edge. The space bar is added for you, and has no neighbors.

```stet
import local/typos

fn main() {
  keypad = typos.Layout.new([
    typos.Row { indent: 0, left_hand_keys: 0, plain: "123", shifted: "   " },
    typos.Row { indent: 0, left_hand_keys: 0, plain: "456", shifted: "   " },
    typos.Row { indent: 0, left_hand_keys: 0, plain: "789", shifted: "   " },
    typos.Row { indent: 100, left_hand_keys: 0, plain: "0", shifted: " " },
  ])

  Console.print(typos.mistype("5512", keypad, 1, [2]).text)
}
```
```
5522
```

Every key of this keypad is under the right hand, so its digits only change places if `swapped_keys` has a weight.

`Layout.new` refuses a row with unequal numbers of plain and shifted characters, a row that gives the left hand more keys than it has, and a character that comes twice. If your keyboard has two ways to type a character, blank out the one that isn't used.

## What's proved
These promises hold for every input, with case ignored or not, and for both `mistype` and `misspellings` unless one is named. If you ignore case, texts that differ only in case count as the same in 3 and 7.

1. **Undoing gives your text back exactly.** You can undo the slips at once, or in any order and grouping. Each step succeeds, and gives the original with an exact record of just the remaining slips.
2. **The record is exact.** The slips are from left to right, each is where it says in both texts, none overlap, and everything between them is unchanged.
3. **Every slip changes the text,** and together they never give the original back.
4. **What you protect is never touched.** No slip includes a byte of a protected span or its margin. `occurrences` returns every place where your word appears, once each and from left to right, and nothing else. An empty word has none. Both calls accept those spans, and then leave the word alone in all of them.
5. **Each slip is what its label says,** by keys that the layout has. So the stray key of a `neighboring_key` or `extra_key` slip shares an edge with the intended key. Every slip is at a place that's [eligible](#the-kinds-of-slip), and is of a kind that has some weight.
6. **`mistype` makes as many slips as you ask for,** and fewer only if those that it made leave no eligible place anywhere in the text. In particular, printable ASCII that the layout can type gets a slip if you ask for one, so long as it isn't empty, nothing is protected and `dropped_key` has some weight.
7. **`misspellings` gives as many texts as you ask for,** each with exactly `slips_each` slips. No two are the same, and none is one that you avoid. A shorter list has every other text that the rules allow, including all that `mistype` can make with that many slips.
8. **A layout is just what its rows say.** Each character has its row's position, hand and shift, and only the space bar is added, which has no neighbors. Two characters are neighbors just if shift is the same for both, and they're next to each other in a row, or less than a key apart in rows that follow each other.
9. **A call fails for just the reasons given above.** The fault that `mistype`, `misspellings` or `undo` names is a real one.
10. **Those three, `occurrences` and `Layout.new` always end, and never panic.** Every index and sum in the package is proved to be in range.

The proofs assume that memory doesn't run out, and that Stet's own packages keep their claims. What counts as a letter, as one character to a reader, or as a difference of case, is whatever Stet's `unicode` package says.

## What's only tested
- The built-in layouts' rows are those of real keyboards. Every key of all four is checked, with its neighbors, hand, mirror and shift, against a table made from the X Keyboard Configuration database.
- The odds, the default weights and the order of a list are as described.
- The same numbers keep giving the results that you've saved.
- A larger budget keeps the slips of a smaller one, spare numbers are ignored, and a longer list begins with a shorter one.
- The slips that are left after an `undo` don't cancel each other.
- A refusal has the right wording, and names the right one of several faults. For `Layout.new`, it's only tested that it names the right row or character at all.
- Lists are made in good time, `undo` stays fast for a million picks, and so does `occurrences` for a long word that overlaps itself.
- Each example above prints what's shown, and can be proved and released, as can a library that calls this one. slow/callers.sh checks those.

The tests also compare results with a separate, plain model, on every key of every built-in layout, and whole lists of misspellings for short texts. They do both with case ignored and not.

In this folder, `stet prove` checks the proofs, and `stet test` runs the tests.

## Limits
- **What you protect keeps its bytes, but may not read the same,** since a margin is just one code point. With "100" protected, "$ 100" can become "4 100". A slip beyond the margin can also put a Thai mark on it, or on your protected letter if the margin is a mark too.
- **`undo` can't always notice edits by hand,** since a result doesn't hold the original. It can't tell if the text around the slips was changed, or a slip's `intended`, or if a slip was taken off the list. A dropped key matches anywhere in the text, since it typed nothing. So pass a result just as `mistype`, `misspellings` or `undo` returned it.
- **A word isn't found where its accents are encoded another way,** even with case ignored. "Zoë" with a one-code-point "ë" doesn't match "Zoë" with a combining mark, which may then slip. The package normalizes nothing, so normalize the text and the word the same way first.
- **Text that the layout can't type comes back clean.** "привет" has no misspellings on QWERTY, so a wrong layout flatters your score unless you count the slips.
- **Ignoring case lets Turkish changes of case through,** since simple folding doesn't pair "İ" with "i", or "I" with "ı". On a Turkish layout, "İzmir" can still become "izmir". For the same reason, `occurrences` doesn't find "izmir" in "İzmir".
- **Ignoring case loses a few real misspellings,** such as "lyd" for "Lloyd" with two slips. It can lose one with a single slip too, beside a margin or a combining mark. With "ps" protected, "Oops" never becomes "ops". On AZERTY, no misspelling of "Ft", U+0301, "k" with one slip begins with "Ftt" in any case.
- **Some slips test nothing in a search box.** One may only double a space, or leave an empty text, as dropping the key of "M" does. `misspellings` can `avoid` such texts, but with `mistype` you'd have to turn off the whole kind.
- **Only memory limits a list of misspellings.** A request for more than will fit isn't refused, so see [Speed](#speed) before you ask for them all.
- **A program that says `must not panic` can't be released if it calls `mistype` or `misspellings`,** since Stet reports the run-time checks that remain in them. One that says `must only panic explicitly` can.

## Speed
A short query takes about a microsecond. A megabyte of text takes about 0.1 s and 150 MB of memory, or 2 s if every place is to slip, so pass a large corpus a record or a paragraph at a time. Undoing a million slips in one call takes about 0.1 s, or 0.3 s if the picks are shuffled. Each call of `undo` copies the text and the remaining slips, so pick many at once on a long text. Finding a word in a megabyte takes under 0.1 s, with case ignored or not.

A list of misspellings costs by how many come up, avoided or not, and by the length of the text. Asking for more than exist adds next to nothing. Ignoring case adds about 0.7 s for each megabyte of text, and little otherwise.

| Misspellings | Time | Memory |
|-|-:|-:|
| A thousand of a 200-character record, with five slips | 0.01 s | 13 MB |
| All 57,919 of "wireless headphones", with two | 0.05 s | 25 MB |
| Ten of a megabyte, with five | 0.7 s, and 0.025 s for each one more | 250 MB |
| All 6 million of "wireless headphones", with three | 16 s | 3 GB |
| A million of a 200-character record, with five | 12 s | 5 GB |

Each slip multiplies how many there are, so only ask for them all with a short text or few slips.
