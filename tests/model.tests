// Checks the package against a plain list of every slip that README.md allows. The model knows a
// few keys of a US keyboard by heart, and uses none of the package's geometry or rules.

import typos { Kind, Mix, Span, mistype, qwerty, undo }

// A character, and what it becomes by a neighboring key, the other hand or the other shift.
table Symbol | char: Str | hand: Int | near: Str | mirror: Str | flip: Str | is_shifted: Bool {
  a          | "a"       | 1         | "qwsz"    | ";"         | "A"       | false
  s          | "s"       | 1         | "weadzx"  | "l"         | "S"       | false
  l          | "l"       | 2         | "opk;,."  | "s"         | "L"       | false
  capital_a  | "A"       | 1         | "QWSZ"    | ":"         | "a"       | true
  capital_l  | "L"       | 2         | "OPK:<>"  | "S"         | "l"       | true
  bracket    | "]"       | 2         | `=[\'`    | ""          | "}"       | false
  space      | " "       | 3         | ""        | ""          | ""        | false
  // No key types this one.
  foreign    | "é"       | 0         | ""        | ""          | ""        | false
}

data Cell { symbol: Symbol, is_protected: Bool }

// `first` and `last` are positions of characters.
data Possible { kind: Kind, first: Int, last: Int, typed: Text }

fn Symbol.is_letter(self) -> Bool { self is not (:bracket | :space) }

fn possible_slips(cells: [Cell]) -> List<Possible> {
  var all = List<Possible>()
  for first in 0..cells.size {
    for last in first..min(first + 3, cells.size) {
      if cells[last].is_protected or cells[last].symbol is :foreign { break }
      next = cells.get(last + 1)?.symbol.char else ""
      for (kind, typed) in slips_of(cells[first..last + 1].map(cell => cell.symbol), next) {
        all.push(Possible { kind, first, last, typed })
      }
    }
  }

  all
}

fn slips_of(run: [Symbol], next: Str) -> List<(Kind, Text)> {
  var slips = List<(Kind, Text)>()
  match run {
    [x] => {
      for near in x.near.chars {
        slips.push((:neighboring_key, "{near}"))
        slips.push((:extra_key, "{near}{x.char}"))
        if "{near}" != next { slips.push((:extra_key, "{x.char}{near}")) }
      }

      if x.mirror != "" { slips.push((:mirrored_key, x.mirror)) }
      if x.is_shifted { slips.push((:missed_shift, x.flip)) }
      if x.char != next {
        slips.push((:dropped_key, ""))
        slips.push((:repeated_key, x.char.repeat(2)))
      }
    }
    [x, y] => {
      if x.hand != y.hand { slips.push((:swapped_hands, y.char + x.char)) }
      if x.is_shifted and not y.is_shifted and y.flip != "" {
        slips.push((:late_shift, x.char + y.flip))
      }
    }
    [x, y, z] => if x.is_letter() and z.is_letter() and x.is_shifted == z.is_shifted {
      if x == y and y != z { slips.push((:wrong_double, x.char + z.char.repeat(2))) }
      if x != y and y == z { slips.push((:wrong_double, x.char.repeat(2) + z.char)) }
    }
    else => {}
  }

  slips
}

fn fits_before(a: Possible, b: Possible) -> Bool {
  b.first - a.last > if a.kind is :dropped_key { 1 } else { 0 }
}

fn spelled(cells: [Cell]) -> Text { cells.map(cell => cell.symbol.char).join("") }

fn span_of(cells: [Cell], first: Int, last: Int) -> Span {
  Span { start: spelled(cells[..first]).size, end: spelled(cells[..last + 1]).size }
}

fn check_against_model(cells: [Cell], kinds: [Kind], numbers: [u64]) {
  text = spelled(cells)
  var protected = List<Span>()
  for at, cell in cells {
    if cell.is_protected { protected.push(span_of(cells, at, at)) }
  }

  mistyped = mistype(text, qwerty, numbers.size, numbers, protected, Mix.only(kinds))
  allowed = possible_slips(cells).filter(slip => kinds.has(slip.kind))

  // Each slip is one that's allowed, and they're in order with room between them.
  made = mistyped.slips.filter_map(slip => {
    allowed
      .first_where(other => {
        (other.kind, other.typed) == (slip.kind, slip.typed)
          and span_of(cells, other.first, other.last) == slip.span
      })
      .map(other => copy other)
  })

  expect made.size == mistyped.slips.size and made.size <= numbers.size
  for i in 1..made.size { expect fits_before(made[i - 1], made[i]) }

  // The budget is met unless nothing else fits.
  if made.size < numbers.size {
    for other in allowed {
      expect made.any(slip => not fits_before(slip, other) and not fits_before(other, slip))
    }
  }

  var typed = copy text
  for slip in reverse mistyped.slips {
    typed.replace_range(slip.span.start, slip.span.end, slip.typed)
  }

  expect typed == mistyped.text

  // It takes every one of the slips to restore the text.
  for count in 0..=made.size {
    expect (undo(typed, mistyped.slips[..count]) == text) == (count == made.size)
  }
}

test "any request agrees with the model" (
  cells: List<Cell>,
  kinds: List<Kind>,
  numbers: List<u64>,
) {
  check_against_model(cells, kinds, numbers)
  check_against_model(cells.map(cell => Cell { ..cell, is_protected: false }), Kind.all, numbers)
}

test "every text of three characters agrees with the model, for each kind and for all" {
  for x in Symbol.all {
    for y in Symbol.all {
      for z in Symbol.all {
        cells = [x, y, z].map(symbol => Cell { symbol, is_protected: false })
        numbers = [x, y, z].map(symbol => u64(Int(symbol)))
        for kind in Kind.all { check_against_model(cells, [kind], numbers) }
        check_against_model(cells, Kind.all, numbers)
      }
    }
  }
}
