// Checks the package against a plain list of every slip that README.md allows. The model takes its
// keys from the table of real keyboards, and uses none of the package's geometry or rules.

import typos { Kind, Mistyped, Mix, Span, misspellings, mistype, undo }

import ./helpers { billion }
import ./keyboards { Board, Symbol }

// With only a few characters, generated texts often have doubles and neighbors side by side.
table Sample | char: Str {
  a          | "a"
  s          | "s"
  l          | "l"
  capital_a  | "A"
  capital_l  | "L"
  bracket    | "]"
  space      | " "
  // No key of a US keyboard types this one.
  foreign    | "é"
}

data Cell { symbol: Symbol, is_protected: Bool }

// `first` and `last` are positions of characters.
data Possible { kind: Kind, first: Int, last: Int, typed: Text }

fn is_letter(symbol: Symbol) -> Bool {
  symbol.char[0].is_letter() or "äöüÄÖÜßàçéèùµ".contains(symbol.char)
}

// Texts count as the same if this gives the same for both. No layout has any other capitals.
fn compared(text: Str, ignore_case: Bool) -> Text {
  if not ignore_case { return text }
  text.lower_ascii().replace("Ä", "ä").replace("Ö", "ö").replace("Ü", "ü")
}

fn are_same(a: Str, b: Str, ignore_case: Bool) -> Bool {
  compared(a, ignore_case) == compared(b, ignore_case)
}

fn symbol_for(char: Str, symbols: [Symbol]) -> Symbol {
  symbols.first_where(symbol => symbol.char == char) else Symbol { char }
}

fn unprotected(symbols: [Symbol]) -> List<Cell> {
  symbols.map(symbol => Cell { symbol, is_protected: false })
}

// The character on each side of a protected one is treated as protected too.
fn is_off_limits(cells: [Cell], at: Int) -> Bool {
  [at - 1, at, at + 1].any(near => cells.get(near)?.is_protected else false)
}

fn possible_slips(cells: [Cell], ignore_case: Bool) -> List<Possible> {
  var all = List<Possible>()
  for first in 0..cells.size {
    for last in first..min(first + 3, cells.size) {
      if is_off_limits(cells, last) or cells[last].symbol.hand is none { break }
      next = cells.get(last + 1)?.symbol.char else ""
      run = cells[first..last + 1]
      for (kind, typed) in slips_of(run.map(cell => cell.symbol), next, ignore_case) {
        if are_same(typed, spelled(run), ignore_case) { continue }
        all.push(Possible { kind, first, last, typed })
      }
    }
  }

  all
}

fn slips_of(run: [Symbol], next: Str, ignore_case: Bool) -> List<(Kind, Text)> {
  var slips = List<(Kind, Text)>()
  match run {
    [x] => {
      for near in x.near.chars {
        slips.push((:neighboring_key, "{near}"))
        slips.push((:extra_key, "{near}{x.char}"))
        if not are_same("{near}", next, ignore_case) { slips.push((:extra_key, "{x.char}{near}")) }
      }

      if x.mirror != "" { slips.push((:mirrored_key, x.mirror)) }
      if x.is_shifted and x.flip != "" { slips.push((:missed_shift, x.flip)) }
      if not are_same(x.char, next, ignore_case) {
        slips.push((:dropped_key, ""))
        slips.push((:repeated_key, x.char.repeat(2)))
      }
    }
    [x, y] => {
      if x.hand != y.hand { slips.push((:swapped_hands, y.char + x.char)) }
      if x.hand == y.hand and x != y { slips.push((:swapped_keys, y.char + x.char)) }
      if x.is_shifted and not y.is_shifted and y.flip != "" {
        slips.push((:late_shift, x.char + y.flip))
      }
    }
    [x, y, z] => if is_letter(x) and is_letter(z) and x.is_shifted == z.is_shifted {
      if x == y and y != z { slips.push((:wrong_double, x.char + z.char.repeat(2))) }
      if x != y and y == z { slips.push((:wrong_double, x.char.repeat(2) + z.char)) }
    }
    else => {}
  }

  slips
}

fn fits_before(a: Possible, b: Possible) -> Bool {
  b.first - a.last > if a.kind is :dropped_key { 1 } else { 0 }
}

fn spelled(cells: [Cell]) -> Text { cells.map(cell => cell.symbol.char).join("") }

fn span_of(cells: [Cell], first: Int, last: Int) -> Span {
  Span { start: spelled(cells[..first]).size, end: spelled(cells[..last + 1]).size }
}

fn protected_spans(cells: [Cell]) -> List<Span> {
  var protected = List<Span>()
  for at, cell in cells {
    if cell.is_protected { protected.push(span_of(cells, at, at)) }
  }

  protected
}

// Returns the result's slips as the model has them.
fn check_result(
  mistyped: Mistyped,
  cells: [Cell],
  allowed: [Possible],
  ignore_case: Bool,
) -> List<Possible> {
  // Each slip is one that's allowed, and they're in order with room between them.
  made = mistyped.slips.filter_map(slip => {
    allowed
      .first_where(other => {
        (other.kind, other.typed) == (slip.kind, slip.typed)
          and span_of(cells, other.first, other.last) == slip.span
      })
      .map(other => copy other)
  })

  expect made.size == mistyped.slips.size
  for i in 1..made.size { expect fits_before(made[i - 1], made[i]) }

  text = spelled(cells)
  var typed = copy text
  for slip in reverse mistyped.slips {
    typed.replace_range(slip.span.start, slip.span.end, slip.typed)
  }

  expect typed == mistyped.text

  // It takes every one of the slips to restore the text.
  for count in 0..=made.size {
    undone = undo(mistyped, mistyped.slips[..count]).text
    expect (undone == text) == (count == made.size)
    expect are_same(undone, text, ignore_case) == (count == made.size)
  }

  made
}

fn check_against_model(board: Board, cells: [Cell], kinds: [Kind], numbers: [u64]) {
  text = spelled(cells)
  protected = protected_spans(cells)
  mix = Mix.only(kinds)
  for ignore_case in [false, true] {
    mistyped = mistype(text, board.layout(), numbers.size, numbers, protected, mix, ignore_case)
    allowed = possible_slips(cells, ignore_case).filter(slip => kinds.has(slip.kind))
    made = check_result(mistyped, cells, allowed, ignore_case)
    expect made.size <= numbers.size

    // The budget is met unless nothing else fits.
    if made.size < numbers.size {
      for other in allowed {
        expect made.any(slip => not fits_before(slip, other) and not fits_before(other, slip))
      }
    }
  }
}

const known: List<List<Symbol>> = Board.all.map(board => board.symbols())

test "any request agrees with the model" (
  samples: List<(Sample, Bool)>,
  kinds: List<Kind>,
  numbers: List<u64>,
) {
  cells = samples.map(((sample, is_protected)) => {
    Cell { symbol: symbol_for(sample.char, known[Int(Board.us)]), is_protected }
  })

  check_against_model(:us, cells, kinds, numbers)
  check_against_model(:us, unprotected(cells.map(cell => cell.symbol)), Kind.all, numbers)
}

test "every text of three characters agrees with the model, for each kind and for all" {
  for x in Sample.all {
    for y in Sample.all {
      for z in Sample.all {
        cells = unprotected([x, y, z].map(sample => symbol_for(sample.char, known[Int(Board.us)])))
        numbers = [x, y, z].map(sample => u64(Int(sample)))
        for kind in Kind.all { check_against_model(:us, cells, [kind], numbers) }
        check_against_model(:us, cells, Kind.all, numbers)
      }
    }
  }
}

// The other characters give each key a place for every kind of slip that it can have.
test "every key of every layout agrees with the model, for each kind" {
  board = each(Board.all)
  symbols = known[Int(board)]
  for at, symbol in symbols {
    chars: List<Text> = ["K", symbol.char, symbol.char, if symbol.is_shifted { "E" } else { "e" }]
    cells = unprotected(chars.map(char => symbol_for(char, symbols)))
    for kind in Kind.all {
      check_against_model(board, cells, [kind], [u64(at), 1, 2, 3, 4])
    }
  }
}

type Choice = first | second | third | fourth

test "any few keys of any layout agree with the model" (
  board: Board,
  keys: [u16; 4],
  choices: List<(Choice, Bool)>,
  numbers: List<u64>,
) {
  symbols = known[Int(board)]
  cells = choices.map(((choice, is_protected)) => {
    Cell { symbol: symbols[Int(keys[Int(choice)]) % symbols.size], is_protected }
  })

  check_against_model(board, cells, Kind.all, numbers)
  check_against_model(board, unprotected(cells.map(cell => cell.symbol)), Kind.all, numbers)
}

// Returns what's typed after the slip `before`, by each way to make `count` more slips there.
fn endings(cells: [Cell], allowed: [Possible], before: Possible?, count: Int) -> List<Text> {
  from = if before is some(slip) { slip.last + 1 } else { 0 }
  if count == 0 { return [spelled(cells[from..])] }

  var all = List<Text>()
  for slip in allowed {
    if before is some(earlier) and not fits_before(earlier, slip) { continue }
    start = spelled(cells[from..slip.first]) + slip.typed
    for ending in endings(cells, allowed, slip, count - 1) { all.push(start + ending) }
  }

  all
}

fn check_list_against_model(board: Board, cells: [Cell], mix: Mix, slips_each: Int, number: u64) {
  for ignore_case in [false, true] {
    check_list(board, cells, mix, slips_each, number, ignore_case)
  }
}

fn check_list(
  board: Board,
  cells: [Cell],
  mix: Mix,
  slips_each: Int,
  number: u64,
  ignore_case: Bool,
) {
  text = spelled(cells)
  protected = protected_spans(cells)
  layout = board.layout()
  list = misspellings(text, layout, slips_each, billion, number, protected, mix, [], ignore_case)
  allowed = possible_slips(cells, ignore_case).filter(slip => mix.weight(slip.kind) > 0)
  typed = endings(cells, allowed, none, slips_each)
  expected = Set.of(typed.map(ending => compared(ending, ignore_case))).keys()
  expect list.map(mistyped => compared(mistyped.text, ignore_case)).sorted() == expected.sorted()
  for mistyped in list {
    expect check_result(mistyped, cells, allowed, ignore_case).size == slips_each
  }

  // A shorter list is the start of this one, without what's avoided.
  half = list.size / 2
  avoid = list[..half / 2].map(mistyped => compared(mistyped.text, ignore_case))
  expect misspellings(text, layout, slips_each, half, number, protected, mix, avoid, ignore_case)
    == list[half / 2..half / 2 + half]
}

fn us_cells(samples: [Sample]) -> List<Cell> {
  unprotected(samples.map(sample => symbol_for(sample.char, known[Int(Board.us)])))
}

test "the misspellings of every text of two characters agree with the model" {
  cells = us_cells([each(Sample.all), each(Sample.all)])
  for slips_each in 1..=3 { check_list_against_model(:us, cells, Mix {}, slips_each, 1) }
}

test "the misspellings of a double letter agree with the model" {
  check_list_against_model(:us, us_cells([:a, :s, :s]), Mix {}, each(1..=4), 1)
}

test "the misspellings of any few keys of any layout agree with the model" (
  board: Board,
  keys: [u16; 4],
  choices: [Choice; 3],
  mix: Mix,
  number: u64,
) {
  symbols = known[Int(board)]
  cells = unprotected(choices.map(choice => symbols[Int(keys[Int(choice)]) % symbols.size]))
  for slips_each in 1..=2 {
    check_list_against_model(board, cells, mix, slips_each, number)
  }
}

// The other tests have the two kinds that stray, which would make these lists too long.
test "misspellings with up to five slips agree with the model, however they're crowded" (
  samples: [Sample; 7],
  protected_at: u8,
  weights: Mix,
  number: u64,
) {
  var cells = us_cells(samples)
  if protected_at < cells.size { cells[protected_at].is_protected = true }
  mix = Mix { ..weights, neighboring_key: 0, extra_key: 0 }
  for slips_each in 1..=5 {
    check_list_against_model(:us, cells, mix, slips_each, number)
  }
}
