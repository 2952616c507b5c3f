// Where a keyboard's keys are, and what each one types.

part proofs/keyboard

// Distances along a row are measured in hundredths of a key.
pub const key_width = 100

pub type Hand = left | right | thumb

pub data Key {
  // Counted from 0 at the top.
  row: Size,
  // In hundredths of a key, from the keyboard's left edge.
  left_edge: Size,
  hand: Hand,
  // How many keys lie between this one and the other hand's part of the row.
  column: Size,
}

pub data Keystroke { char: Char, key: Key, is_shifted: Bool }

// One row of keys, from left to right. `plain` and `shifted` have a character for each key, or a
// space where it types nothing by itself, as with a dead key or a gap.
pub data Row {
  // The distance from the keyboard's left edge to the first key, in hundredths of a key.
  indent: u16,
  left_hand_keys: Size,
  plain: Text,
  shifted: Text,
}

pub type Layout { pub readonly keystrokes: List<Keystroke> }
  // There's only one way to type each character.
  claim are_distinct(@keystrokes)
  // No character has two mirrors, or two others on its key.
  claim have_own_keys(@keystrokes)

// Rows are counted from 0.
pub type LayoutError = uneven_row(Int) | too_many_left_hand_keys(Int) | repeated_character(Char)

LayoutError is Shown {
  fn text(self) -> Text {
    match self {
      :uneven_row(row) => "row {row} has different numbers of plain and shifted characters"
      :too_many_left_hand_keys(row) => "row {row} gives the left hand more keys than it has"
      :repeated_character(char) => "the layout has more than one way to type '{char}'"
    }
  }
}

// Builds a layout from its rows, top first. The space bar is added for you.
pub fn Layout.new(rows: [Row]) -> Layout fails LayoutError {
  claim terminates
  claim never panics
  claim succeeds == ((every row in rows { is_well_formed(row) }) and has_no_repeats(rows))

  // Each character of the rows is typed by a key in its place, and there's nothing else but a
  // space.
  claim if succeeds {
    every slot: Slot {
      if char_at(rows, slot) != ' ' { fills(result.keystrokes, rows, slot) }
    }
  }

  claim if succeeds {
    every stroke in result.keystrokes { is_space_bar(stroke, rows) or is_as_drawn(stroke, rows) }
  }

  claim if succeeds {
    any stroke in result.keystrokes { is_space_bar(stroke, rows) }
  }

  // A thumb doesn't stray onto the letters, nor a finger onto the space bar, so it's set a row
  // apart, where it has no neighbors.
  space_bar = Key { row: rows.size + 1, left_edge: 0, hand: :thumb, column: 0 }
  var layout = Layout { keystrokes: [Keystroke { char: ' ', key: space_bar, is_shifted: false }] }

  for number, row in rows {
    // The layout has just the space bar and the keys of the rows above.
    invariant is_built_up_to(layout.keystrokes, rows, number, 0)

    plain = row.plain.char_list()
    shifted = row.shifted.char_list()
    if plain.size != shifted.size { fail :uneven_row(number) }
    if row.left_hand_keys > plain.size { fail :too_many_left_hand_keys(number) }

    for position in 0..plain.size {
      invariant is_built_up_to(layout.keystrokes, rows, number, position)

      key = row.key(number, position)
      prove char_at(rows, Slot { row: number, position, is_shifted: false }) == plain[position]
      prove char_at(rows, Slot { row: number, position, is_shifted: true }) == shifted[position]
      layout.add(Keystroke { char: plain[position], key, is_shifted: false })
      layout.add(Keystroke { char: shifted[position], key, is_shifted: true })
    }
  }

  layout
}

fn Row.key(self, row: Size, position: Size) -> Key {
  left_edge = Int(@indent) + position * key_width
  if position < @left_hand_keys {
    Key { row, left_edge, hand: :left, column: @left_hand_keys - 1 - position }
  } else {
    Key { row, left_edge, hand: :right, column: position - @left_hand_keys }
  }
}

fn Layout.add(edit self, stroke: Keystroke) fails LayoutError {
  proved require stroke.char == ' ' or have_own_keys(@keystrokes + [stroke])
  claim fails == (stroke.char != ' ' and any other in old @keystrokes { other.char == stroke.char })
  claim if succeeds {
    @keystrokes == if stroke.char == ' ' { old @keystrokes } else { old @keystrokes + [stroke] }
  }

  if stroke.char == ' ' { return }
  if @keystroke(stroke.char) is not none { fail :repeated_character(stroke.char) }
  @keystrokes.push(stroke)
}

// Returns how to type a character, or none if this layout can't.
pub fn Layout.keystroke(self, char: Char) -> Keystroke? {
  claim (result is none) == every stroke in @keystrokes { stroke.char != char }
  claim if result is some(stroke) { stroke.char == char and @keystrokes.has(stroke) }

  @keystrokes.first_where(stroke => stroke.char == char)
}

// Returns what's typed by each key that touches this one, with shift held the same way.
pub fn Layout.neighbors(self, stroke: Keystroke) -> List<Keystroke> {
  claim every other in result { @keystrokes.has(other) and is_neighbor(stroke, other) }
  claim every other in @keystrokes {
    if is_neighbor(stroke, other) { result.has(other) }
  }

  claim result.is_empty() == every other in @keystrokes { not is_neighbor(stroke, other) }

  @keystrokes.filter(other => {
    other.is_shifted == stroke.is_shifted and shared_edge(stroke.key, other.key) > 0
  })
}

// Says whether `neighbors` would return any.
internal fn Layout.has_neighbor(self, stroke: Keystroke) -> Bool {
  claim result == any other in @keystrokes { is_neighbor(stroke, other) }

  @keystrokes.any(other => {
    other.is_shifted == stroke.is_shifted and shared_edge(stroke.key, other.key) > 0
  })
}

// Returns what the other hand would type by making the same movement.
pub fn Layout.mirror(self, stroke: Keystroke) -> Keystroke? {
  claim (result is none) == every other in @keystrokes { not is_mirror(stroke, other) }
  claim if result is some(other) { @keystrokes.has(other) and is_mirror(stroke, other) }
  claim every other in @keystrokes {
    if @keystrokes.has(stroke) and is_mirror(stroke, other) { result == other }
  }

  @keystrokes.first_where(other => {
    other.key.hand != stroke.key.hand
      and (other.key.row, other.key.column, other.is_shifted)
        == (stroke.key.row, stroke.key.column, stroke.is_shifted)
  })
}

// Returns what the same key types with shift the other way.
pub fn Layout.flip_shift(self, stroke: Keystroke) -> Keystroke? {
  claim (result is none) == every other in @keystrokes { not differ_by_shift(stroke, other) }
  claim if result is some(other) { @keystrokes.has(other) and differ_by_shift(stroke, other) }
  claim every other in @keystrokes {
    if differ_by_shift(stroke, other) { result == other }
  }

  @keystrokes.first_where(
    other => other.key == stroke.key and other.is_shifted != stroke.is_shifted
  )
}

// Returns the length of the border between two keys, which is 0 unless they're adjacent.
pub fn shared_edge(a: Key, b: Key) -> Int {
  claim 0 <= result <= key_width
  claim (result > 0) == are_adjacent(a, b)

  offset = (a.left_edge - b.left_edge).abs()
  match (a.row - b.row).abs() {
    0 if offset == key_width => key_width
    1 if offset < key_width => key_width - offset
    else => 0
  }
}

// Two keys are adjacent if one ends where the other begins, or one is partly right above the other.
// Meeting at a corner isn't enough.
pub spec fn are_adjacent(a: Key, b: Key) -> Bool {
  a_right = a.left_edge + key_width
  b_right = b.left_edge + key_width
  side_by_side = a.row == b.row and (a_right == b.left_edge or b_right == a.left_edge)
  stacked = a.row + 1 == b.row or b.row + 1 == a.row
  side_by_side or (stacked and a.left_edge < b_right and b.left_edge < a_right)
}

pub spec fn is_neighbor(a: Keystroke, b: Keystroke) -> Bool {
  are_adjacent(a.key, b.key) and a.is_shifted == b.is_shifted
}

// The same finger of the other hand presses it, in the same row and with shift as it was.
pub spec fn is_mirror(a: Keystroke, b: Keystroke) -> Bool {
  a.key.hand != b.key.hand
    and a.key.row == b.key.row
    and a.key.column == b.key.column
    and a.is_shifted == b.is_shifted
}

pub spec fn differ_by_shift(a: Keystroke, b: Keystroke) -> Bool {
  a.key == b.key and a.is_shifted != b.is_shifted
}

spec fn are_distinct(strokes: [Keystroke]) -> Bool {
  every a in strokes {
    every b in strokes { a.char != b.char or a == b }
  }
}

// Two characters in the same row and column, with shift the same, are under the left hand and the
// right.
spec fn have_own_keys(strokes: [Keystroke]) -> Bool {
  every a in strokes {
    every b in strokes {
      if a.key.row == b.key.row and a.key.column == b.key.column and a.is_shifted == b.is_shifted {
        a == b or a.key.hand != b.key.hand and a.key.hand != :thumb and b.key.hand != :thumb
      }
    }
  }
}

// Two characters are neighbors just if they're written next to each other in a row, or in rows that
// follow each other and less than a key apart. This goes by the rows alone, and not by any `Key`.
pub proof fn neighbors_are_as_written(rows: [Row], a: Slot, b: Slot) {
  require char_at(rows, a) != ' ' and char_at(rows, b) != ' '

  claim if Layout.new(rows) returns layout {
    offset = rows[a.row].indent + 100 * a.position - rows[b.row].indent - 100 * b.position
    is_beside = a.row == b.row and (a.position - b.position).abs() == 1
    is_stacked = (a.row - b.row).abs() == 1 and offset.abs() < 100
    layout.keystroke(char_at(rows, a)) is some(meant)
      and layout.keystroke(char_at(rows, b)) is some(hit)
      and is_neighbor(meant, hit) == (a.is_shifted == b.is_shifted and (is_beside or is_stacked))
  }
}

pub proof fn the_space_bar_has_no_neighbors(rows: [Row]) {
  claim if Layout.new(rows) returns layout {
    layout.keystroke(' ') is some(space)
      and every other in layout.keystrokes { not are_adjacent(space.key, other.key) }
  }
}

// Where a character is written in a layout's rows.
pub spec data Slot { row: Int, position: Int, is_shifted: Bool }

// Outside the rows it's a space, as it is for a gap.
spec fn char_at(rows: [Row], slot: Slot) -> Char {
  row = rows.get(slot.row) else return ' '
  chars = if slot.is_shifted { row.shifted.chars.remaining() } else { row.plain.chars.remaining() }
  chars.get(slot.position) else ' '
}

spec fn is_well_formed(row: Row) -> Bool {
  row.left_hand_keys <= row.plain.char_count() == row.shifted.char_count()
}

spec fn has_no_repeats(rows: [Row]) -> Bool {
  every a: Slot {
    every b: Slot {
      a == b or char_at(rows, a) == ' ' or char_at(rows, a) != char_at(rows, b)
    }
  }
}

// Keys follow each other from the row's indent, and columns count away from where the hands meet.
spec fn is_in_slot(stroke: Keystroke, rows: [Row], slot: Slot) -> Bool {
  row = rows.get(slot.row) else return false
  stroke.char == char_at(rows, slot)
    and stroke.is_shifted == slot.is_shifted
    and stroke.key.row == slot.row
    and stroke.key.left_edge == row.indent + 100 * slot.position
    and match stroke.key.hand {
      :left => slot.position + stroke.key.column + 1 == row.left_hand_keys
      :right => slot.position == row.left_hand_keys + stroke.key.column
      :thumb => false
    }
}

spec fn fills(strokes: [Keystroke], rows: [Row], slot: Slot) -> Bool {
  any stroke in strokes { is_in_slot(stroke, rows, slot) }
}

spec fn is_as_drawn(stroke: Keystroke, rows: [Row]) -> Bool {
  stroke.char != ' ' and any slot: Slot { is_in_slot(stroke, rows, slot) }
}

// It's too far below the last row to touch it.
spec fn is_space_bar(stroke: Keystroke, rows: [Row]) -> Bool {
  stroke.char == ' '
    and stroke.key.hand is :thumb
    and stroke.key.row > rows.size
    and not stroke.is_shifted
}
