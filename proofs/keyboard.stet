// What `Layout.new` has built, part of the way through its rows.

part of keyboard

spec fn is_before(slot: Slot, row: Int, position: Int) -> Bool {
  slot.row < row or slot.row == row and slot.position < position
}

spec fn is_built_up_to(strokes: [Keystroke], rows: [Row], row: Int, position: Int) -> Bool {
  are_distinct(strokes)
    and (any stroke in strokes { is_space_bar(stroke, rows) })
    and (every slot: Slot {
      if is_before(slot, row, position) and char_at(rows, slot) != ' ' {
        fills(strokes, rows, slot)
      }
    })
    and every stroke in strokes {
      is_space_bar(stroke, rows)
        or stroke.char != ' ' and any slot: Slot {
          is_before(slot, row, position) and is_in_slot(stroke, rows, slot)
        }
    }
}
