// What keys and clicks do in the grid, where that isn't just what Stet's cursor does. It's all
// about the open cell, which is the one whose count is being typed.
import time { YearMonth }
import extra/data_table/cells { Cell, Move }
import extra/data_table/grid
import ./columns { column_count, name_column }
import ./rows { ShopRow }

const page_lines = 10

// Where a key goes from an open cell, if it leaves it. The cursor sees to Enter and Tab.
table move_out(key: Str, is_typed_over: Bool) -> Move? {
  "ArrowUp"    | _    => :up
  "ArrowDown"  | _    => :down
  "PageUp"     | _    => :page_up
  "PageDown"   | _    => :page_down
  "ArrowLeft"  | true => :back
  "ArrowRight" | true => :forward
  _            | _    => none
}

pub helper keys_and_clicks(cursor: grid.cursor<ShopRow>, months: List<YearMonth>) {
  // The open cell was begun by typing, and not opened to correct. Each way to open one sets it.
  var is_typed_over = false

  // A key that's pressed outside any cell's field may open one.
  pub fn press(event: KeyEvent) {
    if not event.target_is_self { return }
    _ = cursor.press(event)
    @is_typed_over = event.key is not "Enter" | "F2"
  }

  // A double click opens a cell to correct. So does one tap, since a finger has no Enter key.
  pub fn open() {
    if cursor.editing is not none { return }
    @is_typed_over = false
    cursor.open()
  }

  // A key that leaves the open cell keeps its count. One that's refused stays open.
  pub fn press_in_cell(event: KeyEvent) {
    cursor.press_in_editor(event)
    if not event.in_text_field { return }
    move = move_out(event.key, @is_typed_over) else return
    event.prevent_default()
    if not cursor.keep() { return }
    Window.focus(cursor.id)
    from = cursor.cell else return
    last = Cell { line: cursor.lines.size - 1, column: column_count(months) - 1 }
    cursor.go_to(from.after(move, last, page_lines))
  }

  // Moving the cursor gives up a refused count. A shop's name leads to another screen, so there the
  // count stays open, to be asked about.
  pub fn point_at(target: Cell, event: PointerEvent) {
    if target.column == name_column and cursor.editing is not none and not cursor.keep() {
      event.prevent_default()
    } else {
      cursor.point_at(target, event)
    }
  }

  // A refused count is given up too if the months change, or it would lie over another issue's
  // cell.
  task give_up_count {
    restart on months

    if cursor.editing is not none { cursor.cancel() }
  }
}
