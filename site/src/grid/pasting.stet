// Checks the names in a paste that covers the Shop column.
import unicode
import extra/data_table
import extra/data_table/clipboard_text
import extra/data_table/grid
import ../book
import ../rules/issue { Issue }
import ../rules/ledger { Shop, is_same_name }
import ./columns { name_column }
import ./rows { ShopRow }

// The cursor would skip the names, since they can't be edited, and paste the counts by position.
pub helper checked_pasting(
  table: data_table.table<ShopRow>,
  cursor: grid.cursor<ShopRow>,
  issues: List<Issue>,
) {
  // Why the last paste was refused, until something else is done in the grid.
  pub var refusal: Text? = none

  task forget_refusal {
    restart on cursor.news, cursor.editing is none, issues

    @refusal = none
  }

  pub fn paste(event: TextEvent) {
    @refusal = none
    if cursor.block is some(block) and block.left == name_column and not event.in_text_field {
      below = table.rows_at(cursor.lines[block.top..].filter_map(line => line.position()))
      @refusal = problem_with_names(event.text, below)
    }

    if @refusal is none { cursor.paste(event) }
  }
}

fn problem_with_names(text: Str, rows: [ShopRow]) -> Text? {
  (pasted, shops) = (clipboard_text.read(text), rows.map(row => book.ledger.shops[row.id]))
  at = try first_misnamed(pasted, shops)
  name = name_in(pasted[at])
  what = if name.is_empty() { "A line with no name" } else { "“{name}”" }
  "Nothing was changed. {what} was pasted on the row of {shops[at].title()}."
}

fn name_in(cells: [Text]) -> Str { unicode.trim(cells.first() else "") }

fn is_name_of(name: Str, shop: Shop) -> Bool {
  is_same_name(name, shop.name) or is_same_name(name, shop.title())
}

// Finds the first pasted row that doesn't name the shop it lies over. `shops` are those of the
// grid's rows, from the top of the paste down.
fn first_misnamed(pasted: [List<Text>], shops: [Shop]) -> Size? {
  // A row that names a shop is never let through to a shop of another name.
  claim if result is none {
    every i, cells in pasted {
      i >= shops.size or name_in(cells).is_empty() or is_name_of(name_in(cells), shops[i])
    }
  }

  // The row that's given is the first whose name differs, and a paste with no names has none.
  claim if result is some(at) {
    at < pasted.size
      and at < shops.size
      and (name_in(pasted[at]).is_empty() or not is_name_of(name_in(pasted[at]), shops[at]))
      and (every i in 0..at {
        name_in(pasted[i]).is_empty() or is_name_of(name_in(pasted[i]), shops[i])
      })
      and any cells in pasted { not name_in(cells).is_empty() }
  }

  if pasted.all(cells => name_in(cells).is_empty()) { return none }
  for i in 0..min(pasted.size, shops.size) {
    name = name_in(pasted[i])
    is_blank_line = name.is_empty() and pasted[i].size <= 1
    if not is_blank_line and not is_name_of(name, shops[i]) { return i }
  }

  none
}
