// Checks the names in a paste that covers the Shop column.
import unicode
import ../rules/ledger { Shop, is_same_name }

pub fn name_in(cells: [Text]) -> Str { unicode.trim(cells.first() else "") }

fn is_name_of(name: Str, shop: Shop) -> Bool {
  is_same_name(name, shop.name) or is_same_name(name, shop.title())
}

// Finds the first pasted row that doesn't name the shop it lies over. `shops` are those of the
// grid's rows, from the top of the paste down.
pub fn first_misnamed(pasted: [List<Text>], shops: [Shop]) -> Size? {
  // A row that names a shop is never let through to a shop of another name.
  claim if result is none {
    every i, cells in pasted {
      i >= shops.size or name_in(cells).is_empty() or is_name_of(name_in(cells), shops[i])
    }
  }

  // The row that's given is the first whose name differs, and a paste with no names has none.
  claim if result is some(at) {
    at < pasted.size
      and at < shops.size
      and (name_in(pasted[at]).is_empty() or not is_name_of(name_in(pasted[at]), shops[at]))
      and (every i in 0..at {
        name_in(pasted[i]).is_empty() or is_name_of(name_in(pasted[i]), shops[i])
      })
      and any cells in pasted { not name_in(cells).is_empty() }
  }

  if pasted.all(cells => name_in(cells).is_empty()) { return none }
  for i in 0..min(pasted.size, shops.size) {
    name = name_in(pasted[i])
    is_blank_line = name.is_empty() and pasted[i].size <= 1
    if not is_blank_line and not is_name_of(name, shops[i]) { return i }
  }

  none
}
