// The ledger in the shape that Stet's spreadsheet cursor edits.
import fields
import time { Month, YearMonth }
import ../rules/entry { Copies, Entry }
import ../rules/issue { ShopId }
import ../rules/ledger { Ledger, Refusal }

// The two cells of one square, either of which may be blank.
pub data Square { month: YearMonth, left: Copies?, back: Copies? }
  where back is none or left is not none,
    "Returns need a delivery. Type the copies that were left first.",
    (back else 0) <= (left else 0), "Returns can't be more than the copies that were left."

// Leaving no copies is the same as leaving the square blank.
pub fn Square.entry(self) -> Entry? {
  claim (result is none) == ((@left else 0) == 0)
  claim if result is some(entry) { entry.delivered == @left and entry.returned == @back }

  delivered = try @left
  if delivered == 0 { return none }
  Entry { delivered, returned: @back }
}

// The cursor only edits named fields. So the grid shows up to twelve months in a row, and each has
// the field of its name.
pub data ShopRow {
  id: ShopId,
  name: Text,
  village: Text,
  volunteer: Text,
  jan: Square,
  feb: Square,
  mar: Square,
  apr: Square,
  may: Square,
  jun: Square,
  jul: Square,
  aug: Square,
  sep: Square,
  oct: Square,
  nov: Square,
  dec: Square,
}

pub ShopRow is fields.Fields

const month_fields = [
  "jan", "feb", "mar", "apr", "may", "jun", "jul", "aug", "sep", "oct", "nov", "dec",
]

pub fn field_of(month: YearMonth) -> Str { month_fields[month.month - 1] }

fn ShopRow.squares(self) -> List<Square> {
  [@jan, @feb, @mar, @apr, @may, @jun, @jul, @aug, @sep, @oct, @nov, @dec]
}

// One of the row's squares for this month was seen as `was`, and has been changed to `now`.
spec fn is_edit(
  before: ShopRow,
  after: ShopRow,
  month: YearMonth,
  was: Entry?,
  now: Entry?,
) -> Bool {
  any i, square in after.squares() {
    square.month == month and before.squares()[i].entry() == was and square.entry() == now
  }
}

// Writes the squares that an edit has changed, and leaves the rest of the row as the ledger has it.
// It refuses to write over a square that another tab has changed since `before` was seen.
pub fn save_row(edit ledger: Ledger, before: ShopRow, after: ShopRow) {
  // A square only ever changes from what was seen to what was typed.
  spec has_own_months = after.squares().all_distinct(square => square.month)
  claim if has_own_months {
    every id: ShopId {
      every month: YearMonth {
        ledger.entry(id, month) == (old ledger).entry(id, month)
          or (id == after.id
            and is_edit(
              before,
              after,
              month,
              (old ledger).entry(id, month),
              ledger.entry(id, month),
            ))
      }
    }
  }

  // And all that was typed is saved, unless it's refused.
  claim if has_own_months and succeeds {
    every i, square in after.squares() {
      square == before.squares()[i] or ledger.entry(after.id, square.month) == square.entry()
    }
  }

  // No count in the grid changes a kept run, or anything else about an issue.
  claim every month: YearMonth { ledger.edition(month) == (old ledger).edition(month) }

  seen = before.squares()
  for i, square in after.squares() {
    if square == seen[i] { continue }
    if ledger.entry(after.id, square.month) != seen[i].entry() { fail Refusal.changed_meanwhile }
    ledger.set_entry(after.id, square.month, square.entry())
  }
}

// Whether an edit changes a bundle of the latest issue to less than an open shop's promise.
pub fn is_below_promise(ledger: Ledger, before: ShopRow, after: ShopRow) -> Bool {
  shop = ledger.shops.get(after.id) else return false
  latest = ledger.latest_month() else return false
  (was, now) = (before.squares()[latest.month - 1], after.squares()[latest.month - 1])
  shop.is_open and now.month == latest and now.left != was.left and (now.left else 0) < shop.minimum
}

// Splits the issues into sheets of at most a year. Both the sheets and their months go from the
// newest to the oldest.
pub fn sheets_of(ledger: Ledger) -> List<List<YearMonth>> {
  claim every month, _ in ledger.issues {
    any sheet in result { sheet.has(month) }
  }

  // Two months of one name would share a field, and a count could be saved to the wrong year.
  claim every sheet in result { sheet.all_distinct(month => month.month) }

  var sheets = List<List<YearMonth>>()
  months = ledger.months()
  for at, month in reverse months {
    invariant every sheet in sheets {
      sheet.size > 0 and sheet.all_distinct(shown => shown.month) and every shown in sheet {
        0 <= shown.months_until(sheet[0]) < 12 and (at == 0 or months[at - 1] < shown)
      }
    }

    if edit sheets.last() is some(sheet) and month.months_until(sheet[0]) < 12 {
      sheet.push(month)
    } else {
      sheets.push([month])
    }
  }

  sheets
}

// A shop that has stopped is only on the sheets where it has counts, or is `listed` already.
pub fn rows_of(ledger: Ledger, sheet: [YearMonth], listed: Set<ShopId> = Set()) -> List<ShopRow> {
  // If a row went from under the cursor, the next count would go to its neighbour.
  claim every id, _ in ledger.shops {
    if listed.has(id) {
      any row in result { row.id == id }
    }
  }

  ledger.shops.keys()
    .filter(id => {
      ledger.shops[id].is_open
        or listed.has(id)
        or sheet.any(month => ledger.entry(id, month) is not none)
    })
    .map(id => row_of(ledger, id, sheet))
}

fn row_of(ledger: Ledger, id: ShopId, sheet: [YearMonth]) -> ShopRow {
  claim result.id == id
  claim every i, square in result.squares() {
    square.month.month == i + 1 and square.entry() == ledger.entry(id, square.month)
  }

  shop = ledger.shops[id]
  squares = List.filled_by(12, i => square_of(ledger, id, sheet, i + 1))
  ShopRow {
    id,
    name: shop.name,
    village: shop.village,
    volunteer: shop.volunteer,
    jan: squares[0],
    feb: squares[1],
    mar: squares[2],
    apr: squares[3],
    may: squares[4],
    jun: squares[5],
    jul: squares[6],
    aug: squares[7],
    sep: squares[8],
    oct: squares[9],
    nov: squares[10],
    dec: squares[11],
  }
}

// A month that isn't on the sheet has no column, so its square is never seen.
fn square_of(ledger: Ledger, id: ShopId, sheet: [YearMonth], name: Month) -> Square {
  claim result.month.month == name and result.entry() == ledger.entry(id, result.month)
  claim sheet.has(result.month) or every month in sheet { month.month != name }

  month = sheet.first_where(it => it.month == name) else YearMonth { year: 0, month: name }
  entry = ledger.entry(id, month)
  Square { month, left: entry?.delivered, back: entry?.returned }
}
