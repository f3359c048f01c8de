// One sheet of the grid: which shops it lists, and the cursor that edits them.
import router
import time { YearMonth }
import extra/data_table
import extra/data_table/grid
import ../book
import ../leaving { KeepTyping }
import ../legend { Legend, Swatch }
import ../rules/issue { ShopId }
import ./columns { columns_for }
import ./rows { rows_of }
import ./saving { save_edits }
import ./sheet_table { SheetTable }

// The shops that have had a row since a sheet was turned to.
data Listed { sheet: Int, shops: Set<ShopId> = Set() }

// `number` tells the sheets apart, since a sheet's months can change while it's open.
pub view Sheet(number: Int, months: List<YearMonth>, on.open_issue: YearMonth) {
  var listed = Listed { sheet: number }

  live rows =
    rows_of(book.ledger, months, if @listed.sheet == number { @listed.shops } else { Set() })
  live table = data_table.table(@rows, row => "{row.id}", columns_for(months), is_paged: false)
  live cursor = grid.cursor(
    @table,
    can_edit: (_, field) => field != "name",
    on.edit: save_edits(value),
    on.open: router.push("/shops/{value.id}"),
  )

  task keep_rows {
    restart on number, @rows

    @listed = Listed { sheet: number, shops: Set.of(@rows.map(row => row.id)) }
  }

  <div class="row">
    <data_table.Search table={@table} label="Find a shop"/>
    <data_table.Filter table={@table} field="volunteer"/>
    <div class="end">
      <Legend>
        <Swatch paint="var(--hidden-tint)">"Sold out, + sales probably missed"</Swatch>
        <Swatch paint="var(--unsold-tint)">"Half or more came back"</Swatch>
        <Swatch paint="var(--hatching)">"Not collected"</Swatch>
      </Legend>
    </div>
  </div>
  <SheetTable table={@table} cursor={@cursor} months={months} on.open_issue={on.open_issue(value)}/>
  if @cursor.editing is not none { <KeepTyping/> }
}
