// The grid itself: a row for each shop, and two columns for each issue.
import icons { Icon }
import router
import time { YearMonth }
import extra/data_table
import extra/data_table/cells { Cell, Move }
import extra/data_table/grid
import ../book
import ../leaving { KeepTyping }
import ../legend { Legend, Swatch }
import ../mismatch { BriefMismatch }
import ../rules/entry { Entry }
import ../rules/issue { Issue, ShopId }
import ../words
import ./columns { back_column, column_count, columns_for, left_column, name_column }
import ./pasting { checked_pasting }
import ./rows { ShopRow, rows_of }
import ./saving { save_edits }

// The shops that have had a row since a sheet was turned to.
data Listed { sheet: Int, shops: Set<ShopId> = Set() }

// `number` tells the sheets apart, since a sheet's months can change while it's open.
pub view Sheet(number: Int, months: List<YearMonth>, on.open_issue: YearMonth) {
  var listed = Listed { sheet: number }
  var is_typed_over = false  // The open cell was begun by typing, and not opened to correct.

  live issues = months.filter_map(month => book.ledger.issues.get(month))
  live rows =
    rows_of(book.ledger, months, if @listed.sheet == number { @listed.shops } else { Set() })
  live table = data_table.table(@rows, row => "{row.id}", columns_for(months), is_paged: false)
  live cursor = grid.cursor(
    @table,
    can_edit: (_, field) => field != "name",
    on.edit: save_edits(value),
    on.open: router.push("/shops/{value.id}"),
  )

  live pasting = checked_pasting(@table, @cursor, @issues)

  task keep_rows {
    restart on number, @rows

    @listed = Listed { sheet: number, shops: Set.of(@rows.map(row => row.id)) }
  }

  // A refused entry stays open to be corrected, but it mustn't end up over another issue's cell.
  task drop_entry {
    restart on months

    if @cursor.editing is not none { @cursor.cancel() }
  }

  task forget_typing {
    run while @cursor.editing is none

    @is_typed_over = false
  }

  fn press(event: KeyEvent) {
    if event.target_is_self {
      _ = @cursor.press(event)
      @is_typed_over = @cursor.editing is not none and event.key is not "Enter" | "F2"
    } else if event.in_text_field and move_out(event.key, @is_typed_over) is some(move) {
      event.prevent_default()
      keep_and(move)
    }
  }

  // A count that's refused stays open.
  fn keep_and(move: Move) {
    if not @cursor.keep() { return }
    Window.focus(@cursor.id)
    from = @cursor.cell else return
    last = Cell { line: @cursor.lines.size - 1, column: column_count(months) - 1 }
    @cursor.go_to(from.after(move, last, page_lines))
  }

  <div class="row">
    <data_table.Search table={@table} label="Find a shop"/>
    <data_table.Filter table={@table} field="volunteer"/>
    <div class="end">
      <Legend>
        <Swatch paint="var(--hidden-tint)">"Sold out, + sales probably missed"</Swatch>
        <Swatch paint="var(--unsold-tint)">"Half or more came back"</Swatch>
        <Swatch paint="var(--hatching)">"Not collected"</Swatch>
      </Legend>
    </div>
  </div>
  <div class="sheet">
    <table
      id={@cursor.id}
      role="grid"
      tabindex="0"
      aria-label="Copies left and back"
      aria-multiselectable="true"
      aria-activedescendant={@cursor.cell.map(cell => @cursor.id_of(cell))}
      on.keydown={press(event)}
      on.paste={@pasting.paste(event)}
      on.mouseup={@cursor.end_drag()}
    >
      <Headings issues={@issues} on.open={on.open_issue(value)}/>
      <tbody>
        for index, line in @cursor.lines key @cursor.key_of(line) {
          row = @table.row_at(line.position() else continue) else continue
          <Line cursor={@cursor} line={index} row={row.record} months={months}/>
        }
        if @cursor.lines.is_empty() {
          <tr><td class="none" colspan={column_count(months)}>"No shop matches."</td></tr>
        }
      </tbody>
      <Totals issues={@issues}/>
    </table>
  </div>
  <p class="news" role="status">{@pasting.refusal else @cursor.news}</p>
  if @cursor.editing is not none { <KeepTyping/> }
}

const page_lines = 10

// Where a key goes from an open cell, if it leaves it. The cursor sees to Enter and Tab.
table move_out(key: Str, is_typed_over: Bool) -> Move? {
  "ArrowUp"    | _    => :up
  "ArrowDown"  | _    => :down
  "PageUp"     | _    => :page_up
  "PageDown"   | _    => :page_down
  "ArrowLeft"  | true => :back
  "ArrowRight" | true => :forward
  _            | _    => none
}

view Headings(issues: List<Issue>, on.open: YearMonth) {
  <thead>
    <tr>
      <th class="shop" scope="col" rowspan="2">"Shop"</th>
      for issue in issues key issue.month() {
        <th class="issue" scope="colgroup" colspan="2">
          <button class="plain" data-tip="Change this issue" on.click={on.open(issue.month())}>
            {words.short_month(issue.month())}
          </button>
          if issue.edition.is_special {
            <small class="special"><Icon name={icons.star}/>{words.occasion(issue.edition)}</small>
          } else if book.summer.has(issue.month().month) {
            <small class="summer"><Icon name={icons.sun}/>"Summer"</small>
          }
          <BriefMismatch issue={issue}/>
        </th>
      }
    </tr>
    <tr>
      for issue in issues key issue.month() {
        <th class="left" scope="col">"Left"</th>
        <th class="back" scope="col">"Back"</th>
      }
    </tr>
  </thead>
}

view Line(cursor: grid.cursor<ShopRow>, line: Size, row: ShopRow, months: List<YearMonth>) {
  <tr>
    <GridCell cursor={cursor} at={Cell { line, column: name_column }} class="shop">
      <a href="/shops/{row.id}" tabindex="-1">{row.name}</a> " " <small>{row.village}</small>
    </GridCell>
    for place, month in months key month {
      issue = book.ledger.issues.get(month) else continue
      entry = issue.entries.get(row.id)
      missed = book.forecast.missed(row.id, issue)
      <GridCell
        cursor={cursor}
        at={Cell { line, column: left_column(place) }}
        class="left"
        data-outcome={outcome(entry)}
      >
        if entry is some(figures) { "{figures.delivered}" }
      </GridCell>
      <GridCell
        cursor={cursor}
        at={Cell { line, column: back_column(place) }}
        class="back"
        data-outcome={outcome(entry)}
      >
        if entry is some(figures) {
          if figures.returned is some(returned) { "{returned}" } else { "?" }
          if missed > 0 { <sup>"+{missed}"</sup> }
        }
      </GridCell>
    }
  </tr>
}

type Outcome = blank | uncollected | sold_out | some_back | many_back

fn outcome(entry: Entry?) -> Outcome {
  claim (result == :sold_out) == (entry?.returned == 0)
  claim (result == :uncollected) == (entry is some(figures) and figures.returned is none)

  figures = entry else return :blank
  returned = figures.returned else return :uncollected
  if figures.is_sellout() { return :sold_out }
  if returned * 2 >= figures.delivered { :many_back } else { :some_back }
}

// A finger has no Enter key, so one tap begins an edit. The field is our own, to ask a phone for
// its number pad.
view GridCell(cursor: grid.cursor<ShopRow>, at: Cell, children: view(), ...td) {
  live is_current = cursor.cell == at

  // Moving the cursor gives up a refused count. A shop's name leads to another screen, so there the
  // count stays open, to be asked about.
  fn point(event: PointerEvent) {
    if at.column == name_column and cursor.editing is not none and not cursor.keep() {
      event.prevent_default()
    } else {
      cursor.point_at(at, event)
    }
  }

  <td
    id={cursor.id_of(at)}
    role="gridcell"
    class.current={@is_current}
    aria-selected={cursor.block?.has(at) else false}
    on.mousedown={point(event)}
    on.pointerenter={if not event.touch { cursor.drag_to(at, event) }}
    on.click={if event.touch and cursor.editing is none { cursor.open() }}
    on.dblclick={if cursor.editing is none { cursor.open() }}
    on.keydown={cursor.press_in_editor(event)}
    ...
  >
    if @is_current and cursor.editing is some(editing) {
      <input
        id={cursor.editor_id}
        inputmode="numeric"
        autocomplete="off"
        aria-label={editing.column.label}
        aria-invalid={editing.problem is not none}
        value={editing.text}
        on.input={cursor.set_text(value)}
        on.blur={_ = cursor.keep()}
      />
    } else {
      children()
    }
  </td>
}

// These are for all the shops, whichever rows are showing.
view Totals(issues: List<Issue>) {
  <tfoot>
    <tr>
      <th class="shop" scope="row">"All shops"</th>
      for issue in issues key issue.month() {
        <td class="left">"{issue.delivered()}"</td>
        <td class="back">"{issue.returned()}"</td>
      }
    </tr>
    <tr>
      <th class="shop" scope="row">"Not collected"</th>
      for issue in issues key issue.month() {
        <td class="left" colspan="2">"{issue.still_out()}"</td>
      }
    </tr>
    <tr>
      <th class="shop" scope="row">"Sold " <small>"and probably missed"</small></th>
      for issue in issues key issue.month() {
        missed = book.forecast.missed_in_all(issue)
        <td class="left" colspan="2">
          "{issue.sold()}" if missed > 0 { <sup>"+{missed}"</sup> }
        </td>
      }
    </tr>
  </tfoot>
}
