// Draws a sheet: a row for each shop, and two columns for each issue.
import icons { Icon }
import time { YearMonth }
import extra/data_table
import extra/data_table/cells { Cell }
import extra/data_table/grid
import ../book
import ../mismatch { BriefMismatch }
import ../rules/entry { Entry }
import ../rules/issue { Issue }
import ../words
import ./columns { back_column, column_count, left_column, name_column }
import ./keys_and_clicks { keys_and_clicks }
import ./pasting { checked_pasting }
import ./rows { ShopRow }

pub view SheetTable(
  table: data_table.table<ShopRow>,
  cursor: grid.cursor<ShopRow>,
  months: List<YearMonth>,
  on.open_issue: YearMonth,
) {
  live issues = months.filter_map(month => book.ledger.issues.get(month))
  live controls = keys_and_clicks(cursor, months)
  live pasting = checked_pasting(table, cursor, @issues)

  <div class="sheet">
    <table
      id={cursor.id}
      role="grid"
      tabindex="0"
      aria-label="Copies left and back"
      aria-multiselectable="true"
      aria-activedescendant={cursor.cell.map(cell => cursor.id_of(cell))}
      on.keydown={@controls.press(event)}
      on.paste={@pasting.paste(event)}
      on.mouseup={cursor.end_drag()}
    >
      <Headings issues={@issues} on.open={on.open_issue(value)}/>
      <tbody>
        for index, line in cursor.lines key cursor.key_of(line) {
          row = table.row_at(line.position() else continue) else continue
          <Line cursor={cursor} controls={@controls} line={index} row={row.record} months={months}/>
        }
        if cursor.lines.is_empty() {
          <tr><td class="none" colspan={column_count(months)}>"No shop matches."</td></tr>
        }
      </tbody>
      <Totals issues={@issues}/>
    </table>
  </div>
  <p class="news" role="status">{@pasting.refusal else cursor.news}</p>
}

view Headings(issues: List<Issue>, on.open: YearMonth) {
  <thead>
    <tr>
      <th class="shop" scope="col" rowspan="2">"Shop"</th>
      for issue in issues key issue.month() {
        <th class="issue" scope="colgroup" colspan="2">
          <button class="plain" data-tip="Change this issue" on.click={on.open(issue.month())}>
            {words.short_month(issue.month())}
          </button>
          if issue.edition.is_special {
            <small class="special"><Icon name={icons.star}/>{words.occasion(issue.edition)}</small>
          } else if book.summer.has(issue.month().month) {
            <small class="summer"><Icon name={icons.sun}/>"Summer"</small>
          }
          <BriefMismatch issue={issue}/>
        </th>
      }
    </tr>
    <tr>
      for issue in issues key issue.month() {
        <th class="left" scope="col">"Left"</th>
        <th class="back" scope="col">"Back"</th>
      }
    </tr>
  </thead>
}

view Line(
  cursor: grid.cursor<ShopRow>,
  controls: keys_and_clicks,
  line: Size,
  row: ShopRow,
  months: List<YearMonth>,
) {
  <tr>
    <GridCell
      cursor={cursor}
      controls={controls}
      at={Cell { line, column: name_column }}
      class="shop"
    >
      <a href="/shops/{row.id}" tabindex="-1">{row.name}</a> " " <small>{row.village}</small>
    </GridCell>
    for place, month in months key month {
      issue = book.ledger.issues.get(month) else continue
      entry = issue.entries.get(row.id)
      missed = book.forecast.missed(row.id, issue)
      <GridCell
        cursor={cursor}
        controls={controls}
        at={Cell { line, column: left_column(place) }}
        class="left"
        data-outcome={outcome(entry)}
      >
        if entry is some(counts) { "{counts.delivered}" }
      </GridCell>
      <GridCell
        cursor={cursor}
        controls={controls}
        at={Cell { line, column: back_column(place) }}
        class="back"
        data-outcome={outcome(entry)}
      >
        if entry is some(counts) {
          if counts.returned is some(returned) { "{returned}" } else { "?" }
          if missed > 0 { <sup>"+{missed}"</sup> }
        }
      </GridCell>
    }
  </tr>
}

type Outcome = blank | uncollected | sold_out | some_back | many_back

fn outcome(entry: Entry?) -> Outcome {
  claim (result == :sold_out) == (entry?.returned == 0)
  claim (result == :uncollected) == (entry is some(counts) and counts.returned is none)

  counts = entry else return :blank
  returned = counts.returned else return :uncollected
  if counts.is_sellout() { return :sold_out }
  if returned * 2 >= counts.delivered { :many_back } else { :some_back }
}

// The field is our own, to ask a phone for its number pad.
view GridCell(
  cursor: grid.cursor<ShopRow>,
  controls: keys_and_clicks,
  at: Cell,
  children: view(),
  ...td,
) {
  live is_current = cursor.cell == at

  <td
    id={cursor.id_of(at)}
    role="gridcell"
    class.current={@is_current}
    aria-selected={cursor.block?.has(at) else false}
    on.mousedown={controls.point_at(at, event)}
    on.pointerenter={if not event.touch { cursor.drag_to(at, event) }}
    on.click={if event.touch { controls.open() }}
    on.dblclick={controls.open()}
    on.keydown={controls.press_in_cell(event)}
    ...
  >
    if @is_current and cursor.editing is some(editing) {
      <input
        id={cursor.editor_id}
        inputmode="numeric"
        autocomplete="off"
        aria-label={editing.column.label}
        aria-invalid={editing.problem is not none}
        value={editing.text}
        on.input={cursor.set_text(value)}
        on.blur={_ = cursor.keep()}
      />
    } else {
      children()
    }
  </td>
}

// These are for all the shops, whichever rows are showing.
view Totals(issues: List<Issue>) {
  <tfoot>
    <tr>
      <th class="shop" scope="row">"All shops"</th>
      for issue in issues key issue.month() {
        <td class="left">"{issue.delivered()}"</td>
        <td class="back">"{issue.returned()}"</td>
      }
    </tr>
    <tr>
      <th class="shop" scope="row">"Not collected"</th>
      for issue in issues key issue.month() {
        <td class="left" colspan="2">"{issue.still_out()}"</td>
      }
    </tr>
    <tr>
      <th class="shop" scope="row">"Sold " <small>"and probably missed"</small></th>
      for issue in issues key issue.month() {
        missed = book.forecast.missed_in_all(issue)
        <td class="left" colspan="2">
          "{issue.sold()}" if missed > 0 { <sup>"+{missed}"</sup> }
        </td>
      }
    </tr>
  </tfoot>
}
