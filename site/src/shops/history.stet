// A column for each issue that a shop has had: what sold, what came back and what was missed.
import time { YearMonth }
import ../book
import ../legend { Legend, Swatch }
import ../rules/issue { ShopId }
import ../words

const issues_shown = 24

data Column { key month: YearMonth, is_special: Bool, sold: Int, back: Int, missed: Int, out: Int }

fn Column.height(self) -> Int { @sold + @back + @missed + @out }

fn Column.describe(self) -> Text {
  month = words.long_month(@month)
  if @out > 0 { return "{month}: {@out} left, and not collected" }
  if @back > 0 { return "{month}: {@sold} sold, and {@back} came back" }
  "{month}: all {@sold} sold, and about {@missed} more might have"
}

fn columns_of(id: ShopId) -> List<Column> {
  columns = book.ledger.months().filter_map(month => {
    issue = book.ledger.issues[month]
    entry = try issue.entries.get(id)
    Column {
      month,
      is_special: issue.edition.is_special,
      sold: entry.sale()?.sold else 0,
      back: entry.returned else 0,
      missed: book.forecast.missed(id, issue),
      out: if entry.returned is none { entry.delivered } else { 0 },
    }
  })

  columns[max(0, columns.size - issues_shown)..]
}

pub view History(id: ShopId) {
  live columns = columns_of(id)
  live tallest = @columns.map(column => column.height()).max() else 1

  if @columns.is_empty() {
    <p class="empty">"No copies have been left here yet."</p>
    return
  }
  <div class="scroller" tabindex="0" role="region" aria-label="Sales of each issue">
    <ol class="history">
      for column in @columns {
        <li aria-label={column.describe()} data-tip={column.describe()}>
          <div class="pile" aria-hidden="true">
            <Block kind="missed" copies={column.missed} tallest={@tallest}/>
            <Block kind="out" copies={column.out} tallest={@tallest}/>
            <Block kind="back" copies={column.back} tallest={@tallest}/>
            <Block kind="sold" copies={column.sold} tallest={@tallest}/>
          </div>
          <span class="month" aria-hidden="true">
            {words.month_name(column.month.month)[..3]}
            if column.is_special { "★" } else if book.summer.has(column.month.month) { "☼" }
            <small>"{column.month.year}"</small>
          </span>
        </li>
      }
    </ol>
  </div>
  <Legend>
    <Swatch paint="var(--sold)">"Sold"</Swatch>
    <Swatch paint="var(--unsold)">"Came back"</Swatch>
    <Swatch paint="var(--hidden-tint)">"Probably missed"</Swatch>
    <Swatch paint="var(--hatching)">"Not collected"</Swatch>
    <li class="muted"><small>"★ Special issue  ☼ Summer"</small></li>
  </Legend>
}

view Block(kind: Literal, copies: Int, tallest: Int) {
  if copies > 0 {
    <div class={kind} style.height="{F64(copies) * 100.0 / F64(tallest)}%">
      <span>"{copies}"</span>
    </div>
  }
}
