// Each shop's bundle, and the chances that decided it.
import fields
import extra/data_table
import ../book
import ../odds_strip { OddsLegend, OddsStrip }
import ../rules/entry { max_copies }
import ../rules/issue { ShopId }
import ../rules/odds { Chance }
import ../rules/readings { is_guess, readings_of }
import ../typed_numbers { typed_numbers }
import ../words
import ./figure_field { FigureField, figure_field }
import ./plan

// `last_copy` is the chance that the whole bundle sells. There are no `copies`, and so no `change`,
// while the run can't be divided.
pub data BundleRow {
  id: ShopId,
  name: Text,
  village: Text,
  is_guess: Bool,
  demand: Int,
  minimum: Int,
  is_by_hand: Bool,
  copies: Int?,
  change: Int?,
  last_copy: Chance?,
}

pub BundleRow is fields.Fields

const columns = [
  data_table.column("name", "Shop", width: 240),
  data_table.column("demand", "Likely demand", width: 132),
  data_table.column("minimum", "Promised", width: 112, cell_class: "wide-only"),
  data_table.column("copies", "Bundle", width: 136, cell_class: "card-top"),
  data_table.column("figure", "Your figure", width: 96, numeric: true, has_data: false),
  data_table.column("change", "Change", width: 90),
  data_table.column(
    "odds",
    "Each copy's chance of selling",
    cell_class: "wide-only",
    has_data: false,
  ),
  data_table.column("last_copy", "Last copy", width: 110, cell_class: "wide-only"),
]

pub view Bundles(numbers: typed_numbers) {
  live issue = if plan.outcome is :divided(divided) { some(divided) } else { none }
  live previous = book.ledger.latest_issue()
  live rows = book.ledger.open_shops().map(id => {
    shop = book.ledger.shops[id]
    copies = @issue?.bundle(id)
    BundleRow {
      id,
      name: shop.name,
      village: shop.village,
      is_guess: is_guess(readings_of(book.ledger, id)),
      demand: words.rounded(book.forecast.demand(id, plan.edition).mean()),
      minimum: shop.minimum,
      is_by_hand: plan.by_hand.has(id),
      copies,
      change: copies.map(count => count - (@previous?.bundle(id) else 0)),
      last_copy: if copies is some(count) and count > 0 {
        plan.odds[id].after(count - 1)
      } else {
        none
      },
    }
  })

  live table = data_table.table(@rows, row => "{row.id}", columns, is_paged: false)
  live expected = @rows.sum(row => plan.odds[row.id].sales(row.copies else 0))

  // All the strips have one scale, with room for some copies that weren't given.
  live slots = (@rows.filter_map(row => row.copies).max() else 0) + 12

  <section class="card stack">
    <hgroup>
      <h2>"The bundles"</h2>
      <p class="expected">
        if @issue is some(issue) {
          "Of {words.copies(issue.delivered())} in the shops, about {words.whole_copies(@expected).with_commas()} should sell."
          if @previous is some(last) { " Each change is from {words.long_month(last.month())}." }
        } else {
          "There are none until the run can be divided."
        }
      </p>
    </hgroup>
    <data_table.Table id="bundles" table={@table} label="Bundles">
      view cell(row, field) {
        <BundleCell row={row} field={field} slots={@slots} numbers={numbers}/>
      }
    </data_table.Table>
    <div class="wide-only"><OddsLegend has_by_hand={not plan.by_hand.is_empty()}/></div>
    <div class="problems stack">
      // The print run's card announces this too, but may be far above the field.
      if plan.outcome is :refused(problem) { <p class="alert danger">{plan.explain(problem)}</p> }
      for row in @rows key row.id {
        field = figure_field(row.id)
        if numbers.is_unreadable(field) {
          <p class="alert danger" role="alert">
            "“{field.label}” needs a whole number from 0 to {max_copies.with_commas()}, or nothing."
          </p>
        }
      }
    </div>
  </section>
}

view BundleCell(row: BundleRow, field: Str, slots: Int, numbers: typed_numbers) {
  match field {
    "name" => <a class="row-link" href="/shops/{row.id}">
      {row.name} " " <span class="muted">{row.village}</span>
    </a>
    "demand" => <span>
      if row.is_guess { <span class="badge">"Guess"</span> " " } "{row.demand}"
    </span>
    "minimum" => if row.minimum > 0 { "{row.minimum}" } else { <span class="muted">"–"</span> }
    "copies" => <span>
      if row.is_by_hand { <span class="badge by-hand">"By hand"</span> " " }
      if row.copies is some(copies) {
        <strong class="bundle">"{copies}"</strong>
      } else {
        <span class="muted">"–"</span>
      }
    </span>
    "figure" => <FigureField id={row.id} numbers={numbers}/>
    "change" => if row.change is some(change) {
      <span class.up={change > 0} class.muted={change <= 0}>{words.signed(change)}</span>
    }
    "odds" => if plan.odds.get(row.id) is some(odds) and row.copies is some(copies) {
      <OddsStrip
        odds={odds}
        minimum={row.minimum}
        copies={copies}
        slots={slots}
        is_by_hand={row.is_by_hand}
      />
    }
    else => if row.last_copy is some(chance) { {words.percent(chance)} }
  }
}
