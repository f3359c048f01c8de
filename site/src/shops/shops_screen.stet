import fields
import icons { Icon }
import extra/data_table
import ../book
import ../frame { Frame }
import ../rules/issue { ShopId }
import ../rules/readings { is_guess, readings_of }
import ../words
import ./shop_dialog { ShopDialog }

// A shop with no counts has no estimates here.
pub data ShopSummary {
  id: ShopId,
  name: Text,
  village: Text,
  volunteer: Text,
  has_visitors: Bool,
  is_open: Bool,
  minimum: Int,
  usual: Int?,
  summer: Int?,
  sellouts: Int,
  counts: Int,
  is_guess: Bool,
}

pub ShopSummary is fields.Fields

pub fn summary_of(id: ShopId) -> ShopSummary {
  shop = book.ledger.shops[id]
  readings = readings_of(book.ledger, id)
  estimate = book.forecast.estimate(id)
  ShopSummary {
    id,
    name: shop.name,
    village: shop.village,
    volunteer: shop.volunteer,
    has_visitors: shop.has_visitors,
    is_open: shop.is_open,
    minimum: shop.minimum,
    usual: if readings.is_empty() { none } else { words.rounded(estimate.usual.mean()) },
    summer: if readings.is_empty() { none } else { words.rounded(estimate.summer.mean()) },
    sellouts: readings.count(reading => reading.sale.is_sellout),
    counts: readings.size,
    is_guess: is_guess(readings),
  }
}

const columns = [
  data_table.column("name", "Shop", width: 340),
  data_table.column("village", "Village"),
  data_table.column("volunteer", "Volunteer", filter: true),
  data_table.column("minimum", "Promised"),
  data_table.column("usual", "Usual demand"),
  data_table.column("summer", "In summer"),
  data_table.column("sellouts", "Sold out"),
]

pub view ShopsScreen() at "/shops" in Frame {
  var is_adding = false

  live table = data_table.table(
    book.ledger.shops.keys().map(summary_of),
    row => "{row.id}",
    columns,
    is_paged: false,
  )

  <title>"Shops · {book.paper.name}"</title>
  <header>
    <hgroup>
      <h1>"Shops"</h1>
      <p>"Demand is what a shop would sell of an ordinary issue, if it never ran out."</p>
    </hgroup>
    <button class="primary" on.click={@is_adding = true}>
      <Icon name={icons.plus}/>"Add shops"
    </button>
  </header>
  <section class="card stack">
    <div class="row">
      <data_table.Search table={@table}/>
      <data_table.Filter table={@table} field="volunteer"/>
    </div>
    <data_table.Table table={@table} label="Shops" empty="Add the shops that take the paper.">
      view cell(row, field) {
        match field {
          "name" => <ShopName row={row}/>
          "minimum" => if row.minimum > 0 {
            "{row.minimum}"
          } else {
            <span class="muted">"–"</span>
          }
          "sellouts" => <span>"{row.sellouts} " <span class="muted">"of {row.counts}"</span></span>
          else => "{@table.cell_text(row, field)}"
        }
      }
    </data_table.Table>
  </section>
  if @is_adding { <ShopDialog id={none} on.close={@is_adding = false}/> }
}

view ShopName(row: ShopSummary) {
  <span>
    <a class="row-link" href="/shops/{row.id}">{row.name}</a>
    if not row.is_open {
      " " <span class="badge">"Stopped"</span>
    } else if row.has_visitors {
      " " <span class="badge warning">"Visitors"</span>
    }
  </span>
}
