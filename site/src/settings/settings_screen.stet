import time { Month }
import ../book
import ../frame { Frame }
import ../leaving { SavedText }
import ../number_field { NumberField }
import ../rules/outlook { Prices }
import ../typed_numbers { Field, typed_numbers }
import ../words
import ./records { Records }

pub view SettingsScreen() at "/settings" in Frame {
  <title>"Settings · {book.paper.name}"</title>
  <header><h1>"Settings"</h1></header>
  <div class="columns" style.--column-width="26rem">
    <section class="card stack">
      <h2>"The paper"</h2>
      <SavedText>
        <label>
          "Name" <input name="title" value={book.paper.name} on.change={rename(value.trim())}/>
        </label>
      </SavedText>
      <PriceFields prices={book.paper.prices}/>
      <SummerMonths/>
    </section>
    <Method/>
  </div>
  <Records/>
}

// Whoever renames the example has made it their own.
fn rename(name: Str) {
  if name.is_empty() or name == book.paper.name { return }
  book.change(paper => (paper.name, paper.is_example) = (name, false))
}

fn set_prices(prices: Prices) { book.change(paper => paper.prices = prices) }

fn set_summer(month: Month, is_summer: Bool) {
  book.change(paper => {
    paper.summer.retain(other => other != month)
    if is_summer { paper.summer.push(month) }
  })
}

view PriceFields(prices: Prices) {
  live takings = Field {
    id: "takings",
    label: "Takings from a copy sold",
    saved: :price(prices.takings),
  }

  live cost = Field { id: "cost", label: "Cost of one more copy", saved: :price(prices.copy_cost) }
  live batch = Field { id: "batch", label: "Printer's batch", saved: :batch(prices.batch) }
  live numbers = typed_numbers([@takings, @cost, @batch])

  <NumberField
    field={@takings}
    numbers={@numbers}
    on.enter={if value is :price(takings) { set_prices(Prices { ..prices, takings }) }}
  >
    <small>
      "The cover price, less the shop's share. Each issue that you record keeps it as its price."
    </small>
  </NumberField>
  <NumberField
    field={@cost}
    numbers={@numbers}
    on.enter={if value is :price(copy_cost) { set_prices(Prices { ..prices, copy_cost }) }}
  >
    <small>"The printer's run-on price, without the cost of setting up."</small>
  </NumberField>
  <NumberField
    field={@batch}
    numbers={@numbers}
    on.enter={if value is :batch(batch) { set_prices(Prices { ..prices, batch }) }}
  >
    <small>"A run grows or shrinks by this many copies at a time."</small>
  </NumberField>
}

view SummerMonths() {
  <fieldset>
    <legend>"Issues that summer visitors buy"</legend>
    <div class="months">
      for month in 1..=12 {
        <label>
          <input
            type="checkbox"
            checked={book.summer.any(summer => summer == month)}
            on.change={set_summer(month, checked)}
          />
          {words.month_name(month)}
        </label>
      }
    </div>
  </fieldset>
}

view Method() {
  live lift = words.rounded((book.forecast.special_lift() - 1.0) * 100.0)

  <section class="card stack">
    <h2>"How demand is estimated"</h2>
    <dl class="method">
      <dt>"Returns give an exact count"</dt>
      <dd>
        "If 20 were left and 3 came back, 17 people wanted one. A count matters half as much as one that's a year newer."
      </dd>
      <dt>"A sellout gives only the least"</dt>
      <dd>
        "If all 20 went, then at least 20 people wanted one. The more often that happens, the higher the estimate goes. "
        "Until some copies come back, a shop is taken to be at least average."
      </dd>
      <dt>"A blank gives nothing"</dt>
      <dd>
        "Until a bundle's returns are typed in, it isn't a sale or a sellout, and no estimate uses it."
      </dd>
      <dt>"Each shop has its own summer"</dt>
      <dd>
        "A shop that's ticked for visitors is expected to sell about half as many again, until its own counts say otherwise."
      </dd>
      <dt>"Special issues are measured across all the shops"</dt>
      <dd class="lift">
        "One is now expected to sell {@lift.abs()}% "
        if @lift < 0 { "fewer" } else { "more" }
        " than usual. "
        "Before any has been counted, that's a guess."
      </dd>
      <dt>"Every copy has a chance"</dt>
      <dd>
        "Sales vary from month to month, so a shop's tenth copy is likelier to sell than its twentieth. A copy pays if its chance, times the takings, is more than it costs."
      </dd>
    </dl>
  </section>
}
