// Who owes what. The months and the volunteers that are chosen here apply to all that it shows.
import browser
import icons { Icon }
import time { YearMonth }
import extra/data_table
import widgets/tabs
import ../book
import ../frame { Frame }
import ../rules/account { account_of }
import ../rules/issue { ShopId }
import ./balances { Balances, columns }
import ./payment_dialog { PaymentDialog }
import ./payments { Payments }
import ./range { RangeFields, period_of }
import ./spreadsheet { accounts_csv }
import ./statements { Statements }

pub table Part | title: Str {
  balances     | "Balances"
  payments     | "Payments and write-offs"
  statements   | "Statements"
}

pub view AccountsScreen(
  edit show: Part = :balances,
  edit from: YearMonth? = none,
  edit to: YearMonth? = none,
  edit shop: ShopId? = none,
  edit filter: Text = "",
  edit sort: Text = "",
) at "/accounts" in Frame {
  var is_adding = false

  live period = period_of(@from, @to)
  live accounts = book.ledger.shops.keys().map(id => account_of(book.ledger, id, @period))

  // Every shop is on one page, so that all of them are printed.
  live table = data_table.table(
    @accounts,
    account => "{account.id}",
    columns,
    data_table.Query { filter: @filter, sort: @sort, page_size: max(1, @accounts.size) },
    on.query: (@filter, @sort) = (value.filter, value.sort),
  )

  live listed = @table.matching_rows()
  live unpriced = book.ledger.issues.count((_, issue) => issue.edition.price is none)

  fn download() {
    var name = "{book.paper.name} accounts"
    if @from is not none { name.add(" from {@period.first}") }
    if @to is not none { name.add(" to {@period.last}") }
    Files.download(File([accounts_csv(@listed)], "{name}.csv"))
  }

  <title>"Accounts · {book.paper.name}"</title>
  <header class.screen-only={@show == :statements}>
    <hgroup>
      <h1>"Accounts"</h1>
      <p class="unpriced">
        if @unpriced == 0 {
          "Every issue has a price."
        } else {
          "{@unpriced.with_noun("issue has", "issues have")} no price, so nothing is charged for "
          if @unpriced == 1 { "it. " } else { "them. " }
          "To give one, choose its month in " <a href="/">"the grid"</a> "."
        }
      </p>
    </hgroup>
    <div class="row screen-only">
      <button on.click={download()}><Icon name={icons.sheet}/>"Download for a spreadsheet"</button>
      <button class="primary" disabled={@accounts.is_empty()} on.click={@is_adding = true}>
        <Icon name={icons.plus}/>"Add payments or write-offs"
      </button>
    </div>
  </header>
  <div class="row" class.screen-only={@show == :statements}>
    <RangeFields from={edit @from} to={edit @to}/>
    <data_table.Filter table={@table} field="shop.volunteer"/>
  </div>
  <tabs.Tabs
    id="parts"
    class="screen-only"
    aria-label="What to show"
    items={Part.all}
    selected={@show}
    on.select={(@show, @shop) = (value, none)}
  >
    view label(part) { {part.title} }
  </tabs.Tabs>
  <tabs.Panel id="parts">
    match @show {
      :balances => <Balances
        table={@table}
        listed={@listed}
        on.open={(@show, @shop) = (:statements, value)}
      />
      :payments => <Payments listed={@listed} period={@period}/>
      :statements => <Statements listed={@listed} period={@period} chosen={edit @shop}/>
    }
  </tabs.Panel>
  if @is_adding { <PaymentDialog id={none} on.close={@is_adding = false}/> }
}
