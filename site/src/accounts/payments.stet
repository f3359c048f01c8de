// The payments and write-offs behind the listed shops' sums, the latest first.
import fields
import time { Date }
import extra/data_table
import ../book
import ../rules/account { Account }
import ../rules/money { Pounds }
import ../rules/payment { PaymentId }
import ../rules/period { Period }
import ../words
import ./payment_dialog { PaymentDialog }

// The table sorts by `date` and `amount`, and its search also finds them as they're shown.
pub data PaymentRow {
  id: PaymentId,
  date: Date,
  shown_date: Text,
  shop: Text,
  kind: Text,
  amount: Pounds,
  shown_amount: Text,
  note: Text,
}

pub PaymentRow is fields.Fields

const columns = [
  data_table.column("shop", "Shop", cell_class: "wrap"),
  data_table.column("date", "Date", also_shows: ["shown_date"]),
  data_table.column("kind", "Kind"),
  data_table.column("amount", "Amount", also_shows: ["shown_amount"]),
  data_table.column("note", "Note", cell_class: "wrap"),
  data_table.actions_column("Correct", width: 96),
]

fn rows_of(listed: [Account], period: Period) -> List<PaymentRow> {
  titles = Map.of(listed, account => (account.id, account.shop.title()))
  var rows = List<PaymentRow>()
  for id, payment in book.ledger.payments {
    shop = titles.get(payment.shop) else continue
    if not period.has(payment.month()) { continue }
    rows.push(PaymentRow {
      id,
      date: payment.date,
      shown_date: words.day(payment.date),
      shop,
      kind: payment.kind.title,
      amount: payment.amount,
      shown_amount: words.money(payment.amount),
      note: payment.note,
    })
  }

  rows.reversed()
}

pub view Payments(listed: List<Account>, period: Period) {
  var opened: PaymentId? = none

  live rows = rows_of(listed, period)
  live table = data_table.table(@rows, row => "{row.id}", columns, default_sort: "-date")

  // Another tab can remove the payment, and then bring it back.
  task close_form {
    run while @opened is some(id) and not book.ledger.payments.has(id)

    @opened = none
  }

  <div class="card stack">
    <div class="row screen-only"><data_table.Search table={@table}/></div>
    <data_table.Table
      table={@table}
      label="Payments and write-offs"
      empty="There are no payments or write-offs for these shops and months."
    >
      view cell(row, field) {
        match field {
          "date" => "{row.shown_date}"
          "amount" => "{row.shown_amount}"
          "actions" => <button
            class="ghost small screen-only"
            aria-label="Correct {row.shown_amount} for {row.shop}, {row.shown_date}"
            on.click={@opened = row.id}
          >
            "Correct"
          </button>
          else => "{@table.cell_text(row, field)}"
        }
      }
    </data_table.Table>
    <data_table.Footer table={@table}/>
  </div>
  if @opened is some(id) and book.ledger.payments.has(id) {
    <PaymentDialog key={id} id={id} on.close={@opened = none}/>
  }
}
