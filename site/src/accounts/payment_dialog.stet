// Adds payments and write-offs, or corrects or removes one.
import time { Date }
import unicode
import widgets/dialog
import ../book
import ../leaving { KeepTyping }
import ../rules/issue { ShopId }
import ../rules/ledger { Refusal }
import ../rules/money { Amount, read_pounds }
import ../rules/payment { Kind, Payment, PaymentId }
import ../words
import ./shop_field { Choice, ShopField }

// With no `id`, it stays open after each one, and keeps its date and kind, since a whole round is
// typed at once.
pub view PaymentDialog(id: PaymentId?, on.close) {
  var opened_with = saved_payment(id)
  var kind = @opened_with?.kind else :paid
  var choice = if @opened_with is some(seen) {
    Choice.of(book.ledger, seen.shop)
  } else {
    Choice {}
  }

  var amount: Text = if @opened_with is some(seen) { "{seen.amount}" } else { "" }
  var date: Date? = @opened_with?.date else book.today()
  var note: Text = @opened_with?.note else ""
  var problem: Text? = none
  var is_touched = false
  var last_added: Text? = none

  live title = if @opened_with is some(seen) {
    "Correct this {noun(seen.kind)}"
  } else {
    "Add payments and write-offs"
  }

  live shop = @choice.shop(book.ledger)

  fn refuse(field: Str, message: Str) {
    @problem = message
    Window.focus(field)
  }

  fn submit() {
    // The second click of a double click finds the form emptied.
    if @last_added is not none and not @is_touched { return }
    payment = Payment {
      kind: @kind,
      shop: @shop else return refuse("payment-shop", "Choose a shop from the list."),
      amount: read_amount(@amount) else return refuse(
        "payment-amount",
        "Type an amount from £0.01 to £9,999.99, in whole pence.",
      ),
      date: @date else return refuse("payment-date", "Give it a date."),
      note: unicode.trim(@note),
    }

    (@problem, @last_added) = (none, none)
    is_saved = save(id, @opened_with, payment) catch refusal {
      return refuse("payment-amount", explain(refusal))
    }

    if not is_saved { return }
    if id is not none { return on.close() }
    (@choice, @amount, @note) = (Choice {}, "", "")
    (@is_touched, @last_added) = (false, describe(payment))
    Window.focus("payment-shop")
  }

  action ask_to_remove(unwanted: PaymentId) {
    skip if running

    payment = copy book.ledger.payments[unwanted]
    if await book.confirm("Remove {describe(payment)}?", "Remove {noun(payment.kind)}") {
      if book.change(paper => paper.ledger.remove_payment(unwanted)) { on.close() }
    }
  }

  <dialog.Dialog aria-label={@title} on.close={on.close()}>
    <form on.input={@is_touched = true} on.submit={submit()}>
      <h2>{@title}</h2>
      <label>
        "Shop"
        <ShopField
          choice={edit @choice}
          on.pick={
            @is_touched = true
            Window.focus("payment-amount")
          }
        />
        <small class="standing">
          if @shop is some(chosen) {
            {standing(chosen)}
          } else {
            "Type part of its name, and press Enter."
          }
        </small>
      </label>
      <div class="fields pairs">
        <label>
          "Amount, in pounds"
          <input id="payment-amount" inputmode="decimal" autocomplete="off" value={edit @amount}/>
        </label>
        <label>"Date" <input id="payment-date" type="date" value={edit @date}/></label>
        <label>"Note" <input placeholder="Optional" value={edit @note}/></label>
        <label>
          "Kind"
          <select value={edit @kind}>
            for option in Kind.all { <option value={option.name}>{option.title}</option> }
          </select>
        </label>
      </div>
      <div class="outcome">
        if @problem is some(message) {
          <p class="alert danger" role="alert">{message}</p>
        } else if @last_added is some(added) {
          <p class="alert success" role="status">"Added {added}."</p>
        }
      </div>
      <footer>
        if id is some(known) {
          <button type="button" class="ghost aside" on.click={ask_to_remove(known)}>
            "Remove"
          </button>
        }
        <button class="primary">
          if id is none { "Add {noun(@kind)}" } else { "Save" }
        </button>
        <button type="button" on.click={on.close()}>"Close"</button>
      </footer>
    </form>
  </dialog.Dialog>
  if @is_touched { <KeepTyping/> }
}

fn saved_payment(id: PaymentId?) -> Payment? { book.ledger.payments.get(try id) }

fn save(id: PaymentId?, was: Payment?, payment: Payment) -> Bool {
  book.change(paper => {
    if id is some(known) and was is some(seen) {
      paper.ledger.change_payment(known, seen, copy payment)
    } else {
      paper.ledger.add_payment(copy payment)
    }
  })
}

fn noun(kind: Kind) -> Text { kind.title.lower_ascii() }

fn read_amount(typed: Str) -> Amount? { Amount.of(try read_pounds(typed)) }

fn standing(id: ShopId) -> Text {
  (title, owed) = (book.ledger.shops[id].title(), book.ledger.balance(id))
  "{title} {if owed < 0 { "is" } else { "owes" }} {words.balance(owed)}."
}

fn describe(payment: Payment) -> Text {
  "the {noun(payment.kind)} of {words.money(payment.amount)} for "
    + "{book.ledger.shops[payment.shop].title()}, dated {words.day(payment.date)}"
}

table explain(refusal: Refusal) -> Str {
  :more_than_owed => "A write-off can't be more than the shop owes, since that would put it in credit."
  :out_of_ids     => "These records are damaged, so nothing can be added. Restore an earlier backup."
  else            => "Another tab has changed this, so nothing was saved. Close it, and open it again."
}
