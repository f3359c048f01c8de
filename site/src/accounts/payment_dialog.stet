// Adds payments and write-offs.
import time { Date }
import unicode
import widgets/dialog
import ../book
import ../leaving { KeepTyping }
import ../rules/issue { ShopId }
import ../rules/ledger { Refusal }
import ../rules/money { Amount, read_pounds }
import ../rules/payment { Kind, Payment }
import ../words
import ./shop_field { Choice, ShopField }

// It stays open after each one, and keeps its date and kind, since a whole round is typed at once.
pub view PaymentDialog(on.close) {
  var kind = Kind.paid
  var choice = Choice {}
  var amount = ""
  var date: Date? = book.today()
  var note = ""
  var problem: Text? = none
  var is_touched = false
  var last_added: Text? = none

  live shop = @choice.shop(book.ledger)

  fn refuse(field: Str, message: Str) {
    @problem = message
    Window.focus(field)
  }

  fn submit() {
    // The second click of a double click finds the form emptied.
    if @last_added is not none and not @is_touched { return }
    payment = Payment {
      kind: @kind,
      shop: @shop else return refuse("payment-shop", "Choose a shop from the list."),
      amount: read_amount(@amount) else return refuse(
        "payment-amount",
        "Type an amount from £0.01 to £9,999.99, in whole pence.",
      ),
      date: @date else return refuse("payment-date", "Give it a date."),
      note: unicode.trim(@note),
    }

    is_saved = book.change(paper => paper.ledger.add_payment(copy payment)) catch refusal {
      return refuse("payment-amount", explain(refusal))
    }

    if not is_saved { return }
    (@choice, @amount, @note) = (Choice {}, "", "")
    (@problem, @is_touched, @last_added) = (none, false, describe(payment))
    Window.focus("payment-shop")
  }

  <dialog.Dialog aria-label="Add payments and write-offs" on.close={on.close()}>
    <form on.input={@is_touched = true} on.submit={submit()}>
      <h2>"Add payments and write-offs"</h2>
      <label>
        "Shop"
        <ShopField
          choice={edit @choice}
          on.pick={
            @is_touched = true
            Window.focus("payment-amount")
          }
        />
        <small class="standing">
          if @shop is some(id) { {standing(id)} } else { "Type part of its name, and press Enter." }
        </small>
      </label>
      <div class="fields pairs">
        <label>
          "Amount, in pounds"
          <input id="payment-amount" inputmode="decimal" autocomplete="off" value={edit @amount}/>
        </label>
        <label>"Date" <input id="payment-date" type="date" value={edit @date}/></label>
        <label>"Note" <input placeholder="Optional" value={edit @note}/></label>
        <label>
          "Kind"
          <select value={edit @kind}>
            for option in Kind.all { <option value={option.name}>{option.title}</option> }
          </select>
        </label>
      </div>
      <div class="outcome">
        if @problem is some(message) {
          <p class="alert danger" role="alert">{message}</p>
        } else if @last_added is some(added) {
          <p class="alert success" role="status">"Added {added}."</p>
        }
      </div>
      <footer>
        <button class="primary">"Add {@kind.title.lower_ascii()}"</button>
        <button type="button" on.click={on.close()}>"Close"</button>
      </footer>
    </form>
  </dialog.Dialog>
  if @is_touched { <KeepTyping/> }
}

fn read_amount(typed: Str) -> Amount? { Amount.of(try read_pounds(typed)) }

fn standing(id: ShopId) -> Text {
  (title, owed) = (book.ledger.shops[id].title(), book.ledger.balance(id))
  "{title} {if owed < 0 { "is" } else { "owes" }} {words.balance(owed)}."
}

fn describe(payment: Payment) -> Text {
  "the {payment.kind.title.lower_ascii()} of {words.money(payment.amount)} for "
    + "{book.ledger.shops[payment.shop].title()}, dated {words.day(payment.date)}"
}

table explain(refusal: Refusal) -> Str {
  :more_than_owed => "A write-off can't be more than the shop owes, since that would put it in credit."
  :out_of_ids     => "These records are damaged, so nothing can be added. Restore an earlier backup."
  else            => "Another tab has changed this. Close it, and open it again."
}
