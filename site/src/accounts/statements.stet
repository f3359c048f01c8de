// A page for each shop, in Welsh first, with all that it was charged and has paid.
import icons { Icon }
import ../book
import ../rules/account { Account }
import ../rules/issue { ShopId }
import ../rules/money { Pounds }
import ../rules/period { Period, all_months }
import ../rules/statement { Item, lines_of }
import ../words

// Unless one of the listed shops is `chosen`, it has all those that owe as the period ends.
pub view Statements(listed: List<Account>, period: Period, edit chosen: ShopId?) {
  live one = listed.first_where(account => account.id == @chosen)
  live shown: List<Account> = if @one is some(account) {
    [account]
  } else {
    listed.filter(account => account.sums.carried > 0)
  }

  <div class="row screen-only">
    <select aria-label="Statements for" value={@one?.id} on.change={@chosen = value}>
      <option value="">"All listed shops that owe"</option>
      for account in listed {
        <option value="{account.id}">{account.shop.title()}</option>
      }
    </select>
    <button disabled={@shown.is_empty()} on.click={Window.print()}>
      <Icon name={icons.printer}/>"Print {@shown.size.with_noun("statement", "statements")}"
    </button>
  </div>
  <div class="statements">
    for account in @shown { <Statement account={account} period={period}/> }
    if @shown.is_empty() {
      <p class="empty">"No listed shop owes anything at the end of these months."</p>
    }
  </div>
}

view Statement(account: Account, period: Period) {
  <article class="light">
    <header>
      <h2><span lang="cy">"Cyfriflen"</span> " / Statement"</h2>
      <p>{book.paper.name}</p>
    </header>
    <h3>{account.shop.title()}</h3>
    <p class="months">{describe(period)}</p>
    <table>
      <thead>
        <tr>
          <th scope="col">"Dyddiad / Date"</th>
          <th scope="col">"Manylion / Details"</th>
          <th scope="col" class="sum">"Swm / Amount"</th>
          <th scope="col" class="sum">"Balans / Balance"</th>
        </tr>
      </thead>
      <tbody>
        <Forward label="Dygwyd ymlaen / Brought forward" balance={account.sums.brought}/>
        for i, line in lines_of(book.ledger, account.id, period) key i {
          <tr>
            <ItemCells item={line.item}/>
            <td class="sum balance">{words.balance(line.balance)}</td>
          </tr>
        }
        <Forward label="Cariwyd ymlaen / Carried forward" balance={account.sums.carried}/>
      </tbody>
    </table>
    <p class="still-out">
      "Copïau heb eu casglu / Copies still out: " <strong>{account.still_out.with_commas()}</strong>
      if account.still_out > 0 {
        ". They aren't charged for until the unsold ones are collected."
      }
    </p>
  </article>
}

view Forward(label: Str, balance: Pounds) {
  <tr class="forward">
    <td colspan="3">{label}</td>
    <td class="sum balance">{words.balance(balance)}</td>
  </tr>
}

view ItemCells(item: Item) {
  match item {
    :charge(charge) => {
      <td class="date">{words.long_month(charge.month)}</td>
      <td>
        "Rhifyn {words.welsh_month(charge.month)}: {charge.left} left, {charge.back} back, "
        "{charge.left - charge.back} at {words.money(charge.price)}"
      </td>
      <td class="sum">{words.money(item.change())}</td>
    }
    :payment(payment) => {
      <td class="date">{words.day(payment.date)}</td>
      <td>
        "{payment.kind.welsh} / {payment.kind.title}"
        if not payment.note.is_empty() { ": {payment.note}" }
      </td>
      <td class="sum">{words.signed_money(item.change())}</td>
    }
  }
}

fn describe(period: Period) -> Text {
  (first, last) = (period.first, period.last)
  (welsh, english) = (words.welsh_month(last), words.long_month(last))
  if period == all_months { return "Pob mis / All months" }
  if first == last { return "{welsh} / {english}" }
  if first == all_months.first { return "Hyd at ddiwedd {welsh} / To the end of {english}" }
  if last == all_months.last {
    return "{words.welsh_month(first)} ymlaen / {words.long_month(first)} onwards"
  }

  "{words.welsh_month(first)} – {welsh} / {words.long_month(first)} – {english}"
}
