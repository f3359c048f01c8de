// A row for each shop's account, under their totals.
import extra/data_table
import ../rules/account { Account, total_of }
import ../rules/issue { ShopId }
import ../rules/money { Pounds }
import ../words

pub const columns = [
  data_table.column("shop.name", "Shop", cell_class: "wrap"),
  data_table.column("shop.volunteer", "Volunteer", filter: true),
  data_table.column("sums.brought", "Brought forward"),
  data_table.column("sums.charged", "Charged"),
  data_table.column("sums.paid", "Paid"),
  data_table.column("sums.written_off", "Written off"),
  data_table.column("sums.carried", "Carried forward"),
  data_table.column("still_out", "Still out"),
  data_table.column("oldest_uncleared", "Oldest not cleared"),
]

// `on.open` asks for a shop's statement.
pub view Balances(table: data_table.table<Account>, listed: List<Account>, on.open: ShopId) {
  live total = total_of(listed)

  <div class="card stack">
    <dl class="stats" aria-label="Totals">
      <div><dt>"Brought forward"</dt><dd>{words.balance(@total.brought)}</dd></div>
      <div><dt>"Charged"</dt><dd>{words.money(@total.charged)}</dd></div>
      <div><dt>"Paid"</dt><dd>{words.money(@total.paid)}</dd></div>
      <div><dt>"Written off"</dt><dd>{words.money(@total.written_off)}</dd></div>
      <div><dt>"Carried forward"</dt><dd>{words.balance(@total.carried)}</dd></div>
    </dl>
    <data_table.Table table={table} label="Accounts" empty="There are no shops yet.">
      view cell(account, field) {
        <AccountCell account={account} field={field} on.open={on.open(account.id)}/>
      }
    </data_table.Table>
    <small class="muted">
      "Copies still out have a price, but aren't charged for until their returns are typed in. "
      "They and the oldest issue that isn't cleared are as things stand now, whatever the months."
    </small>
  </div>
}

view AccountCell(account: Account, field: Str, on.open) {
  match field {
    "shop.name" => <span>
      <button class="link" data-tip="See its statement" on.click={on.open()}>
        {account.shop.name}
      </button> " "
      <span class="muted">{account.shop.village}</span>
      if not account.shop.is_open { " " <span class="badge">"Stopped"</span> }
    </span>
    "shop.volunteer" => "{account.shop.volunteer}"
    "sums.brought" => <Sum pounds={account.sums.brought}/>
    "sums.charged" => <Sum pounds={account.sums.charged}/>
    "sums.paid" => <Sum pounds={account.sums.paid}/>
    "sums.written_off" => <Sum pounds={account.sums.written_off}/>
    "sums.carried" => <strong><Sum pounds={account.sums.carried}/></strong>
    "still_out" => <span class.muted={account.still_out == 0}>
      {account.still_out.with_commas()}
    </span>
    else => if account.oldest_uncleared is some(month) {
      {words.long_month(month)}
    } else {
      <span class="muted">"All cleared"</span>
    }
  }
}

view Sum(pounds: Pounds) {
  <span class.muted={pounds == 0} class.success={pounds < 0}>{words.balance(pounds)}</span>
}
