// The table of accounts as a CSV file. A credit is a negative number, so that a column adds up.
import ../csv_file { csv_file }
import ../rules/account { Account, Sums, total_of }

pub fn accounts_csv(accounts: [Account]) -> Text {
  csv_file(out => {
    out.write_row([
      "Shop", "Village", "Volunteer", "Brought forward", "Charged", "Paid", "Written off",
      "Carried forward", "Still out", "Oldest not cleared",
    ])

    for account in accounts {
      names: List<Text> = [account.shop.name, account.shop.village, account.shop.volunteer]
      oldest: Text = if account.oldest_uncleared is some(month) { "{month}" } else { "" }
      out.write_row(names + cells_of(account.sums) + ["{account.still_out}", oldest])
    }

    label: List<Text> = ["Total", "", ""]
    still_out = accounts.sum(account => account.still_out)
    out.write_row(label + cells_of(total_of(accounts)) + ["{still_out}", ""])
  })
}

fn cells_of(sums: Sums) -> List<Text> {
  [sums.brought, sums.charged, sums.paid, sums.written_off, sums.carried].map(sum => "{sum}")
}
