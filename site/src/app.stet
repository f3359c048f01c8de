// A grid of a community paper's deliveries and returns, which divides its next print run.
import calls { CallError }
import widgets/dialog
import ./accounts/accounts_screen
import ./book
import ./frame { Frame }
import ./grid/grid_screen
import ./labels/labels_screen
import ./plan/plan_screen
import ./rules/ledger { Ledger }
import ./settings/settings_screen
import ./shops/shop_screen
import ./shops/shops_screen

// No screen removes a shop, an issue or a payment without asking.
claim before Ledger.remove_shop(_, _) { dialog.confirm returned true }
claim before Ledger.remove_issue(_, _) { dialog.confirm returned true }
claim before Ledger.remove_payment(_, _) { dialog.confirm returned true }

// Every question is asked through the one function that checks it's still about the same paper.
claim never uses dialog.confirm except [book.confirm]

view NotFound(error: CallError) at else in Frame {
  <title>"Not found"</title>
  <h1>{error.message}</h1>
  <p><a href="/">"Go to the grid"</a></p>
}
