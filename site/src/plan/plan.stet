// The plan for the next issue, which follows the paper as it changes.
import ../book
import ../rules/division { Problem, divide }
import ../rules/entry { Copies }
import ../rules/issue { Edition, Issue, ShopId }
import ../rules/outlook { outlook_for }
import ../words

pub type Outcome = divided(Issue) | refused(Problem)

pub live edition = book.paper.next_edition()
pub live run = book.paper.run
pub live by_hand = book.paper.by_hand
pub live odds = book.forecast.odds(@edition)

// The issue that's recorded keeps the takings of the day as its price.
live priced = Edition { ..@edition, price: book.paper.prices.takings }

pub live outcome = Outcome.divided(
  divide(book.ledger, @priced, @by_hand, @run, @odds)
) catch problem {
  Outcome.refused(problem)
}

// There's no outlook while the run can't be divided.
pub live outlook = if @outcome is :divided(_) {
  some(outlook_for(book.ledger, @edition, @by_hand, @odds, book.paper.prices))
} else {
  none
}

// Says why the run can't be divided.
pub fn explain(problem: Problem) -> Text {
  match problem {
    :no_shops => "There are no shops to deliver to."
    :below_promise(id) => {
      shop = book.ledger.shops[id]
      "{shop.title()} is promised at least {words.copies(shop.minimum)}, so its bundle can't be less. "
        + "Change your figure, or the promise."
    }
    :too_short(needed) => {
      parts = if @by_hand.is_empty() { " and promises" } else { ", promises and your figures" }
      "Subscriptions, reserved copies{parts} need {words.copies(needed)}, "
        + "which is {(needed - @run).with_commas()} more than this run."
    }
    :too_long(needed) => "Every bundle is set by hand, so no shop can take the "
      + "{words.copies(@run - needed)} left over. Clear a figure, or shorten the run."
  }
}

// The last change to the plan was dropped, because another tab had changed the paper.
pub var has_lost_change = false

pub fn set_edition(changed: Edition) {
  @has_lost_change = not book.change(paper => paper.draft = copy changed)
}

pub fn set_run(copies: Copies) {
  @has_lost_change = not book.change(paper => paper.run = copies)
}

pub fn set_by_hand(id: ShopId, figure: Copies?) {
  @has_lost_change = not book.change(paper => paper.set_by_hand(id, figure))
}

pub fn forget_lost_change() { @has_lost_change = false }
