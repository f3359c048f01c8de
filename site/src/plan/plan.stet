// The plan for the next issue, which follows the paper as it changes.
import ../book
import ../rules/division { Problem, divide }
import ../rules/entry { Copies }
import ../rules/issue { Edition, Issue }
import ../rules/outlook { outlook_for }

pub type Outcome = divided(Issue) | refused(Problem)

pub live edition = book.paper.next_edition()
pub live run = book.paper.run
pub live odds = book.forecast.odds(@edition)

// The issue that's recorded keeps the takings of the day as its price.
live priced = Edition { ..@edition, price: book.paper.prices.takings }

pub live outcome = Outcome.divided(divide(book.ledger, @priced, @run, @odds)) catch problem {
  Outcome.refused(problem)
}

// There's no outlook while the run can't be divided.
pub live outlook = if @outcome is :divided(_) {
  some(outlook_for(book.ledger, @edition, @odds, book.paper.prices))
} else {
  none
}

var has_lost_change = false

pub fn set_edition(changed: Edition) {
  @has_lost_change = not book.change(paper => paper.draft = copy changed)
}

pub fn set_run(copies: Copies) {
  @has_lost_change = not book.change(paper => paper.run = copies)
}

// Says, once, if the last change to the plan was dropped because another tab had changed the paper.
pub fn take_lost_change() -> ignorable Bool { replace(edit @has_lost_change, false) }
