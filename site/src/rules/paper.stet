// Everything that the page saves.
import json { Json }
import time { Month, YearMonth }
import ./entry { Copies }
import ./issue { Edition }
import ./ledger { Ledger }
import ./outlook { Prices }

// `draft` and `run` are the treasurer's plan for the next issue.
pub data Paper {
  name: Text,
  ledger: Ledger,
  draft: Edition,
  run: Copies,
  summer: List<Month> = [7, 8],
  prices: Prices = Prices {},
  is_example: Bool = false,
}

pub Paper is Json

// What a new paper is called until it's given a name.
pub const unnamed = "Papur bro"

pub fn Paper.blank(name: Str, month: YearMonth) -> Paper {
  Paper { name, ledger: Ledger(), draft: Edition { month }, run: 500 }
}

// The calendar ends in 9999, and so does the paper.
pub fn month_after(month: YearMonth) -> YearMonth { month.plus_months(1) else month }

// Once the draft's month is in the grid, the next issue is an ordinary one in the month after the
// grid's last, with the same subscriptions and reserved copies.
pub fn Paper.next_edition(self) -> Edition {
  claim result.subscriptions == @draft.subscriptions and result.reserved == @draft.reserved

  // Until the calendar ends, the plan is for a month after all those in the grid.
  claim @ledger.issues.has(YearMonth { year: 9999, month: 12 })
    or every month, _ in @ledger.issues { month < result.month }
  claim if every month, _ in @ledger.issues { month < @draft.month } { result == @draft }

  if @ledger.latest_month() is some(latest) and @draft.month <= latest {
    return Edition { ..@draft, month: month_after(latest), is_special: false, note: "" }
  }

  @draft
}

test "the plan moves on when its issue goes into the grid" {
  december = YearMonth { year: 2026, month: 12 }
  var paper = Paper.blank("Y Gloch", december)
  paper.draft = Edition { month: december, is_special: true, note: "Nadolig", subscriptions: 40 }
  expect paper.next_edition() == paper.draft
  paper.ledger.add_issue(issue.Issue { edition: paper.draft })
  expect paper.next_edition()
    == Edition { month: YearMonth { year: 2027, month: 1 }, subscriptions: 40 }
}
