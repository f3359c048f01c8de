// Everything that the page saves.
import json { Json }
import time { Month, YearMonth }
import ./division { ByHand }
import ./entry { Copies }
import ./issue { Edition, ShopId }
import ./ledger { Ledger }
import ./outlook { Prices }

// `draft`, `run` and `by_hand` are the treasurer's plan for the next issue.
pub data Paper {
  name: Text,
  ledger: Ledger,
  draft: Edition,
  run: Copies,
  by_hand: ByHand = Map(),
  summer: List<Month> = [7, 8],
  prices: Prices = Prices {},
  is_example: Bool = false,
}

pub Paper is Json

// What a new paper is called until it's given a name.
pub const unnamed = "Papur bro"

pub fn Paper.blank(name: Str, month: YearMonth) -> Paper {
  Paper { name, ledger: Ledger(), draft: Edition { month }, run: 500 }
}

// The calendar ends in 9999, and so does the paper.
pub fn month_after(month: YearMonth) -> YearMonth { month.plus_months(1) else month }

// Once the draft's month is in the grid, the next issue is an ordinary one in the month after the
// grid's last, with the same subscriptions and reserved copies.
pub fn Paper.next_edition(self) -> Edition {
  claim result.subscriptions == @draft.subscriptions and result.reserved == @draft.reserved

  // Until the calendar ends, the plan is for a month after all those in the grid.
  claim @ledger.issues.has(YearMonth { year: 9999, month: 12 })
    or every month, _ in @ledger.issues { month < result.month }
  claim if every month, _ in @ledger.issues { month < @draft.month } { result == @draft }

  if @ledger.latest_month() is some(latest) and @draft.month <= latest {
    return Edition { ..@draft, month: month_after(latest), is_special: false, note: "" }
  }

  @draft
}

// Sets a shop's bundle of the next issue, or with none hands the shop back to the page.
pub fn Paper.set_by_hand(edit self, id: ShopId, figure: Copies?) {
  claim @by_hand.get(id) == figure
  claim every other: ShopId {
    other == id or @by_hand.get(other) == (old @by_hand).get(other)
  }

  // Nothing that an estimate is made from changes, and nor does the rest of the plan.
  claim identical(self, Paper { ..old self, by_hand: @by_hand, draft: @draft })
  claim @draft == if figure is none { old @draft } else { old @next_edition() }

  if figure is some(copies) {
    @draft = @next_edition()  // The figures are for the draft's month.
    @by_hand[id] = copies
  } else {
    @by_hand.swap_remove(id)
  }
}

// A figure lasts while its shop takes the paper, and until the grid reaches its month.
pub fn Paper.can_have_figure(self, id: ShopId) -> Bool {
  @ledger.shops.get(id)?.is_open == true and @ledger.issues.all((month, _) => month < @draft.month)
}

pub fn Paper.drop_lapsed_figures(edit self) {
  spec has_moved_on = any month, _ in old @ledger.issues { month >= old @draft.month }
  claim every id: ShopId {
    is_kept = @ledger.shops.get(id)?.is_open == true and not has_moved_on
    @by_hand.get(id) == if is_kept { (old @by_hand).get(id) } else { none }
  }

  // No figure is left for an issue other than the one that it was set for.
  claim @by_hand.is_empty() or @next_edition() == @draft
  claim identical(self, Paper { ..old self, by_hand: @by_hand })

  var kept = copy @by_hand
  kept.retain((id, _) => @can_have_figure(id))
  @by_hand = kept
}

test "the plan moves on when its issue goes into the grid" {
  december = YearMonth { year: 2026, month: 12 }
  var paper = Paper.blank("Y Gloch", december)
  paper.draft = Edition { month: december, is_special: true, note: "Nadolig", subscriptions: 40 }
  expect paper.next_edition() == paper.draft
  paper.ledger.add_issue(issue.Issue { edition: paper.draft })
  expect paper.next_edition()
    == Edition { month: YearMonth { year: 2027, month: 1 }, subscriptions: 40 }
}
