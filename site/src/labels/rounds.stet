// Sorts an issue's bundles by who takes them.
import time { YearMonth }
import ../rules/issue { Issue, ShopId }
import ../rules/ledger { Ledger, Shop }

// `to_collect` has the earlier issues whose returns are still at the shop, oldest first.
pub data Stop { key id: ShopId, shop: Shop, copies: Int, to_collect: List<YearMonth> }

pub data Round { key volunteer: Text, stops: List<Stop> }

pub fn Round.copies(self) -> Int { @stops.sum(stop => stop.copies) }

pub fn Round.bundles(self) -> List<Stop> { @stops.filter(stop => stop.copies > 0) }

// A shop won't have kept unsold copies for longer than this many months.
const months_kept = 3

// A shop that gets no bundle is still a stop if it has returns to collect.
pub fn rounds_of(ledger: Ledger, issue: Issue) -> List<Round> {
  recent = ledger.months().filter(month => 1 <= month.months_until(issue.month()) <= months_kept)
  var stops = Map<Text, List<Stop>>()
  for id, shop in ledger.shops {
    to_collect =
      recent.filter(month => ledger.entry(id, month) is some(entry) and entry.returned is none)
    if issue.bundle(id) == 0 and to_collect.is_empty() { continue }
    stops.get_or_insert(shop.volunteer, [])
      .push(Stop { id, shop, copies: issue.bundle(id), to_collect })
  }

  stops.map((volunteer, on_round) => Round { volunteer, stops: on_round })
}
