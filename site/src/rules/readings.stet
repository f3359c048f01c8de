// Picks out the counts that a shop's estimate may use. The estimate sees nothing else of the grid.
import time { YearMonth }
import ./entry { Sale }
import ./issue { ShopId }
import ./ledger { Ledger }

pub data Reading { month: YearMonth, is_special: Bool, sale: Sale }

pub fn readings_of(ledger: Ledger, id: ShopId) -> List<Reading> {
  // Every reading comes from a bundle whose returns were collected.
  claim every reading in result {
    ledger.entry(id, reading.month) is some(entry)
      and entry.returned == entry.delivered - reading.sale.sold
      and reading.sale.is_sellout == (entry.returned == 0)
  }

  // It's marked as special just if its issue was.
  claim every reading in result {
    ledger.issues.get(reading.month)?.edition.is_special == reading.is_special
  }

  // No month is counted twice.
  claim every later in 0..result.size {
    every earlier in 0..later { result[earlier].month != result[later].month }
  }

  // And no collected bundle is left out.
  claim every month, issue in ledger.issues {
    if issue.entries.get(id)?.returned is not none {
      any reading in result { reading.month == month }
    }
  }

  var found = List<Reading>()
  for month, issue in ledger.issues {
    sale = issue.entries.get(id)?.sale() else continue
    found.push(Reading { month, is_special: issue.edition.is_special, sale })
  }

  found
}

// Until some copies have come back, nothing shows how much a shop could sell. That's so of one with
// no readings at all, too.
pub fn is_guess(readings: [Reading]) -> Bool { readings.all(reading => reading.sale.is_sellout) }
