// Whole papers, with counts and dates that no example has.
import ../fixture { paid, paid_paper }
import ./account { account_of }
import ./division { divide }
import ./entry { Entry, max_copies }
import ./forecast { Forecast }
import ./issue { Issue }
import ./ledger { Shop }
import ./outlook { outlook_for }
import ./packing { labels_for }
import ./period { all_months }
import ./rounds { rounds_of }
import ./statement { lines_of }

type Shops = List<Shop> where 1 <= it.size <= 3
type Issues = List<(Edition, List<Entry?>)> where it.size <= 6

fn ledger_of(shops: Shops, issues: Issues) -> Ledger {
  var ledger = Ledger()
  ids = shops.map(shop => ledger.add_shop(shop))
  for (edition, entries) in issues {
    if not ledger.issues.has(edition.month) { ledger.add_issue(Issue { edition }) }
    for i, id in ids {
      if entries.get(i) is some(entry) { ledger.set_entry(id, edition.month, entry) }
    }
  }

  ledger
}

test "any paper reads back from its backup" (paper: Paper, shops: Shops, issues: Issues) {
  saved = Paper { ..paper, ledger: ledger_of(shops, issues) }
  restored = json.try_decode<Paper>(json.encode(saved))
  expect restored == saved
  expect restored?.ledger.shops.keys() == saved.ledger.shops.keys()
}

test "any counts give a finite demand for every kind of issue" (
  shops: Shops,
  issues: Issues,
  summer: List<Month>,
  next: Edition,
) {
  ledger = ledger_of(shops, issues)
  forecast = Forecast(ledger, summer)
  expect 0.5 <= forecast.special_lift() <= 3.6
  for id, _ in ledger.shops {
    expect 0.0 < forecast.demand(id, next).mean() < 1e6
    for _, issue in ledger.issues { expect 0 <= forecast.missed(id, issue) < 1_000_000 }
  }
}

// The proofs only cover calls that return, so this shows that they do, on a real forecast.
test "any run that keeps the promises can be divided, advised on, recorded and labelled" (
  shops: Shops,
  issues: Issues,
  prices: Prices,
  spare: Copies,
) {
  var ledger = ledger_of(shops, issues)
  ledger.add_shop(Shop { name: "Y Post", minimum: 2 })
  edition = Edition { month: YearMonth { year: 2027, month: 8 }, subscriptions: 20, reserved: 5 }
  ledger.remove_issue(edition.month)
  odds = Forecast(ledger, [7, 8]).odds(edition)
  needed = 25 + ledger.shops.values().filter(shop => shop.is_open).sum(shop => shop.minimum)
  run = min(needed + spare, max_copies)
  if run < needed {
    expect divide(ledger, edition, Map(), run, odds) fails :too_short(_)
    return
  }

  advised = outlook_for(ledger, edition, Map(), odds, prices).best_run(run)
  recorded = divide(ledger, edition, Map(), advised, odds)
  ledger.add_issue(recorded)
  expect labels_for(edition, rounds_of(ledger, recorded)).sum(label => label.copies) == advised
}

test "records from before runs and prices were kept still open, and have none" {
  saved = `{"name":"Y Gloch","ledger":{"shops":[[1,{"name":"Y Becws"}]],"issues":{"2027-01":{`
    + `"edition":{"month":"2027-01","is_special":false,"note":"","subscriptions":20,"reserved":5},`
    + `"entries":[[1,{"delivered":10,"returned":0}]]}},"next_id":2},`
    + `"draft":{"month":"2027-02"},"run":60}`
  january = json.decode<Paper>(saved).ledger.issues[YearMonth { year: 2027, month: 1 }]
  expect january.edition.kept_run is none and january.edition.price is none
  expect (january.sum_of_parts(), january.unaccounted()) == (35, 0)
}

// Each copy of the text has one of its numbers changed.
fn with_each_number(text: Str, number: Int) -> List<Text> {
  var copies = List<Text>()
  for start in 1..text.size {
    if not text[start].is_digit() or text[start - 1].is_digit() { continue }
    var end = start
    while text[end].is_digit() { end += 1 }
    copies.push("{text[..start]}{number}{text[end..]}")
  }

  copies
}

test "a paper that can be read can be worked on, whichever of its numbers is wild" {
  number = each(Int.max_value(), Int.max_value() - 1, Int.min_value(), -1, 0, 9_999)
  var sound = paid_paper()
  sound.set_by_hand(1, 15)
  for text in with_each_number(json.encode(sound), number) {
    var paper = json.try_decode<Paper>(text) else continue
    for name in ["Y Post", "Y Garej"] {
      _ = paper.ledger.add_shop(Shop { name }) catch :out_of_ids {
        expect not paper.ledger.has_sound_ids()
      }
    }

    for id in paper.ledger.shops.keys() {
      _ = paper.ledger.add_payment(paid(id, 9_999.99)) catch :out_of_ids {
        expect not paper.ledger.has_sound_ids()
      }

      carried = account_of(paper.ledger, id, all_months).sums.carried
      expect (lines_of(paper.ledger, id, all_months).last()?.balance else 0) == carried
    }

    edition = paper.next_edition()
    odds = Forecast(paper.ledger, paper.summer).odds(edition)
    recorded = divide(paper.ledger, edition, paper.by_hand, paper.run, odds) catch problem {
      is_over_promised = paper.ledger.shops[1].minimum > 15
      expect if is_over_promised { problem == :below_promise(1) } else { problem is :too_short(_) }
      continue
    }

    _ = outlook_for(paper.ledger, edition, paper.by_hand, odds, paper.prices).best_run(paper.run)
    paper.ledger.add_issue(recorded)
    expect labels_for(edition, rounds_of(paper.ledger, recorded)).sum(it => it.copies) == paper.run
  }
}
