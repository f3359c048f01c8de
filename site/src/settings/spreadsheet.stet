// The grid as a CSV file, with a line for each bundle.
import time { YearMonth }
import ../csv_file { csv_file }
import ../rules/entry { Entry }
import ../rules/forecast { Forecast }
import ../rules/issue { ShopId }
import ../rules/ledger { Ledger, Shop }

data Line { month: YearMonth, id: ShopId, shop: Shop, entry: Entry }

pub fn to_csv(ledger: Ledger, forecast: Forecast) -> Text {
  csv_file(out => {
    out.write_row(["Issue", "Shop", "Village", "Left", "Back", "Sold", "Probably missed"])
    for line in lines_of(ledger) {
      out.write_row(line.cells(forecast.missed(line.id, ledger.issues[line.month])))
    }
  })
}

spec fn has_line(lines: [Line], month: YearMonth, id: ShopId) -> Bool {
  any line in lines { line.month == month and line.id == id }
}

// Each bundle in the grid has just one line, even if its shop has stopped.
fn lines_of(ledger: Ledger) -> List<Line> {
  claim every line in result {
    ledger.shops.get(line.id) == line.shop and ledger.entry(line.id, line.month) == line.entry
  }

  claim every month, issue in ledger.issues {
    every id, _ in issue.entries { has_line(result, month, id) }
  }

  claim result.all_distinct(line => (line.month, line.id))

  var lines = List<Line>()
  months = ledger.months()
  for at, month in months {
    invariant every line in lines { at > 0 and line.month <= months[at - 1] }
    invariant lines.all_distinct(line => (line.month, line.id))
    invariant every done in months[..at] {
      every id, _ in ledger.issues[done].entries { has_line(lines, done, id) }
    }

    lines.append(lines_in(ledger, month))
  }

  lines
}

fn lines_in(ledger: Ledger, month: YearMonth) -> List<Line> {
  claim every line in result {
    line.month == month
      and ledger.shops.get(line.id) == line.shop
      and ledger.entry(line.id, month) == line.entry
  }

  claim every id, _ in ledger.shops {
    ledger.entry(id, month) is none or has_line(result, month, id)
  }

  claim result.all_distinct(line => line.id)

  var lines = List<Line>()
  for id, shop in ledger.shops {
    entry = ledger.entry(id, month) else continue
    lines.push(Line { month, id, shop, entry })
  }

  lines
}

fn Line.cells(self, missed: Int) -> List<Text> {
  // An uncollected bundle's last three cells are blank, so that it can't be read as a sellout.
  claim result[3..]
    == if @entry.returned is some(back) {
      ["{@entry.delivered}", "{back}", "{@entry.delivered - back}", "{missed}"]
    } else {
      ["{@entry.delivered}", "", "", ""]
    }

  cells: List<Text> = ["{@month}", @shop.name, @shop.village, "{@entry.delivered}"]
  sale = @entry.sale() else return cells + ["", "", ""]
  cells + ["{@entry.delivered - sale.sold}", "{sale.sold}", "{missed}"]
}
