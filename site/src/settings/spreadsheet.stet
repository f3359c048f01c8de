// The grid as a CSV file, with a line for each bundle.
import csv
import ../rules/forecast { Forecast }
import ../rules/ledger { Ledger }

// Excel needs this at the start, or it garbles letters such as ŵ.
const byte_order_mark = "\u{feff}"

// An uncollected bundle's last three cells are blank, so that it can't be read as a sellout.
pub fn to_csv(ledger: Ledger, forecast: Forecast) -> Text {
  var out = csv.Writer.for_people(',')
  out.write_row(["Issue", "Shop", "Village", "Left", "Back", "Sold", "Probably missed"])
  for month in ledger.months() {
    issue = ledger.issues[month]
    for id, shop in ledger.shops {
      entry = issue.entries.get(id) else continue
      var cells: List<Text> = ["{month}", shop.name, shop.village, "{entry.delivered}"]
      if entry.sale() is some(sale) {
        cells.extend([
          "{entry.delivered - sale.sold}",
          "{sale.sold}",
          "{forecast.missed(id, issue)}",
        ])
      } else {
        cells.extend(["", "", ""])
      }

      out.write_row(cells)
    }
  }

  byte_order_mark + out.take_text()
}
