// What the two spreadsheets' files have in common.
import csv

// Excel needs this at the start, or it garbles letters such as ŵ.
const byte_order_mark = "\u{feff}"

pub fn csv_file(write_rows: fn(edit csv.Writer)) -> Text {
  var out = csv.Writer.for_people(',')
  write_rows(edit out)
  byte_order_mark + out.take_text()
}
