// The grid's columns: the shops' names, and then a Left and a Back for each of the sheet's months.
import time { YearMonth }
import extra/data_table
import ../words
import ./rows { field_of }

pub const name_column = 0

// `place` is the month's on its sheet, counting from 0.
pub fn left_column(place: Size) -> Size { name_column + 1 + 2 * place }

pub fn back_column(place: Size) -> Size { left_column(place) + 1 }

pub fn column_count(months: [YearMonth]) -> Size { left_column(months.size) }

// The volunteer is there for the filter. It's hidden, so the cursor doesn't count it.
pub fn columns_for(months: [YearMonth]) -> List<data_table.Column> {
  var columns: List<data_table.Column> = [
    data_table.column("name", "Shop", also_shows: ["village"]),
  ]
  for month in months {
    for side in ["left", "back"] {
      label = "{words.short_month(month)} {side}"
      columns.push(data_table.column("{field_of(month)}.{side}", label, searchable: false))
    }
  }

  columns + [data_table.column("volunteer", "Volunteer", filter: true, hidden: true)]
}

test "each column has the number that the cursor knows it by" {
  months = [YearMonth { year: 2027, month: 1 }, YearMonth { year: 2026, month: 12 }]
  labels = columns_for(months).map(column => column.label)
  expect [name_column, left_column(0), back_column(1)].map(at => labels[at])
    == ["Shop", "Jan 2027 left", "Dec 2026 back"]
  expect labels[column_count(months)..] == ["Volunteer"]
}
