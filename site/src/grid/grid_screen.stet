import ../book
import ../frame { Frame }
import ./rows { sheets_of }
import ./sheet { Sheet }

pub view GridScreen() at "/" in Frame {
  live sheets = sheets_of(book.ledger)

  <title>"Grid · {book.paper.name}"</title>
  <header>
    <hgroup>
      <h1>"Copies left and back"</h1>
    </hgroup>
  </header>
  if @sheets.first() is some(months) { <Sheet months={months}/> }
}
