// A sheet for each volunteer to take round, with what to leave and a space for what comes back.
import ../book
import ../rules/issue { Edition, Issue }
import ../words
import ../rules/rounds { Round, Stop, money_rounds_of, rounds_of }

// Balances are as they stand now, so an earlier issue's sheets have none.
pub view RoundSheets(issue: Issue) {
  live rounds = if book.ledger.latest_month() == issue.month() {
    money_rounds_of(book.ledger, issue)
  } else {
    rounds_of(book.ledger, issue)
  }

  <div class="rounds">
    for round in @rounds {
      <RoundSheet edition={issue.edition} round={round}/>
    }
    if @rounds.is_empty() { <p class="empty">"No shop has a bundle of this issue."</p> }
  </div>
}

view RoundSheet(edition: Edition, round: Round) {
  live debt = round.debt()

  <article class="light" class.with-money={@debt is not none}>
    <header>
      <h2>
        if round.volunteer.is_empty() { "No volunteer yet" } else { {round.volunteer} }
      </h2>
      <p>"{book.paper.name} · {words.welsh_month(edition.month)}"</p>
    </header>
    <table>
      <thead>
        <tr>
          <th scope="col">"Siop / Shop"</th>
          <th scope="col" class="leave">"Gadael / Leave"</th>
          <th scope="col" class="collect">"Casglu / Collect"</th>
          if @debt is not none {
            <th scope="col" class="owed">"Dyled / Owes"</th>
            <th scope="col" class="received">"Derbyniwyd / Received"</th>
          }
        </tr>
      </thead>
      <tbody>
        for stop in round.stops { <StopRow stop={stop}/> }
      </tbody>
      <tfoot>
        <tr>
          <td>"Cyfanswm / Total"</td><td class="leave">"{round.copies()}"</td><td></td>
          if @debt is some(debt) { <td class="owed">{words.money(debt)}</td><td></td> }
        </tr>
      </tfoot>
    </table>
    <p class="hint">"If a shop sold out, write 0. If you couldn't collect, leave the box empty."</p>
  </article>
}

view StopRow(stop: Stop) {
  <tr>
    <td>{stop.shop.title()}</td>
    <td class="leave">"{stop.copies}"</td>
    <td>
      for due in stop.to_collect {
        <div class="box">
          <span>
            {words.welsh_month(due.month)}
            if due.price is some(price) {
              ": " <span class="bill">"{due.left} left, at {words.money(price)}"</span>
            }
          </span>
        </div>
      }
    </td>
    if stop.balance is some(balance) {
      <td class="owed">{words.balance(balance)}</td>
      <td><div class="money-box">"£"</div></td>
    }
  </tr>
}
