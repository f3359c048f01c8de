// A sheet for each volunteer to take round, with what to leave and a space for what comes back.
import ../book
import ../rules/issue { Edition, Issue }
import ../words
import ../rules/rounds { Round, Stop, rounds_of }

// Balances are as they stand now, so an earlier issue's sheets have none.
pub view RoundSheets(issue: Issue) {
  live with_money = book.ledger.latest_month() == issue.month()
  live rounds = rounds_of(book.ledger, issue, with_money: @with_money)

  <div class="rounds">
    for round in @rounds {
      <RoundSheet edition={issue.edition} round={round} with_money={@with_money}/>
    }
    if @rounds.is_empty() { <p class="empty">"No shop has a bundle of this issue."</p> }
  </div>
}

view RoundSheet(edition: Edition, round: Round, with_money: Bool) {
  <article class="light" class.with-money={with_money}>
    <header>
      <h2>
        if round.volunteer.is_empty() { "No volunteer yet" } else { {round.volunteer} }
      </h2>
      <p>"{book.paper.name} · {words.welsh_month(edition.month)}"</p>
    </header>
    <table>
      <thead>
        <tr>
          <th scope="col">"Siop / Shop"</th>
          <th scope="col" class="leave">"Gadael / Leave"</th>
          <th scope="col" class="collect">"Casglu / Collect"</th>
          if with_money {
            <th scope="col" class="owed">"Dyled / Owes"</th>
            <th scope="col" class="received">"Derbyniwyd / Received"</th>
          }
        </tr>
      </thead>
      <tbody>
        for stop in round.stops { <StopRow stop={stop} with_money={with_money}/> }
      </tbody>
      <tfoot>
        <tr>
          <td>"Cyfanswm / Total"</td><td class="leave">"{round.copies()}"</td><td></td>
          if with_money { <td class="owed">{words.money(round.debt())}</td><td></td> }
        </tr>
      </tfoot>
    </table>
    <p class="hint">"If a shop sold out, write 0. If you couldn't collect, leave the box empty."</p>
  </article>
}

view StopRow(stop: Stop, with_money: Bool) {
  <tr>
    <td>{stop.shop.title()}</td>
    <td class="leave">"{stop.copies}"</td>
    <td>
      for month in stop.to_collect key month {
        <div class="box">
          <span>
            {words.welsh_month(month)}
            if with_money
                and book.ledger.issues.get(month) is some(due)
                and due.edition.price is some(price) {
              ": " <span class="bill">"{due.bundle(stop.id)} left, at {words.money(price)}"</span>
            }
          </span>
        </div>
      }
    </td>
    if with_money {
      <td class="owed">{words.balance(stop.balance)}</td>
      <td><div class="money-box">"£"</div></td>
    }
  </tr>
}
