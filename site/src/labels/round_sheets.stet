// A sheet for each volunteer to take round, with what to leave and a space for what comes back.
import ../book
import ../rules/issue { Edition }
import ../words
import ../rules/rounds { Round, Stop }

pub view RoundSheets(edition: Edition, rounds: List<Round>) {
  <div class="rounds">
    for round in rounds { <RoundSheet edition={edition} round={round}/> }
    if rounds.is_empty() { <p class="empty">"No shop has a bundle of this issue."</p> }
  </div>
}

view RoundSheet(edition: Edition, round: Round) {
  <article class="light">
    <header>
      <h2>
        if round.volunteer.is_empty() { "No volunteer yet" } else { {round.volunteer} }
      </h2>
      <p>"{book.paper.name} · {words.welsh_month(edition.month)}"</p>
    </header>
    <table>
      <thead>
        <tr>
          <th scope="col">"Siop / Shop"</th>
          <th scope="col" class="leave">"Gadael / Leave"</th>
          <th scope="col">"Casglu / Collect"</th>
        </tr>
      </thead>
      <tbody>
        for stop in round.stops { <StopRow stop={stop}/> }
      </tbody>
      <tfoot>
        <tr><td>"Cyfanswm / Total"</td><td class="leave">"{round.copies()}"</td><td></td></tr>
      </tfoot>
    </table>
    <p class="hint">"If a shop sold out, write 0. If you couldn't collect, leave the box empty."</p>
  </article>
}

view StopRow(stop: Stop) {
  <tr>
    <td>{stop.shop.title()}</td>
    <td class="leave">"{stop.copies}"</td>
    <td>
      for month in stop.to_collect key month { <div class="box">{words.welsh_month(month)}</div> }
    </td>
  </tr>
}
