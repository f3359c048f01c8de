import icons { Icon }
import time { YearMonth }
import ../book
import ../frame { Frame }
import ../words
import ./issue_dialog { IssueDialog }
import ./rows { sheets_of }
import ./sheet { Sheet }

type Form = closed | new_issue | issue(YearMonth)

pub view GridScreen() at "/" in Frame {
  var form = Form.closed
  var chosen_sheet = 0

  live sheets = sheets_of(book.ledger)
  live sheet = min(@chosen_sheet, @sheets.size - 1)

  // Another tab can remove the issue, and then bring it back.
  task close_form {
    run while @form is :issue(month) and not book.ledger.issues.has(month)

    @form = :closed
  }

  fn show(month: YearMonth) {
    @form = :closed
    @chosen_sheet = @sheets.find_where(months => months.has(month)) else 0
  }

  <title>"Grid · {book.paper.name}"</title>
  <header>
    <hgroup>
      <h1>"Copies left and back"</h1>
      if @sheets.get(@sheet) is some(months) { <Summary months={months}/> }
    </hgroup>
    <div class="row">
      if @sheets.size > 1 {
        <button class="ghost" disabled={@sheet == 0} on.click={@chosen_sheet = @sheet - 1}>
          <Icon name={icons.chevron_left}/>"Newer"
        </button>
        <button
          class="ghost"
          disabled={@sheet == @sheets.size - 1}
          on.click={@chosen_sheet = @sheet + 1}
        >
          "Older"<Icon name={icons.chevron_right}/>
        </button>
      }
      <button on.click={@form = :new_issue}><Icon name={icons.plus}/>"Add an issue"</button>
    </div>
  </header>
  if book.ledger.shops.is_empty() {
    <p class="empty">
      <span>
        "The grid has a row for each shop. " <a href="/shops">"Add your shops"</a> " to begin."
      </span>
    </p>
  } else if @sheets.get(@sheet) is some(months) {
    <Sheet number={@sheet} months={months} on.open_issue={@form = :issue(value)}/>
  } else {
    <p class="empty">
      "Add an issue, and type what each shop was left and sent back. Three or four past issues make a good start."
    </p>
  }
  match @form {
    :closed => {}
    :new_issue => <IssueDialog existing={none} on.save={show(value)} on.close={@form = :closed}/>
    :issue(month) => if book.ledger.issues.get(month) is some(issue) {
      <IssueDialog existing={issue} on.save={show(value)} on.close={@form = :closed}/>
    }
  }
}

view Summary(months: List<YearMonth>) {
  live issues = months.filter_map(month => book.ledger.issues.get(month))
  live missed = @issues.sum(issue => book.forecast.missed_in_all(issue))
  live returned = @issues.sum(issue => issue.returned())

  <p class="summary">
    "In {@issues.size.with_noun("issue", "issues")}, "
    <strong>"{words.copies(@returned)} came back"</strong>
    ", and shops that sold out probably "
    <strong class="missed">"missed {@missed.with_noun("sale", "sales")}"</strong>
    "."
  </p>
}
