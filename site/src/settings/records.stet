// Backups, and the three ways to replace the whole paper.
import browser
import icons { Icon }
import json
import router
import uploads
import widgets/toasts
import ../book
import ../rules/example { example_paper }
import ../rules/paper { Paper, month_after, unnamed }
import ./spreadsheet { to_csv }

pub view Records() {
  var chosen: File? = none
  var has_damaged_records = book.damaged_text() is not none

  // The button's handler can't ask the question. Its field is replaced after each choice, and that
  // would withdraw it.
  task restore_chosen {
    run while @chosen is not none

    if @chosen is some(file) { await restore(file) }
    @chosen = none
  }

  <section class="card stack">
    <hgroup>
      <h2>"Your records"</h2>
      <p>"They're kept only in this browser, so download a backup after each issue."</p>
    </hgroup>
    <div class="row">
      <button class="primary" on.click={download_backup()}>
        <Icon name={icons.download}/>"Download a backup"
      </button>
      <uploads.FileButton accept=".json" multiple={false} on.files={@chosen = value.first()}>
        <Icon name={icons.upload}/>"Restore a backup"
      </uploads.FileButton>
      <button on.click={download(to_csv(book.ledger, book.forecast), "csv")}>
        <Icon name={icons.sheet}/>"Download for a spreadsheet"
      </button>
      if @has_damaged_records {
        <button on.click={download_damaged()}>
          <Icon name={icons.download}/>"Download the damaged records"
        </button>
      }
      <button class="ghost end" on.click={start_afresh()}>"Start a new paper"</button>
      <button class="ghost" on.click={load_example()}>"Load the example"</button>
    </div>
  </section>
}

pub fn download_backup() { download(json.encode(book.paper), "json") }

pub fn download_damaged() {
  if book.damaged_text() is some(text) { Files.download(File([text], "damaged.json")) }
}

fn download(contents: Str, extension: Str) {
  Files.download(File([contents], "{book.paper.name} {book.this_month}.{extension}"))
}

fn read_backup(text: Str) -> Paper? {
  paper = try json.try_decode<Paper>(text)
  has_sound_figures = paper.by_hand.all((id, _) => paper.can_have_figure(id))
  if paper.ledger.has_sound_ids() and has_sound_figures { paper } else { none }
}

fn restore(file: File) {
  text = await Files.read_text(file) else ""
  paper = read_backup(text) else {
    toasts.show("That file isn't a backup, or it's damaged. Nothing was changed.", kind: :error)
    return
  }

  await replace_paper(paper, "Restore {paper.name}?", "Restore")
}

pub action start_afresh() {
  skip if running

  blank = Paper.blank(unnamed, month_after(book.this_month))
  await replace_paper(blank, "Start a new paper?", "Start")
}

action load_example() {
  skip if running

  await replace_paper(example_paper(book.this_month), "Load the example?", "Load")
}

fn replace_paper(replacement: Paper, question: Str, accept: Str) {
  shops = book.ledger.shops.size.with_noun("shop", "shops")
  issues = book.ledger.issues.size.with_noun("issue", "issues")
  detail = "This replaces {book.paper.name}, with its {shops} and {issues}."
  if await book.confirm(question, accept, detail: detail) {
    if book.change(paper => paper = copy replacement) { router.push("/") }
  }
}
