// Says when an issue's parts don't add up to the run that was printed.
import ./rules/issue { Issue }
import ./words

pub view Mismatch(issue: Issue) {
  if issue.edition.kept_run is some(run) and issue.unaccounted() != 0 {
    <p class="mismatch alert warning screen-only" role="status">
      {describe(issue.unaccounted(), run)}
    </p>
  }
}

// This one fits the heading of a column.
pub view BriefMismatch(issue: Issue) {
  if issue.edition.kept_run is some(run) and issue.unaccounted() != 0 {
    count = issue.unaccounted()
    way = if count > 0 { "short of" } else { "more than" }
    <strong class="mismatch brief" data-tip={describe(count, run)}>
      "{count.abs().with_commas()} {way} {run.with_commas()}"
    </strong>
  }
}

fn describe(unaccounted: Int, run: Int) -> Text {
  (count, printed) = (unaccounted.abs().with_commas(), "the {words.copies(run)} printed")
  if unaccounted < 0 { return "The parts come to {count} more than {printed}." }
  "{count} of {printed} {if unaccounted == 1 { "isn't" } else { "aren't" }} accounted for."
}

expect describe(1, 1_200) == "1 of the 1,200 copies printed isn't accounted for."
