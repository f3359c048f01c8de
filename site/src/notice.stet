// Says so when the page isn't showing the treasurer's own paper, or couldn't save it.
import ./book
import ./leaving { AskBeforeLeaving }
import ./rules/paper { unnamed }
import ./settings/records

pub view Notice() {
  if book.is_unsaved {
    <p class="notice alert danger screen-only" role="alert">
      "Your latest changes haven't been saved, since this browser won't store them. "
      <button class="link" on.click={records.download_backup()}>"Download a backup"</button>
      " before you close this tab."
    </p>
    <AskBeforeLeaving question="Your latest changes will be lost when this tab closes. Carry on?"/>
  }
  if book.is_unreadable {
    <p class="notice alert danger screen-only" role="alert">
      "The records in this browser couldn't be read, so this is the example. "
      <button class="link" on.click={records.download_damaged()}>"Download them"</button>
      ", or " <a href="/settings">"restore a backup"</a> "."
    </p>
  } else if book.paper.is_example {
    <p class="notice alert screen-only">
      "This is an invented paper to try. Type in the grid, and watch the next issue's bundles change. "
      <button class="link" on.click={records.start_afresh()}>"Start your own"</button>
    </p>
  } else if book.paper.name == unnamed {
    <p class="notice alert screen-only">
      "Your paper's name and prices go in " <a href="/settings">"its settings"</a> "."
    </p>
  }
}
