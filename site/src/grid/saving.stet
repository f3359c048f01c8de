// Saves what's typed, pasted or cleared in the grid, as one step of Undo.
import extra/data_table/grid
import widgets/toasts
import ../book
import ../words
import ./rows { ShopRow, is_below_promise, save_row }

pub fn save_edits(edits: List<grid.Edit<ShopRow>>) {
  is_saved = book.change(
    paper => for it in edits { save_row(edit paper.ledger, it.before, it.after) }
  ) catch _ {
    toasts.show(
      "Another tab has just changed that square, so your figure wasn't saved.",
      kind: :error,
    )
    return
  }

  if is_saved { warn_of_promises(edits) }
}

fn warn_of_promises(edits: [grid.Edit<ShopRow>]) {
  promises = edits.filter(it => is_below_promise(book.ledger, it.before, it.after)).map(it => {
    shop = book.ledger.shops[it.after.id]
    "{shop.title()} is promised {words.copies(shop.minimum)}."
  })

  if promises.is_empty() { return }
  toasts.show("Saved, but below a promise. {promises.join(" ")}", kind: :warning, duration: 15s)
}
