// The field in which a shop's bundle is set by hand.
import unicode
import ../book
import ../rules/entry { Copies }
import ../rules/issue { ShopId }
import ./plan

// What's been typed and isn't saved. The screen keeps it, since a row isn't always drawn.
pub type Typed = Map<ShopId, Text>

// A comma only parts thousands, as in the print run's field.
fn read_copies(text: Str) -> Copies? {
  trimmed = unicode.trim(text)
  copies = try Copies.of(try trimmed.replace(",", "").to_int())
  if trimmed.has(',') and trimmed != copies.with_commas() { return none }
  copies
}

expect ["0", " 15 ", "9,999", "1,5", "10,000"].map(read_copies) == [0, 15, 9_999, none, none]

pub fn is_unreadable(text: Str) -> Bool { not text.is_blank() and read_copies(text) is none }

// The first shop whose field doesn't show the figure that the plan is using.
pub fn shop_to_correct(typed: Typed) -> ShopId? {
  book.ledger.open_shops().first_where(id => {
    typed.get(id) is some(text)
      and (is_unreadable(text) or read_copies(text) != plan.by_hand.get(id))
  })
}

pub fn figure_label(id: ShopId) -> Text { "Your figure for {book.ledger.shops[id].title()}" }

pub view FigureField(id: ShopId, edit typed: Typed) {
  live saved = if plan.by_hand.get(id) is some(copies) { "{copies}" } else { "" }
  live text: Text = @typed.get(id) else @saved

  fn enter(entered: Str) {
    if is_unreadable(entered) { return }
    plan.set_by_hand(id, read_copies(entered))
    @typed.swap_remove(id)  // It shows the old figure if the change was refused.
  }

  <input
    id="figure-{id}"
    inputmode="numeric"
    autocomplete="off"
    aria-label={figure_label(id)}
    aria-invalid={is_unreadable(@text)}
    value={@text}
    on.input={@typed[id] = value}
    on.change={enter(value)}
  />
}
