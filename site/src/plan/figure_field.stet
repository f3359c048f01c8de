// The field in which a shop's bundle is set by hand.
import unicode
import ../book
import ../rules/commas { without_commas }
import ../rules/entry { Copies }
import ../rules/issue { ShopId }
import ../typed_numbers { Field, Number, typed_numbers }
import ./plan

pub fn figure_field(id: ShopId) -> Field {
  Field {
    id: "figure-{id}",
    label: "Your figure for {book.ledger.shops[id].title()}",
    saved: if plan.by_hand.get(id) is some(copies) { :copies(copies) } else { :blank },
    shop: id,
  }
}

fn read_copies(text: Str) -> Copies? {
  digits = try without_commas(unicode.trim(text))
  Copies.of(try digits.to_int())
}

expect ["0", " 15 ", "9,999", "1,5", "10,000"].map(read_copies) == [0, 15, 9_999, none, none]

fn read_figure(text: Str) -> Number? {
  if text.is_blank() { :blank } else { :copies(try read_copies(text)) }
}

// A long table only draws the rows in view, so this keeps nothing itself.
pub view FigureField(id: ShopId, numbers: typed_numbers) {
  live field = figure_field(id)
  live saved = if @field.saved is :copies(copies) { "{copies}" } else { "" }

  fn enter(text: Str) {
    if read_figure(text) is none { return }
    plan.set_by_hand(id, read_copies(text))
    numbers.forget(@field)
  }

  <input
    id={@field.id}
    inputmode="numeric"
    autocomplete="off"
    aria-label={@field.label}
    aria-invalid={numbers.is_unreadable(@field)}
    value={numbers.typed.get(@field.id)?.text else @saved}
    on.input={numbers.keep(@field, value, read_figure(value))}
    on.change={enter(value)}
  />
}
