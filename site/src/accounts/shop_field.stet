// Picks a shop by typing any part of its name or village.
import text_search
import unicode
import widgets/combobox
import ../book
import ../rules/issue { ShopId }
import ../rules/ledger { Ledger, Shop, is_same_name }

// What's in the field. `picked` tells apart two shops that have one title.
pub data Choice { text: Text = "", picked: ShopId? = none }

pub fn Choice.of(ledger: Ledger, id: ShopId) -> Choice {
  Choice { text: ledger.shops[id].title(), picked: id }
}

// The shops whose whole name this is.
fn Choice.named(self, ledger: Ledger) -> List<ShopId> {
  ledger.shops.keys().filter(id => is_same_name(ledger.shops[id].title(), @text))
}

// The shops to offer. The first is highlighted, and Enter picks it.
fn Choice.matches(self, ledger: Ledger) -> List<ShopId> {
  // A shop's whole name never highlights a shop of another name.
  claim every _, shop in ledger.shops {
    if is_same_name(shop.title(), @text) {
      result.size > 0 and is_same_name(ledger.shops[result[0]].title(), @text)
    }
  }

  // Any other shop that has the text in its name can still be chosen.
  claim every id, shop in ledger.shops {
    if text_search.contains(shop.title(), unicode.trim(@text)) { result.has(id) }
  }

  (named, typed) = (@named(ledger), unicode.trim(@text))
  named + ledger.shops.keys().filter(id => {
    not named.has(id) and text_search.contains(ledger.shops[id].title(), typed)
  })
}

// It's none unless the text leaves no doubt. It goes by the text, so that it can't be another
// shop than the one that's showing, whatever another tab has done.
pub fn Choice.shop(self, ledger: Ledger) -> ShopId? {
  // Unless another was picked, a shop's whole name never stands for a shop of another name.
  claim every _, shop in ledger.shops {
    if @picked is none and is_same_name(shop.title(), @text) and result is some(id) {
      is_same_name(ledger.shops[id].title(), @text)
    }
  }

  if @picked is some(id) and ledger.shops.get(id)?.title() == @text { return id }
  if @picked is not none or @text.is_blank() { return none }
  named = @named(ledger)
  [only] = (if named.is_empty() { @matches(ledger) } else { named }) else return none
  only
}

pub view ShopField(edit choice: Choice, on.pick) {
  fn pick(id: ShopId) {
    @choice = Choice.of(book.ledger, id)
    on.pick()
  }

  <combobox.Combobox
    id="payment-shop"
    autofocus
    aria-label="Shop"
    mode={:auto_highlight}
    text={@choice.text}
    options={@choice.matches(book.ledger)}
    no_options="No shop matches."
    on.input={@choice = Choice { text: value }}
    on.pick={pick(value)}
  >
    view row(id) { {book.ledger.shops.get(id)?.title() else ""} }
  </combobox.Combobox>
}

test "a shop is only chosen by text that names no other" {
  var ledger = Ledger()
  for village in ["", "Rhydygro", "Penrhos Fach"] {
    ledger.add_shop(Shop { name: "Y Post", village })
  }

  typed = ["", "post", " y post ", "RHYD", "Y Becws"]
  expect typed.map(text => Choice { text }.shop(ledger)) == [none, none, 1, 2, none]
  expect Choice { text: "Y Post", picked: 2 }.shop(ledger) is none
}
