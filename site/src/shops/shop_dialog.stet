// Adds shops, or changes one.
import text_search
import unicode
import widgets/combobox
import widgets/dialog
import ../book
import ../leaving { KeepTyping }
import ../rules/entry { Copies }
import ../rules/issue { ShopId }
import ../rules/ledger { Ledger, Refusal, Shop, is_same_name }

// With no `id`, it stays open after each shop, since a new paper has thirty to type.
pub view ShopDialog(id: ShopId?, on.close) {
  var opened_with = saved_shop(id) else Shop { name: "" }
  var draft = @opened_with
  var minimum: Copies? = if @draft.minimum > 0 { @draft.minimum } else { none }
  var problem: Text? = none
  var is_touched = false
  var last_added: Text? = none

  live title = if id is none { "Add shops" } else { "Change this shop" }

  fn submit() {
    shop = tidied(book.ledger, @opened_with, Shop { ..@draft, minimum: @minimum else 0 })
    @problem = problem_with(book.ledger, id, shop)
    if @problem is not none { return }
    is_saved = save(id, @opened_with, shop) catch refusal {
      @problem = explain(refusal)
      return
    }

    if not is_saved { return }
    if id is not none { return on.close() }
    (@draft, @minimum, @last_added) =
      (Shop { name: "", volunteer: shop.volunteer }, none, shop.title())
    @is_touched = false
    Window.focus("shop-name")
  }

  <dialog.Dialog aria-label={@title} on.close={on.close()}>
    <form on.input={@is_touched = true} on.submit={submit()}>
      <h2>{@title}</h2>
      <div class="fields pairs">
        <label>
          "Name" <input id="shop-name" autofocus autocomplete="off" value={edit @draft.name}/>
        </label>
        <label>"Village" <input value={edit @draft.village}/></label>
        <label>
          "Volunteer"
          <combobox.Combobox
            text={@draft.volunteer}
            options={volunteers_like(book.ledger, @draft.volunteer)}
            on.input={@draft.volunteer = value}
            on.pick={@draft.volunteer = value}
          >
            view row(name) { {name} }
          </combobox.Combobox>
        </label>
        <label>
          "Promised minimum" <input inputmode="numeric" placeholder="None" value={edit @minimum}/>
        </label>
      </div>
      <label>
        <input type="checkbox" checked={edit @draft.has_visitors}/>"Gets summer visitors"
      </label>
      if id is not none {
        <label><input type="checkbox" checked={edit @draft.is_open}/>"Still takes the paper"</label>
      }
      if @problem is some(message) {
        <p class="alert danger" role="alert">{message}</p>
      } else if @last_added is some(name) {
        <p class="alert success" role="status">"Added {name}."</p>
      }
      <footer>
        <button class="primary">
          if id is none { "Add" } else { "Save" }
        </button>
        <button type="button" on.click={on.close()}>"Close"</button>
      </footer>
    </form>
  </dialog.Dialog>
  if @is_touched { <KeepTyping/> }
}

fn saved_shop(id: ShopId?) -> Shop? { book.ledger.shops.get(try id) }

fn save(id: ShopId?, seen: Shop, shop: Shop) -> Bool {
  book.change(paper => {
    if id is some(known) {
      paper.ledger.change_shop(known, seen, copy shop)
      if is_respelling(seen, shop.volunteer) { paper.ledger.respell_volunteer(shop.volunteer) }
    } else {
      paper.ledger.add_shop(copy shop)
    }
  })
}

table explain(refusal: Refusal) -> Str {
  :out_of_ids => "These records are damaged, so no shop can be added. Restore an earlier backup."
  else        => "Another tab has changed this shop. Close this, and open it again."
}

fn volunteers_like(ledger: Ledger, typed: Str) -> List<Text> {
  var names = List<Text>()
  for _, shop in ledger.shops {
    is_new = not shop.volunteer.is_empty() and not names.has(shop.volunteer)
    if is_new and text_search.contains(shop.volunteer, typed) { names.push(shop.volunteer) }
  }

  names
}

fn is_respelling(shop: Shop, volunteer: Str) -> Bool {
  volunteer != shop.volunteer and is_same_name(volunteer, shop.volunteer)
}

// A shop that joins a round takes the spelling that's in use, so that "mair" doesn't start another.
fn tidied(ledger: Ledger, was: Shop, shop: Shop) -> Shop {
  typed = unicode.trim(shop.volunteer)
  in_use = ledger.shops.values().first_where(other => is_same_name(other.volunteer, typed))
  Shop {
    ..shop,
    name: unicode.trim(shop.name),
    village: unicode.trim(shop.village),
    volunteer: if is_respelling(was, typed) { typed } else { in_use?.volunteer else typed },
  }
}

fn problem_with(ledger: Ledger, id: ShopId?, shop: Shop) -> Text? {
  if shop.name.is_empty() { return "Give the shop a name." }
  if ledger.shops.any(
    (other_id, other) => other_id != id and is_same_name(other.title(), shop.title())
  ) {
    return "There's already a shop called {shop.title()}."
  }

  none
}
