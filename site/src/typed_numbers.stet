// The numbers that have been typed on Next issue or in Settings, and aren't saved.
//
// A number is saved at Enter, or as the focus leaves its field. Until then, or for as long as it
// can't be read, it's kept here. The browser then asks before the screen is left, and Record
// refuses (see plan/recording.stet).
import router
import ./leaving { typing_question }
import ./rules/entry { Copies }
import ./rules/issue { ShopId }
import ./rules/money { Price }
import ./rules/outlook { Batch }

// Only a figure may be left blank.
pub type Number = copies(Copies) | batch(Batch) | price(Price) | blank

// A figure's field is in the row of its `shop`.
pub data Field { id: HtmlName, label: Text, saved: Number, shop: ShopId? = none }

// `field` is as it was when `text` was typed, and `number` is none if that can't be read.
pub data Typed { field: Field, text: Text, number: Number? }

// `fields` are all of one screen's, in the order that they should be corrected.
pub helper typed_numbers(fields: List<Field>) {
  pub var typed = Map<HtmlName, Typed>()

  // The first field that doesn't show the number that's saved.
  pub live to_correct =
    fields.first_where(field => @typed.get(field.id) is some(it) and it.number != field.saved)

  pub fn is_unreadable(field: Field) -> Bool {
    @typed.get(field.id) is some(it) and it.number is none
  }

  pub fn keep(field: Field, text: Str, number: Number?) {
    @typed[field.id] = Typed { field, text, number }
  }

  // The field goes back to showing what's saved, which is the old number if a save was refused.
  pub fn forget(field: Field) { @typed.swap_remove(field.id) }

  // Typing gives way when Undo or another tab changes the number under it. A shop that has stopped
  // has no field, and no figure.
  task give_way {
    restart on fields

    @typed.retain((id, it) => {
      it.field.saved == (fields.first_where(field => field.id == id)?.saved else :blank)
    })
  }

  task ask_before_leaving {
    run while @to_correct is not none

    await router.ask_before_leaving(typing_question)
  }
}
