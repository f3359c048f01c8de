// The field for any number on Next issue or in Settings, apart from a figure.
import editing { Draft }
import ./rules/entry { max_copies }
import ./typed_numbers { Field, Number, typed_numbers }

// It takes numbers of the kind that's saved. Its children go under it, as a hint.
pub view NumberField(field: Field, numbers: typed_numbers, on.enter: Number, children: view()) {
  // This only reads the text, as the browser's language writes numbers. A draft can't be generic,
  // so it has a part for each kind.
  var draft = Draft.of(field.saved)
  var is_left = false

  live is_wrong = @is_left and @draft.value() is none
  live text: Text = match field.saved {
    :price(_) => @draft.price.text()
    :batch(_) => @draft.batch.text()
    else => @draft.copies.text()
  }

  task show_saved {
    run while not numbers.typed.has(field.id)
    restart on field.saved

    @draft.set(field.saved)
  }

  fn keep() {
    @is_left = false
    numbers.keep(field, @text, @draft.value())
  }

  fn enter() {
    on.enter(@draft.value() else return)
    numbers.forget(field)
  }

  <label
    on.input={keep()}
    on.keydown.enter={@is_left = true}
    on.focusout={@is_left = true}
    on.change={enter()}
  >
    if field.saved is :price(_) { "{field.label}, in pounds" } else { {field.label} }
    match field.saved {
      :price(_) => <Input field={field} aria-invalid={@is_wrong} value={edit @draft.price}/>
      :batch(_) => <Input field={field} aria-invalid={@is_wrong} value={edit @draft.batch}/>
      else => <Input field={field} aria-invalid={@is_wrong} value={edit @draft.copies}/>
    }
    children()
  </label>
  if @is_wrong {
    <p class="alert danger" role="alert">"“{field.label}” needs {needs(field.saved)}."</p>
  }
}

view Input(field: Field, ...input) {
  <input
    id={field.id}
    name={field.id}
    inputmode={if field.saved is :price(_) { "decimal" } else { "numeric" }}
    ...
  />
}

fn needs(kind: Number) -> Text {
  match kind {
    :price(_) => "an amount from £0 to £100 in whole pence, typed like 0.85"
    :batch(_) => "a whole number from 1 to 1,000"
    else => "a whole number from 0 to {max_copies.with_commas()}"
  }
}
