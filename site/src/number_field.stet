// A number that's saved at Enter, or as the focus leaves it.

// A draft can't be generic, so the caller keeps it, ties `control` to it, gives its value as
// `typed` and sets it at `on.show`. Text that can't be read stays there, with `problem` under it.
pub view NumberField<T: Copy + Equal + Owned>(
  label: Str,
  problem: Str,
  saved: T,
  typed: T?,
  on.enter: T,
  on.show: T,
  control: view(Bool),
) {
  var is_left = false

  task follow {
    restart on saved
    on.show(saved)
  }

  fn enter() {
    on.enter(typed else return)
    on.show(saved)  // It's the old number if the change was refused.
  }

  live is_wrong = @is_left and typed is none

  <label
    on.input={@is_left = false}
    on.keydown.enter={@is_left = true}
    on.focusout={@is_left = true}
    on.change={enter()}
  >
    {label} control(@is_wrong)
  </label>
  if @is_wrong { <p class="alert danger" role="alert">{problem}</p> }
}
