// Record puts the plan in the grid, but only if that's what the screen showed. So it refuses in
// three cases:
// - A field doesn't show the number that the plan is using.
// - The same click found that another tab had changed the paper.
// - The run can't be divided. The button goes then, but the click may be what has saved the cause.
import icons { Icon }
import router
import widgets/toasts
import ../book
import ../typed_numbers { typed_numbers }
import ../words
import ./plan

pub view RecordButton(numbers: typed_numbers) {
  var attempts = 0

  // Pressing the button takes the focus from a field, which saves it. If that finds the tab out of
  // date, the plan changes before the click, unseen. A change that was lost before the press is
  // different, since the new plan has been on the screen, so it mustn't stop this click.
  fn press() { plan.forget_lost_change() }

  // It reads the plan afresh, since a field that was being typed in has only just been saved.
  fn record() {
    @attempts += 1
    if numbers.to_correct is not none { return }
    if plan.has_lost_change {
      plan.forget_lost_change()
      toasts.show("Nothing was recorded. Check the plan, and try again.", kind: :error)
      return
    }

    :divided(issue) = copy plan.outcome else return
    if not book.change(paper => paper.ledger.add_issue(copy issue)) { return }
    toasts.show(
      "{words.long_month(issue.month())} is in the grid, ready for its returns.",
      kind: :success,
    )
    router.push("/labels")
  }

  // A toast with a button goes when its task stops, so only one of these ever shows.
  task ask_to_correct {
    run while @attempts > 0
    restart on @attempts

    label = numbers.to_correct?.label else return
    notice = "Nothing was recorded. Correct “{label}” first."
    if await toasts.show_with_button(notice, "Go to it", kind: :error) { go_to_correct() }
  }

  fn go_to_correct() {
    field = numbers.to_correct else return
    if field.shop is some(id) { Window.scroll_to_row("bundles", "{id}", 0.0) }
    Window.focus(field.id)
  }

  if plan.outcome is :divided(_) {
    <button class="primary" on.pointerdown={press()} on.click={record()}>
      <Icon name={icons.tags}/>"Record and make labels"
    </button>
  }
}
