// The paper that's saved in this browser, and what follows from it.
import locale
import storage
import time { Date }
import extra/undo
import widgets/dialog
import widgets/toasts
import ./rules/example { example_paper }
import ./rules/forecast { Forecast }
import ./rules/ledger { Refusal }
import ./rules/paper { Paper }

const storage_key = "paper"

pub var this_month = today().year_month()

var history = undo.History<Paper>.new(max_steps: 100)

// Undo would erase another tab's work, so the history ends when one saves.
live store = storage.slot(
  storage_key,
  example_paper(@this_month),
  area: :unsent,
  on.outside_change: @history.clear(),
)

pub live paper = @store.value
pub live ledger = @paper.ledger
pub live summer = @paper.summer
pub live forecast = Forecast(@ledger, @summer)
pub live is_unreadable = @store.is_unreadable
pub live is_unsaved = @store.has_failed
pub live can_undo = @history.can_undo()
pub live can_redo = @history.can_redo()

// Makes a change as one step of Undo, and saves it. If it returns false, nothing was changed, and
// the treasurer has been told.
pub fn change(make_change: pure fn(edit Paper) fails Refusal) -> ignorable Bool {
  before = copy @paper
  if not save(before, make_change) { return false }
  if before != @paper { @history.record(before) }
  true
}

pub fn undo_change() {
  var restored = copy @paper
  if @history.undo(edit restored) { save(copy @paper, saved => saved = copy restored) }
}

pub fn redo_change() {
  var restored = copy @paper
  if @history.redo(edit restored) { save(copy @paper, saved => saved = copy restored) }
}

type OutOfDate {}

// A tab that was frozen hasn't heard other tabs' saves, so what it showed may not be what's saved.
// It catches up here, and the change is refused.
fn save(shown: Paper, make_change: pure fn(edit Paper) fails Refusal) -> ignorable Bool {
  @store.change(saved => {
    if saved != shown { fail OutOfDate {} }
    make_change(edit saved)
    saved.drop_lapsed_figures()
  }) catch OutOfDate(_) {
    say_out_of_date()
    return false
  }

  true
}

// Asks before records are destroyed. A yes only counts for the paper that it was asked about.
pub fn confirm(question: Str, accept: Str, detail: Str = "") -> Bool {
  shown = copy @paper
  is_yes = await dialog.confirm(question, detail: detail, accept: accept, is_destructive: true)
  if is_yes and @paper != shown {
    say_out_of_date()
    return false
  }

  is_yes
}

fn say_out_of_date() {
  toasts.show("Another tab has changed the paper, so that wasn't done. Try it again.", kind: :error)
}

// The last saved text that couldn't be read as a paper. The slot sets it aside at the next save.
pub fn damaged_text() -> Text? {
  Storage.get(:unsent, if @is_unreadable { storage_key } else { "{storage_key}.unread" })
}

pub fn today() -> Date { locale.local_date(Clock.now()) else time.date(Clock.now()) }
