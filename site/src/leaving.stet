// Keeps a reload, a closed tab or Back from losing what hasn't been saved.
import router

// Draw this for as long as there's something to lose.
pub view AskBeforeLeaving(question: Str) {
  task ask { await router.ask_before_leaving(question) }
}

pub const typing_question = "Leave without saving what you've typed?"

pub view KeepTyping() { <AskBeforeLeaving question={typing_question}/> }

// Goes round a field whose text is saved at Enter, or as the focus leaves it. A number may be
// refused, so typed_numbers.stet looks after those.
pub view SavedText(children: view()) {
  var is_typing = false

  <div
    class="stack"
    on.input={@is_typing = true}
    on.change={@is_typing = false}
    on.focusout={@is_typing = false}
  >
    children()
  </div>
  if @is_typing { <KeepTyping/> }
}
