// Keeps a reload, a closed tab or Back from losing what hasn't been saved.
import router

// Draw this for as long as there's something to lose.
pub view AskBeforeLeaving(question: Str) {
  task ask { await router.ask_before_leaving(question) }
}
