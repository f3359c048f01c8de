// What goes round every screen.
import icons { Icon }
import router
import widgets/dialog
import widgets/shortcuts { Command }
import widgets/toasts
import widgets/tooltips
import ./book
import ./notice { Notice }

type Shortcut = undo | redo

const commands = [
  Command { id: Shortcut.undo, label: "Undo", keys: "mod+z" },
  Command { id: Shortcut.redo, label: "Redo", keys: "mod+shift+z" },
  Command { id: Shortcut.redo, label: "Redo", keys: "mod+y" },
]

pub view Frame(children: view()) {
  var listener = shortcuts.Listener()

  <div
    class="shell"
    on.keydown={match @listener.press(event, commands) {
      some(:undo) => book.undo_change()
      some(:redo) => book.redo_change()
      none => {}
    }}
  >
    <header>
      <a class="brand" href="/"><Icon name={icons.newspaper}/>{book.paper.name}</a>
      <nav>
        <NavLink to="/" section="" icon={icons.grid_3x3}>"Grid"</NavLink>
        <NavLink to="/plan" section="plan" icon={icons.split}>"Next issue"</NavLink>
        <NavLink to="/labels" section="labels" icon={icons.tags}>"Labels"</NavLink>
        <NavLink to="/accounts" section="accounts" icon={icons.pound_sterling}>"Accounts"</NavLink>
        <NavLink to="/shops" section="shops" icon={icons.store}>"Shops"</NavLink>
        <NavLink to="/settings" section="settings" icon={icons.settings}>"Settings"</NavLink>
      </nav>
      <div class="row">
        <button
          class="ghost icon"
          aria-label="Undo"
          data-tip="Undo"
          disabled={not book.can_undo}
          on.click={book.undo_change()}
        >
          <Icon name={icons.undo_2}/>
        </button>
        <button
          class="ghost icon"
          aria-label="Redo"
          data-tip="Redo"
          disabled={not book.can_redo}
          on.click={book.redo_change()}
        >
          <Icon name={icons.redo_2}/>
        </button>
      </div>
    </header>
    <main class="flow">
      <Notice/>
      children()
    </main>
    <dialog.ConfirmDialog/>
    <toasts.ToastList/>
    <tooltips.Tooltips/>
  </div>
}

view NavLink(to: Href, section: Str, icon: icons.Drawing, children: view()) {
  live is_current = (router.segments().first() else "") == section

  <a href={to} aria-current={if @is_current { "page" }}>
    <Icon name={icon}/>children()
  </a>
}
