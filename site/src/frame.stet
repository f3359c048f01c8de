// What goes round every screen.
import icons { Icon }
import ./book

pub view Frame(children: view()) {
  <div class="shell">
    <header>
      <a class="brand" href="/"><Icon name={icons.newspaper}/>{book.paper.name}</a>
    </header>
    <main class="flow">children()</main>
  </div>
}
