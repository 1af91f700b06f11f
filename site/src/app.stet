// The frame that every screen is drawn in.
import calls { CallError }
import widgets/tooltips
import ./views/overview
import ./views/store_screen

pub view Frame(children: view()) {
  <div>
    <header class="top-bar dark">
      <a class="home" href="/"><img src="/icon.svg" alt=""/>"Backup Power Register"</a>
    </header>
    <main class="screen">children()</main>
    <tooltips.Tooltips/>
  </div>
}

view NotFound(error: CallError) at else in Frame {
  <title>"Not found"</title>
  <div class="empty"><h1>{error.message}</h1><a href="/">"See all stores"</a></div>
}
