// The frame round every screen.
import icons { Icon }
import router
import ../parts/glyphs { Glyph }

pub view Layout(children: view()) {
  live section = router.segments().first() else ""

  <div class="shell side">
    <header>
      <a class="brand" href="/">
        <Glyph kind={:trolley}/>
        <span><small>"Flower Trolley "</small>"Return Book"</span>
      </a>
      <nav>
        <a href="/" aria-current={if @section == "" { "page" }}>
          <Icon name={icons.book_open}/>"Overview"
        </a>
      </nav>
      <small class="muted wide-only">"This book is kept in this browser, and nowhere else."</small>
    </header>
    <main class="flow">children()</main>
  </div>
}
