// The frame round every screen.
import icons { Icon }
import router
import ../parts/glyphs { Glyph }

pub view Layout(children: view()) {
  <div class="shell side">
    <header>
      <a class="brand" href="/">
        <Glyph kind={:trolley}/>
        <span><small>"Flower Trolley "</small>"Return Book"</span>
      </a>
      <nav>
        <NavLink section=""><Icon name={icons.book_open}/>"Overview"</NavLink>
        <NavLink section="slips"><Icon name={icons.receipt_text}/>"Slips"</NavLink>
      </nav>
      <small class="muted wide-only">"This book is kept in this browser, and nowhere else."</small>
    </header>
    <main class="flow">children()</main>
  </div>
}

view NavLink(section: Str, children: view()) {
  live is_current = (router.segments().first() else "") == section

  <a href="/{section}" aria-current={if @is_current { "page" }}>
    children()
  </a>
}
