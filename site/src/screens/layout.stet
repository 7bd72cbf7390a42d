// The frame round every screen.
import icons { Icon }
import router
import widgets/dialog
import widgets/toasts
import widgets/tooltips
import ../forms/slip_form { SlipDialog }
import ../parts/glyphs { Glyph }
import ../parts/notices { Notices }

pub view Layout(children: view()) {
  <div class="shell side">
    <header>
      <a class="brand" href="/">
        <Glyph kind={:trolley}/>
        <span><small>"Flower Trolley "</small>"Return Book"</span>
      </a>
      <nav>
        <NavLink href="/"><Icon name={icons.book_open}/>"Overview"</NavLink>
        <NavLink href="/handovers"><Icon name={icons.truck}/>"Handovers"</NavLink>
        <NavLink href="/slips"><Icon name={icons.receipt_text}/>"Slips"</NavLink>
        <NavLink href="/parties"><Icon name={icons.users}/>"Parties"</NavLink>
        <NavLink href="/invoices"><Icon name={icons.receipt_euro}/>"Invoices"</NavLink>
        <NavLink href="/settings"><Icon name={icons.settings}/>"Settings"</NavLink>
      </nav>
      <small class="muted wide-only screen-only">"Kept only in this browser"</small>
    </header>
    <main class="flow"><Notices/> children()</main>
    <SlipDialog/>
    <dialog.ConfirmDialog/>
    <tooltips.Tooltips/>
    <toasts.ToastList/>
  </div>
}

view NavLink(href: Href, children: view()) {
  live is_current = "/{router.segments().first() else ""}" == "{href}"

  <a href={href} aria-current={if @is_current { "page" }}>
    children()
  </a>
}
