import json
import ../desk
import ../forms/terms_form { TermsForm }
import ./layout { Layout }

pub view Settings() at "/settings" in Layout {
  // The form starts over whenever the saved terms change, as they may in another tab.
  live version = "{json.encode(desk.current.terms)} {desk.current.nearby_km}"

  <title>"Settings · Return Book"</title>
  <header><h1>"Settings"</h1></header>
  <div class="columns">
    <section>
      <h2>"Terms"</h2>
      <TermsForm key={@version} terms={desk.current.terms} nearby_km={desk.current.nearby_km}/>
    </section>
  </div>
}
