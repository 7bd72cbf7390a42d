import icons { Icon }
import json
import uploads
import ../backups
import ../desk
import ../forms/terms_form { TermsForm }
import ./layout { Layout }

pub view Settings() at "/settings" in Layout {
  // The form starts over whenever the saved terms change, as they may in another tab.
  live version = "{json.encode(desk.current.terms)} {desk.current.nearby_km}"

  <title>"Settings · Return Book"</title>
  <header><h1>"Settings"</h1></header>
  <div class="columns">
    <section>
      <h2>"Terms"</h2>
      <TermsForm
        key={@version}
        terms={desk.current.terms.sets[0].kinds}
        nearby_km={desk.current.nearby_km}
      />
    </section>
    <Backups/>
  </div>
}

view Backups() {
  <section>
    <h2>"Backups"</h2>
    <p>"The book is kept only in this browser, and goes if you clear its data. So keep a copy."</p>
    <div class="row">
      <button on.click={backups.download()}>
        <Icon name={icons.download}/>"Download a backup"
      </button>
      <uploads.FileButton
        accept=".json"
        multiple={false}
        on.files={for file in value { backups.restore(file) }}
      >
        <Icon name={icons.upload}/>"Restore a backup"
      </uploads.FileButton>
    </div>
    <h3>"Start over"</h3>
    <div class="row">
      <button on.click={backups.start_empty()}>"Start an empty book"</button>
      <button on.click={backups.open_sample()}>"Open the sample"</button>
    </div>
  </section>
}
