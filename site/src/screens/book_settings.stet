import icons { Icon }
import json
import uploads
import ../backups
import ../desk
import ../forms/details_form { DetailsForm }
import ../forms/terms_form { DistanceForm, TermsForm }
import ../parts/terms_table { TermsTable }
import ./layout { Layout }

pub view Settings() at "/settings" in Layout {
  <title>"Settings · Return Book"</title>
  <header><h1>"Settings"</h1></header>
  <section>
    <h2>"Terms"</h2>
    <TermsTable/>
  </section>

  // A form starts over whenever what it saves has changed, as it may in another tab.
  <div class="columns settings">
    <section>
      <h2>"New terms"</h2>
      <TermsForm key={json.encode(desk.current.terms)}/>
    </section>
    <section>
      <h2>"Direct handovers"</h2>
      <DistanceForm key={desk.current.nearby_km} nearby_km={desk.current.nearby_km}/>
    </section>
  </div>
  <section>
    <hgroup>
      <h2>"Our details"</h2>
      <p>"Each is optional. They go on new invoices, and those already issued stay as they are."</p>
    </hgroup>
    <DetailsForm key={json.encode(desk.current.our_details)} saved={desk.current.our_details}/>
  </section>
  <Backups/>
}

view Backups() {
  <section>
    <h2>"Backups"</h2>
    <p>"The book is kept only in this browser, and goes if you clear its data. So keep a copy."</p>
    <div class="row">
      <button on.click={backups.download()}>
        <Icon name={icons.download}/>"Download a backup"
      </button>
      <uploads.FileButton
        accept=".json"
        multiple={false}
        on.files={for file in value { backups.restore(file) }}
      >
        <Icon name={icons.upload}/>"Restore a backup"
      </uploads.FileButton>
    </div>
    <h3>"Start over"</h3>
    <div class="row">
      <button on.click={backups.start_empty()}>"Start an empty book"</button>
      <button on.click={backups.open_sample()}>"Open the sample"</button>
    </div>
  </section>
}
