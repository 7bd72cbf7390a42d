import fields
import icons { Icon }
import extra/data_table { DataTable, FilterOption }
import ../calendar
import ../desk
import ../forms/party_draft { PartyDraft }
import ../forms/party_form { PartyForm }
import ../rules/equipment { Euros }
import ../rules/parties { Role }
import ../rules/standing { all_days_to, rent_of }
import ../words
import ./layout { Layout }

data PartyRow {
  id: Int,
  name: Text,
  role: Role,
  town: Text,
  trolleys: Int,
  shelves: Int,
  buckets: Int,
  rent: Euros,
}

PartyRow is fields.Fields

fn columns() -> List<data_table.Column> {
  roles = Role.all.map(it => FilterOption { value: it.name, label: it.title })
  [
    data_table.column("name", "Name", cell_class: "wrap"),
    data_table.column("role", "Role", options: roles, cell_class: "card-top"),
    data_table.column("town", "Town"),
    data_table.column("trolleys", "Trolleys", searchable: false),
    data_table.column("shelves", "Shelves", searchable: false),
    data_table.column("buckets", "Buckets", searchable: false),
    data_table.column("rent", "Rent to date", searchable: false),
  ]
}

pub view PartyList() at "/parties" in Layout {
  var is_adding = false
  live rows = desk.current.parties.map(party => PartyRow {
    id: party.id,
    name: party.name,
    role: party.role,
    town: party.place.town,
    trolleys: desk.ledger.trolleys.agreed(party.id),
    shelves: desk.ledger.shelves.agreed(party.id),
    buckets: desk.ledger.buckets.agreed(party.id),
    rent: rent_of(party, desk.ledger, desk.current.terms, all_days_to(calendar.day)),
  })

  live table = data_table.table(@rows, row => "{row.id}", columns(), default_sort: "name")

  <title>"Parties · Return Book"</title>
  <header>
    <hgroup>
      <h1>"Parties"</h1><p>"Growers, buyers and depots, and what each holds undisputed."</p>
    </hgroup>
    <button class="primary" on.click={@is_adding = true}>
      <Icon name={icons.plus}/>"New party"
    </button>
  </header>
  <DataTable table={@table} label="Parties" class="in-pane" empty="There's nobody in the book yet.">
    view cell(row, field) {
      match field {
        "name" => <a class="row-link" href="/parties/{row.id}">{row.name}</a>
        "role" => <span class="pill tone-{row.role.name}">{row.role.title}</span>
        "town" => "{row.town}"
        "trolleys" => "{words.number(row.trolleys)}"
        "shelves" => "{words.number(row.shelves)}"
        "buckets" => "{words.number(row.buckets)}"
        else => if row.role.pays_rent { "{words.euros(row.rent)}" } else { "–" }
      }
    }
  </DataTable>
  if @is_adding {
    <PartyForm first={PartyDraft {}} on.close={@is_adding = false}/>
  }
}
