// The table of what each grower and buyer owes of one kind, by how long they've had it.
import fields
import extra/data_table
import widgets/tabs
import ../calendar
import ../desk
import ../rules/book { Book }
import ../rules/equipment { Euros, Kind }
import ../rules/ledger { Ledger }
import ../rules/lots { Day }
import ../rules/parties { Party, Role }
import ../rules/standing { Ages, Band }
import ../words
import ./tables { PlainTable }

data Debt { id: Int, name: Text, role: Role, owed: Int, ages: Ages, disputed: Int, rent: Euros }
Debt is fields.Fields

fn debt_of(party: Party, kind: Kind, book: Book, ledger: Ledger, today: Day) -> Debt {
  account = ledger.of(kind).account(party.id)
  Debt {
    id: party.id,
    name: party.name,
    role: party.role,
    owed: account.agreed(),
    ages: standing.ages_in(account, today),
    disputed: standing.disputed_with(party.id, kind, book.slips),
    rent: standing.rent_for(account, party.role, book.terms, kind, standing.all_days_to(today)),
  }
}

fn columns() -> List<data_table.Column> {
  [
    data_table.column("name", "Party"),
    data_table.column("owed", "Owes"),
    data_table.column("bar", "By age", cell_class: "wide-only", has_data: false),
  ]
    + Band.all.map(band => data_table.column("ages.{band.name}", band.title))
    + [data_table.column("disputed", "Disputed"), data_table.column("rent", "Rent")]
}

pub view Ageing() {
  var kind = Kind.trolley
  live terms = desk.current.terms.on(calendar.day, @kind)
  live debts = desk.current.parties
    .filter(party => party.role.pays_rent)
    .map(party => debt_of(party, @kind, desk.current, desk.ledger, calendar.day))
    .filter(debt => debt.owed > 0 or debt.disputed > 0 or debt.rent > 0)
  live largest = @debts.map(debt => debt.owed).max() else 0
  live table = data_table.table(@debts, debt => "{debt.id}", columns(), default_sort: "-owed")

  <section class="ageing">
    <header>
      <hgroup>
        <h2>"Who owes what"</h2>
        <p>
          "A {@kind.one} is free for {words.days(@terms.free_days)}, and then costs {words.euros(@terms.daily_rent)} a day."
        </p>
      </hgroup>
      <tabs.Tabs
        id="kinds"
        aria-label="Equipment"
        items={Kind.all}
        selected={@kind}
        on.select={@kind = value}
      >
        view label(each) { {each.title} }
      </tabs.Tabs>
    </header>
    <tabs.Panel id="kinds" class="stack">
      <PlainTable
        table={@table}
        label="Owed {@kind.many}"
        class="in-pane"
        empty="Nobody owes any {@kind.many}."
      >
        view cell(debt, field) {
          <DebtCell debt={debt} field={field} largest={@largest}/>
        }
      </PlainTable>
    </tabs.Panel>
  </section>
}

view DebtCell(debt: Debt, field: Str, largest: Int) {
  match field {
    "name" => <a class="row-link dotted tone-{debt.role.name}" href="/parties/{debt.id}">
      {debt.name}
    </a>
    "owed" => <strong>{words.number(debt.owed)}</strong>
    "bar" => <div class="bar-track">
      <AgeBar ages={debt.ages} style.width="{debt.owed * 100 / max(1, largest)}%"/>
    </div>
    "disputed" => "{words.number_or_dash(debt.disputed)}"
    "rent" => "{words.euros(debt.rent)}"
    else => for band in Band.all if field == "ages.{band.name}" {
      <span class="tone-{band.name}" class.pill={debt.ages.of(band) > 0}>
        {words.number_or_dash(debt.ages.of(band))}
      </span>
    }
  }
}

pub view AgeBar(ages: Ages, ...div) {
  <div class="bar" aria-hidden="true" ...>
    for band in Band.all if ages.of(band) > 0 {
      <span class="tone-{band.name}" style.flex-grow={ages.of(band)}></span>
    }
  </div>
}
