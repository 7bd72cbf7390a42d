import icons { Icon }
import locale
import router
import widgets/dialog
import widgets/tabs
import ../calendar
import ../desk
import ../forms/party_draft { draft_of }
import ../forms/party_form { PartyForm }
import ../forms/slip_form { NewSlipButton }
import ../parts/ageing { AgeBar }
import ../parts/ahead { AheadOnStatement }
import ../parts/balances { Billing }
import ../parts/feedback { show_refusal }
import ../parts/glyphs { Glyph }
import ../parts/printout
import ../parts/rent_tables { RentByIssue, RentByMonth }
import ../parts/slip_table { SlipTable }
import ../rules/equipment { Kind }
import ../rules/lots { Lot }
import ../rules/parties { Party }
import ../rules/standing
import ../words
import ./layout { Layout }

table Detail | title: Str {
  by_month   | "Rent by month"
  by_issue   | "Rent by issue"
  slips      | "Its slips"
}

pub view PartyDetail(id: Int) at "/parties/{id}" in Layout {
  <title>"{desk.current.name_of(id)} · Return Book"</title>
  if desk.current.party(id) is some(party) {
    <Heading party={party}/>
    <AheadOnStatement party={id}/>
    <div class="columns fleet">
      for kind in Kind.all { <Holding party={party} kind={kind}/> }
    </div>
    if party.role.pays_rent { <Billing party={party}/> }
    <Details party={party}/>
  } else {
    <div class="empty">
      <h1>"That party isn't in the book"</h1><a href="/parties">"See all parties"</a>
    </div>
  }
}

view Heading(party: Party) {
  var is_editing = false

  <header>
    <hgroup>
      <h1>{party.name}</h1>
      <p>"{party.role.title} in {party.place.town} · as of {locale.date(calendar.today, :long)}"</p>
    </hgroup>
    <div class="row screen-only">
      if not desk.current.has_slips_of(party.id)
          and not desk.current.has_invoice_or_payment(party.id) {
        <button class="ghost" on.click={remove(party)}>"Remove"</button>
      }
      <button class="ghost" on.click={printout.print()}><Icon name={icons.printer}/>"Print"</button>
      <button class="ghost" on.click={@is_editing = true}><Icon name={icons.pencil}/>"Edit"</button>
      <NewSlipButton from={party.name}/>
    </div>
  </header>
  if @is_editing {
    <PartyForm first={draft_of(party)} on.close={@is_editing = false}/>
  }
}

action remove(party: Party) {
  skip if running

  if not await dialog.confirm(
    "Remove {party.name}?",
    accept: "Remove party",
    is_destructive: true,
  ) {
    return
  }

  desk.remove_party(party) catch e { return show_refusal(e.reason, duration: 5s) }
  router.replace("/parties")
}

view Holding(party: Party, kind: Kind) {
  live account = desk.ledger.of(kind).account(party.id)
  live disputed = standing.disputed_with(party.id, kind, desk.current.slips)

  <article class="card stack holding" aria-label="{kind.title} held">
    <div class="headline">
      <Glyph kind={kind}/>
      <h2>{words.items(@account.agreed(), kind)}</h2>
      <small>
        if party.role.pays_rent { "Owed" } else { "In stock" }
        if @disputed > 0 { ", and {words.number(@disputed)} more in dispute" }
      </small>
    </div>
    if party.role.pays_rent {
      <AgeBar ages={standing.ages_in(@account, calendar.day)}/>
      <dl class="figures">
        for index, lot in @account.lots key index { <OwedLot lot={lot}/> }
      </dl>
    }
  </article>
}

view OwedLot(lot: Lot) {
  age = standing.age_of(lot, calendar.day)

  <div>
    <dt class="dotted tone-{standing.band_for(age).name}">
      <a href="/slips/{lot.slip}">"No. {lot.slip}"</a>
      if age == 0 { ", today" } else { ", {words.days(age)} old" }
      if lot.free_until >= calendar.day { ", free" }
    </dt>
    <dd>{words.number(lot.count)}</dd>
  </div>
}

view Details(party: Party) {
  var detail = Detail.by_month
  live rent =
    standing.rent_of(party, desk.ledger, desk.current.terms, standing.all_days_to(calendar.day))

  <section class="details">
    if party.role.pays_rent {
      <header>
        <h2>"{words.euros(@rent)} rent to date"</h2>
        <tabs.Tabs
          id="details"
          class="screen-only"
          aria-label="Details"
          items={Detail.all}
          selected={@detail}
          on.select={@detail = value}
        >
          view label(each) { {each.title} }
        </tabs.Tabs>
      </header>
      <h3 class="print-only">{@detail.title}</h3>
      <tabs.Panel id="details">
        match @detail {
          :by_month => <RentByMonth party={party}/>
          :by_issue => <RentByIssue party={party}/>
          :slips => <SlipsOf party={party}/>
        }
      </tabs.Panel>
    } else {
      <h2>"Its slips"</h2>
      <SlipsOf party={party}/>
    }
  </section>
}

view SlipsOf(party: Party) {
  <SlipTable
    listed={desk.current.slips.filter(slip => slip.names(party.id))}
    empty="{party.name} isn't on any slip yet."
    prints_whole
  />
}
