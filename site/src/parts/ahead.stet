// Warns of slips that are dated or settled after today, since the figures already count them.
import locale
import ../desk
import ../rules/postings { PartyId }
import ../words

pub view AheadNotice() {
  if not desk.ahead.is_empty() {
    <div class="alert warning notice ahead screen-only" role="status">
      <span>{warning(desk.ahead.size)}</span>
      <a href="/slips?only_ahead=true">
        if desk.ahead.size == 1 { "See that slip" } else { "See those slips" }
      </a>
    </div>
  }
}

// A statement is sent to its party, so it speaks only of that party's slips.
pub view AheadOnStatement(party: PartyId) {
  live numbers = desk.ahead.filter(it => it.names(party)).map(it => "No. {it.number}")

  if not @numbers.is_empty() {
    <div class="alert warning ahead print-only">
      "{warning(@numbers.size)} See {locale.list(@numbers)}."
    </div>
  }
}

fn warning(count: Int) -> Text {
  (slips, counts) = if count == 1 { ("slip is", "counts") } else { ("slips are", "count") }
  "{words.number(count)} {slips} dated or settled after today, and already {counts} in holdings and ages."
}
