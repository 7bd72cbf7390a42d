// Where the fleet of one kind is, as the overview shows it.
import ./account { agreed_in, disputed_in }
import ./book { Book, is_sound }
import ./equipment { Kind }
import ./ledger { Ledger, follows }
import ./meaning { bought, gain, lost, still_disputed }
import ./parties { Party, Role }
import ./pool { Pool }
import ./postings { PartyId, only_if }
import ./slips { Slip }
import ./soundness { is_among }

part lemmas/whereabouts

// The first three are held undisputed.
pub data Whereabouts { in_depots: Int, with_growers: Int, with_buyers: Int, in_dispute: Int }

pub fn whereabouts_of(book: Book, ledger: Ledger, kind: Kind) -> Whereabouts {
  spec counted = ledger.of(kind)
  claim result.in_depots == agreed_with(:depot, book.parties, counted)
    and result.with_growers == agreed_with(:grower, book.parties, counted)
    and result.with_buyers == agreed_with(:buyer, book.parties, counted)

  // Nothing is with a party that the book doesn't list, and no party is counted twice.
  claim if is_sound(book) and follows(ledger, book.slips, book.terms) {
    result.in_depots + result.with_growers + result.with_buyers + result.in_dispute
      == counted.fleet - counted.lost
  }

  pool = ledger.of(kind)

  // The four shares are all that the parties hold, which is all that the slips have left them.
  proof splits_by_role(book.parties, pool)
  prove if is_sound(book) and follows(ledger, book.slips, book.terms) {
    book.parties.sum(it => held_in_all(pool, it.id))
      == book.slips.sum(it => bought(it, kind) - lost(it, kind))
  } by {
    parties_hold_it_all(book, ledger, kind)
  }

  Whereabouts {
    in_depots: held_by(:depot, book.parties, pool),
    with_growers: held_by(:grower, book.parties, pool),
    with_buyers: held_by(:buyer, book.parties, pool),
    in_dispute: book.parties.sum(it => pool.disputed(it.id)),
  }
}

fn held_by(role: Role, parties: [Party], pool: Pool) -> Int {
  claim result == agreed_with(role, parties, pool)

  parties.filter(it => it.role == role).sum(it => pool.agreed(it.id))
}

spec fn agreed_with(role: Role, parties: [Party], pool: Pool) -> Int {
  parties.sum(it => only_if(it.role == role, agreed_in(pool.account(it.id))))
}
