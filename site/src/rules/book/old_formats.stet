// The version that a book is saved as, and how those of earlier pages are brought up to it.
part of book

// A page from before there were details would drop them from every invoice as it saved. The version
// keeps it from reading this book.
pub Book is Json {
  is_saved = true
  version = 3

  fn upgrade(take old: BookV2) -> Book {
    Book {
      parties: old.parties,
      slips: old.slips,
      terms: old.terms,
      invoices: old.invoices,
      payments: old.payments,
      closed_through: old.closed_through,
      nearby_km: old.nearby_km,
      is_sample: old.is_sample,
      last_party_id: old.last_party_id,
    }
  }
}

// Whether a saved book is in this page's format. Its version comes first, so a large one needn't be
// read to tell.
pub fn is_up_to_date(saved: Str) -> Bool { saved.starts_with("\{\"stet_version\":{Book.version},") }

// A book as it was saved before it had our details.
data BookV2 {
  parties: List<Party>,
  slips: List<Slip>,
  terms: Schedule,
  invoices: List<Invoice> = [],
  payments: List<Payment> = [],
  closed_through: Month? = none,
  nearby_km: Kilometers = 15,
  is_sample: Bool = false,
  last_party_id: u32 = 0,
}

pub BookV2 is Json {
  version = 2

  fn upgrade(take old: BookV1) -> BookV2 {
    BookV2 {
      parties: old.parties,
      slips: old.slips,
      terms: Schedule(old.terms),
      nearby_km: old.nearby_km,
      is_sample: old.is_sample,
      last_party_id: old.last_party_id,
    }
  }
}

// A book as it was saved before terms had dates.
data BookV1 {
  parties: List<Party>,
  slips: List<Slip>,
  terms: PerKind<Terms> = usual_terms,
  nearby_km: Kilometers = 15,
  is_sample: Bool = false,
  last_party_id: u32 = 0,
}

pub BookV1 is Json
