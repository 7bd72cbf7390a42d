// The kinds of equipment, and the terms on which each is lent.
import json { Json }

pub table Kind | one: Str  | many: Str  | title: Str {
  trolley      | "trolley" | "trolleys" | "Trolleys"
  shelf        | "shelf"   | "shelves"  | "Shelves"
  bucket       | "bucket"  | "buckets"  | "Buckets"
}

pub Kind is Json

pub type Count = Int where 0 <= it <= 999_999, "Give a whole number from 0 to 999,999."
pub type Euros = Decimal(2)
pub type FreeDays = Int where 0 <= it <= 365, "Give a whole number from 0 to 365."

// These two are typed as text, so it's the form that has to say their limits.
pub type DailyRent = Euros where 0 <= it <= 1000
pub const rent_limits = "Give an amount from 0 to 1,000."

pub type LossPrice = Euros where 0 <= it <= 1_000_000
pub const price_limits = "Give an amount from 0 to 1,000,000."

pub data Terms is Json { free_days: FreeDays, daily_rent: DailyRent, loss_price: LossPrice = 0 }

// The figures that new terms are to have. One that's none stays as it is on their starting date.
pub data Amendment { free_days: FreeDays?, daily_rent: DailyRent?, loss_price: LossPrice? }

pub fn Terms.amended(self, change: Amendment) -> Terms {
  Terms {
    free_days: change.free_days else @free_days,
    daily_rent: change.daily_rent else @daily_rent,
    loss_price: change.loss_price else @loss_price,
  }
}

// One value for each kind. It has no total, since trolleys and buckets don't add up to anything.
pub data PerKind<T> { trolleys: T, shelves: T, buckets: T }

pub PerKind<T: Json> is Json

pub fn per_kind<T: Owned, E>(make: fn(Kind) -> T fails E) -> PerKind<T> fails E {
  PerKind { trolleys: make(:trolley), shelves: make(:shelf), buckets: make(:bucket) }
}

pub fn PerKind.of(self, kind: Kind) -> edit T {
  match kind {
    :trolley => @trolleys
    :shelf => @shelves
    :bucket => @buckets
  }
}

pub const nothing = PerKind<Count> { trolleys: 0, shelves: 0, buckets: 0 }
