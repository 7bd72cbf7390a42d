// A party as it stands in the form, where anything may still be missing.
import unicode
import ../rules/book { Refusal }
import ../rules/equipment { Count, PerKind, per_kind }
import ../rules/parties { Party, Role }
import ../rules/places { Place, latitude_limits, longitude_limits }
import ../towns
import ./coordinates { read_latitude, read_longitude }

pub data PartyDraft {
  // The party as it was when the form was opened, unless this is a new one.
  edits: Party? = none,
  name: Text = "",
  role: Role = :grower,
  town: Text = "",
  latitude: Text = "",
  longitude: Text = "",
  by_hand: (Text, Text) = ("", ""),
  stock: PerKind<Count?> = PerKind { trolleys: none, shelves: none, buckets: none },
}

pub fn draft_of(party: Party) -> PartyDraft {
  PartyDraft {
    edits: party,
    name: party.name,
    role: party.role,
    town: party.place.town,
    latitude: "{party.place.latitude}",
    longitude: "{party.place.longitude}",
    stock: per_kind(kind => Count.of(party.working_stock.of(kind))),
  }
}

// A listed town brings its coordinates. Those typed by hand come back once it isn't a listed one.
pub fn PartyDraft.set_town(edit self, town: Str) {
  are_listed = towns.find(@town) is some(last)
    and read_latitude(@latitude) == last.latitude
    and read_longitude(@longitude) == last.longitude
  if not are_listed { @by_hand = (@latitude, @longitude) }
  if towns.find(town) is some(place) {
    (@latitude, @longitude) = ("{place.latitude}", "{place.longitude}")
  } else {
    (@latitude, @longitude) = @by_hand
  }

  @town = town
}

pub fn PartyDraft.to_party(self) -> Party {
  if @town.is_blank() { fail Refusal { reason: "Say which town the party is in." } }
  if @latitude.is_blank() or @longitude.is_blank() {
    fail Refusal { reason: "Pick a town from the list, or give a latitude and a longitude." }
  }

  latitude = read_latitude(@latitude) else fail Refusal { reason: latitude_limits }
  longitude = read_longitude(@longitude) else fail Refusal { reason: longitude_limits }
  Party {
    id: 0,
    name: unicode.trim(@name),
    role: @role,
    place: Place { town: unicode.trim(@town), latitude, longitude },
    working_stock: per_kind(kind => @stock.of(kind) else 0),
  }
}
