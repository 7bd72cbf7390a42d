// A party as it stands in the form, where anything may still be missing.
import unicode
import ../rules/book { Refusal }
import ../rules/equipment { Count, PerKind, per_kind }
import ../rules/parties { Party, Role }
import ../rules/places { Latitude, Longitude, Place }
import ../towns

pub data PartyDraft {
  // The party as it was when the form was opened, unless this is a new one.
  edits: Party? = none,
  name: Text = "",
  role: Role = :grower,
  town: Text = "",
  latitude: Latitude? = none,
  longitude: Longitude? = none,
  by_hand: (Latitude?, Longitude?) = (none, none),
  stock: PerKind<Count?> = PerKind { trolleys: none, shelves: none, buckets: none },
}

pub fn draft_of(party: Party) -> PartyDraft {
  PartyDraft {
    edits: party,
    name: party.name,
    role: party.role,
    town: party.place.town,
    latitude: party.place.latitude,
    longitude: party.place.longitude,
    stock: per_kind(kind => Count.of(party.working_stock.of(kind))),
  }
}

// A listed town brings its coordinates. Those typed by hand come back once it isn't a listed one.
pub fn PartyDraft.set_town(edit self, town: Str) {
  are_listed =
    towns.find(@town) is some(last) and @latitude == last.latitude and @longitude == last.longitude
  if not are_listed { @by_hand = (@latitude, @longitude) }
  if towns.find(town) is some(place) {
    (@latitude, @longitude) = (place.latitude, place.longitude)
  } else {
    (@latitude, @longitude) = @by_hand
  }

  @town = town
}

pub fn PartyDraft.to_party(self) -> Party {
  if @town.is_blank() { fail Refusal { reason: "Say which town the party is in." } }
  (some(latitude), some(longitude)) = (@latitude, @longitude)
    else fail Refusal { reason: "Pick a town from the list, or give a latitude and a longitude." }
  Party {
    id: 0,
    name: unicode.trim(@name),
    role: @role,
    place: Place { town: unicode.trim(@town), latitude, longitude },
    working_stock: per_kind(kind => @stock.of(kind) else 0),
  }
}
