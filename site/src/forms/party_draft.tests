type Town = Int where 0 <= it < 5

const spellings: List<Text> = ["", "Lisse", "lisse ", "Lisserbroek", "Venlo"]

test "coordinates depend on the town that's typed last, and not on those on the way" (
  by_hand: (Text, Text),
  on_the_way: List<Town>,
  last: Town,
) {
  var draft = PartyDraft { latitude: by_hand.0, longitude: by_hand.1 }
  for town in on_the_way + [last] { draft.set_town(spellings[town]) }
  if towns.find(spellings[last]) is some(place) {
    expect (draft.latitude, draft.longitude) == ("{place.latitude}", "{place.longitude}")
  } else {
    expect (draft.latitude, draft.longitude) == by_hand
  }
}
