// Towns of the flower trade, so that a clerk seldom has to look up coordinates.
import text_search
import ./rules/places { Latitude, Longitude, Place }

const towns: List<(Text, Latitude, Longitude)> = [
  ("'s-Gravenzande", 52.002, 4.165),
  ("Aalsmeer", 52.263, 4.762),
  ("Alkmaar", 52.632, 4.749),
  ("Almere", 52.371, 5.215),
  ("Alphen aan den Rijn", 52.129, 4.655),
  ("Amstelveen", 52.303, 4.863),
  ("Amsterdam", 52.368, 4.904),
  ("Arnhem", 51.985, 5.899),
  ("Bleiswijk", 52.011, 4.531),
  ("Boskoop", 52.075, 4.656),
  ("Breda", 51.589, 4.776),
  ("De Kwakel", 52.239, 4.793),
  ("De Lier", 51.975, 4.249),
  ("Delft", 52.012, 4.357),
  ("Den Haag", 52.078, 4.311),
  ("Ede", 52.040, 5.665),
  ("Eelde", 53.136, 6.563),
  ("Eindhoven", 51.441, 5.478),
  ("Emmeloord", 52.711, 5.749),
  ("Enkhuizen", 52.704, 5.291),
  ("Gouda", 52.012, 4.711),
  ("Groningen", 53.219, 6.567),
  ("Haarlem", 52.381, 4.637),
  ("Heerhugowaard", 52.668, 4.841),
  ("Hillegom", 52.291, 4.583),
  ("Honselersdijk", 52.007, 4.224),
  ("Hoofddorp", 52.303, 4.689),
  ("Katwijk", 52.203, 4.399),
  ("Leiden", 52.160, 4.497),
  ("Lisse", 52.258, 4.557),
  ("Maasdijk", 51.959, 4.214),
  ("Maasland", 51.934, 4.272),
  ("Mijdrecht", 52.207, 4.863),
  ("Monster", 52.026, 4.175),
  ("Naaldwijk", 51.994, 4.210),
  ("Nieuwkoop", 52.150, 4.777),
  ("Noordwijkerhout", 52.262, 4.493),
  ("Pijnacker", 52.020, 4.430),
  ("Poeldijk", 52.024, 4.220),
  ("Rijnsburg", 52.190, 4.442),
  ("Roelofarendsveen", 52.203, 4.633),
  ("Rotterdam", 51.922, 4.479),
  ("Sassenheim", 52.225, 4.522),
  ("Uithoorn", 52.238, 4.826),
  ("Utrecht", 52.091, 5.122),
  ("Venlo", 51.370, 6.168),
  ("Vlaardingen", 51.912, 4.342),
  ("Waddinxveen", 52.045, 4.651),
  ("Zaltbommel", 51.810, 5.244),
  ("Zoetermeer", 52.057, 4.493),
  ("Zwolle", 52.513, 6.094),
]

pub const all = towns.map(((town, latitude, longitude)) => Place { town, latitude, longitude })

pub fn find(name: Str) -> Place? {
  all.first_where(it => text_search.fold(it.town) == text_search.fold(name.trim()))
}
