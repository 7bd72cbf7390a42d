// A rough sketch of the Netherlands, as pairs of latitude and longitude. It's only a backdrop, and
// no distance is measured on it.
pub type Outline = List<(F64, F64)>

fn outline(text: Str) -> Outline {
  text.words().list().map(pair => {
    (north, east) = pair.cut(',')
    (
      north.to_float() else panic("a latitude is a number"),
      east?.to_float() else panic("a longitude is a number"),
    )
  })
}

pub const land = outline("""
  51.05,2.37 51.23,2.92 51.37,3.37 51.40,3.55 51.35,3.83 51.37,4.20 51.44,4.00 51.40,3.80
  51.45,3.57 51.53,3.44 51.59,3.57 51.60,3.70 51.72,3.68 51.74,3.83 51.81,3.86 51.84,3.99
  51.82,4.04 51.77,4.16 51.70,4.40 51.73,4.37 51.81,4.19 51.84,4.07 51.88,4.03 51.92,4.05
  51.92,3.98 51.97,3.97 51.99,4.04 51.985,4.10 52.03,4.155 52.07,4.22 52.11,4.27 52.16,4.34
  52.21,4.39 52.25,4.43 52.31,4.48 52.37,4.52 52.46,4.56 52.62,4.62 52.77,4.65 52.96,4.73
  52.90,4.85 52.93,5.03 53.08,5.34 53.18,5.41 53.31,5.62 53.40,6.00 53.41,6.30 53.46,6.80
  53.33,6.93 53.25,7.20 53.36,7.02 53.60,7.10 53.70,8.00 53.90,9.00 54.00,20.0 46.00,20.0
  46.00,0.00 49.70,0.20 50.20,1.55 50.87,1.60
  """)

pub const lakes: List<Outline> = [
  // The IJsselmeer and the Markermeer.
  outline("""
    52.92,5.06 52.77,5.12 52.74,5.29 52.69,5.30 52.62,5.17 52.63,5.04 52.52,5.08 52.43,5.08
    52.38,4.98 52.34,5.04 52.33,5.13 52.39,5.15 52.53,5.43 52.61,5.63 52.67,5.59 52.84,5.68
    52.87,5.37 53.06,5.36
    """),
  // The Westeinder, Braassem, Kaag, Reeuwijk and Vinkeveen lakes.
  outline("52.262,4.742 52.252,4.758 52.232,4.748 52.222,4.712 52.23,4.69 52.248,4.712"),
  outline("52.208,4.652 52.198,4.672 52.18,4.664 52.182,4.642 52.196,4.641"),
  outline("52.212,4.55 52.204,4.572 52.19,4.55 52.188,4.522 52.2,4.526"),
  outline("52.05,4.738 52.046,4.772 52.026,4.776 52.02,4.744 52.034,4.728"),
  outline("52.25,4.94 52.244,4.972 52.216,4.972 52.212,4.944 52.23,4.926"),
]

pub const rivers: List<Outline> = [
  // The Nieuwe Waterweg, the Lek and the Nederrijn.
  outline("""
    51.985,4.09 51.94,4.19 51.91,4.25 51.895,4.32 51.90,4.40 51.90,4.47 51.915,4.505 51.90,4.54
    51.89,4.63 51.895,4.74 51.94,4.85 51.96,4.96 52.00,5.08 51.96,5.22 51.96,5.35 51.95,5.66
    51.975,5.90 51.87,6.04
    """),
  // The Oude Maas and the Waal.
  outline(
    "51.895,4.32 51.85,4.36 51.83,4.50 51.80,4.62 51.82,4.70 51.825,4.97 51.82,5.25 51.89,5.47 51.85,5.87 51.87,6.04"
  ),
  // The Oude Rijn.
  outline(
    "52.21,4.39 52.16,4.46 52.15,4.53 52.125,4.58 52.14,4.64 52.11,4.69 52.08,4.75 52.085,4.88 52.09,5.12"
  ),
  // The North Sea Canal.
  outline("52.465,4.56 52.46,4.65 52.43,4.73 52.415,4.85 52.38,4.91 52.38,4.98"),
]
