// The book that billing is tested on, as earlier pages saved it. A trolley has 3 free days, and
// then costs €1.00 a day.
import ./fixtures { bos, groen, kok }

fn old_party(id: Int, name: Str, role: Str, town: Str) -> Text {
  `{"id":#id,"name":"#name","role":"#role","place":{"town":"#town","latitude":52.200000,"longitude":4.700000},"working_stock":{"trolleys":0,"shelves":0,"buckets":0}}`
    .replace("#id", "{id}")
    .replace("#name", name)
    .replace("#role", role)
    .replace("#town", town)
}

fn old_slip(number: Int, date: Str, movement: Str, count: Int, disputed: Int = 0) -> Text {
  `{"number":#number,"date":"#date","movement":#movement,"lines":{"trolleys":{"count":#count,"disputed":#disputed,"arrived":0},"shelves":{"count":0,"disputed":0,"arrived":0},"buckets":{"count":0,"disputed":0,"arrived":0}},"note":"","is_void":false}`
    .replace("#number", "{number}")
    .replace("#date", date)
    .replace("#movement", movement)
    .replace("#count", "{count}")
    .replace("#disputed", "{disputed}")
}

// This fills in a backup's #parties and #slips.
fn with_parties_and_slips(backup: Str) -> Text {
  parties = [
    old_party(1, "Depot", "depot", "Aalsmeer"),
    old_party(bos, "Bos", "buyer", "Haarlem"),
    old_party(kok, "Kok", "buyer", "Gouda"),
    old_party(groen, "Groen", "grower", "Boskoop"),
  ]

  slips = [
    old_slip(1, "2027-01-02", `{"purchase":1}`, 100),
    old_slip(2, "2027-01-20", `{"handover":[1,2]}`, 10),
    old_slip(3, "2027-01-25", `{"handover":[1,3]}`, 6, disputed: 2),
    old_slip(4, "2027-02-10", `{"handover":[2,1]}`, 4),
    old_slip(5, "2027-02-14", `{"handover":[1,4]}`, 5),
    old_slip(6, "2027-02-15", `{"handover":[1,4]}`, 2),
    old_slip(7, "2027-02-20", `{"loss":2}`, 1),
  ]

  backup.replace("#parties", parties.join(",")).replace("#slips", slips.join(","))
}

// `plain_book`, as the page saved it before terms had dates.
pub fn old_backup() -> Text {
  with_parties_and_slips(
    `{"parties":[#parties],"slips":[#slips],"terms":{"trolleys":{"free_days":3,"daily_rent":1.00},"shelves":{"free_days":3,"daily_rent":0.15},"buckets":{"free_days":7,"daily_rent":0.02}},"nearby_km":22,"is_sample":false,"last_party_id":6}`
  )
}

// `billed_book`, as the page saved it before it had our details.
pub fn old_billed_backup() -> Text {
  issued = [
    `{"number":1,"date":"2027-03-01","month":"2027-01","bill":{"party":2,"name":"Bos","town":"Haarlem","lines":[{"rent":["trolley",80,1.00]}]}}`,
    `{"number":2,"date":"2027-03-01","month":"2027-01","bill":{"party":3,"name":"Kok","town":"Gouda","lines":[{"rent":["trolley",12,1.00]}]}}`,
    `{"number":3,"date":"2027-03-01","month":"2027-02","bill":{"party":2,"name":"Bos","town":"Haarlem","lines":[{"rent":["trolley",124,1.00]},{"rent":["trolley",76,1.50]},{"loss":["trolley",7,1,90.00]}]}}`,
    `{"number":4,"date":"2027-03-01","month":"2027-02","bill":{"party":3,"name":"Kok","town":"Gouda","lines":[{"rent":["trolley",56,1.00]},{"rent":["trolley",56,1.50]}]}}`,
    `{"number":5,"date":"2027-03-01","month":"2027-02","bill":{"party":4,"name":"Groen","town":"Boskoop","lines":[{"rent":["trolley",71,1.50]}]}}`,
  ]

  with_parties_and_slips(
    `{"stet_version":2,"parties":[#parties],"slips":[#slips],"terms":{"sets":[{"start":"2000-01-01","kinds":{"trolleys":{"free_days":3,"daily_rent":1.00,"loss_price":0.00},"shelves":{"free_days":3,"daily_rent":0.15,"loss_price":0.00},"buckets":{"free_days":7,"daily_rent":0.02,"loss_price":0.00}}},{"start":"2027-02-15","kinds":{"trolleys":{"free_days":5,"daily_rent":1.50,"loss_price":90.00},"shelves":{"free_days":3,"daily_rent":0.15,"loss_price":0.00},"buckets":{"free_days":7,"daily_rent":0.02,"loss_price":0.00}}}]},"invoices":[#invoices],"payments":[],"closed_through":"2027-02","nearby_km":22,"is_sample":false,"last_party_id":6}`
  ).replace("#invoices", issued.join(","))
}
