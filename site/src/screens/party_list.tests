import test_tabs { css, role }
import ../testing/billing_books { raised_book }
import ../testing/opening { open_book }
import ../testing/reading { problem, rows }

with test_tabs

test "a new party joins the list of who holds what" {
  tab = open_book("/parties")
  tab.click("New party")
  tab.type("Name", " Dahlia House ")
  tab.type("Role", "Buyer")
  tab.type("Town", "lis")
  tab.click(role(:option, "Lisse"))
  expect (tab.value("Latitude"), tab.value("Longitude")) == ("52.258000", "4.557000")
  tab.click("Save party")
  expect rows(tab, "main") == [
    "Auction | Depot | Polder | 79 | 175 | 990 | –",
    "Bloom Export | Buyer | Polder | 15 | 20 | 0 | €581.60",
    "Dahlia House | Buyer | Lisse | 0 | 0 | 0 | €0.00",
    "Green Roses | Grower | Polder | 1 | 0 | 10 | €0.00",
  ]
}

test "an unlisted town needs its own coordinates, and a name can't be used twice" {
  tab = open_book("/parties")
  tab.click("New party")
  tab.type("Name", "green roses")
  tab.type("Town", "Lisse")
  tab.type("Town", "Lisserbroek")
  tab.click("Save party")
  expect problem(tab) == "Pick a town from the list, or give a latitude and a longitude."
  tab.type("Latitude", "52.257")
  tab.type("Longitude", "4.572")
  tab.click("Save party")
  expect problem(tab) == "Green Roses is already in the book."
  tab.click("Cancel")
  expect tab.count(css("tbody tr")) == 3
}

test "coordinates typed by hand outlast a town whose name begins like a listed one" {
  tab = open_book("/parties")
  tab.click("New party")
  tab.type("Latitude", "52.2571")
  tab.type("Longitude", "4.5721")
  for so_far in ["Liss", "Lisse", "Lisserbroek"] { tab.type("Town", so_far) }
  expect (tab.value("Latitude"), tab.value("Longitude")) == ("52.2571", "4.5721")
}

test "a party needs a town" {
  tab = open_book("/parties", raised_book())
  tab.click("New party")
  tab.type("Name", "Smit")
  tab.click("Save party")
  expect problem(tab) == "Say which town the party is in."
}
