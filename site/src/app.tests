import test_tabs { css, open_tab, role }

with test_tabs

test "a wrong address leads back to the overview" {
  tab = open_tab("/nowhere")
  tab.click("Go to the overview")
  expect tab.texts(css("h1")) == ["Where everything is"]
}

test "a clerk goes from the sample to a book of their own" {
  tab = open_tab("/")
  tab.click("Start my own book")
  tab.click("Replace the book")
  expect tab.is_visible("Nobody owes any trolleys.")
  tab.click("Handovers")
  expect tab.is_visible("No trip to save just now")
  tab.click("Slips")
  expect tab.is_visible("There are no slips yet.")
  tab.click("Parties")
  expect tab.is_visible("There's nobody in the book yet.")

  tab.click("New party")
  tab.type("Name", "Yard")
  tab.type("Town", "Venlo")
  tab.type("Role", "Depot")
  tab.click("Save party")
  tab.click("Overview")
  tab.click("Record the fleet")
  tab.type(role(:field, "Trolleys"), "40")
  tab.click("Save slip")
  tab.reload()
  expect tab.texts(css(".fleet h2")) == ["40 trolleys", "0 shelves", "0 buckets"]
}

const addresses = ["/", "/handovers", "/slips", "/slips/119", "/parties", "/parties/6", "/settings"]

test "every screen fits a phone and a laptop, with no column cut off" {
  set_time_limit(120s)
  tab = open_tab("/")
  for address in addresses {
    tab.visit(address)
    for width in [390, 1100, 1280] {
      tab.resize(width, 800)
      expect not tab.overflows_horizontally(css("html"))
      for box in tab.bounding_boxes(css("main, table")) { expect box.x + box.width <= F64(width) }
    }
  }
}

test "clicking and typing at random breaks nothing" {
  set_time_limit(120s)
  tab = open_tab(each("/handovers", "/slips/119", "/settings"))
  tab.run_random_steps(40)
}
