// What a party's page puts on paper. Only Chromium applies the styles for that.
import test_tabs { BrowserTab, css, open_tab, role }
import ../rules/equipment { Euros }

with test_tabs

fn lines(tab: BrowserTab) -> List<Text> { tab.texts(css(".details tbody tr")) }

fn amount(text: Str) -> Euros {
  Euros.read(text.replace("€", "").replace(",", "")) else panic("{text} isn't an amount")
}

fn sum_of_lines(tab: BrowserTab) -> Euros {
  tab.texts(css(".details tbody tr > :last-child")).sum(it => amount(it))
}

fn has_controls(tab: BrowserTab) -> Bool { tab.is_visible(css("button, input, select")) }

test "a printed statement has all of its lines, whichever page or filter is on screen" {
  set_time_limit(120s)
  tab = open_tab("/parties/4")
  tab.click("Rent by issue")
  tab.click("Page 2")
  tab.set_printing(true)
  printed = lines(tab)
  expect printed.size == 34 and sum_of_lines(tab) == 1028.70
  expect tab.texts(css(".details :is(h2, h3)")) == ["€1,028.70 rent to date", "Rent by issue"]
  expect not has_controls(tab)
  tab.set_printing(false)
  expect lines(tab) == printed[25..] and has_controls(tab)

  tab.click("Filter by Equipment")
  tab.click(role(:checkbox, "Trolleys"))
  tab.set_printing(true)
  expect lines(tab) == printed and not has_controls(tab)
  tab.set_printing(false)
  expect lines(tab) == printed.filter(it => it.starts_with("Trolleys"))
}
