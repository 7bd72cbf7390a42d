// Reading back what the page shows.
import test_tabs { BrowserTab, css }
import ../rules/book { Book, read_book }

// Each row of the tables inside an element, with " | " between its cells.
pub fn rows(tab: BrowserTab, within: Str) -> List<Text> {
  cells = tab.texts(css("{within} tbody :is(td, th)"))
  cells.chunks(tab.count(css("{within} thead th"))).map(row => row.join(" | "))
}

// The refusal that shows in a form, if any.
pub fn problem(tab: BrowserTab) -> Text { tab.texts(css(".problem")).join(" ") }

// The refusals that show in toasts, without their buttons.
pub fn error_toasts(tab: BrowserTab) -> List<Text> {
  tab.texts(css(".toast[data-kind=error]")).map(it => it.replace(" ×", ""))
}

// The trolleys in depots, with growers, with buyers and in dispute, as the overview has them.
pub fn trolley_shares(tab: BrowserTab) -> Text {
  tab.click("Overview")
  tab.texts(css("[aria-label='Fleet of trolleys'] dd")).join(" ")
}

pub fn question(tab: BrowserTab) -> Text {
  tab.texts(css("dialog :is(h2, p)")).join(" ").words().list().join(" ")
}

// The question about the next month, which is then declined.
pub fn ask_about(tab: BrowserTab, month: Str) -> Text {
  tab.click("Invoices")
  tab.click("Close {month} 2027")
  asked = question(tab).replace("Close {month} 2027? ", "")
  tab.click("Cancel")
  asked
}

pub fn stored_book(tab: BrowserTab) -> Book {
  read_book(tab.stored(:unsent, "book") else panic("the book's been stored"))
}

// Downloads a table's CSV file, and gives its lines without their quotation marks.
pub fn download_all(tab: BrowserTab) -> List<Text> {
  tab.click("Download all")
  file = tab.downloads().last() else panic("it's just been downloaded")
  file.text().replace("\"", "").lines().map(line => "{line.trim()}")
}

// The kinds of control that show. A printout should have none.
pub fn controls(tab: BrowserTab) -> List<Text> {
  kinds: List<Text> = ["button", "input", "select", "nav"]
  kinds.filter(kind => tab.is_visible(css(kind)))
}
