// Ways to read back what the page shows.
import test_tabs { BrowserTab, css, wait }
import ./working { show }

pub fn total(tab: BrowserTab) -> Text { tab.texts(css("#total")).join("|") }

// The lines of the table that has this id, as in "Pump: 18".
pub fn lines(tab: BrowserTab, id: Str) -> List<Text> {
  (titles, amounts) = (tab.texts(css("#{id} .title")), tab.texts(css("#{id} .amount")))
  List.filled_by(titles.size, at => "{titles[at]}: {amounts[at]}")
}

pub fn which_is_open(tab: BrowserTab) -> Text { tab.texts(css("#open > *")).join(" | ") }

pub fn heading(tab: BrowserTab) -> List<Text> { tab.texts(css(".paper header p")) }

pub fn agreed(tab: BrowserTab) -> Text { tab.texts(css("#agreed")).join("|") }

// The rows of the book without their empty cells, as in "Bar Roma | €193.86 | Draft".
pub fn listed(tab: BrowserTab) -> List<Text> {
  show(tab, "Estimates")
  columns = [".serial", ".date", ".customer", ".machine", ".amount", ".state"].map(
    name => tab.texts(css("#book td {name}"))
  )
  List.filled_by(
    columns[5].size,
    row => columns.map(cells => copy cells[row]).filter(cell => not cell.is_empty()).join(" | "),
  )
}

pub fn search(tab: BrowserTab, typed: Str) -> List<Text> {
  show(tab, "Estimates")
  tab.type("Search by number, customer or machine", typed)
  wait(1s)
  found = listed(tab)
  tab.type("Search by number, customer or machine", "")
  wait(1s)
  found
}

pub fn last_toast(tab: BrowserTab) -> Text {
  (tab.texts(css(".toast")).first() else "").replace(" ×", "")
}

// How many of the warnings on show have these words.
pub fn warnings(tab: BrowserTab, words: Str) -> Int { tab.count(css(".alert"), showing: words) }

// The offers on the copy, each followed by its extra price.
pub fn printed_offers(tab: BrowserTab) -> List<Text> {
  tab.texts(css("#offers .title, #offers .now"))
}
