// Ways for the page tests to work the page and read it back.
import test_tabs { BrowserTab, css, open_blank_tab, open_tab, wait }

// No time passes in a test unless it waits, so without the pause two picks would be a double click.
pub fn pick(tab: BrowserTab, name: Str) {
  tab.click(css("svg .name", text: name))
  wait(500ms)
}

pub fn open_with(names: [Str]) -> BrowserTab {
  tab = open_tab("/")

  // Otherwise a part that's still flying into place could take a click.
  tab.set_reduced_motion(true)
  for name in names { pick(tab, name) }
  tab
}

pub fn total(tab: BrowserTab) -> Text { tab.texts(css("#total")).join("|") }

pub fn show(tab: BrowserTab, label: Str) { tab.click(css("[role=tab] span", text: label)) }

// The lines of the table that has this id, as in "Pump: 18".
pub fn lines(tab: BrowserTab, id: Str) -> List<Text> {
  (titles, amounts) = (tab.texts(css("#{id} .title")), tab.texts(css("#{id} .amount")))
  List.filled_by(titles.size, at => "{titles[at]}: {amounts[at]}")
}

// Enters 60.00 an hour, 10% VAT and a pump at 50.00, so that a figure from the list prices stands
// out.
pub fn enter_own_prices(tab: BrowserTab) {
  show(tab, "Prices")
  tab.type("Euros an hour, before VAT", "60")
  tab.type("VAT percent", "10")
  tab.type("Your price: Vibration pump, 48 W", "50")
  show(tab, "Bench")
}

// Saves this JSON as the only draft, as another tab might.
pub fn store_draft(tab: BrowserTab, ticket: Str) {
  tab.store(:local, "drafts", `{"by_id":{"first":{"ticket":` + ticket + "}}}")
}

// Picks a part by its name, which is quicker to test than a click in the drawing.
pub fn add(tab: BrowserTab, name: Str) {
  tab.type("Add a part by name", name)
  tab.press("enter")
}

// Starts a new estimate of one repair, and leaves its copy on show.
pub fn draft(tab: BrowserTab, part: Str, customer: Str) {
  tab.click("New estimate")
  add(tab, part)
  show(tab, "Customer’s copy")
  tab.type("Customer", customer)
}

// The rows of the book without their empty cells, as in "Bar Roma | €193.86 | Draft".
pub fn listed(tab: BrowserTab) -> List<Text> {
  show(tab, "Estimates")
  columns = [".serial", ".date", ".customer", ".machine", ".amount", ".state"].map(
    name => tab.texts(css("#book td {name}"))
  )
  List.filled_by(
    columns[5].size,
    row => columns.map(cells => copy cells[row]).filter(cell => not cell.is_empty()).join(" | "),
  )
}

pub fn open_listed(tab: BrowserTab, name: Str) {
  show(tab, "Estimates")
  tab.click("Open: {name}")
}

pub fn which_is_open(tab: BrowserTab) -> Text { tab.texts(css("#open > *")).join(" | ") }

// Issues the draft whose copy is on show.
pub fn issue(tab: BrowserTab) {
  tab.click("Issue")
  tab.click("Issue it")
}

pub fn heading(tab: BrowserTab) -> List<Text> { tab.texts(css(".paper header p")) }

pub fn agreed(tab: BrowserTab) -> Text { tab.texts(css("#agreed")).join("|") }

pub fn save_backup(tab: BrowserTab) -> Text {
  show(tab, "Estimates")
  tab.click("Save a backup")
  wait(1s)
  tab.downloads().last()?.text() else panic("Nothing was downloaded.")
}

pub fn choose_backup(tab: BrowserTab, contents: [u8]) {
  show(tab, "Estimates")
  tab.add_file("backup.json", "application/json", contents)
  tab.type(css("input[type=file]"), "backup.json")
  wait(1s)
}

pub fn last_toast(tab: BrowserTab) -> Text {
  (tab.texts(css(".toast")).first() else "").replace(" ×", "")
}

// All that the browser has saved, to show that it hasn't changed.
pub fn all_saved(tab: BrowserTab) -> List<Text?> {
  [tab.stored(:unsent, "book"), tab.stored(:local, "drafts"), tab.stored(:local, "workshop")]
}

pub fn search(tab: BrowserTab, typed: Str) -> List<Text> {
  show(tab, "Estimates")
  tab.type("Search by number, customer or machine", typed)
  wait(1s)
  found = listed(tab)
  tab.type("Search by number, customer or machine", "")
  wait(1s)
  found
}

// Uses up all but this many of the characters that Chromium lets a site store. Unlike
// `set_storage_full`, that lets a text shrink. A blank tab is asked, since it lists every area's
// keys.
pub fn leave_room(characters: Int) {
  wait(1s)
  blank = open_blank_tab()
  blank.store(:local, "padding", "")
  used = blank.stored_keys(:local)
    .sum(key => key.size + (blank.stored(:local, key)?.utf16_size() else 0))
  blank.store(:local, "padding", "x".repeat(5 * 1024 * 1024 - used - characters))
  blank.close()
}
