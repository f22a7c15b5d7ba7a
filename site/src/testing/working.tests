// Steps that work the page, as the mechanic would.
import test_tabs { BrowserTab, css, open_tab, wait }

pub fn show(tab: BrowserTab, label: Str) { tab.click(css("[role=tab] span", text: label)) }

// No time passes in a test unless it waits, so without the pause two picks would be a double click.
pub fn pick(tab: BrowserTab, name: Str) {
  tab.click(css("svg .name", text: name))
  wait(500ms)
}

pub fn open_with(names: [Str]) -> BrowserTab {
  tab = open_tab("/")

  // Otherwise a part that's still flying into place could take a click.
  tab.set_reduced_motion(true)
  for name in names { pick(tab, name) }
  tab
}

// Picks a part by its name, which is quicker to test than a click in the drawing.
pub fn add(tab: BrowserTab, name: Str) {
  tab.type("Add a part by name", name)
  tab.press("enter")
}

pub fn set_rate(tab: BrowserTab, euros: Str) {
  show(tab, "Prices")
  tab.type("Euros an hour, before VAT", euros)
  tab.press("enter")
}

// Enters 60.00 an hour, 10% VAT and a pump at 50.00, so that a figure from the list prices stands
// out.
pub fn enter_own_prices(tab: BrowserTab) {
  show(tab, "Prices")
  tab.type("Euros an hour, before VAT", "60")
  tab.type("VAT percent", "10")
  tab.type("Your price: Vibration pump, 48 W", "50")
  show(tab, "Bench")
}

// Enters 50.00 an hour, a thermostat at 20.00 and a new name, none of which may reach an estimate
// that has been issued.
pub fn raise_prices(tab: BrowserTab) {
  show(tab, "Prices")
  tab.type("Euros an hour, before VAT", "50")
  tab.type("Your price: Safety thermostat", "20")
  tab.type("Workshop name", "Officina Neri")
}

// Starts a new estimate of one repair, and leaves its copy on show.
pub fn draft(tab: BrowserTab, part: Str, customer: Str) {
  tab.click("New estimate")
  add(tab, part)
  show(tab, "Customer’s copy")
  tab.type("Customer", customer)
}

pub fn open_listed(tab: BrowserTab, name: Str) {
  show(tab, "Estimates")
  tab.click("Open: {name}")
}

pub fn open_copy(tab: BrowserTab, name: Str) {
  open_listed(tab, name)
  show(tab, "Customer’s copy")
}

// Issues the draft whose copy is on show.
pub fn issue(tab: BrowserTab) {
  tab.click("Issue")
  tab.click("Issue it")
}

// The browser has one draft, a heating element for Bar Roma, and its copy is on show.
pub fn open_with_roma_draft(browser: Str = "tab") -> BrowserTab {
  tab = open_tab("/", browser: browser)
  draft(tab, "Heating element", "Bar Roma")
  tab
}

pub fn open_with_roma_issued(browser: Str = "tab") -> BrowserTab {
  tab = open_with_roma_draft(browser: browser)
  issue(tab)
  tab
}

// How that estimate's row in the list begins, and all of the row until it's answered.
pub const roma = "1/2027 | 01/03/2027 | Bar Roma"
pub const roma_waiting = "{roma} | €193.86 | Waiting"

// And the offers on its copy.
pub const romas_offers: List<Text> = [
  "Replace the thermostat", "+€12.81", "Rebuild the water tap", "+€35.68",
  "Replace the fill valve", "+€50.93", "All of these together", "+€99.43",
]

// Accepts the estimate whose copy is on show, with these offers. Another button then takes this
// one's place, and without the pause a press on it would be ignored as a double click.
pub fn accept(tab: BrowserTab, offers: [Str]) {
  for name in offers { tab.click("Accept: {name}") }
  tab.click("Accept")
  wait(1s)
}

pub fn take_back(tab: BrowserTab) {
  tab.click("Take back the answer")
  wait(1s)
}

pub fn save_backup(tab: BrowserTab) -> Text {
  show(tab, "Estimates")
  tab.click("Save a backup")
  wait(1s)
  tab.downloads().last()?.text() else panic("Nothing was downloaded.")
}

pub fn choose_backup(tab: BrowserTab, contents: [u8]) {
  show(tab, "Estimates")
  tab.add_file("backup.json", "application/json", contents)
  tab.type(css("input[type=file]"), "backup.json")
  wait(1s)
}

pub fn restore(tab: BrowserTab, contents: [u8]) {
  choose_backup(tab, contents)
  tab.click("Restore it")
}

// The page is closed meanwhile, or the test would have to run every second of its calendar.
pub fn reopen_after(tab: BrowserTab, days: Int) -> BrowserTab {
  tab.close()
  wait(24h * days)
  open_tab("/")
}

// Cuts the saved book short, and answers the page's warning.
pub fn go_on_without_the_book(tab: BrowserTab) {
  tab.store(:unsent, "book", tab.stored(:unsent, "book")?.first_bytes(200))
  tab.reload()
  tab.click("I have no backup")
  tab.click("Go on without them")
}

pub fn romas_backup() -> Text { save_backup(open_with_roma_issued(browser: "laptop")) }
