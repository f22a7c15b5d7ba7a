// Steps that work the page, as the mechanic would.
import test_tabs { BrowserTab, css, open_tab, wait }

pub fn show(tab: BrowserTab, label: Str) { tab.click(css("[role=tab] span", text: label)) }

// No time passes in a test unless it waits, so without the pause two picks would be a double click.
pub fn pick(tab: BrowserTab, name: Str) {
  tab.click(css("svg .name", text: name))
  wait(500ms)
}

pub fn open_with(names: [Str]) -> BrowserTab {
  tab = open_tab("/")

  // Otherwise a part that's still flying into place could take a click.
  tab.set_reduced_motion(true)
  for name in names { pick(tab, name) }
  tab
}

// Picks a part by its name, which is quicker to test than a click in the drawing.
pub fn add(tab: BrowserTab, name: Str) {
  tab.type("Add a part by name", name)
  tab.press("enter")
}

// Enters 60.00 an hour, 10% VAT and a pump at 50.00, so that a figure from the list prices stands
// out.
pub fn enter_own_prices(tab: BrowserTab) {
  show(tab, "Prices")
  tab.type("Euros an hour, before VAT", "60")
  tab.type("VAT percent", "10")
  tab.type("Your price: Vibration pump, 48 W", "50")
  show(tab, "Bench")
}

// Starts a new estimate of one repair, and leaves its copy on show.
pub fn draft(tab: BrowserTab, part: Str, customer: Str) {
  tab.click("New estimate")
  add(tab, part)
  show(tab, "Customer’s copy")
  tab.type("Customer", customer)
}

pub fn open_listed(tab: BrowserTab, name: Str) {
  show(tab, "Estimates")
  tab.click("Open: {name}")
}

// Issues the draft whose copy is on show.
pub fn issue(tab: BrowserTab) {
  tab.click("Issue")
  tab.click("Issue it")
}

pub fn save_backup(tab: BrowserTab) -> Text {
  show(tab, "Estimates")
  tab.click("Save a backup")
  wait(1s)
  tab.downloads().last()?.text() else panic("Nothing was downloaded.")
}

pub fn choose_backup(tab: BrowserTab, contents: [u8]) {
  show(tab, "Estimates")
  tab.add_file("backup.json", "application/json", contents)
  tab.type(css("input[type=file]"), "backup.json")
  wait(1s)
}
