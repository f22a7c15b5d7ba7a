// Ways for the page tests to work the page and read it back.
import test_tabs { BrowserTab, css, open_tab, wait }

// No time passes in a test unless it waits, so without the pause two picks would be a double click.
pub fn pick(tab: BrowserTab, name: Str) {
  tab.click(css("svg .name", text: name))
  wait(500ms)
}

pub fn open_with(names: [Str]) -> BrowserTab {
  tab = open_tab("/")

  // Otherwise a part that's still flying into place could take a click.
  tab.set_reduced_motion(true)
  for name in names { pick(tab, name) }
  tab
}

pub fn total(tab: BrowserTab) -> Text { tab.texts(css("#total")).join("|") }

pub fn show(tab: BrowserTab, label: Str) { tab.click(css("[role=tab] span", text: label)) }

// The lines of the table that has this id, as in "Pump: 18".
pub fn lines(tab: BrowserTab, id: Str) -> List<Text> {
  (titles, amounts) = (tab.texts(css("#{id} .title")), tab.texts(css("#{id} .amount")))
  List.filled_by(titles.size, at => "{titles[at]}: {amounts[at]}")
}

// Enters 60.00 an hour, 10% VAT and a pump at 50.00, so that a figure from the list prices stands
// out.
pub fn enter_own_prices(tab: BrowserTab) {
  show(tab, "Prices")
  tab.type("Euros an hour, before VAT", "60")
  tab.type("VAT percent", "10")
  tab.type("Your price: Vibration pump, 48 W", "50")
  show(tab, "Bench")
}
