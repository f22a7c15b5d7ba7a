import test_tabs { css }
import ../testing/reading { total }
import ../testing/working { open_with, pick }

with test_tabs

fn cents(text: Str) -> Int {
  text.replace("€", "").replace(",", "").replace(".", "").to_int() else panic("That isn't a price.")
}

test "a suggestion shows its price now and later, in the list and on the drawing" {
  tab = open_with(["Heating element"])

  // The fill valve adds 15 minutes and 30.50. Alone it takes 86 minutes and 32.50.
  // The total goes from 193.86 to 244.79. Rounding the VAT on the extra alone would be a cent out.
  expect tab.texts(css("#suggestions .title"))[..5] == [
    "Replace the thermostat",
    "Rebuild the water tap",
    "Replace the fill valve",
    "Replace the vacuum valve",
    "Replace the pump",
  ]
  expect tab.texts(css("#suggestions .now"))[..5]
    == ["+€12.81", "+€35.68", "+€50.93", "+€22.75", "+€67.10"]
  expect tab.texts(css("#suggestions .later"))[..5]
    == ["€38.43 later", "€81.37 later", "€118.34 later", "€46.54 later", "€134.51 later"]
  expect tab.attribute(css("#suggestions li:first-child .bar span"), "style") == "width: 33%;"
  expect tab.texts(css(".part[aria-label=Pump] .tag")) == ["+€67.10"]
  expect tab.count(css("svg .tag")) == 11

  // The fill valve now pays for the O-ring that it shares with the pump.
  pick(tab, "Fill valve")
  expect tab.texts(css(".part[aria-label=Pump] .tag")) == ["+€65.27"]
}

test "each suggestion that's added raises the total by just what it showed" {
  set_time_limit(120s)
  (first, jobs) = each(("Vacuum valve", 4), ("Heating element", 12))
  tab = open_with([first])
  var added = 0
  while tab.texts(css("#suggestions .now")).first() is some(shown) {
    expected = cents(total(tab)) + cents(shown)
    tab.click(css("#suggestions li:first-child button"))
    expect cents(total(tab)) == expected
    added += 1
  }

  expect added == jobs
  expect tab.is_visible("No other job has become cheap.")
}

test "a double click doesn't act on the row that moves under the pointer" {
  tab = open_with(["Heating element", "Gauge"])
  tab.double_click("Add: Pump")
  expect tab.texts(css("svg .worn .name")) == ["Pump", "Heating element", "Gauge"]
  tab.double_click("Leave out: Gauge")
  expect tab.texts(css("svg .worn .name")) == ["Pump", "Heating element"]
}
