import test_tabs { BrowserTab, becomes_true, css, in_row }
import ./testing/reading { lines, total }
import ./testing/working { open_with, show }

with test_tabs

const rate = "Euros an hour, before VAT"

// Leaves the field by going straight back to the bench, without pressing Enter.
fn total_after(tab: BrowserTab, field: Str, typed: Str) -> Text {
  show(tab, "Prices")
  tab.type(field, typed)
  show(tab, "Bench")
  total(tab)
}

test "the workshop's rate, VAT and prices are used, and outlast a reload" {
  // This is charged for 30 minutes, a screen at 7.00 and a gasket at 4.50.
  tab = open_with(["Shower screen"])
  expect total_after(tab, rate, "60") == "€50.63"
  expect total_after(tab, "VAT percent", "10") == "€45.65"
  expect total_after(tab, "Your price: Shower screen", "13,50") == "€52.80"
  tab.reload()
  expect total(tab) == "€52.80"
  expect total_after(tab, "Your price: Shower screen", "0") == "€37.95"
  expect total_after(tab, "Your price: Shower screen", "") == "€45.65"
}

test "an entry that can't be right changes nothing" {
  set_time_limit(120s)
  tab = open_with(["Shower screen"])
  for typed in ["", "0", "lots", "1000.01"] { expect total_after(tab, rate, typed) == "€41.48" }
  expect total_after(tab, "VAT percent", "122") == "€41.48"
  expect total_after(tab, "Your price: Shower screen", "8") == "€42.70"
  expect total_after(tab, "Your price: Shower screen", "-3") == "€42.70"
}

test "a rate that's refused is put back, with the reason" {
  tab = open_with([])
  show(tab, "Prices")
  tab.type(rate, "1.000")
  tab.press("enter")
  expect tab.value(rate) == "45.00"
  expect tab.is_visible("The rate wasn’t changed. Enter one from 1 to 1000 euros.")
}

test "a VAT rate that's refused is put back, with the reason" {
  set_time_limit(120s)
  typed = each("22,5", "", "101", "-1")
  key = each("enter", "tab")
  tab = open_with(["Shower screen"])
  expect total_after(tab, "VAT percent", "10") == "€37.40"

  show(tab, "Prices")
  tab.type("VAT percent", typed)
  tab.press(key)
  expect tab.value("VAT percent") == "10"
  expect tab.is_visible("The VAT wasn’t changed. Enter a whole number from 0 to 100.")
  show(tab, "Bench")
  expect total(tab) == "€37.40" and tab.is_visible("VAT 10%")
}

test "a price that's refused is put back, with the reason" {
  tab = open_with([])
  _ = total_after(tab, "Your price: Cup tray", "8")
  show(tab, "Prices")
  tab.type("Your price: Cup tray", "10000,01")
  tab.press("enter")
  expect tab.value("Your price: Cup tray") == "8.00"
  expect tab.is_visible("The price wasn’t changed. Enter one from 0 to 10000 euros.")
}

test "the limits that the refusals name are accepted" {
  set_time_limit(120s)

  // This is charged for 30 minutes, a screen at 7.00 and a gasket at 4.50.
  tab = open_with(["Shower screen"])
  expect total_after(tab, "VAT percent", " 100 ") == "€68.00"
  expect total_after(tab, "VAT percent", "0") == "€34.00"
  expect total_after(tab, rate, "1") == "€12.00"
  expect total_after(tab, rate, "1000") == "€511.50"
  expect total_after(tab, "Your price: Shower screen", "10000") == "€10,504.50"
}

test "a seal can be found and repriced" {
  tab = open_with(["Shower screen"])
  show(tab, "Prices")
  tab.type("Search the price list", "portafilter")
  expect becomes_true(2s, () => tab.texts(css(".title")) == ["Portafilter gasket"])
  expect total_after(tab, "Your price: Portafilter gasket", "9") == "€46.97"
}

test "an own price is shown beside the list price, and not in its place" {
  tab = open_with([])
  _ = total_after(tab, "Your price: Cup tray", "8")
  show(tab, "Prices")
  expect tab.is_visible(in_row("Cup tray", css("td", text: "€38.00")))
}

test "the parts list and the suggestions follow the workshop's own prices" {
  tab = open_with(["Vacuum valve"])
  _ = total_after(tab, "Your price: Vacuum valve", "15")
  _ = total_after(tab, "Your price: Level probe", "20.10")

  // The probe adds 10 minutes and a sleeve at 2.40, which makes 30.00 before VAT.
  expect tab.texts(css(".part[aria-label='Level probe'] .tag")) == ["+€36.60"]
  show(tab, "Parts")
  expect lines(tab, "parts") == ["Vacuum valve: €15.00", "Vacuum valve washer: €0.90"]
}

test "a rate that's typed just before a reload is kept" {
  tab = open_with(["Shower screen"])
  show(tab, "Prices")
  tab.type(rate, "60")
  tab.reload()
  expect total(tab) == "€50.63"
}

test "a bad price that's typed just before a reload isn't kept, and nor is its first part" {
  tab = open_with(["Shower screen"])
  show(tab, "Prices")
  tab.type("Your price: Shower screen", "20000")
  tab.reload()
  expect total(tab) == "€41.48"
}
