import test_tabs { BrowserTab, css, open_blank_tab, open_tab, wait }
import time
import ../testing/reading { lines, total }
import ../testing/stored { store_draft_text }
import ../testing/working { draft, enter_own_prices, open_with, pick, set_rate, show }

with test_tabs

test "the copy itemizes the estimate" {
  tab = open_with(["Steam tap"])
  show(tab, "Customer’s copy")
  expect lines(tab, "work") == [
    "Rebuild the steam tap: 12",
    "Remove and refit, once each: 38",
    "Drain, refill and test: 20",
  ]
  expect tab.texts(css("#work .note")) == ["Cup tray · Left panel · Steam pipe · Steam tap"]
  expect lines(tab, "parts") == [
    "Steam tap repair kit: €12.00",
    "Steam pipe washer, boiler end: €1.20",
    "Steam pipe washer, tap end: €1.00",
  ]
  expect tab.texts(css("#totals dt"))
    == ["Labor, 1 h 10 min × €45.00/h", "Parts and seals", "Subtotal", "VAT 22%", "Total"]
  expect tab.texts(css("#totals dd")) == ["€52.50", "€14.20", "€66.70", "€14.67", "€81.37"]
}

test "the copy has the one final test that the job needs, in either language" {
  tab = open_with(["Drip tray"])
  show(tab, "Customer’s copy")
  expect lines(tab, "work") == [
    "Replace the drip tray: –",
    "Remove and refit, once each: 2",
    "Switch on and test: 5",
    "Up to the minimum charge: 23",
  ]
  expect tab.texts(css(".sum")) == ["Total", "€78.69"]
  tab.click("Italiano")
  expect lines(tab, "work")[2..] == ["Accensione e collaudo: 5", "Integrazione al minimo: 23"]

  show(tab, "Bench")
  pick(tab, "Gauge")
  show(tab, "Customer’s copy")
  expect lines(tab, "work")[3..] == ["Svuotamento, carico e collaudo: 20"]
}

// Changes the offers that a heating element begins with.
fn offer_valve_and_pump(tab: BrowserTab) {
  for name in ["Thermostat", "Water tap", "Pump"] { tab.click("Offer: {name}") }
}

test "the offers are compared one by one, and together with a single return visit" {
  tab = open_with(["Heating element"])
  show(tab, "Customer’s copy")
  expect tab.texts(css("fieldset small"))[..4] == ["+€12.81", "+€35.68", "+€50.93", "+€22.75"]
  expect tab.texts(css("#offers .title")) == [
    "Replace the thermostat",
    "Rebuild the water tap",
    "Replace the fill valve",
    "All of these together",
  ]
  expect tab.texts(css("#offers .now")) == ["+€12.81", "+€35.68", "+€50.93", "+€99.43"]
  expect tab.texts(css("#offers .later")) == ["€38.43", "€81.37", "€118.34", "€186.90"]
  expect tab.texts(css("#offers dd")) == ["€293.29", "€380.76", "€87.47"]
  expect times_printed(tab, "You save") == 1
  expect tab.is_visible("Each job’s Later price is for a visit of its own.")
  expect tab.is_visible("With age: stops sealing, and floods the boiler.")

  offer_valve_and_pump(tab)
  expect tab.texts(css("#offers .title"))
    == ["Replace the fill valve", "Replace the pump", "All of these together"]
  expect tab.texts(css("#offers .now")) == ["+€50.93", "+€67.10", "+€116.20"]
  expect tab.texts(css("#offers .later")) == ["€118.34", "€134.51", "€183.61"]
  expect tab.texts(css("#offers dd")) == ["€310.06", "€377.47", "€67.41"]

  // The customer says yes to both, and pays what the copy said.
  show(tab, "Bench")
  pick(tab, "Fill valve")
  pick(tab, "Pump")
  expect total(tab) == "€310.06"
}

test "the copy's promises are made at the workshop's own prices" {
  tab = open_with(["Heating element"])
  enter_own_prices(tab)
  show(tab, "Customer’s copy")
  offer_valve_and_pump(tab)
  expect tab.texts(css("#totals dt"))
    == ["Labor, 2 h 02 min × €60.00/h", "Parts and seals", "Subtotal", "VAT 10%", "Total"]
  expect tab.texts(css("#totals dd")) == ["€122.00", "€67.40", "€189.40", "€18.94", "€208.34"]

  // Now the valve takes 15 minutes and 30.50, the pump 26 and 51.50, and both 41 and 80.50.
  expect tab.texts(css("#offers .now")) == ["+€50.05", "+€85.25", "+€133.65"]

  // Later they take 86 minutes and 32.50, 97 and 53.50, and 112 and 82.50.
  expect tab.texts(css("#offers .later")) == ["€130.35", "€165.55", "€213.95"]
  expect tab.texts(css("fieldset small"))[..3] == ["+€12.10", "+€50.05", "+€38.50"]
  expect tab.texts(css("#offers th")) == ["Optional job", "Now", "Later"]
  expect tab.texts(css("#offers dt, #offers dd")) == [
    "Everything now",
    "€341.99",
    "This repair now, the rest later",
    "€422.29",
    "You save",
    "€80.30",
  ]

  // The customer says yes to both, and pays what the copy said.
  show(tab, "Bench")
  pick(tab, "Fill valve")
  pick(tab, "Pump")
  expect total(tab) == "€341.99"

  // So does one who comes back for them.
  pick(tab, "Heating element")
  expect total(tab) == "€213.95"
}

// How often the printed sheet has these words, wherever they are on it.
fn times_printed(tab: BrowserTab, words: Str) -> Int {
  tab.texts(css(".paper")).join("").split_text(words).list().size - 1
}

test "a single offer has one saving too, and it goes when the offer does" {
  tab = open_with(["Control box"])
  show(tab, "Customer’s copy")
  expect tab.texts(css(".sum")) == ["Total", "€164.40"]
  expect tab.texts(css("#offers .title")) == ["Replace the thermostat"]
  expect tab.texts(css("#offers .now, #offers .later")) == ["+€19.21", "€38.43"]
  expect tab.texts(css("#offers dd")) == ["€183.61", "€202.83", "€19.22"]
  expect times_printed(tab, "You save") == 1 and times_printed(tab, "€19.22") == 1
  expect tab.is_visible("Each job’s Later price is for a visit of its own.")

  tab.click("Italiano")
  expect lines(tab, "work").last() == "Accensione e collaudo: 5"
  expect tab.texts(css("#offers .saving > *")) == ["Risparmio", "19,22 €"]
  expect times_printed(tab, "Risparmio") == 1

  tab.click("Offer: Thermostat")
  expect tab.count(css("#offers")) == 0 and times_printed(tab, "Risparmio") == 0
}

test "with nothing to suggest, the copy has no closing totals and no saving" {
  tab = open_with(["Drip tray"])
  show(tab, "Customer’s copy")
  expect tab.count(css("#offers, fieldset")) == 0
  expect times_printed(tab, "€78.69") == 1 and times_printed(tab, "You save") == 0
}

test "an offer goes from the copy once it's part of the job" {
  tab = open_with(["Heating element"])
  show(tab, "Customer’s copy")
  for name in ["Thermostat", "Water tap", "Fill valve", "Gauge"] { tab.click("Offer: {name}") }
  expect tab.texts(css("#offers .title")) == ["Replace the gauge"]

  show(tab, "Bench")
  pick(tab, "Gauge")
  show(tab, "Customer’s copy")
  expect tab.count(css("#offers")) == 0
}

test "a tick waits while its job isn't suggested, and counts again when it is" {
  tab = open_with(["Heating element"])
  show(tab, "Customer’s copy")
  tab.click("Offer: Pressurestat")
  show(tab, "Bench")
  pick(tab, "Thermostat")
  pick(tab, "Heating element")
  show(tab, "Customer’s copy")
  expect tab.count(css("#offers, fieldset")) == 0

  show(tab, "Bench")
  pick(tab, "Heating element")
  show(tab, "Customer’s copy")
  expect tab.is_checked("Offer: Pressurestat")
}

test "the copy is addressed, can be in Italian, and prints without the controls" {
  tab = open_with(["Shower screen"])
  show(tab, "Prices")
  tab.type("Workshop name", "Officina Bassi")
  tab.type("Address, phone and VAT number", "Via Roma 4")
  tab.type("Your price: Shower screen", "8")
  show(tab, "Customer’s copy")
  tab.type("Customer", "Bar Centrale")
  tab.type("Machine", "Aurora 61")
  tab.click("Italiano")
  expect tab.is_visible("Print")

  tab.set_printing(true)
  today = time.date(Clock.now())
  expect tab.texts(css("#date")) == ["{today}".split('-').list().reversed().join("/")]
  expect tab.texts(css("address > *")) == ["Officina Bassi", "Via Roma 4"]
  expect tab.texts(css(".detail")) == ["Cliente: Bar Centrale", "Macchina: Aurora 61"]
  expect lines(tab, "parts") == ["Doccetta: 8,00 €", "Guarnizione sottocoppa: 4,50 €"]
  expect tab.texts(css(".sum")) == ["Totale", "42,70 €"]
  expect not tab.is_visible("Print") and not tab.is_visible(css(".masthead"))
}

test "with nothing picked, the copy leads back to the bench" {
  tab = open_with([])
  show(tab, "Customer’s copy")
  tab.click("Pick the worn parts")
  expect tab.is_visible("What’s worn?")
}

test "the copy says that the element is seized only if it is" {
  is_seized = each(false, true)
  tab = open_with(["Heating element"])
  if is_seized { tab.click("It’s seized, so the boiler comes out too") }
  show(tab, "Customer’s copy")
  expect tab.is_visible("Seized, so the boiler comes out") == is_seized
}

test "the Italian copy makes the same promises, in Italian" {
  tab = open_with(["Heating element"])
  show(tab, "Customer’s copy")
  offer_valve_and_pump(tab)
  tab.click("Italiano")
  expect tab.is_checked("Offer: Pump") and not tab.is_checked("Offer: Water tap")
  expect tab.texts(css("#totals dd")) == ["91,50 €", "67,40 €", "158,90 €", "34,96 €", "193,86 €"]
  expect tab.texts(css("#offers th")) == ["Lavoro facoltativo", "Adesso", "Più avanti"]
  expect tab.texts(css("#offers .title"))
    == ["Sostituzione elettrovalvola", "Sostituzione pompa", "Tutti insieme"]
  expect tab.texts(css("#offers .now")) == ["+50,93 €", "+67,10 €", "+116,20 €"]
  expect tab.texts(css("#offers .later")) == ["118,34 €", "134,51 €", "183,61 €"]
  expect tab.texts(css("#offers dt, #offers dd")) == [
    "Tutto adesso",
    "310,06 €",
    "Questa riparazione ora, il resto più avanti",
    "377,47 €",
    "Risparmio",
    "67,41 €",
  ]
  expect tab.is_visible("Il prezzo «Più avanti» di ogni lavoro si riferisce a un intervento a sé.")
}

test "thousands are marked in each language's own way" {
  tab = open_tab("/")
  set_rate(tab, "1000")
  draft(tab, "Heating element", "")
  expect tab.texts(css("#totals dd"))
    == ["€2,033.33", "€67.40", "€2,100.73", "€462.16", "€2,562.89"]
  tab.click("Italiano")
  expect tab.texts(css("#totals dd"))
    == ["2.033,33 €", "67,40 €", "2.100,73 €", "462,16 €", "2.562,89 €"]
}

fn open_copy_in(zone: Str) -> BrowserTab {
  tab = open_blank_tab()
  tab.set_time_zone(zone)
  tab.visit("/")
  tab.click(css("q", text: "It trips the power"))
  show(tab, "Customer’s copy")
  tab
}

test "the copy is dated by the workshop's clock, and not in UTC" {
  // The test's clock starts on 1 March at 09:00 UTC, when it's still February in this zone.
  tab = open_copy_in("Pacific/Honolulu")
  expect tab.texts(css("#date")) == ["28/02/2027"]
}

test "one customer's offers aren't carried over to the next" {
  tab = open_with(["Heating element"])
  show(tab, "Customer’s copy")
  for name in ["Thermostat", "Gauge"] { tab.click("Offer: {name}") }
  tab.click("New estimate")
  pick(tab, "Heating element")
  show(tab, "Customer’s copy")
  expect tab.is_checked("Offer: Thermostat") and not tab.is_checked("Offer: Gauge")
}

test "a copy that's left open past midnight has the new day's date" {
  // It's 23:00 here when the test's clock starts.
  tab = open_copy_in("Pacific/Honolulu")
  wait(61m)
  expect tab.texts(css("#date")) == ["01/03/2027"]
}

test "a copy that has been left open prints just what a new one would" {
  set_time_limit(120s)
  is_hidden = each(false, true)
  time_away = each(59m, 1h + 2s)
  tab = open_copy_in("Pacific/Honolulu")
  if is_hidden { tab.hide() }

  // Meanwhile another tab changes the estimate and the prices.
  store_draft_text(tab, `{"job":{"worn":["pump"]},"customer":"Bar Sport"}`)
  tab.store(:local, "workshop", `{"name":"Bassi","tariff":{"hourly_rate":6000}}`)
  wait(time_away)
  if is_hidden { tab.show() }
  tab.set_printing(true)
  printed = tab.texts(css(".paper"))
  tab.set_printing(false)

  tab.reload()
  show(tab, "Customer’s copy")
  tab.set_printing(true)
  expect printed == tab.texts(css(".paper"))
}
