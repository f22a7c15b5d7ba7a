import json
import test_tabs { BrowserTab, css, open_tab }
import ./crash_copy
import ./job { Job }
import ./tariff { Tariff }
import ./testing/reading { total, warnings }
import ./testing/stored { store_draft, store_draft_text }
import ./testing/working { open_with, pick, set_rate, show }

with test_tabs

// This asks the browser what's saved, so it covers any slot that's added later too. The stamp holds
// no work, and crash_copy.tests damages that.
test "the page says so if anything that it has saved can't be read" {
  set_time_limit(120s)
  tab = open_with(["Pump"])
  show(tab, "Prices")
  tab.type("Workshop name", "Officina Bassi")
  keys = tab.stored_keys(:local).filter(key => key != crash_copy.stamp_key)
  expect keys.size >= 2

  for key in keys {
    sound = tab.stored(:local, key) else panic("That key was just listed.")
    for damaged in [sound.first_bytes(sound.size / 2), "[]", "7"] {
      tab.store(:local, key, damaged)
      tab.reload()
      expect warnings(tab, "couldn’t be read") == 1
    }

    tab.store(:local, key, sound)
    expect warnings(tab, "couldn’t be read") == 0 and total(tab) == "€134.51"
  }
}

test "no one setting ends the warning that the prices were lost, since the rest still are" {
  set_time_limit(120s)
  (screen, control, typed) = each(
    ("Customer’s copy", "Italiano", ""),
    ("Prices", "Workshop name", "Bassi"),
    ("Prices", "Address, phone and VAT number", "Roma"),
    ("Prices", "Euros an hour, before VAT", "60"),
    ("Prices", "Minimum labor, minutes", "45"),
    ("Prices", "VAT percent", "10"),
    ("Prices", "Your price: Cup tray", "40"),
  )
  tab = open_with(["Pump"])
  tab.store(:local, "workshop", "damaged")
  show(tab, screen)
  if typed.is_empty() { tab.click(control) } else { tab.type(control, typed) }
  show(tab, "Bench")
  expect tab.stored(:local, "workshop") != "damaged"
  expect warnings(tab, "couldn’t be read") == 1
  tab.reload()
  expect warnings(tab, "couldn’t be read") == 1
}

test "saved prices that can't be read aren't swapped for the list's in silence" {
  warning =
    "Your saved prices couldn’t be read, and went back to the list’s. Enter yours under Prices."
  tab = open_with(["Shower screen"])
  expect not tab.is_visible(warning)
  tab.store(:local, "workshop", `{"tariff":{"hourly_rate":6000,"vat_percent":122}}`)
  tab.reload()
  expect total(tab) == "€41.48" and tab.is_visible(warning)

  // It's for the mechanic, and not the customer.
  show(tab, "Customer’s copy")
  expect tab.is_visible(warning)
  tab.set_printing(true)
  expect not tab.is_visible(warning)
  tab.set_printing(false)

  set_rate(tab, "60")
  show(tab, "Bench")
  expect total(tab) == "€50.63" and tab.is_visible(warning)
  tab.click("I’ve checked my prices")
  tab.reload()
  expect total(tab) == "€50.63" and not tab.is_visible(warning)
  expect tab.stored(:local, "workshop.unread") is not none
}

test "a saved job that makes no sense is set aside, and the page says so" {
  is_old = each(false, true)
  tab = open_with([])
  if not is_old { pick(tab, "Pump") }
  ticket = `{"job":{"worn":["pump"],"is_element_seized":true}}`
  if is_old { tab.store(:local, "ticket", ticket) } else { store_draft_text(tab, ticket) }
  tab.reload()
  expect total(tab) == "€0.00"
  expect warnings(tab, "estimate") == 1

  pick(tab, "Pump")
  expect total(tab) == "€134.51" and tab.count(css(".alert")) == 0
}

test "the workshop's settings are read and saved in the form that browsers already have" {
  saved = `{"name":"Bassi","address":"Roma","tariff":{"hourly_rate":6000,"minimum_minutes":45,`
    + `"vat_percent":10,"own_prices":[[{"spare":"pump"},5000]]},"language":"italian",`
    + `"needs_checking":true}`
  tab = open_tab("/")
  tab.store(:local, "workshop", saved)
  expect warnings(tab, "couldn’t be read") == 1
  set_rate(tab, "70")
  expect tab.stored(:local, "workshop") == saved.replace("6000", "7000")
}

fn expect_saved(tab: BrowserTab, open: Ticket, settings: Workshop) {
  expect tab.stored(:local, "drafts") == json.encode(Drafts.beginning_with(open))
  expect tab.stored(:local, "workshop") == json.encode(settings)
}

// Every field begins away from its default, so a change that reset one would show.
test "each control changes its own part of what's saved, and keeps the rest" {
  set_time_limit(120s)
  var open = Ticket {
    job: Job { worn: [:element], is_element_seized: true },
    customer: "Bar Sport",
    machine: "Aurora",
  }

  open.offer_choices[:pump] = false
  var settings = Workshop {
    name: "Bassi",
    address: "Roma",
    tariff: Tariff { hourly_rate: 6000, minimum_minutes: 20, vat_percent: 10 },
    language: :italian,
    were_prices_lost: true,
  }

  settings.tariff.own_prices[:spare(:pump)] = 5000
  tab = open_with([])
  store_draft(tab, open)
  tab.store(:local, "workshop", json.encode(settings))

  pick(tab, "Gauge")
  tab.click("Add: Fill valve")
  tab.click("Leave out: Gauge")
  tab.double_click(css("svg .name", text: "Pump"))
  open.job.worn = [:fill_valve, :element]
  expect_saved(tab, open, settings)

  show(tab, "Prices")
  tab.type("Your price: Cup tray", "40")
  tab.type("VAT percent", "4")
  tab.type("Euros an hour, before VAT", "50")
  tab.type("Workshop name", "Neri")
  settings.tariff.own_prices[:spare(:cup_tray)] = 4000
  settings.tariff.vat_percent = 4
  settings.tariff.hourly_rate = 5000
  settings.name = "Neri"
  expect_saved(tab, open, settings)

  tab.type("Minimum labor, minutes", "45")
  tab.type("Address, phone and VAT number", "Bari")
  show(tab, "Customer’s copy")
  tab.click("Offer: Gauge")
  tab.type("Customer", "Lido")
  settings.tariff.minimum_minutes = 45
  settings.address = "Bari"
  open.offer_choices[:gauge] = true
  open.customer = "Lido"
  expect_saved(tab, open, settings)

  tab.type("Machine", "Stella")
  tab.click("I’ve checked my prices")
  open.machine = "Stella"
  settings.were_prices_lost = false
  expect_saved(tab, open, settings)

  tab.click("English")
  show(tab, "Bench")
  tab.click("It’s seized, so the boiler comes out too")
  settings.language = :english
  open.job.is_element_seized = false
  expect_saved(tab, open, settings)
}
