import test_tabs { BrowserTab, css }
import ./reading { open_with, show, total }

with test_tabs

fn warnings(tab: BrowserTab) -> Int { tab.count(css(".alert"), showing: "couldn’t be read") }

// This asks the browser what's saved, so it covers any slot that's added later too.
test "the page says so if anything that it has saved can't be read" {
  set_time_limit(120s)
  tab = open_with(["Pump"])
  show(tab, "Prices")
  tab.type("Workshop name", "Officina Bassi")
  expect tab.stored_keys(:local).size >= 2

  for key in tab.stored_keys(:local) {
    sound = tab.stored(:local, key) else panic("That key was just listed.")
    for damaged in [sound.first_bytes(sound.size / 2), "[]", "7"] {
      tab.store(:local, key, damaged)
      tab.reload()
      expect warnings(tab) == 1
    }

    tab.store(:local, key, sound)
    expect warnings(tab) == 0 and total(tab) == "€134.51"
  }
}

test "no one setting ends the warning that the prices were lost, since the rest still are" {
  set_time_limit(120s)
  (screen, control, typed) = each(
    ("Customer’s copy", "Italiano", ""),
    ("Prices", "Workshop name", "Bassi"),
    ("Prices", "Address, phone and VAT number", "Roma"),
    ("Prices", "Euros an hour, before VAT", "60"),
    ("Prices", "VAT percent", "10"),
    ("Prices", "Your price: Cup tray", "40"),
  )
  tab = open_with(["Pump"])
  tab.store(:local, "workshop", "damaged")
  show(tab, screen)
  if typed.is_empty() { tab.click(control) } else { tab.type(control, typed) }
  show(tab, "Bench")
  expect tab.stored(:local, "workshop") != "damaged"
  expect warnings(tab) == 1
  tab.reload()
  expect warnings(tab) == 1
}
