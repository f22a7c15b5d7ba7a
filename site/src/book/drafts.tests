import test_tabs { BrowserTab, open_tab }
import ../testing/reading { listed, total, which_is_open }
import ../testing/working { add, draft, open_listed, show }

with test_tabs

fn open_with_two() -> BrowserTab {
  tab = open_tab("/")
  draft(tab, "Heating element", "Bar Roma")
  tab.type("Machine", "Aurora 61")
  draft(tab, "Drip tray", "Caffè Verdi")
  tab
}

test "a new estimate clears nothing, and drafts are listed newest first, at today's prices" {
  tab = open_with_two()
  expect listed(tab) == ["Caffè Verdi | €78.69 | Draft", "Bar Roma | Aurora 61 | €193.86 | Draft"]

  // Changing a draft doesn't make it any newer.
  open_listed(tab, "draft for Bar Roma")
  add(tab, "Pump")
  show(tab, "Prices")
  tab.type("Euros an hour, before VAT", "50")

  // That's 148 minutes, and 102.90 in parts.
  expect listed(tab) == ["Caffè Verdi | €81.74 | Draft", "Bar Roma | Aurora 61 | €276.00 | Draft"]
}

test "an empty draft isn't listed" {
  tab = open_tab("/")
  tab.click("New estimate")
  expect listed(tab).is_empty()
  draft(tab, "Pump", "  ")
  expect listed(tab) == ["€134.51 | Draft"]
  show(tab, "Bench")
  tab.click("Leave out: Pump")
  expect listed(tab).is_empty()

  draft(tab, "Pump", "Bar Roma")
  show(tab, "Bench")
  tab.click("Leave out: Pump")
  expect listed(tab) == ["Bar Roma | €0.00 | Draft"]
}

test "the bench and the copy say which estimate is open, and each tab keeps its own" {
  set_time_limit(120s)
  first = open_with_two()
  second = open_tab("/")
  expect which_is_open(second) == "Draft | Caffè Verdi"

  open_listed(first, "draft for Bar Roma")
  for tab in [first, second] { tab.reload() }
  expect which_is_open(first) == "Draft | Bar Roma · Aurora 61" and total(first) == "€193.86"
  expect which_is_open(second) == "Draft | Caffè Verdi" and total(second) == "€78.69"
  show(first, "Customer’s copy")
  expect which_is_open(first) == "Draft | Bar Roma · Aurora 61"

  add(second, "Cup tray")
  first.type("Machine", "Stella")
  expect listed(first) == ["Caffè Verdi | €125.05 | Draft", "Bar Roma | Stella | €193.86 | Draft"]
}

test "if the note of which estimate is open is damaged, nothing is lost" {
  tab = open_with_two()
  tab.store(:local, "open", "damaged")
  next = open_tab("/")
  expect total(next) == "€0.00" and listed(next).size == 2
}

test "deleting a draft asks first, and leaves the others in their order" {
  tab = open_with_two()
  draft(tab, "Pump", "Lido")
  open_listed(tab, "draft for Bar Roma")
  show(tab, "Estimates")
  tab.click("Delete: draft for Bar Roma")
  tab.click("Keep it")
  expect listed(tab).size == 3

  tab.click("Delete: draft for Bar Roma")
  tab.click("Delete it")
  tab.reload()
  expect which_is_open(tab) == "Draft" and total(tab) == "€0.00"
  expect listed(tab) == ["Lido | €134.51 | Draft", "Caffè Verdi | €78.69 | Draft"]
}
