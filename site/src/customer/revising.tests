// Revising an issued estimate.
import test_tabs { BrowserTab, css, open_tab }
import ../testing/reading { heading, listed, total, which_is_open }
import ../testing/stored { refuse_every_save }
import ../testing/working {
  accept, add, draft, issue, open_copy, open_with_roma_draft, open_with_roma_issued, raise_prices,
  roma, roma_waiting, show,
}

with test_tabs

test "a revision has the agreed job at today's prices, and replaces its original once it's issued" {
  tab = open_with_roma_issued()
  accept(tab, ["Thermostat", "Fill valve"])
  draft(tab, "Drip tray", "Caffè Verdi")
  raise_prices(tab)
  tray = "Caffè Verdi | €81.74 | Draft"
  open_copy(tab, "1/2027")
  tab.click("Revise")
  expect tab.texts(css("#repairs .title"))
    == ["Replace the thermostat", "Replace the fill valve", "Replace the heating element"]
  expect total(tab) == "€285.15"
  tab.click("It’s seized, so the boiler comes out too")
  expect total(tab) == "€386.34"

  open_copy(tab, "1/2027")
  tab.click("Revise")
  expect total(tab) == "€386.34"
  expect listed(tab) == ["Bar Roma | €386.34 | Draft", tray, "{roma} | €257.60 | Accepted"]

  show(tab, "Customer’s copy")
  issue(tab)
  expect heading(tab)[0] == "No. 2/2027" and heading(tab)[3] == "Replaces 1/2027"
  expect listed(tab)
    == [tray, "2/2027 | 01/03/2027 | Bar Roma | €386.34 | Waiting", "{roma} | €193.86 | Replaced"]
  open_copy(tab, "1/2027")
  expect tab.texts(css(".controls button")) == ["English", "Italiano", "Print"]
}

fn revise_first(tab: BrowserTab) {
  open_copy(tab, "1/2027")
  tab.click("Revise")
}

test "a revision keeps the names, the seized element and the choices of jobs to offer" {
  tab = open_with_roma_draft()
  tab.type("Machine", "Aurora 61")
  show(tab, "Bench")
  tab.click("It’s seized, so the boiler comes out too")
  show(tab, "Customer’s copy")
  for name in ["Thermostat", "Pump"] { tab.click("Offer: {name}") }
  offers = tab.texts(css("#offers .title"))
  issue(tab)

  tab.click("Revise")
  expect which_is_open(tab) == "Draft | Revises 1/2027 | Bar Roma · Aurora 61"
  expect total(tab) == "€286.09"
  show(tab, "Customer’s copy")
  expect tab.texts(css("#offers .title")) == offers and offers.has("Replace the pump")
  issue(tab)
  tab.click("Italiano")
  expect heading(tab)[3] == "Sostituisce 1/2027"
}

test "a revision that's deleted or emptied leaves the original, which can be revised afresh" {
  is_deleted = each(true, false)
  tab = open_with_roma_issued()
  tab.click("Revise")
  if is_deleted {
    show(tab, "Estimates")
    tab.click("Delete: draft for Bar Roma")
    tab.click("Delete it")
  } else {
    show(tab, "Customer’s copy")
    tab.type("Customer", "")
    show(tab, "Bench")
    tab.click("Leave out: Heating element")
  }

  expect listed(tab) == [roma_waiting]
  revise_first(tab)
  expect listed(tab) == ["Bar Roma | €193.86 | Draft", roma_waiting]
}

test "two tabs that revise one estimate get one draft, and a failed issue replaces nothing" {
  first = open_with_roma_issued()
  second = open_tab("/")
  for tab in [first, second] { revise_first(tab) }
  add(second, "Pump")
  expect total(first) == "€260.96"

  show(first, "Customer’s copy")

  // One write both issues and replaces, so there's no undoing to test.
  refuse_every_save(first)
  issue(first)
  expect listed(first) == ["Bar Roma | €260.96 | Draft", roma_waiting]
}
