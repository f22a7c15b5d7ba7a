import test_tabs { css, open_tab, wait }
import ../testing/reading { agreed, lines, listed, printed_offers, total, which_is_open }
import ../testing/stored { refuse_every_save }
import ../testing/working {
  accept, draft, issue, open_copy, open_with_roma_issued, raise_prices, roma, romas_offers, show,
  take_back,
}

with test_tabs

test "ticks count only once they're accepted, and a declined estimate is as it was issued" {
  tab = open_with_roma_issued()
  for name in ["Thermostat", "Water tap", "Thermostat"] { tab.click("Accept: {name}") }
  expect agreed(tab) == "€229.54"
  tab.click("Decline")
  expect not tab.is_visible("Accept") and not tab.is_visible("Decline")
  tab.reload()
  expect total(tab) == "€193.86" and tab.is_visible("Total with VAT")
  expect listed(tab) == ["1/2027 | 01/03/2027 | Bar Roma | €193.86 | Declined"]

  show(tab, "Customer’s copy")
  tab.click("Take back the answer")
  expect which_is_open(tab) == "1/2027 | Waiting | Bar Roma" and agreed(tab) == "€193.86"
}

test "an acceptance outlasts a reload, and changes the bench but not the copy" {
  tab = open_with_roma_issued()
  printed = tab.texts(css(".paper"))
  tab.click("Accept: Water tap")
  tab.click("Accept")
  tab.reload()
  expect total(tab) == "€229.54" and tab.is_visible("Agreed total with VAT")
  expect tab.texts(css("svg .worn .name")).sorted() == ["Heating element", "Water tap"]

  show(tab, "Customer’s copy")
  expect tab.texts(css(".paper")) == printed and agreed(tab) == "€229.54"
  expect tab.is_checked("Accept: Water tap") and not tab.is_checked("Accept: Thermostat")
  expect tab.is_disabled("Accept: Thermostat")
}

test "an answer that can't be saved isn't shown as given, and the ticks are kept" {
  tab = open_with_roma_issued()
  tab.click("Accept: Thermostat")

  // An answer is saved in one write, so there's no undoing to test.
  refuse_every_save(tab)
  tab.click("Accept")
  expect tab.count(css(".toast"), showing: "The answer wasn’t changed. This browser couldn’t") == 1
  expect which_is_open(tab) == "1/2027 | Waiting | Bar Roma" and agreed(tab) == "€206.67"
}

test "a tab that hasn't heard of an answer can't give another in its place" {
  tab = open_with_roma_issued()
  tab.click("Decline")
  declined = tab.stored(:unsent, "book")
  wait(1s)
  tab.click("Take back the answer")
  tab.store(:unsent, "book", declined, is_heard: false)
  wait(1s)
  tab.click("Accept")
  expect tab.is_visible("The answer wasn’t changed. It has been answered already.")
  expect which_is_open(tab) == "1/2027 | Declined | Bar Roma"
}

test "offers are accepted at the issued prices, and the bench then has the agreed job" {
  set_time_limit(120s)
  tab = open_with_roma_issued()
  draft(tab, "Drip tray", "Caffè Verdi")
  raise_prices(tab)
  tray = "Caffè Verdi | €81.74 | Draft"
  open_copy(tab, "1/2027")
  accept(tab, ["Thermostat"])
  expect agreed(tab) == "€206.67"
  take_back(tab)
  expect listed(tab) == [tray, "{roma} | €193.86 | Waiting"]

  show(tab, "Customer’s copy")
  accept(tab, ["Thermostat", "Fill valve"])
  expect tab.texts(css(".sum")) == ["Total", "€193.86"] and printed_offers(tab) == romas_offers
  expect listed(tab) == [tray, "{roma} | €257.60 | Accepted"]

  show(tab, "Bench")
  expect tab.is_visible("Labor, 2 h 19 min") and total(tab) == "€257.60"
  expect tab.texts(css("#details [role=tab] span")) == ["Comes off", "10", "Parts", "9"]
  show(tab, "Parts")
  parts = lines(tab, "parts")
  expect parts.size == 9 and parts.has("Pump outlet O-ring: €1.50")
  expect parts.has("Safety thermostat: €9.00")
}

test "accepted offers share their dismantling" {
  tab = open_tab("/")
  draft(tab, "Pump", "Lido")
  for name in ["Water tap", "Heating element"] { tab.click("Offer: {name}") }
  issue(tab)
  expect printed_offers(tab).has("+€49.34") and printed_offers(tab).has("+€126.45")
  accept(tab, ["Water tap", "Heating element"])
  expect listed(tab) == ["1/2027 | 01/03/2027 | Lido | €296.64 | Accepted"]

  show(tab, "Customer’s copy")
  take_back(tab)
  accept(tab, [])
  expect listed(tab) == ["1/2027 | 01/03/2027 | Lido | €134.51 | Accepted"]
}
