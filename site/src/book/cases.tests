// The owner's eight cases for the book, worked through the page.
import test_tabs { BrowserTab, css, open_tab, wait }
import ../testing/reading { agreed, heading, last_toast, lines, listed, search, total }
import ../testing/stored { all_saved }
import ../testing/working {
  accept, choose_backup, draft, issue, open_copy, pick, restore, roma, save_backup, show, take_back,
}

with test_tabs

const tray = "Caffè Verdi | €81.74 | Draft"

fn offers(tab: BrowserTab) -> List<Text> { tab.texts(css("#offers .title, #offers .now")) }

const first_offers: List<Text> = [
  "Replace the thermostat", "+€12.81", "Rebuild the water tap", "+€35.68",
  "Replace the fill valve", "+€50.93", "All of these together", "+€99.43",
]

fn issue_the_element(tab: BrowserTab) {
  show(tab, "Prices")
  tab.type("Workshop name", "Officina Bassi")
  show(tab, "Bench")
  pick(tab, "Heating element")
  show(tab, "Customer’s copy")
  expect heading(tab)[0] == "Draft"
  expect tab.texts(css("#totals > *"))[4..]
    == ["Subtotal", "€158.90", "VAT 22%", "€34.96", "Total", "€193.86"]
  expect tab.is_disabled("Issue")
  tab.type("Customer", "   ")
  expect tab.is_disabled("Issue") and tab.is_visible("It needs a customer’s name.")

  tab.type("Customer", "Bar Roma")
  issue(tab)
  expect heading(tab)[..3] == ["No. 1/2027", "01/03/2027", "Valid until 31/03/2027"]
  expect offers(tab) == first_offers
  show(tab, "Bench")
  pick(tab, "Pump")
  expect total(tab) == "€193.86" and listed(tab) == ["{roma} | €193.86 | Waiting"]
}

fn change_the_prices(tab: BrowserTab) {
  draft(tab, "Drip tray", "Caffè Verdi")
  expect tab.texts(css(".sum")) == ["Total", "€78.69"]
  show(tab, "Prices")
  tab.type("Euros an hour, before VAT", "50")
  tab.type("Your price: Safety thermostat", "20")
  tab.type("Workshop name", "Officina Neri")
  expect listed(tab) == [tray, "{roma} | €193.86 | Waiting"]

  tab.reload()
  open_copy(tab, "1/2027")
  expect tab.texts(css(".sum")) == ["Total", "€193.86"] and offers(tab) == first_offers
  expect tab.texts(css("address strong")) == ["Officina Bassi"]
  for typed in ["ROMA", "1/2027"] { expect search(tab, typed) == ["{roma} | €193.86 | Waiting"] }
  expect search(tab, "CAFFÈ") == [tray]
}

fn accept_two_offers(tab: BrowserTab) {
  open_copy(tab, "1/2027")
  accept(tab, ["Thermostat"])
  expect agreed(tab) == "€206.67"
  take_back(tab)
  expect listed(tab) == [tray, "{roma} | €193.86 | Waiting"]

  show(tab, "Customer’s copy")
  accept(tab, ["Thermostat", "Fill valve"])
  expect tab.texts(css(".sum")) == ["Total", "€193.86"] and offers(tab) == first_offers
  expect listed(tab) == [tray, "{roma} | €257.60 | Accepted"]

  show(tab, "Bench")
  expect tab.is_visible("Labor, 2 h 19 min") and total(tab) == "€257.60"
  expect tab.texts(css("#details [role=tab] span")) == ["Comes off", "10", "Parts", "9"]
  show(tab, "Parts")
  parts = lines(tab, "parts")
  expect parts.size == 9 and parts.has("Pump outlet O-ring: €1.50")
  expect parts.has("Safety thermostat: €9.00")
}

fn revise(tab: BrowserTab) {
  show(tab, "Customer’s copy")
  tab.click("Revise")
  expect tab.texts(css("#repairs .title"))
    == ["Replace the thermostat", "Replace the fill valve", "Replace the heating element"]
  expect total(tab) == "€285.15"
  tab.click("It’s seized, so the boiler comes out too")
  expect total(tab) == "€386.34"

  open_copy(tab, "1/2027")
  tab.click("Revise")
  expect total(tab) == "€386.34"
  expect listed(tab) == ["Bar Roma | €386.34 | Draft", tray, "{roma} | €257.60 | Accepted"]

  show(tab, "Customer’s copy")
  issue(tab)
  expect heading(tab)[0] == "No. 2/2027" and heading(tab)[3] == "Replaces 1/2027"
  expect listed(tab)
    == [tray, "2/2027 | 01/03/2027 | Bar Roma | €386.34 | Waiting", "{roma} | €193.86 | Replaced"]
  open_copy(tab, "1/2027")
  expect tab.texts(css(".controls button")) == ["English", "Italiano", "Print"]
}

fn copies(tab: BrowserTab) -> List<Text> {
  var found = List<Text>()
  for name in ["1/2027", "2/2027", "draft for Caffè Verdi"] {
    open_copy(tab, name)
    found.append(tab.texts(css(".paper")))
  }

  found
}

fn restore_elsewhere(tab: BrowserTab) {
  backup = save_backup(tab)
  other = open_tab("/", browser: "laptop")
  restore(other, backup)
  expect listed(other) == listed(tab) and copies(other) == copies(tab)
  expect other.stored(:local, "workshop") == tab.stored(:local, "workshop")

  issue(other)
  expect listed(other)[0] == "3/2027 | 01/03/2027 | Caffè Verdi | €81.74 | Waiting"
  before = all_saved(other)
  choose_backup(other, backup)
  expect last_toast(other).starts_with("Nothing was restored. That file lacks 3/2027")
  other.reload()
  choose_backup(other, backup.first_bytes(backup.size / 2))
  expect last_toast(other).starts_with("Nothing was restored. That file can’t be wholly read")
  expect all_saved(other) == before
}

test "cases 1 to 5: an estimate is issued, accepted, revised and restored" {
  set_time_limit(300s)
  tab = open_tab("/")
  tab.set_reduced_motion(true)
  issue_the_element(tab)
  change_the_prices(tab)
  accept_two_offers(tab)
  revise(tab)
  restore_elsewhere(tab)
}

test "case 6: accepted offers share their dismantling" {
  tab = open_tab("/")
  draft(tab, "Pump", "Lido")
  for name in ["Water tap", "Heating element"] { tab.click("Offer: {name}") }
  issue(tab)
  expect offers(tab).has("+€49.34") and offers(tab).has("+€126.45")
  accept(tab, ["Water tap", "Heating element"])
  expect listed(tab) == ["1/2027 | 01/03/2027 | Lido | €296.64 | Accepted"]

  show(tab, "Customer’s copy")
  take_back(tab)
  accept(tab, [])
  expect listed(tab) == ["1/2027 | 01/03/2027 | Lido | €134.51 | Accepted"]
}

// The page is closed meanwhile, or the test would have to run every second of its calendar.
fn reopen_after(tab: BrowserTab, days: Int) -> BrowserTab {
  tab.close()
  wait(24h * days)
  open_tab("/")
}

fn december_rows(state: Str) -> List<Text> {
  List.filled_by(10, at => "{10 - at}/2027 | 15/12/2027 | Lido | €134.51 | {state}")
}

test "case 7: estimates expire after 30 days, and a new year starts again from 1" {
  set_time_limit(300s)
  var tab = reopen_after(open_tab("/"), 289)
  for _ in 0..10 {
    draft(tab, "Pump", "Lido")
    issue(tab)
  }

  tab = reopen_after(tab, 30)
  expect listed(tab) == december_rows("Waiting")
  tab = reopen_after(tab, 1)
  expect listed(tab) == december_rows("Expired")

  open_copy(tab, "10/2027")
  expect heading(tab)[1..3] == ["15/12/2027", "Valid until 14/01/2028"]
  accept(tab, [])
  draft(tab, "Pump", "Lido")
  issue(tab)
  expect listed(tab)[..2]
    == ["1/2028 | 15/01/2028 | Lido | €134.51 | Waiting", december_rows("Accepted")[0]]
}

test "case 8: the estimate from before the book is issued once, whichever tab it's open in" {
  first = open_tab("/")
  first.store(
    :local,
    "ticket",
    `{"job":{"worn":["element"],"is_element_seized":false},"customer":"Bar Sport","machine":"",`
      + `"offer_choices":[["control_box",true],["fill_valve",false]]}`,
  )
  first.reload()
  expect total(first) == "€193.86" and listed(first) == ["Bar Sport | €193.86 | Draft"]
  second = open_tab("/")
  for tab in [first, second] { show(tab, "Customer’s copy") }
  expect second.texts(css("#offers .title"))[..3]
    == ["Replace the thermostat", "Rebuild the water tap", "Replace the control box"]
  expect second.is_visible("Issue") and second.count(css(".controls > label input")) == 2

  issue(first)
  expect not second.is_visible("Issue") and second.count(css(".controls > label input")) == 0
  show(second, "Bench")
  second.press_in("Pump", "enter")
  expect listed(second) == ["1/2027 | 01/03/2027 | Bar Sport | €193.86 | Waiting"]
}
