import test_tabs { BrowserTab, css, open_blank_tab, open_tab, wait }
import ../testing/reading { heading, listed, total, which_is_open }
import ../testing/stored { allow_saves, refuse_every_save }
import ../testing/working {
  add, draft, issue, open_copy, open_with_roma_draft, open_with_roma_issued, pick, roma, show,
}

with test_tabs

const roma_waiting = "{roma} | €193.86 | Waiting"

fn is_told(tab: BrowserTab, reason: Str) -> Bool { tab.is_visible("It wasn’t issued. {reason}") }

test "issuing asks first, and gives the copy a number, dates, boxes to tick and a line to sign" {
  tab = open_with_roma_draft()
  tab.click("Issue")
  tab.click("Not yet")
  expect heading(tab) == ["Draft", "01/03/2027", "Customer: Bar Roma"]
  expect tab.count(css(".box, #signature")) == 0
  tab.click("Italiano")
  expect heading(tab)[0] == "Bozza" and tab.is_visible("Imponibile")

  issue(tab)
  expect heading(tab)
    == ["N. 1/2027", "01/03/2027", "Valido fino al 31/03/2027", "Cliente: Bar Roma"]
  expect tab.is_visible("Firma del cliente")
  tab.click("English")
  expect heading(tab)
    == ["No. 1/2027", "01/03/2027", "Valid until 31/03/2027", "Customer: Bar Roma"]

  // The row for all three together has no box.
  expect tab.count(css(".box")) == 3 and tab.is_visible("Customer’s signature")
  expect which_is_open(tab) == "1/2027 | Waiting | Bar Roma" and not tab.is_visible("Issue")
  expect listed(tab) == [roma_waiting] and tab.count(css("[aria-label^=Delete]")) == 0
}

test "no price or letterhead changes an issued copy, and Prices still shows today's" {
  set_time_limit(120s)
  tab = open_with_roma_issued()
  issued = tab.texts(css(".paper"))
  entries = [
    ("Workshop name", "Neri"),
    ("Address, phone and VAT number", "Bari"),
    ("Euros an hour, before VAT", "60.00"),
    ("VAT percent", "10"),
    ("Your price: Solenoid fill valve", "70.00"),
    ("Your price: Safety thermostat", "20.00"),
  ]
  show(tab, "Prices")
  for (field, typed) in entries { tab.type(field, typed) }
  tab.reload()
  expect total(tab) == "€193.86"
  show(tab, "Customer’s copy")
  expect tab.texts(css(".paper")) == issued

  show(tab, "Prices")
  for (field, typed) in entries { expect tab.value(field) == typed }
}

test "an estimate that can't be saved stays a draft, and uses up no number" {
  tab = open_with_roma_draft()

  // The book is saved in one write, so there's no undoing to test.
  refuse_every_save(tab)
  issue(tab)
  expect is_told(tab, "This browser couldn’t save it, and may be out of room.")
  expect heading(tab)[0] == "Draft" and listed(tab) == ["Bar Roma | €193.86 | Draft"]

  allow_saves(tab)
  show(tab, "Customer’s copy")
  issue(tab)
  expect listed(tab) == [roma_waiting]
}

test "two tabs that are both asking issue one draft once, and two drafts with two numbers" {
  is_same = each(true, false)
  (first, second) = (open_with_roma_draft(), open_tab("/"))
  if is_same { show(second, "Customer’s copy") } else { draft(second, "Pump", "Lido") }
  for tab in [first, second] { tab.click("Issue") }
  for tab in [first, second] { tab.click("Issue it") }
  expect is_told(second, "It has been issued already.") == is_same
  lido = "2/2027 | 01/03/2027 | Lido | €134.51 | Waiting"
  expect listed(first).join(", ") == if is_same { roma_waiting } else { "{lido}, {roma_waiting}" }
}

test "what's changed in another tab while the question is open isn't issued unseen" {
  is_price = each(true, false)
  (first, second) = (open_with_roma_draft(), open_tab("/"))
  first.click("Issue")
  if is_price {
    show(second, "Prices")
    second.type("VAT percent", "10")
    second.press("enter")
  } else {
    add(second, "Pump")
  }

  first.click("Issue it")
  expect is_told(first, "It or your prices were changed in another tab, so look at it again.")
  expect heading(first)[0] == "Draft"
}

test "a tab that hasn't heard that its draft was issued can't change it or issue it again" {
  is_issuing = each(true, false)
  tab = open_with_roma_draft()
  drafts = tab.stored(:local, "drafts")
  issue(tab)
  book = tab.stored(:unsent, "book")
  tab.store(:unsent, "book", none)
  tab.store(:local, "drafts", drafts)
  tab.reload()
  show(tab, "Customer’s copy")
  tab.store(:unsent, "book", book, is_heard: false)
  expect heading(tab)[0] == "Draft"

  if is_issuing { issue(tab) } else { tab.click("Offer: Pump") }
  expect tab.stored(:unsent, "book") == book and tab.stored(:local, "drafts") == drafts
  expect heading(tab)[0] == "No. 1/2027" and listed(tab) == [roma_waiting]
}

test "an estimate is dated by the workshop's clock, on the day that the mechanic says yes" {
  // It's 23:00 on 28 February here when the test's clock starts.
  tab = open_blank_tab()
  tab.set_time_zone("Pacific/Honolulu")
  tab.visit("/")
  draft(tab, "Pump", "Lido")
  issue(tab)
  draft(tab, "Pump", "Lido")
  tab.click("Issue")
  wait(61m)
  tab.click("Issue it")
  expect heading(tab)[1..3] == ["01/03/2027", "Valid until 31/03/2027"]
  open_copy(tab, "1/2027")
  expect heading(tab)[1..3] == ["28/02/2027", "Valid until 30/03/2027"]
}

test "the bench shows an issued estimate with no suggestions and nothing to pick" {
  set_time_limit(120s)
  tab = open_with_roma_draft()
  tab.set_reduced_motion(true)
  show(tab, "Bench")
  choices = [
    ".finder", "#suggestions", "svg .tag", "#repairs button", ".caption", ".would_come_off",
  ]
  tab.focus("Pump")
  for selector in choices { expect tab.count(css(selector)) > 0 }

  show(tab, "Customer’s copy")
  issue(tab)
  show(tab, "Bench")
  pick(tab, "Pump")
  pick(tab, "Heating element")
  tab.press_in("Pump", "enter")
  for selector in choices { expect tab.count(css(selector)) == 0 }
  expect tab.is_disabled("It’s seized, so the boiler comes out too")
  expect tab.texts(css("#details [role=tab] span")) == ["Comes off", "9", "Parts", "6"]
  expect tab.is_visible("Drain, refill and test")
  expect total(tab) == "€193.86" and listed(tab) == [roma_waiting]
}

fn revise_first(tab: BrowserTab) {
  open_copy(tab, "1/2027")
  tab.click("Revise")
}

test "a revision keeps the names, the seized element and the choices of jobs to offer" {
  tab = open_with_roma_draft()
  tab.type("Machine", "Aurora 61")
  show(tab, "Bench")
  tab.click("It’s seized, so the boiler comes out too")
  show(tab, "Customer’s copy")
  for name in ["Thermostat", "Pump"] { tab.click("Offer: {name}") }
  offers = tab.texts(css("#offers .title"))
  issue(tab)

  tab.click("Revise")
  expect which_is_open(tab) == "Draft | Revises 1/2027 | Bar Roma · Aurora 61"
  expect total(tab) == "€286.09"
  show(tab, "Customer’s copy")
  expect tab.texts(css("#offers .title")) == offers and offers.has("Replace the pump")
  issue(tab)
  tab.click("Italiano")
  expect heading(tab)[3] == "Sostituisce 1/2027"
}

test "a revision that's deleted or emptied leaves the original, which can be revised afresh" {
  is_deleted = each(true, false)
  tab = open_with_roma_issued()
  tab.click("Revise")
  if is_deleted {
    show(tab, "Estimates")
    tab.click("Delete: draft for Bar Roma")
    tab.click("Delete it")
  } else {
    show(tab, "Customer’s copy")
    tab.type("Customer", "")
    show(tab, "Bench")
    tab.click("Leave out: Heating element")
  }

  expect listed(tab) == [roma_waiting]
  revise_first(tab)
  expect listed(tab) == ["Bar Roma | €193.86 | Draft", roma_waiting]
}

test "two tabs that revise one estimate get one draft, and a failed issue replaces nothing" {
  first = open_with_roma_issued()
  second = open_tab("/")
  for tab in [first, second] { revise_first(tab) }
  add(second, "Pump")
  expect total(first) == "€260.96"

  show(first, "Customer’s copy")

  // One write both issues and replaces, so there's no undoing to test.
  refuse_every_save(first)
  issue(first)
  expect listed(first) == ["Bar Roma | €260.96 | Draft", roma_waiting]
}
