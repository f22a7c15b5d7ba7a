import test_tabs { BrowserTab, css, open_blank_tab, open_tab, wait }
import ../testing/reading { heading, listed, printed_offers, total, which_is_open }
import ../testing/stored { allow_saves, refuse_every_save }
import ../testing/working {
  accept, add, draft, go_on_without_the_book, issue, open_copy, open_with, open_with_roma_draft,
  open_with_roma_issued, pick, raise_prices, reopen_after, restore, roma_waiting, romas_backup,
  romas_offers, save_backup, set_rate, show,
}

with test_tabs

fn is_told(tab: BrowserTab, reason: Str) -> Bool { tab.is_visible("It wasn’t issued. {reason}") }

test "issuing asks first, and gives the copy a number, dates, boxes to tick and a line to sign" {
  tab = open_with_roma_draft()
  tab.click("Issue")
  tab.click("Not yet")
  expect heading(tab) == ["Draft", "01/03/2027", "Customer: Bar Roma"]
  expect tab.count(css(".box, #signature")) == 0
  tab.click("Italiano")
  expect heading(tab)[0] == "Bozza" and tab.is_visible("Imponibile")

  issue(tab)
  expect heading(tab)
    == ["N. 1/2027", "01/03/2027", "Valido fino al 31/03/2027", "Cliente: Bar Roma"]
  expect tab.is_visible("Firma del cliente")
  tab.click("English")
  expect heading(tab)
    == ["No. 1/2027", "01/03/2027", "Valid until 31/03/2027", "Customer: Bar Roma"]

  // The row for all three together has no box.
  expect tab.count(css(".box")) == 3 and tab.is_visible("Customer’s signature")
  expect which_is_open(tab) == "1/2027 | Waiting | Bar Roma" and not tab.is_visible("Issue")
  expect listed(tab) == [roma_waiting] and tab.count(css("[aria-label^=Delete]")) == 0
}

test "a draft needs a customer's name, and is then issued with its offers and its repairs fixed" {
  set_time_limit(120s)
  tab = open_with(["Heating element"])
  show(tab, "Customer’s copy")
  expect heading(tab)[0] == "Draft"
  expect tab.texts(css("#totals > *"))[4..]
    == ["Subtotal", "€158.90", "VAT 22%", "€34.96", "Total", "€193.86"]
  expect tab.is_disabled("Issue")
  tab.type("Customer", "   ")
  expect tab.is_disabled("Issue") and tab.is_visible("It needs a customer’s name.")

  tab.type("Customer", "Bar Roma")
  issue(tab)
  expect heading(tab)[..3] == ["No. 1/2027", "01/03/2027", "Valid until 31/03/2027"]
  expect printed_offers(tab) == romas_offers
  show(tab, "Bench")
  pick(tab, "Pump")
  expect total(tab) == "€193.86" and listed(tab) == [roma_waiting]
}

test "the bench shows an issued estimate with no suggestions and nothing to pick" {
  set_time_limit(120s)
  tab = open_with_roma_draft()
  tab.set_reduced_motion(true)
  show(tab, "Bench")
  choices = [
    ".finder", "#suggestions", "svg .tag", "#repairs button", ".caption", ".would_come_off",
  ]
  tab.focus("Pump")
  for selector in choices { expect tab.count(css(selector)) > 0 }

  show(tab, "Customer’s copy")
  issue(tab)
  show(tab, "Bench")
  pick(tab, "Pump")
  pick(tab, "Heating element")
  tab.press_in("Pump", "enter")
  for selector in choices { expect tab.count(css(selector)) == 0 }
  expect tab.is_disabled("It’s seized, so the boiler comes out too")
  expect tab.texts(css("#details [role=tab] span")) == ["Comes off", "9", "Parts", "6"]
  expect tab.is_visible("Drain, refill and test")
  expect total(tab) == "€193.86" and listed(tab) == [roma_waiting]
}

test "new prices reach a draft, but an issued estimate keeps its own, and its letterhead" {
  set_time_limit(120s)
  tab = open_tab("/")
  show(tab, "Prices")
  tab.type("Workshop name", "Officina Bassi")
  draft(tab, "Heating element", "Bar Roma")
  issue(tab)
  draft(tab, "Drip tray", "Caffè Verdi")
  expect tab.texts(css(".sum")) == ["Total", "€78.69"]
  raise_prices(tab)
  expect listed(tab) == ["Caffè Verdi | €81.74 | Draft", roma_waiting]

  tab.reload()
  open_copy(tab, "1/2027")
  expect tab.texts(css(".sum")) == ["Total", "€193.86"] and printed_offers(tab) == romas_offers
  expect tab.texts(css("address strong")) == ["Officina Bassi"]
}

test "no price or letterhead changes an issued copy, and Prices still shows today's" {
  set_time_limit(120s)
  tab = open_with_roma_issued()
  issued = tab.texts(css(".paper"))
  entries = [
    ("Workshop name", "Neri"),
    ("Address, phone and VAT number", "Bari"),
    ("Euros an hour, before VAT", "60.00"),
    ("VAT percent", "10"),
    ("Your price: Solenoid fill valve", "70.00"),
    ("Your price: Safety thermostat", "20.00"),
  ]
  show(tab, "Prices")
  for (field, typed) in entries { tab.type(field, typed) }
  tab.reload()
  expect total(tab) == "€193.86"
  show(tab, "Customer’s copy")
  expect tab.texts(css(".paper")) == issued

  show(tab, "Prices")
  for (field, typed) in entries { expect tab.value(field) == typed }
}

test "an estimate that can't be saved stays a draft, and uses up no number" {
  tab = open_with_roma_draft()

  // The book is saved in one write, so there's no undoing to test.
  refuse_every_save(tab)
  issue(tab)
  expect is_told(tab, "This browser couldn’t save it, and may be out of room.")
  expect heading(tab)[0] == "Draft" and listed(tab) == ["Bar Roma | €193.86 | Draft"]

  allow_saves(tab)
  show(tab, "Customer’s copy")
  issue(tab)
  expect listed(tab) == [roma_waiting]
}

test "two tabs that are both asking issue one draft once, and two drafts with two numbers" {
  is_same = each(true, false)
  (first, second) = (open_with_roma_draft(), open_tab("/"))
  if is_same { show(second, "Customer’s copy") } else { draft(second, "Pump", "Lido") }
  for tab in [first, second] { tab.click("Issue") }
  for tab in [first, second] { tab.click("Issue it") }
  expect is_told(second, "It has been issued already.") == is_same
  lido = "2/2027 | 01/03/2027 | Lido | €134.51 | Waiting"
  expect listed(first).join(", ") == if is_same { roma_waiting } else { "{lido}, {roma_waiting}" }
}

test "what's changed in another tab while the question is open isn't issued unseen" {
  is_price = each(true, false)
  (first, second) = (open_with_roma_draft(), open_tab("/"))
  first.click("Issue")
  if is_price {
    show(second, "Prices")
    second.type("VAT percent", "10")
    second.press("enter")
  } else {
    add(second, "Pump")
  }

  first.click("Issue it")
  expect is_told(first, "It or your prices were changed in another tab, so look at it again.")
  expect heading(first)[0] == "Draft"
}

test "a tab that hasn't heard that its draft was issued can't change it or issue it again" {
  is_issuing = each(true, false)
  tab = open_with_roma_draft()
  drafts = tab.stored(:local, "drafts")
  issue(tab)
  book = tab.stored(:unsent, "book")
  tab.store(:unsent, "book", none)
  tab.store(:local, "drafts", drafts)
  tab.reload()
  show(tab, "Customer’s copy")
  tab.store(:unsent, "book", book, is_heard: false)
  expect heading(tab)[0] == "Draft"

  if is_issuing { issue(tab) } else { tab.click("Offer: Pump") }
  expect tab.stored(:unsent, "book") == book and tab.stored(:local, "drafts") == drafts
  expect heading(tab)[0] == "No. 1/2027" and listed(tab) == [roma_waiting]
}

test "of several reasons to refuse, a change comes first, and then a book that can't be read" {
  is_changed = each(true, false)
  first = open_with_roma_issued()
  first.click("Revise")
  show(first, "Customer’s copy")
  first.click("Issue")
  if is_changed { set_rate(open_tab("/"), "50") }

  // With the book goes the revision's original, which is a third reason.
  first.store(:unsent, "book", "damaged")
  first.click("Issue it")
  expect is_told(first, "It or your prices were changed in another tab, so look at it again.")
    == is_changed
  expect is_told(first, "The book of issued estimates can’t be read.") == not is_changed
}

test "a draft that another tab has issued and begun to revise isn't issued again" {
  (first, second) = (open_with_roma_draft(), open_tab("/"))
  first.click("Issue")
  show(second, "Customer’s copy")
  issue(second)
  second.click("Revise")
  first.click("Issue it")
  expect is_told(first, "It has been issued already.")
  expect listed(first) == ["Bar Roma | €193.86 | Draft", roma_waiting]
}

test "an estimate is dated by the workshop's clock, on the day that the mechanic says yes" {
  // It's 23:00 on 28 February here when the test's clock starts.
  tab = open_blank_tab()
  tab.set_time_zone("Pacific/Honolulu")
  tab.visit("/")
  draft(tab, "Pump", "Lido")
  issue(tab)
  draft(tab, "Pump", "Lido")
  tab.click("Issue")
  wait(61m)
  tab.click("Issue it")
  expect heading(tab)[1..3] == ["01/03/2027", "Valid until 31/03/2027"]
  open_copy(tab, "1/2027")
  expect heading(tab)[1..3] == ["28/02/2027", "Valid until 30/03/2027"]
}

fn december_rows(state: Str) -> List<Text> {
  List.filled_by(10, at => "{10 - at}/2027 | 15/12/2027 | Lido | €134.51 | {state}")
}

test "estimates expire after 30 days, and a new year starts again from 1" {
  set_time_limit(300s)
  var tab = reopen_after(open_tab("/"), 289)
  for _ in 0..10 {
    draft(tab, "Pump", "Lido")
    issue(tab)
  }

  tab = reopen_after(tab, 30)
  expect listed(tab) == december_rows("Waiting")
  tab = reopen_after(tab, 1)
  expect listed(tab) == december_rows("Expired")

  open_copy(tab, "10/2027")
  expect heading(tab)[1..3] == ["15/12/2027", "Valid until 14/01/2028"]
  accept(tab, [])
  draft(tab, "Pump", "Lido")
  issue(tab)
  expect listed(tab)[..2]
    == ["1/2028 | 15/01/2028 | Lido | €134.51 | Waiting", december_rows("Accepted")[0]]
}

const empty_book: Text =
  "This book is empty. If you have a backup, restore it first, since it can’t be "
    + "restored once this is issued."

fn is_warned_of_empty_book(tab: BrowserTab) -> Bool {
  tab.click("Issue")
  is_warned = tab.has_text(css("dialog"), empty_book)
  tab.click("Not yet")
  is_warned
}

test "the question says to restore a backup before the book's first estimate" {
  set_time_limit(120s)
  tab = open_tab("/")
  draft(tab, "Pump", "Lido")
  expect is_warned_of_empty_book(tab)

  restore(tab, romas_backup())
  draft(tab, "Pump", "Lido")
  expect not is_warned_of_empty_book(tab)
  issue(tab)
  expect listed(tab)[0] == "2/2027 | 01/03/2027 | Lido | €134.51 | Waiting"
}

type History = other_drafts | backup_of_drafts | lost_book | one_issued | issued_last_year

test "the question says that the book is empty just when it has no issued estimate" {
  set_time_limit(120s)
  history = each(History.all)
  var tab = if history is :other_drafts | :backup_of_drafts {
    open_tab("/")
  } else {
    open_with_roma_issued()
  }

  draft(tab, "Gauge", "Verdi")
  match history {
    :other_drafts | :one_issued => {}
    :backup_of_drafts => { restore(tab, save_backup(tab)) }
    :lost_book => go_on_without_the_book(tab)

    // The next estimate is number 1 again, but the book isn't empty.
    :issued_last_year => tab = reopen_after(tab, 365)
  }

  draft(tab, "Pump", "Lido")
  is_empty = listed(tab).all(row => row.ends_with("Draft"))
  show(tab, "Customer’s copy")
  expect is_warned_of_empty_book(tab) == is_empty
}
