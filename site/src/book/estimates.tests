import json
import test_tabs { css, open_tab, wait }
import time { Date }
import ../job { Job }
import ../tariff { Tariff }
import ../testing/reading { listed, search }
import ../testing/working {
  draft, issue, open_with_roma_draft, open_with_roma_issued, raise_prices, restore, roma_waiting,
  save_backup, show,
}
import ./book { Book }
import ./drafts { Draft }
import ./issued { Terms }

with test_tabs

test "a search finds a customer or a machine, whatever the case, and nothing else" {
  tab = open_with_roma_draft()
  tab.type("Machine", "Aurora 61")
  draft(tab, "Drip tray", "Caffè Verdi")
  show(tab, "Estimates")
  for (typed, found) in [("CAFFÈ", "Caffè Verdi"), ("aurora", "Bar Roma"), ("draft", "")] {
    tab.type("Search by number, customer or machine", typed)
    wait(1s)
    expect tab.texts(css("#book .customer")).join("|") == found
  }
}

test "a search finds an issued estimate by its customer or its number" {
  tab = open_with_roma_issued()
  draft(tab, "Drip tray", "Caffè Verdi")
  raise_prices(tab)
  for typed in ["ROMA", "1/2027"] { expect search(tab, typed) == [roma_waiting] }
  expect search(tab, "CAFFÈ") == ["Caffè Verdi | €81.74 | Draft"]
}

test "a search ignores accents, and finds drafts and then issued estimates" {
  tab = open_tab("/")
  draft(tab, "Pump", "Caffè Verdi")
  issue(tab)
  draft(tab, "Gauge", "Caffe Nero")
  draft(tab, "Drip tray", "Lido")
  for typed in ["caffe", "CAFFÈ"] {
    expect search(tab, typed)
      == ["Caffe Nero | €86.38 | Draft", "1/2027 | 01/03/2027 | Caffè Verdi | €134.51 | Waiting"]
  }
}

// It has 500 pumps a year from 2024 to 2027, and the rate goes up by a cent after every tenth.
fn long_book() -> Book {
  var long = Book()
  for at in 0..2000 {
    ticket = Ticket { job: Job { worn: [:pump] }, customer: "Bar {at}", machine: "Aurora {at % 7}" }
    terms = Terms { name: "Bassi", address: "Roma", tariff: Tariff { hourly_rate: 4301 + at / 10 } }
    date = Date.of(2024 + at / 500, 2, 1) else panic("That's a date.")
    long.issue("estimate {at}", Draft { ticket }, terms, date, [])
  }

  long
}

test "a book of 2,000 is listed, searched, added to and restored" {
  set_time_limit(300s)
  tab = open_tab("/")
  tab.store(:unsent, "book", json.encode(long_book()))
  expect listed(tab)[0] == "500/2027 | 01/02/2027 | Bar 1999 | Aurora 4 | €134.51 | Waiting"
  expect tab.count(css("#book .serial")) == 25

  // A pump takes 97 minutes and 37.50 in parts. This one was quoted at 43.01 an hour.
  expect search(tab, " 1/2024") == ["1/2024 | 01/02/2024 | Bar 0 | Aurora 0 | €130.58 | Expired"]
  expect search(tab, "499/").size == 4 and search(tab, "01/02").is_empty()

  draft(tab, "Pump", "Lido")
  issue(tab)
  other = open_tab("/", browser: "laptop")
  restore(other, save_backup(tab))
  expect listed(other)[0] == "501/2027 | 01/03/2027 | Lido | €134.51 | Waiting"
  expect other.stored(:unsent, "book") == tab.stored(:unsent, "book")
}
