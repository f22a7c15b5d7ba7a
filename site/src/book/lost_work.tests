// The owner's cases of work that mustn't be lost without a word, worked through the page.
import json
import test_tabs { BrowserTab, css, open_tab, wait }
import ../testing/reading { last_toast, listed, total, which_is_open }
import ../testing/stored { leave_room }
import ../testing/working {
  accept, add, draft, issue, open_copy, open_listed, open_with_roma_issued, restore, roma,
  save_backup, show,
}
import ./drafts { Drafts, first_id }

with test_tabs

const lacking_words = "this revision lacks them"

fn lacking(names: Str) -> Text {
  "The customer accepted these on 1/2027, and this revision lacks them: {names}."
}

// Looks at the bench, beside the copy and in the question, and ends at the bench.
fn expect_named(tab: BrowserTab, names: Str?) {
  for place in ["main", ".controls", "dialog"] {
    if place == ".controls" { show(tab, "Customer’s copy") }
    if place == "dialog" { tab.click("Issue") }
    if names is some(named) {
      expect tab.has_text(css(place), lacking(named))
    } else {
      expect not tab.has_text(css(place), lacking_words)
    }
  }

  tab.click("Not yet")
  show(tab, "Bench")
}

test "case 1: a revision that was begun before the answer names the accepted offers that it lacks" {
  set_time_limit(120s)
  tab = open_with_roma_issued()
  tab.click("Revise")
  open_copy(tab, "1/2027")
  accept(tab, ["Fill valve", "Thermostat"])
  expect listed(tab).last() == "{roma} | €257.60 | Accepted"

  show(tab, "Customer’s copy")
  tab.click("Revise")
  expect total(tab) == "€193.86"
  expect_named(tab, "Thermostat, Fill valve")
  add(tab, "Thermostat")
  expect total(tab) == "€206.67"
  expect_named(tab, "Fill valve")
  add(tab, "Fill valve")
  expect total(tab) == "€257.60"
  expect_named(tab, none)
}

fn expect_only_on_screen(tab: BrowserTab) {
  expect tab.screen().contains(lacking("Thermostat"))
  tab.set_printing(true)
  expect not tab.screen().contains(lacking_words)
  tab.set_printing(false)
}

test "case 1: what a revision lacks is never printed, wherever it's on show" {
  set_time_limit(120s)
  tab = open_with_roma_issued()
  open_copy(tab, "1/2027")
  accept(tab, ["Thermostat"])
  tab.click("Revise")
  tab.click("Leave out: Thermostat")
  expect_only_on_screen(tab)
  show(tab, "Customer’s copy")
  expect_only_on_screen(tab)
  tab.click("Issue")
  expect_only_on_screen(tab)

  // With no repair left, there's no copy for it to be beside.
  tab.click("Not yet")
  show(tab, "Bench")
  tab.click("Leave out: Heating element")
  show(tab, "Customer’s copy")
  expect_only_on_screen(tab)
}

test "case 2: an accepted offer can be dropped, but not one that the question didn't name" {
  set_time_limit(120s)
  tab = open_with_roma_issued()
  open_copy(tab, "1/2027")
  accept(tab, ["Thermostat"])
  tab.click("Revise")
  expect total(tab) == "€206.67"
  expect_named(tab, none)
  tab.click("Leave out: Thermostat")
  expect total(tab) == "€193.86"
  expect_named(tab, "Thermostat")

  other = open_tab("/")
  open_copy(other, "1/2027")
  other.click("Take back the answer")
  expect_named(tab, none)

  show(tab, "Customer’s copy")
  tab.click("Issue")
  open_copy(other, "1/2027")
  accept(other, ["Thermostat"])
  tab.click("Issue it")
  expect last_toast(tab)
    == "It wasn’t issued. The customer’s answer was changed in another tab, so look at it again."
  expect listed(other) == ["Bar Roma | €193.86 | Draft", "{roma} | €206.67 | Accepted"]

  tab.click("Issue")
  expect tab.has_text(css("dialog"), lacking("Thermostat"))
  tab.click("Issue it")
  expect not tab.screen().contains(lacking_words)
  expect listed(tab)
    == ["2/2027 | 01/03/2027 | Bar Roma | €193.86 | Waiting", "{roma} | €193.86 | Replaced"]
}

// Cases 3 and 4 kill a real browser, so they're in the project's test/ and slow/.

const rate = "Euros an hour, before VAT"

fn romas_backup() -> Text { save_backup(open_with_roma_issued(browser: "laptop")) }

fn open_as_bassi() -> BrowserTab {
  tab = open_tab("/")
  show(tab, "Prices")
  tab.type(rate, "50")
  tab.type("Workshop name", "Bassi")
  tab
}

fn expect_refused_and_still_bassi(tab: BrowserTab) {
  restore(tab, romas_backup())
  expect last_toast(tab).starts_with("Nothing was restored. This browser couldn’t save it")
  tab.reload()
  show(tab, "Prices")
  expect tab.value(rate) == "50.00" and tab.value("Workshop name") == "Bassi"
}

test "case 5: a restore that a full browser refuses leaves the saved drafts" {
  set_time_limit(120s)
  tab = open_as_bassi()
  draft(tab, "Pump", "Lido")
  draft(tab, "Gauge", "Verdi")

  // The backup has no drafts, so its shorter text does fit, and has to be undone.
  leave_room(0)
  tab.type("Machine", "Faema")
  expect_refused_and_still_bassi(tab)
  expect listed(tab) == ["Verdi | €91.46 | Draft", "Lido | €144.36 | Draft"]
}

test "case 6: a restore that a full browser refuses leaves the saved prices and letterhead" {
  set_time_limit(120s)
  tab = open_as_bassi()

  // The backup has no workshop name, so its shorter text may fit, and would have to be undone.
  leave_room(0)
  tab.type("Your price: Cup tray", "40")
  expect_refused_and_still_bassi(tab)
  expect tab.value("Your price: Cup tray") == ""
}

const no_original = "The estimate that it revises has been replaced, or isn’t in the book."

fn go_on_without_the_book(tab: BrowserTab) {
  tab.store(:unsent, "book", tab.stored(:unsent, "book")?.first_bytes(200))
  tab.reload()
  tab.click("I have no backup")
  tab.click("Go on without them")
}

fn issue_a_pump_to_lido(tab: BrowserTab) {
  show(tab, "Bench")
  add(tab, "Pump")
  show(tab, "Customer’s copy")
  tab.type("Customer", "Lido")
  issue(tab)
}

fn expect_no_original(tab: BrowserTab) {
  open_copy(tab, "draft for Roma")
  expect which_is_open(tab) == "Draft | Roma"
  expect tab.is_disabled("Issue") and tab.is_visible(no_original)
}

test "case 7: a revision whose original was lost doesn't take the next estimate for it" {
  set_time_limit(120s)
  tab = open_tab("/")
  for (part, customer) in [("Gauge", "Verdi"), ("Heating element", "Roma")] {
    draft(tab, part, customer)
    issue(tab)
  }

  tab.click("Revise")
  open_listed(tab, "2/2027")
  go_on_without_the_book(tab)
  issue_a_pump_to_lido(tab)
  expect which_is_open(tab) == "1/2027 | Waiting | Lido"
  expect_no_original(tab)
  expect listed(tab) == ["Roma | €193.86 | Draft", "1/2027 | 01/03/2027 | Lido | €134.51 | Waiting"]

  open_copy(tab, "1/2027")
  tab.click("Revise")
  expect which_is_open(tab) == "Draft | Revises 1/2027 | Lido" and total(tab) == "€134.51"
}

fn saved_drafts(tab: BrowserTab) -> Drafts {
  json.decode<Drafts>(tab.stored(:local, "drafts") else panic("A draft has been made."))
}

// Everywhere that a lost estimate can still be open, as an empty draft or as the one it came from.
type Place = same_tab | other_tab | new_tab | old_draft | restored_elsewhere

test "however an original is lost, nothing that's issued later stands in for it" {
  set_time_limit(120s)
  (place, is_damaged) = (each(Place.all), each(true, false))

  // This is the draft that every browser begins on.
  tab = open_tab("/")
  add(tab, "Heating element")
  show(tab, "Customer’s copy")
  tab.type("Customer", "Roma")
  unissued = saved_drafts(tab).get(first_id)
  issue(tab)
  other = open_tab("/")
  tab.click("Revise")
  open_listed(tab, "1/2027")
  if is_damaged { go_on_without_the_book(tab) } else { tab.store(:unsent, "book", none) }

  next = match place {
    :same_tab => tab
    :other_tab => other
    :new_tab => open_tab("/")
    :old_draft => {
      var drafts = saved_drafts(tab)
      drafts.by_id[first_id] = unissued
      tab.store(:local, "drafts", json.encode(drafts))
      tab
    }
    :restored_elsewhere => {
      laptop = open_tab("/", browser: "laptop")
      restore(laptop, save_backup(tab))
      laptop
    }
  }

  issue_a_pump_to_lido(next)
  next.reload()
  expect which_is_open(next) == "1/2027 | Waiting | Lido" and listed(next).size == 2
  expect_no_original(next)
}

const empty_book: Text =
  "This book is empty. If you have a backup, restore it first, since it can’t be "
    + "restored once this is issued."

fn is_warned_of_empty_book(tab: BrowserTab) -> Bool {
  tab.click("Issue")
  is_warned = tab.has_text(css("dialog"), empty_book)
  tab.click("Not yet")
  is_warned
}

test "case 8: the question says to restore a backup before the book's first estimate" {
  set_time_limit(120s)
  tab = open_tab("/")
  draft(tab, "Pump", "Lido")
  expect is_warned_of_empty_book(tab)

  restore(tab, romas_backup())
  draft(tab, "Pump", "Lido")
  expect not is_warned_of_empty_book(tab)
  issue(tab)
  expect listed(tab)[0] == "2/2027 | 01/03/2027 | Lido | €134.51 | Waiting"
}

type History = other_drafts | backup_of_drafts | lost_book | one_issued | issued_last_year

test "the question says that the book is empty just when it has no issued estimate" {
  set_time_limit(120s)
  history = each(History.all)
  var tab = if history is :other_drafts | :backup_of_drafts {
    open_tab("/")
  } else {
    open_with_roma_issued()
  }

  draft(tab, "Gauge", "Verdi")
  match history {
    :other_drafts | :one_issued => {}
    :backup_of_drafts => { restore(tab, save_backup(tab)) }
    :lost_book => go_on_without_the_book(tab)

    // The next estimate is number 1 again, but the book isn't empty.
    :issued_last_year => {
      tab.close()
      wait(24h * 365)
      tab = open_tab("/")
    }
  }

  draft(tab, "Pump", "Lido")
  is_empty = listed(tab).all(row => row.ends_with("Draft"))
  show(tab, "Customer’s copy")
  expect is_warned_of_empty_book(tab) == is_empty
}
