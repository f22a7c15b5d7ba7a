// Revising an issued estimate.
import json
import test_tabs { BrowserTab, css, open_tab }
import ../testing/reading { heading, last_toast, listed, total, which_is_open }
import ../testing/stored { refuse_every_save }
import ../testing/working {
  accept, add, draft, go_on_without_the_book, issue, open_copy, open_listed, open_with_roma_draft,
  open_with_roma_issued, raise_prices, restore, roma, roma_waiting, save_backup, set_rate, show,
}
import ./drafts { Drafts, first_id }

with test_tabs

test "a revision has the agreed job at today's prices, and replaces its original once it's issued" {
  set_time_limit(120s)
  tab = open_with_roma_issued()
  accept(tab, ["Thermostat", "Fill valve"])
  draft(tab, "Drip tray", "Caffè Verdi")
  raise_prices(tab)
  tray = "Caffè Verdi | €81.74 | Draft"
  open_copy(tab, "1/2027")
  tab.click("Revise")
  expect tab.texts(css("#repairs .title"))
    == ["Replace the thermostat", "Replace the fill valve", "Replace the heating element"]
  expect total(tab) == "€285.15"
  tab.click("It’s seized, so the boiler comes out too")
  expect total(tab) == "€386.34"

  open_copy(tab, "1/2027")
  tab.click("Revise")
  expect total(tab) == "€386.34"
  expect listed(tab) == ["Bar Roma | €386.34 | Draft", tray, "{roma} | €257.60 | Accepted"]

  show(tab, "Customer’s copy")
  issue(tab)
  expect heading(tab)[0] == "No. 2/2027" and heading(tab)[3] == "Replaces 1/2027"
  expect listed(tab)
    == [tray, "2/2027 | 01/03/2027 | Bar Roma | €386.34 | Waiting", "{roma} | €193.86 | Replaced"]
  open_copy(tab, "1/2027")
  expect tab.texts(css(".controls button")) == ["English", "Italiano", "Print"]
}

test "a revision can be revised, and only the last of the chain can be answered or revised" {
  set_time_limit(120s)
  tab = open_tab("/")
  draft(tab, "Pump", "Lido")
  issue(tab)
  tab.click("Decline")
  tab.click("Revise")
  add(tab, "Fill valve")
  show(tab, "Customer’s copy")
  issue(tab)
  set_rate(tab, "50")
  open_copy(tab, "2/2027")
  tab.click("Revise")
  show(tab, "Customer’s copy")
  issue(tab)
  expect listed(tab) == [
    "3/2027 | 01/03/2027 | Lido | €194.99 | Waiting",
    "2/2027 | 01/03/2027 | Lido | €183.61 | Replaced",
    "1/2027 | 01/03/2027 | Lido | €134.51 | Replaced",
  ]

  buttons = css(".controls button")
  open_copy(tab, "3/2027")
  expect tab.texts(css("#replaces")) == ["Replaces 2/2027"]
  expect tab.texts(buttons) == ["English", "Italiano", "Print", "Revise", "Accept", "Decline"]
  open_copy(tab, "2/2027")
  expect tab.texts(css("#replaces")) == ["Replaces 1/2027"]
  expect tab.texts(buttons) == ["English", "Italiano", "Print"]
  open_copy(tab, "1/2027")
  expect tab.texts(buttons) == ["English", "Italiano", "Print"]
}

fn revise_first(tab: BrowserTab) {
  open_copy(tab, "1/2027")
  tab.click("Revise")
}

test "a revision keeps the names, the seized element and the choices of jobs to offer" {
  tab = open_with_roma_draft()
  tab.type("Machine", "Aurora 61")
  show(tab, "Bench")
  tab.click("It’s seized, so the boiler comes out too")
  show(tab, "Customer’s copy")
  for name in ["Thermostat", "Pump"] { tab.click("Offer: {name}") }
  offers = tab.texts(css("#offers .title"))
  issue(tab)

  tab.click("Revise")
  expect which_is_open(tab) == "Draft | Revises 1/2027 | Bar Roma · Aurora 61"
  expect total(tab) == "€286.09"
  show(tab, "Customer’s copy")
  expect tab.texts(css("#offers .title")) == offers and offers.has("Replace the pump")
  issue(tab)
  tab.click("Italiano")
  expect heading(tab)[3] == "Sostituisce 1/2027"
}

test "a revision that's deleted or emptied leaves the original, which can be revised afresh" {
  is_deleted = each(true, false)
  tab = open_with_roma_issued()
  tab.click("Revise")
  if is_deleted {
    show(tab, "Estimates")
    tab.click("Delete: draft for Bar Roma")
    tab.click("Delete it")
  } else {
    show(tab, "Customer’s copy")
    tab.type("Customer", "")
    show(tab, "Bench")
    tab.click("Leave out: Heating element")
  }

  expect listed(tab) == [roma_waiting]
  revise_first(tab)
  expect listed(tab) == ["Bar Roma | €193.86 | Draft", roma_waiting]
}

test "two tabs that revise one estimate get one draft, and a failed issue replaces nothing" {
  first = open_with_roma_issued()
  second = open_tab("/")
  for tab in [first, second] { revise_first(tab) }
  add(second, "Pump")
  expect total(first) == "€260.96"

  show(first, "Customer’s copy")

  // One write both issues and replaces, so there's no undoing to test.
  refuse_every_save(first)
  issue(first)
  expect listed(first) == ["Bar Roma | €260.96 | Draft", roma_waiting]
}

const lacking_words = "this revision lacks them"

fn lacking(names: Str) -> Text {
  "The customer accepted these on 1/2027, and this revision lacks them: {names}."
}

// Looks at the bench, beside the copy and in the question, and ends at the bench.
fn expect_named(tab: BrowserTab, names: Str?) {
  for place in ["main", ".controls", "dialog"] {
    if place == ".controls" { show(tab, "Customer’s copy") }
    if place == "dialog" { tab.click("Issue") }
    if names is some(named) {
      expect tab.has_text(css(place), lacking(named))
    } else {
      expect not tab.has_text(css(place), lacking_words)
    }
  }

  tab.click("Not yet")
  show(tab, "Bench")
}

test "a revision that was begun before the answer names the accepted offers that it lacks" {
  set_time_limit(120s)
  tab = open_with_roma_issued()
  tab.click("Revise")
  open_copy(tab, "1/2027")
  accept(tab, ["Fill valve", "Thermostat"])
  expect listed(tab).last() == "{roma} | €257.60 | Accepted"

  show(tab, "Customer’s copy")
  tab.click("Revise")
  expect total(tab) == "€193.86"
  expect_named(tab, "Thermostat, Fill valve")
  add(tab, "Thermostat")
  expect total(tab) == "€206.67"
  expect_named(tab, "Fill valve")
  add(tab, "Fill valve")
  expect total(tab) == "€257.60"
  expect_named(tab, none)
}

fn expect_only_on_screen(tab: BrowserTab) {
  expect tab.screen().contains(lacking("Thermostat"))
  tab.set_printing(true)
  expect not tab.screen().contains(lacking_words)
  tab.set_printing(false)
}

test "what a revision lacks is never printed, wherever it's on show" {
  set_time_limit(120s)
  tab = open_with_roma_issued()
  open_copy(tab, "1/2027")
  accept(tab, ["Thermostat"])
  tab.click("Revise")
  tab.click("Leave out: Thermostat")
  expect_only_on_screen(tab)
  show(tab, "Customer’s copy")
  expect_only_on_screen(tab)
  tab.click("Issue")
  expect_only_on_screen(tab)

  // With no repair left, there's no copy for it to be beside.
  tab.click("Not yet")
  show(tab, "Bench")
  tab.click("Leave out: Heating element")
  show(tab, "Customer’s copy")
  expect_only_on_screen(tab)
}

test "an accepted offer can be dropped, but not one that the question didn't name" {
  set_time_limit(120s)
  tab = open_with_roma_issued()
  open_copy(tab, "1/2027")
  accept(tab, ["Thermostat"])
  tab.click("Revise")
  expect total(tab) == "€206.67"
  expect_named(tab, none)
  tab.click("Leave out: Thermostat")
  expect total(tab) == "€193.86"
  expect_named(tab, "Thermostat")

  other = open_tab("/")
  open_copy(other, "1/2027")
  other.click("Take back the answer")
  expect_named(tab, none)

  show(tab, "Customer’s copy")
  tab.click("Issue")
  open_copy(other, "1/2027")
  accept(other, ["Thermostat"])
  tab.click("Issue it")
  expect last_toast(tab)
    == "It wasn’t issued. The customer’s answer was changed in another tab, so look at it again."
  expect listed(other) == ["Bar Roma | €193.86 | Draft", "{roma} | €206.67 | Accepted"]

  tab.click("Issue")
  expect tab.has_text(css("dialog"), lacking("Thermostat"))
  tab.click("Issue it")
  expect not tab.screen().contains(lacking_words)
  expect listed(tab)
    == ["2/2027 | 01/03/2027 | Bar Roma | €193.86 | Waiting", "{roma} | €193.86 | Replaced"]
}

test "a revision that's restored in another browser still names what it lacks, and is issued" {
  set_time_limit(120s)
  tab = open_with_roma_issued()
  accept(tab, ["Thermostat"])
  tab.click("Revise")
  tab.click("Leave out: Thermostat")

  other = open_tab("/", browser: "laptop")
  restore(other, save_backup(tab))
  open_listed(other, "draft for Bar Roma")
  expect which_is_open(other) == "Draft | Revises 1/2027 | Bar Roma" and total(other) == "€193.86"
  expect_named(other, "Thermostat")
  show(other, "Customer’s copy")
  issue(other)
  expect listed(other)
    == ["2/2027 | 01/03/2027 | Bar Roma | €193.86 | Waiting", "{roma} | €193.86 | Replaced"]
}

const no_original = "The estimate that it revises has been replaced, or isn’t in the book."

fn issue_a_pump_to_lido(tab: BrowserTab) {
  show(tab, "Bench")
  add(tab, "Pump")
  show(tab, "Customer’s copy")
  tab.type("Customer", "Lido")
  issue(tab)
}

fn expect_no_original(tab: BrowserTab) {
  open_copy(tab, "draft for Roma")
  expect which_is_open(tab) == "Draft | Roma"
  expect tab.is_disabled("Issue") and tab.is_visible(no_original)
}

test "a revision whose original was lost doesn't take the next estimate for it" {
  set_time_limit(120s)
  tab = open_tab("/")
  for (part, customer) in [("Gauge", "Verdi"), ("Heating element", "Roma")] {
    draft(tab, part, customer)
    issue(tab)
  }

  tab.click("Revise")
  open_listed(tab, "2/2027")
  go_on_without_the_book(tab)
  issue_a_pump_to_lido(tab)
  expect which_is_open(tab) == "1/2027 | Waiting | Lido"
  expect_no_original(tab)
  expect listed(tab) == ["Roma | €193.86 | Draft", "1/2027 | 01/03/2027 | Lido | €134.51 | Waiting"]

  open_copy(tab, "1/2027")
  tab.click("Revise")
  expect which_is_open(tab) == "Draft | Revises 1/2027 | Lido" and total(tab) == "€134.51"
}

fn saved_drafts(tab: BrowserTab) -> Drafts {
  json.decode<Drafts>(tab.stored(:local, "drafts") else panic("A draft has been made."))
}

// Everywhere that a lost estimate can still be open, as an empty draft or as the one it came from.
type Place = same_tab | other_tab | new_tab | old_draft | restored_elsewhere

test "however an original is lost, nothing that's issued later stands in for it" {
  set_time_limit(120s)
  (place, is_damaged) = (each(Place.all), each(true, false))

  // This is the draft that every browser begins on.
  tab = open_tab("/")
  add(tab, "Heating element")
  show(tab, "Customer’s copy")
  tab.type("Customer", "Roma")
  unissued = saved_drafts(tab).get(first_id)
  issue(tab)
  other = open_tab("/")
  tab.click("Revise")
  open_listed(tab, "1/2027")
  if is_damaged { go_on_without_the_book(tab) } else { tab.store(:unsent, "book", none) }

  next = match place {
    :same_tab => tab
    :other_tab => other
    :new_tab => open_tab("/")
    :old_draft => {
      var drafts = saved_drafts(tab)
      drafts.by_id[first_id] = unissued
      tab.store(:local, "drafts", json.encode(drafts))
      tab
    }
    :restored_elsewhere => {
      laptop = open_tab("/", browser: "laptop")
      restore(laptop, save_backup(tab))
      laptop
    }
  }

  issue_a_pump_to_lido(next)
  next.reload()
  expect which_is_open(next) == "1/2027 | Waiting | Lido" and listed(next).size == 2
  expect_no_original(next)
}
