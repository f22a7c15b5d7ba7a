// The minimum charge, worked through the page. The numbered cases are the owner's.
import test_tabs { BrowserTab, css, open_tab }
import ./reading { add, choose_backup, lines, listed, save_backup, show, total }

with test_tabs

const field = "Minimum labor, minutes"
const copy_screen = "Customer’s copy"
const top_up = "Up to the minimum charge"

fn set_minimum(tab: BrowserTab, typed: Str) {
  show(tab, "Prices")
  tab.type(field, typed)
  show(tab, "Bench")
}

fn open_job(part: Str) -> BrowserTab {
  tab = open_tab("/")
  add(tab, part)
  tab
}

fn bench_ending(tab: BrowserTab) -> Text? {
  show(tab, "Bench")
  show(tab, "Comes off")
  lines(tab, "labor").last()
}

// The list of work ends with this line, on the copy and at the bench, which is left on show.
fn expect_ending(tab: BrowserTab, line: Str) {
  show(tab, copy_screen)
  expect lines(tab, "work").last() == line and bench_ending(tab) == line
}

test "case 1: a drip tray is charged for half an hour, until the minimum is turned off" {
  tab = open_tab("/")
  expect total(tab) == "€0.00" and tab.is_visible("Labor, 0 min")
  add(tab, "Drip tray")
  expect_ending(tab, "{top_up}: 23")
  expect tab.texts(css(".total dl > *"))[..2] == ["Labor, 30 min", "€22.50"]
  expect total(tab) == "€78.69"
  show(tab, copy_screen)
  expect tab.texts(css("#totals dt"))[0] == "Labor, 30 min × €45.00/h"
  expect tab.texts(css("#totals dd")) == ["€22.50", "€42.00", "€64.50", "€14.19", "€78.69"]

  set_minimum(tab, "0")
  expect_ending(tab, "Switch on and test: 5")
  expect total(tab) == "€57.65"
}

test "case 2: several repairs share one minimum" {
  tab = open_job("Drip tray")
  add(tab, "Shower screen")
  expect_ending(tab, "{top_up}: 13")
  expect total(tab) == "€92.72"
  add(tab, "Thermostat")
  expect_ending(tab, "Switch on and test: 5")
  expect tab.is_visible("Labor, 41 min") and total(tab) == "€113.77"
}

test "case 5: a job that takes just the minimum has no line for it" {
  tab = open_job("Vacuum valve")
  set_minimum(tab, "35")
  expect_ending(tab, "Drain, refill and test: 20")
  expect total(tab) == "€46.54"
  set_minimum(tab, "36")
  expect_ending(tab, "{top_up}: 1")
  expect total(tab) == "€47.46"
}

test "case 7: a minimum that's refused is put back, with the reason" {
  set_time_limit(120s)
  typed = each("241", "-1", "7.5", "half", "")
  tab = open_job("Drip tray")
  set_minimum(tab, "240")
  expect total(tab) == "€270.84"

  show(tab, "Prices")
  tab.type(field, typed)
  tab.press("enter")
  expect tab.value(field) == "240"
  expect tab.is_visible("The minimum wasn’t changed. Enter a whole number from 0 to 240.")
  show(tab, "Bench")
  expect total(tab) == "€270.84"
}

test "case 8: the minimum is saved and backed up with the prices" {
  tab = open_job("Drip tray")
  show(tab, "Prices")
  tab.type("Euros an hour, before VAT", "50")
  set_minimum(tab, "45")
  expect total(tab) == "€96.99"
  tab.reload()
  expect total(tab) == "€96.99"

  other = open_tab("/", browser: "laptop")
  choose_backup(other, save_backup(tab))
  other.click("Restore it")
  expect listed(other) == ["€96.99 | Draft"]
  show(other, "Prices")
  expect other.value(field) == "45"
}
