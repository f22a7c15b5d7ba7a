// The minimum charge, worked through the page.
import test_tabs { BrowserTab, css, open_tab }
import ./testing/reading { agreed, lines, listed, total }
import ./testing/working { accept, add, issue, restore, save_backup, show, take_back }

with test_tabs

const field = "Minimum labor, minutes"
const top_up = "Up to the minimum charge"

const about_the_sum: Text =
  "Together, these can cost more than their sum, since the minimum covers only some of their time."

fn set_minimum(tab: BrowserTab, typed: Str) {
  show(tab, "Prices")
  tab.type(field, typed)
  show(tab, "Bench")
}

fn open_job(part: Str) -> BrowserTab {
  tab = open_tab("/")
  add(tab, part)
  tab
}

fn bench_ending(tab: BrowserTab) -> Text? {
  show(tab, "Bench")
  show(tab, "Comes off")
  lines(tab, "labor").last()
}

// The list of work ends with this line, on the copy and at the bench, which is left on show.
fn expect_ending(tab: BrowserTab, line: Str) {
  show(tab, "Customer’s copy")
  expect lines(tab, "work").last() == line and bench_ending(tab) == line
}

test "a drip tray is charged for half an hour, until the minimum is turned off" {
  tab = open_tab("/")
  expect total(tab) == "€0.00" and tab.is_visible("Labor, 0 min")
  add(tab, "Drip tray")
  expect_ending(tab, "{top_up}: 23")
  expect tab.texts(css(".total dl > *"))[..2] == ["Labor, 30 min", "€22.50"]
  expect total(tab) == "€78.69"
  show(tab, "Customer’s copy")
  expect tab.texts(css("#totals dt"))[0] == "Labor, 30 min × €45.00/h"
  expect tab.texts(css("#totals dd")) == ["€22.50", "€42.00", "€64.50", "€14.19", "€78.69"]

  set_minimum(tab, "0")
  expect_ending(tab, "Switch on and test: 5")
  expect total(tab) == "€57.65"
}

test "several repairs share one minimum" {
  tab = open_job("Drip tray")
  add(tab, "Shower screen")
  expect_ending(tab, "{top_up}: 13")
  expect total(tab) == "€92.72"
  add(tab, "Thermostat")
  expect_ending(tab, "Switch on and test: 5")
  expect tab.is_visible("Labor, 41 min") and total(tab) == "€113.77"
}

test "a return visit has its own minimum" {
  tab = open_job("Right panel")
  expect total(tab) == "€106.75"
  expect tab.texts(css("#suggestions :is(.title, .now, .later)"))
    == ["Replace the thermostat", "+€10.98", "€38.43 later"]
  show(tab, "Customer’s copy")
  expect lines(tab, "work").last() == "{top_up}: 10" and not tab.is_visible(about_the_sum)
  expect tab.texts(css("#offers :is(.now, .later, .saving dd)")) == ["+€10.98", "€38.43", "€27.45"]
  show(tab, "Bench")
  tab.click("Add: Thermostat")
  expect total(tab) == "€117.73"
}

test "the minimum adds nothing to a long job, or to its offers' prices now" {
  tab = open_job("Heating element")
  expect total(tab) == "€193.86"
  expect_ending(tab, "Drain, refill and test: 20")
  show(tab, "Customer’s copy")
  prices = tab.texts(css("#offers :is(.now, .later)"))
  expect prices[..2] == ["+€12.81", "€38.43"] and prices[6..] == ["+€99.43", "€186.90"]
  expect not tab.is_visible(about_the_sum)
}

test "a job that takes just the minimum has no line for it" {
  tab = open_job("Vacuum valve")
  set_minimum(tab, "35")
  expect_ending(tab, "Drain, refill and test: 20")
  expect total(tab) == "€46.54"
  set_minimum(tab, "36")
  expect_ending(tab, "{top_up}: 1")
  expect total(tab) == "€47.46"
}

fn open_valve_at_an_hour() -> BrowserTab {
  tab = open_job("Vacuum valve")
  set_minimum(tab, "60")
  show(tab, "Customer’s copy")
  tab
}

test "spare minutes are used once, and at the minimum that was issued" {
  set_time_limit(120s)
  tab = open_valve_at_an_hour()
  expect tab.texts(css(".sum")) == ["Total", "€69.42"] and tab.is_visible(about_the_sum)
  expect tab.texts(css("#offers :is(.title, .now)")) == [
    "Replace the level probe", "+€20.01", "Replace the safety valve", "+€23.30",
    "Replace the gauge", "+€40.62", "All of these together", "+€103.15",
  ]
  tab.type("Customer", "Lido")
  issue(tab)
  printed = tab.texts(css(".paper"))
  set_minimum(tab, each("60", "0", "240"))
  tab.reload()

  show(tab, "Customer’s copy")
  accept(tab, ["Level probe", "Safety valve"])
  expect agreed(tab) == "€112.73" and tab.texts(css(".paper")) == printed
  expect bench_ending(tab) == "{top_up}: 3" and total(tab) == "€112.73"

  show(tab, "Customer’s copy")
  take_back(tab)
  accept(tab, ["Level probe", "Safety valve", "Gauge"])
  expect tab.texts(css(".paper")) == printed and tab.is_visible(about_the_sum)
  expect bench_ending(tab) == "Drain, refill and test: 20" and total(tab) == "€172.57"
}

test "the sentence about the offers' sum needs two of them, and is in Italian too" {
  tab = open_valve_at_an_hour()
  tab.click("Offer: Gauge")
  expect tab.is_visible(about_the_sum)
  tab.click("Italiano")
  in_italian = "Insieme possono costare più della loro somma, perché il minimo copre solo parte del loro tempo."
  expect tab.is_visible(in_italian)
  tab.click("Offer: Safety valve")
  expect not tab.is_visible(in_italian)
}

test "a minimum that's refused is put back, with the reason" {
  set_time_limit(120s)
  typed = each("241", "-1", "7.5", "half", "")
  tab = open_job("Drip tray")
  set_minimum(tab, "240")
  expect total(tab) == "€270.84"

  show(tab, "Prices")
  tab.type(field, typed)
  tab.press("enter")
  expect tab.value(field) == "240"
  expect tab.is_visible("The minimum wasn’t changed. Enter a whole number from 0 to 240.")
  show(tab, "Bench")
  expect total(tab) == "€270.84"
}

test "the minimum is saved and backed up with the prices" {
  tab = open_job("Drip tray")
  show(tab, "Prices")
  tab.type("Euros an hour, before VAT", "50")
  set_minimum(tab, "45")
  expect total(tab) == "€96.99"
  tab.reload()
  expect total(tab) == "€96.99"

  other = open_tab("/", browser: "laptop")
  restore(other, save_backup(tab))
  expect listed(other) == ["€96.99 | Draft"]
  show(other, "Prices")
  expect other.value(field) == "45"
}
