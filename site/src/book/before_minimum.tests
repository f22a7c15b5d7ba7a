import test_tabs { BrowserTab, css, open_tab }
import ../testing/reading { agreed, lines, listed, total }
import ../testing/working { accept, draft, issue, open_copy, restore, save_backup, show }

with test_tabs

const minimum = "Minimum labor, minutes"

// These are in the form that was saved before there was a minimum. A right panel takes 20 minutes.
const old_terms: Text = `{"name":"Bassi","address":"",`
  + `"tariff":{"hourly_rate":4500,"vat_percent":22,"own_prices":[]}}`

const old_book: Text = `{"entries":{"a":{"quote":{"number":{"year":2027,"serial":1},`
  + `"date":"2027-03-01","valid_until":"2027-03-31","ticket":{"job":{"worn":["right_panel"],`
  + `"is_element_seized":false},"customer":"Lido","machine":"","offer_choices":[]},`
  + `"offers":["thermostat"]},"terms_at":0,"standing":"unanswered"}},`
  + `"ids":[[{"year":2027,"serial":1},"a"]],"terms":[`
  + old_terms
  + "]}"

const old_backup: Text = `{"book":`
  + old_book
  + `,"drafts":{"by_id":{}},"terms":`
  + old_terms
  + `,"were_prices_lost":false}`

const old_row = "1/2027 | 01/03/2027 | Lido | €97.60 | Waiting"

fn open_old_browser() -> BrowserTab {
  tab = open_tab("/")
  tab.store(:unsent, "book", old_book)
  tab.store(:local, "workshop", old_terms)
  tab.reload()
  tab
}

fn expect_old_copy(tab: BrowserTab) {
  open_copy(tab, "1/2027")
  expect lines(tab, "work").last() == "Switch on and test: 5"
  expect tab.texts(css("#totals dt"))[0] == "Labor, 20 min × €45.00/h"
  expect tab.texts(css(".sum")) == ["Total", "€97.60"]
  expect tab.texts(css("#offers :is(.now, .later, dd)"))
    == ["+€19.22", "€37.52", "€116.82", "€135.12", "€18.30"]
}

test "an old estimate keeps its copy and its offer's price, and its revision has the minimum" {
  set_time_limit(120s)
  tab = open_old_browser()
  expect listed(tab) == [old_row] and tab.count(css(".alert")) == 0
  expect_old_copy(tab)
  accept(tab, ["Thermostat"])
  expect agreed(tab) == "€116.82"

  tab.click("Revise")
  expect total(tab) == "€117.73"
  show(tab, "Customer’s copy")
  issue(tab)
  tab.reload()
  expect listed(tab)[0] == "2/2027 | 01/03/2027 | Lido | €117.73 | Waiting"
  expect_old_copy(tab)
}

test "old prices get a minimum of 30, and a backup keeps old and new estimates apart" {
  set_time_limit(120s)
  tab = open_old_browser()
  show(tab, "Prices")
  expect tab.value(minimum) == "30" and tab.value("Workshop name") == "Bassi"
  draft(tab, "Right panel", "Roma")
  issue(tab)

  other = open_tab("/", browser: "laptop")
  restore(other, save_backup(tab))
  expect listed(other) == ["2/2027 | 01/03/2027 | Roma | €106.75 | Waiting", old_row]
}

test "an old backup gives the prices a minimum of 30, and its estimates none" {
  set_time_limit(120s)
  tab = if each(true, false) { open_old_browser() } else { open_tab("/") }
  show(tab, "Prices")
  tab.type(minimum, "60")
  restore(tab, old_backup)
  tab.reload()
  expect_old_copy(tab)
  show(tab, "Prices")
  expect tab.value(minimum) == "30"
}
