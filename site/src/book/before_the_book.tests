// Before there was a book, the page saved one estimate, under the key "ticket".
import test_tabs { css, open_tab }
import ../testing/reading { listed, total }
import ../testing/working { draft, issue, open_with, show }

with test_tabs

test "the estimate that was saved before there was a book is its one draft" {
  tab = open_tab("/")
  tab.store(:local, "ticket", `{"job":{"worn":["element"]},"customer":"Bar Sport"}`)
  tab.reload()
  expect total(tab) == "€193.86" and listed(tab) == ["Bar Sport | €193.86 | Draft"]

  draft(tab, "Pump", "Lido")
  tab.reload()
  expect listed(tab) == ["Lido | €134.51 | Draft", "Bar Sport | €193.86 | Draft"]
}

test "the estimate from before there was a book stays deleted" {
  tab = open_tab("/")
  tab.store(:local, "ticket", `{"job":{"worn":["element"]}}`)
  show(tab, "Estimates")
  tab.click("Delete: draft")
  tab.click("Delete it")
  tab.reload()
  expect listed(tab).is_empty()
}

test "the estimate from before the book keeps the mechanic's ticks" {
  tab = open_with([])
  job = `{"worn":["element"],"is_element_seized":false}`
  choices = `[["control_box",true],["fill_valve",false]]`
  tab.store(
    :local,
    "ticket",
    `{"job":` + job + `,"customer":"","machine":"","offer_choices":` + choices + "}",
  )
  tab.reload()
  show(tab, "Customer’s copy")
  expect tab.texts(css("#offers .title")) == [
    "Replace the thermostat",
    "Rebuild the water tap",
    "Replace the control box",
    "All of these together",
  ]
  expect tab.is_checked("Offer: Control box") and not tab.is_checked("Offer: Fill valve")
}

test "the estimate from before the book is issued once, whichever tab it's open in" {
  set_time_limit(120s)
  first = open_tab("/")
  first.store(
    :local,
    "ticket",
    `{"job":{"worn":["element"],"is_element_seized":false},"customer":"Bar Sport","machine":"",`
      + `"offer_choices":[["control_box",true],["fill_valve",false]]}`,
  )
  first.reload()
  expect total(first) == "€193.86" and listed(first) == ["Bar Sport | €193.86 | Draft"]
  second = open_tab("/")
  for tab in [first, second] { show(tab, "Customer’s copy") }
  expect second.texts(css("#offers .title"))[..3]
    == ["Replace the thermostat", "Rebuild the water tap", "Replace the control box"]
  expect second.is_visible("Issue") and second.count(css(".controls > label input")) == 2

  issue(first)
  expect not second.is_visible("Issue") and second.count(css(".controls > label input")) == 0
  show(second, "Bench")
  second.press_in("Pump", "enter")
  expect listed(second) == ["1/2027 | 01/03/2027 | Bar Sport | €193.86 | Waiting"]
}
