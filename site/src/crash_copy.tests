import test_tabs { BrowserTab, css, open_blank_tab, open_tab, wait }
import ./testing/reading { listed, warnings }
import ./testing/stored { allow_saves, refuse_every_save }
import ./testing/working { add, draft, issue, restore, save_backup, show }

with test_tabs

type OnDisk = Map<Text, Text?>

fn on_disk(tab: BrowserTab) -> OnDisk {
  Map.of(tab.stored_keys(:local), key => (key, tab.stored(:local, key)))
}

// A killed browser's `:local` goes back to some earlier moment. Its files and `:unsent` don't.
fn kill_and_start(tab: BrowserTab, earlier: OnDisk) -> BrowserTab {
  wait(5s)
  saved_keys = tab.stored_keys(:local)
  tab.close()
  next = open_blank_tab()
  for key in saved_keys { next.store(:local, key, none) }
  for key, text in earlier { next.store(:local, key, text) }
  next.visit("/")
  wait(1s)
  next
}

type Change = repair | machine | deletion | issuing | rate | letterhead | restore | in_other_tab

fn make(tab: BrowserTab, change: Change) {
  match change {
    :repair => {
      show(tab, "Bench")
      add(tab, "Gauge")
    }
    :machine => tab.type("Machine", "Faema")
    :deletion => {
      show(tab, "Estimates")
      tab.click("Delete: draft for Lido")
      tab.click("Delete it")
    }
    :issuing => issue(tab)

    // The entry only counts as the page is left.
    :rate => {
      show(tab, "Prices")
      tab.type("Euros an hour, before VAT", "60")
      tab.reload()
    }
    :letterhead => {
      show(tab, "Prices")
      tab.type("Workshop name", "Bassi")
    }
    :restore => {
      restore(tab, save_backup(tab).replace("Lido", "Verdi").replace("4500", "6000"))
    }
    :in_other_tab => {
      other = open_tab("/")
      draft(other, "Gauge", "Verdi")
      other.close()
    }
  }
}

// A backup has all of the mechanic's work, so this covers whatever is added to that later.
test "any work outlasts a killed browser, however far back that takes it, and however often" {
  set_time_limit(120s)
  change = each(Change.all)
  tab = open_tab("/")
  at_first = on_disk(tab)
  draft(tab, "Pump", "Lido")
  before = save_backup(tab)
  just_before = on_disk(tab)
  show(tab, "Customer’s copy")
  make(tab, change)
  work = save_backup(tab)
  expect work != before

  next = kill_and_start(tab, just_before)
  expect save_backup(next) == work
  expect save_backup(kill_and_start(next, at_first)) == work
}

const lido = "Lido | €134.51 | Draft"
const verdi = `{"by_id":{"a":{"ticket":{"job":{"worn":["gauge"]},"customer":"Verdi"}}}}`

fn open_with_lido() -> BrowserTab {
  tab = open_tab("/")
  draft(tab, "Pump", "Lido")
  wait(1s)
  tab
}

// That's so of all that an earlier version saved, and of a save made just as a tab was closed.
test "work that was saved but never copied is kept, and is copied as the page opens" {
  tab = if each(true, false) { open_with_lido() } else { open_tab("/") }
  earlier = on_disk(tab)
  tab.store(:local, "drafts", verdi, is_heard: false)
  tab.store(:local, "workshop", `{"tariff":{"hourly_rate":6000}}`, is_heard: false)
  tab.reload()
  wait(1s)
  expect listed(tab) == ["Verdi | €101.63 | Draft"]
  expect listed(kill_and_start(tab, earlier)) == ["Verdi | €101.63 | Draft"]
}

test "two tabs that work at the same time both have their work put back" {
  set_time_limit(120s)
  (first, second) = (open_with_lido(), open_tab("/"))
  earlier = on_disk(first)
  show(second, "Prices")
  for typed in ["5", "6"] {
    second.type("Euros an hour, before VAT", "{typed}0")
    first.type("Machine", "Aurora {typed}")
    second.press("enter")
  }

  second.close()
  expect listed(kill_and_start(first, earlier)) == ["Lido | Aurora 6 | €164.09 | Draft"]
}

test "a damaged stamp or copy loses nothing, and later work is still kept" {
  set_time_limit(120s)
  tab = open_with_lido()
  if each(true, false) {
    tab.store(:local, stamp_key, each("damaged", "7", "9000000000000", "9223372036854775807"))
  } else {
    tab.store_file(file_key, "damaged")
  }

  tab.reload()
  wait(1s)
  earlier = on_disk(tab)
  expect listed(tab) == [lido] and tab.count(css(".alert")) == 0
  draft(tab, "Gauge", "Verdi")
  expect listed(kill_and_start(tab, earlier)) == ["Verdi | €86.38 | Draft", lido]
}

test "a copy that's missing or damaged erases nothing, even with a stamp from before 1970" {
  tab = open_with_lido()
  tab.store(:local, stamp_key, "-7")
  if each(true, false) {
    tab.store_file(file_key, none)
  } else {
    tab.store_file(file_key, "damaged")
  }

  tab.reload()
  wait(1s)
  expect listed(tab) == [lido] and tab.count(css(".alert")) == 0
}

test "if there's no room to put the work back, the page says so, and keeps it for the next visit" {
  tab = open_with_lido()
  for key in ["drafts", stamp_key] { tab.store(:local, key, none, is_heard: false) }

  // Nothing is saved that could shrink, so this is as good as a real lack of room.
  refuse_every_save(tab)
  tab.reload()
  wait(1s)
  expect listed(tab).is_empty() and warnings(tab, "safe from a crash") == 1

  allow_saves(tab)
  tab.reload()
  wait(1s)
  expect listed(tab) == [lido] and warnings(tab, "safe from a crash") == 0
}

test "if there's no room for the copy, the page says so until one is made" {
  tab = open_tab("/")

  // This stops the page's own saves, but not the test's, which stands for another tab.
  refuse_every_save(tab)
  tab.store(:local, "drafts", verdi)
  wait(1s)
  expect warnings(tab, "safe from a crash") == 1

  allow_saves(tab)
  draft(tab, "Pump", "Lido")
  wait(1s)
  expect warnings(tab, "safe from a crash") == 0
}
