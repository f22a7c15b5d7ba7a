import test_tabs { BrowserTab, open_blank_tab, open_tab, wait }
import ./reading { add, choose_backup, draft, issue, save_backup, show }

with test_tabs

type OnDisk = Map<Text, Text?>

fn on_disk(tab: BrowserTab) -> OnDisk {
  Map.of(tab.stored_keys(:local), key => (key, tab.stored(:local, key)))
}

// A killed browser's `:local` goes back to some earlier moment. Its files and `:unsent` don't.
fn kill_and_start(tab: BrowserTab, earlier: OnDisk) -> BrowserTab {
  wait(5s)
  tab.close()
  next = open_blank_tab()
  for key in next.stored_keys(:local) { next.store(:local, key, none) }
  for key, text in earlier { next.store(:local, key, text) }
  next.visit("/")
  wait(1s)
  next
}

type Change = repair | machine | deletion | issuing | rate | letterhead | restore | in_other_tab

fn make(tab: BrowserTab, change: Change) {
  match change {
    :repair => {
      show(tab, "Bench")
      add(tab, "Gauge")
    }
    :machine => tab.type("Machine", "Faema")
    :deletion => {
      show(tab, "Estimates")
      tab.click("Delete: draft for Lido")
      tab.click("Delete it")
    }
    :issuing => issue(tab)

    // The entry only counts as the page is left.
    :rate => {
      show(tab, "Prices")
      tab.type("Euros an hour, before VAT", "60")
      tab.reload()
    }
    :letterhead => {
      show(tab, "Prices")
      tab.type("Workshop name", "Bassi")
    }
    :restore => {
      choose_backup(tab, save_backup(tab).replace("Lido", "Verdi").replace("4500", "6000"))
      tab.click("Restore it")
    }
    :in_other_tab => {
      other = open_tab("/")
      draft(other, "Gauge", "Verdi")
      other.close()
    }
  }
}

// A backup has all of the mechanic's work, so this covers whatever is added to that later.
test "any work outlasts a killed browser, however far back that takes it, and however often" {
  set_time_limit(120s)
  change = each(Change.all)
  tab = open_tab("/")
  at_first = on_disk(tab)
  draft(tab, "Pump", "Lido")
  before = save_backup(tab)
  just_before = on_disk(tab)
  show(tab, "Customer’s copy")
  make(tab, change)
  work = save_backup(tab)
  expect work != before

  next = kill_and_start(tab, just_before)
  expect save_backup(next) == work
  expect save_backup(kill_and_start(next, at_first)) == work
}
