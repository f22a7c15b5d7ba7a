import test_tabs { BrowserTab, css, open_tab }
import ../testing/reading { last_toast, listed, total, warnings, which_is_open }
import ../testing/sample_backups { first_backup, second_backup }
import ../testing/stored { all_saved, allow_saves, leave_room, refuse_every_save }
import ../testing/working {
  accept, choose_backup, draft, issue, open_copy, open_with_roma_issued, raise_prices, restore,
  roma, roma_waiting, romas_backup, save_backup, set_rate, show,
}

with test_tabs

const restored = "1/2027 | 01/03/2027 | Bar Roma | €206.67 | Accepted"

fn open_with_own_work() -> BrowserTab {
  tab = open_tab("/")
  draft(tab, "Pump", "Lido")
  tab.click("Italiano")
  tab
}

test "restoring asks first, and replaces the drafts, prices and letterhead, but not the language" {
  tab = open_with_own_work()
  before = all_saved(tab)
  choose_backup(tab, first_backup)
  tab.click("Keep mine")
  expect all_saved(tab) == before

  restore(tab, first_backup)
  tab.reload()
  expect listed(tab) == [restored] and save_backup(tab) == second_backup
  open_copy(tab, "1/2027")
  expect tab.texts(css(".sum")) == ["Totale", "193,86 €"]
}

// 1/2027 has been accepted, and replaced by 2/2027 at higher prices. There's a draft too.
fn open_with_a_history() -> BrowserTab {
  tab = open_tab("/")
  show(tab, "Prices")
  tab.type("Workshop name", "Officina Bassi")
  draft(tab, "Heating element", "Bar Roma")
  issue(tab)
  accept(tab, ["Thermostat", "Fill valve"])
  draft(tab, "Drip tray", "Caffè Verdi")
  raise_prices(tab)
  open_copy(tab, "1/2027")
  tab.click("Revise")
  tab.click("It’s seized, so the boiler comes out too")
  show(tab, "Customer’s copy")
  issue(tab)
  tab
}

fn copies(tab: BrowserTab) -> List<Text> {
  var found = List<Text>()
  for name in ["1/2027", "2/2027", "draft for Caffè Verdi"] {
    open_copy(tab, name)
    found.append(tab.texts(css(".paper")))
  }

  found
}

test "a backup gives another browser the same list, copies and prices, and the next number" {
  set_time_limit(120s)
  tab = open_with_a_history()
  other = open_tab("/", browser: "laptop")
  restore(other, save_backup(tab))
  expect listed(other) == listed(tab) and copies(other) == copies(tab)
  expect other.stored(:local, "workshop") == tab.stored(:local, "workshop")

  open_copy(other, "draft for Caffè Verdi")
  issue(other)
  expect listed(other)[0] == "3/2027 | 01/03/2027 | Caffè Verdi | €81.74 | Waiting"
}

test "a backup is named for its day, and restoring it takes back a later answer and revision" {
  set_time_limit(120s)
  tab = open_with_roma_issued()
  backup = save_backup(tab)
  expect tab.downloads().map(file => copy file.name) == ["estimates-2027-03-01.json"]
  open_copy(tab, "1/2027")
  accept(tab, ["Thermostat"])
  tab.click("Revise")
  expect listed(tab) == ["Bar Roma | €206.67 | Draft", "{roma} | €206.67 | Accepted"]

  restore(tab, backup)
  expect listed(tab) == [roma_waiting]
  show(tab, "Bench")
  expect which_is_open(tab) == "Draft" and total(tab) == "€0.00"
}

test "the warning that the prices were lost goes with a backup, and a sound backup ends it" {
  set_time_limit(120s)
  lost = "Your saved prices couldn’t be read"
  tab = open_tab("/")
  set_rate(tab, "60")
  draft(tab, "Pump", "Lido")
  sound_backup = save_backup(tab)
  tab.store(:local, "workshop", tab.stored(:local, "workshop")?.first_bytes(20))
  tab.reload()
  expect warnings(tab, lost) == 1 and listed(tab) == ["Lido | €134.51 | Draft"]

  other = open_tab("/", browser: "laptop")
  restore(other, save_backup(tab))
  other.reload()
  expect warnings(other, lost) == 1 and listed(other) == ["Lido | €134.51 | Draft"]

  restore(other, sound_backup)
  other.reload()
  expect warnings(other, lost) == 0 and listed(other) == ["Lido | €164.09 | Draft"]
}

test "a restore sets aside the drafts or prices that couldn't be read" {
  key = each("drafts", "workshop")
  tab = open_with_own_work()
  tab.store(:local, key, "damaged")
  restore(tab, first_backup)
  expect tab.stored(:local, "{key}.unread") == "damaged" and tab.count(css(".alert")) == 0
}

test "a restore of just what's saved still replaces a change that couldn't be" {
  tab = open_with_own_work()
  own = save_backup(tab)
  show(tab, "Customer’s copy")

  // Only the typing has to fail, and the restore has room.
  refuse_every_save(tab)
  tab.type("Machine", "Faema")
  allow_saves(tab)
  restore(tab, own)
  expect listed(tab) == ["Lido | €134.51 | Draft"]
}

test "a file that isn't text is refused" {
  tab = open_tab("/")
  choose_backup(tab, [0xff, 0xd8, 0xff])
  expect last_toast(tab).contains("can’t be wholly read as a backup (it isn’t text)")
}

test "a file that lacks a later estimate, or is cut short, is refused and changes nothing" {
  set_time_limit(120s)
  tab = open_with_a_history()
  backup = save_backup(tab)
  open_copy(tab, "draft for Caffè Verdi")
  issue(tab)
  before = all_saved(tab)
  choose_backup(tab, backup)
  expect last_toast(tab).starts_with("Nothing was restored. That file lacks 3/2027")
  tab.reload()
  choose_backup(tab, backup.first_bytes(backup.size / 2))
  expect last_toast(tab).starts_with("Nothing was restored. That file can’t be wholly read")
  expect all_saved(tab) == before
}

test "a file is refused if its estimate of the same number is a different one" {
  tab = open_with_own_work()
  issue(tab)
  (own, before) = (save_backup(tab), all_saved(tab))
  for file in [first_backup, own.replace("Lido", "Roma"), own.replace("3400", "3401")] {
    tab.reload()
    choose_backup(tab, file)
    expect last_toast(tab).starts_with("Nothing was restored. That file lacks 1/2027")
    expect all_saved(tab) == before
  }
}

test "an estimate that's issued in another tab while the question is open isn't lost" {
  (first, second) = (open_with_own_work(), open_tab("/"))
  choose_backup(second, first_backup)
  issue(first)
  before = all_saved(first)
  second.click("Restore it")
  expect last_toast(second).starts_with("Nothing was restored. That file lacks 1/2027")
  expect all_saved(first) == before
}

test "a restore that there's no room for changes nothing" {
  set_time_limit(120s)
  is_wholly_full = each(true, false)
  tab = open_with_own_work()
  before = all_saved(tab)

  // Either the first save fails, or the drafts and the prices fit and then a huge book doesn't.
  if is_wholly_full { refuse_every_save(tab) }
  choose_backup(
    tab,
    first_backup.replace("Bassi", "B".repeat(if is_wholly_full { 1 } else { 6_000_000 })),
  )
  tab.click("Restore it")
  expect last_toast(tab).starts_with("Nothing was restored. This browser couldn’t save it")
  expect all_saved(tab) == before and listed(tab) == ["Lido | €134.51 | Draft"]
}

const rate = "Euros an hour, before VAT"

fn open_as_bassi() -> BrowserTab {
  tab = open_tab("/")
  show(tab, "Prices")
  tab.type(rate, "50")
  tab.type("Workshop name", "Bassi")
  tab
}

fn expect_refused_and_still_bassi(tab: BrowserTab) {
  restore(tab, romas_backup())
  expect last_toast(tab).starts_with("Nothing was restored. This browser couldn’t save it")
  tab.reload()
  show(tab, "Prices")
  expect tab.value(rate) == "50.00" and tab.value("Workshop name") == "Bassi"
}

test "a restore that a full browser refuses leaves the saved drafts" {
  set_time_limit(120s)
  tab = open_as_bassi()
  draft(tab, "Pump", "Lido")
  draft(tab, "Gauge", "Verdi")

  // The backup has no drafts, so its shorter text does fit, and has to be undone.
  leave_room(0)
  tab.type("Machine", "Faema")
  expect_refused_and_still_bassi(tab)
  expect listed(tab) == ["Verdi | €91.46 | Draft", "Lido | €144.36 | Draft"]
}

test "a restore that a full browser refuses leaves the saved prices and letterhead" {
  set_time_limit(120s)
  tab = open_as_bassi()

  // The backup has no workshop name, so its shorter text may fit, and would have to be undone.
  leave_room(0)
  tab.type("Your price: Cup tray", "40")
  expect_refused_and_still_bassi(tab)
  expect tab.value("Your price: Cup tray") == ""
}

type Trouble =
  | unsaved_draft
  | unsaved_name
  | damaged_drafts
  | damaged_prices
  | damaged_book
  | only_old_ticket

fn open_full(trouble: Trouble, room: Int) -> BrowserTab {
  tab = if trouble == :only_old_ticket { open_tab("/") } else { open_with_own_work() }
  match trouble {
    :damaged_drafts => tab.store(:local, "drafts", "damaged")
    :damaged_prices => tab.store(:local, "workshop", "damaged")
    :damaged_book => tab.store(:unsent, "book", "damaged")
    :only_old_ticket => tab.store(:local, "ticket", `{"job":{"worn":["pump"]}}`)
    :unsaved_draft => {}
    :unsaved_name => show(tab, "Prices")
  }

  // Refusing every save would also refuse the writes that this is looking for.
  leave_room(room)
  too_long = "x".repeat(room + 1)
  if trouble == :unsaved_draft { tab.paste("Machine", too_long) }
  if trouble == :unsaved_name { tab.paste("Workshop name", too_long) }
  tab
}

// This asks the browser what's saved, so it covers any key that a restore writes later too.
fn every_saved_text(tab: BrowserTab) -> List<(Text, Text?)> {
  tab.stored_keys(:local).filter(key => key != "padding").map(key => (key, tab.stored(:local, key)))
    + tab.stored_keys(:unsent).map(key => (key, tab.stored(:unsent, key)))
}

test "a refused restore leaves every saved text as it was, whatever else has gone wrong" {
  set_time_limit(120s)

  // With no room a text can only shrink. With 300, the drafts and the prices fit, but not the book.
  tab = open_full(each(Trouble.all), each(0, 300))
  before = every_saved_text(tab)
  restore(tab, first_backup)
  expect last_toast(tab).starts_with("Nothing was restored. This browser couldn’t save it")
  expect every_saved_text(tab) == before

  // Nor is any of the file left on the page, to be saved when there's room.
  tab.store(:local, "padding", none)
  expect listed(tab).size == 1
  show(tab, "Prices")
  expect tab.value("VAT percent") == "22"
}
