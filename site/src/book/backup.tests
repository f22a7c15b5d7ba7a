import test_tabs { BrowserTab, css, open_tab }
import ../testing/reading { last_toast, listed }
import ../testing/stored { all_saved, allow_saves, leave_room, refuse_every_save }
import ../testing/working {
  accept, choose_backup, draft, issue, open_copy, raise_prices, restore, save_backup, show,
}

// This is in the form that backups were first saved in. Its estimate has been handed to a customer,
// so no change to the machine's tables or to the rules may change its figures.
const first_backup: Text = `{"book":{"entries":{"a":{"quote":{"number":{"year":2027,"serial":1},`
  + `"date":"2027-03-01","valid_until":"2027-03-31","ticket":{"job":{"worn":["element"],`
  + `"is_element_seized":false},"customer":"Bar Roma","machine":"","offer_choices":[]},`
  + `"offers":["thermostat","fill_valve"]},"terms_at":0,"standing":{"accepted":["thermostat"]}}},`
  + `"ids":[[{"year":2027,"serial":1},"a"]],"terms":[{"name":"Bassi","address":"Roma",`
  + `"tariff":{"hourly_rate":4500,"vat_percent":22,"own_prices":[]}}]},"drafts":{"by_id":{}},`
  + `"terms":{"name":"Neri","address":"Bari","tariff":{"hourly_rate":5000,"vat_percent":10,`
  + `"own_prices":[[{"spare":"pump"},5000]]}},"were_prices_lost":false}`

test "the first version's backup can be read, with the same figures" {
  issued = read_backup(first_backup).book.get("a") else panic("It's in the file.")
  expect issued.total_with([]) == 19386 and issued.total() == 20667
  expect issued.offers().map(it => (it.price.now, it.price.later)) == [(1281, 3752), (5093, 11834)]
  expect read_backup(json.pretty(first_backup)) == read_backup(first_backup)
}

// The same, as it's saved now. Its estimate has no minimum, and its prices have the usual one.
const second_backup: Text = first_backup
  .replace(`{"name"`, `{"stet_version":2,"name"`)
  .replace(`"hourly_rate":4500,`, `"hourly_rate":4500,"minimum_minutes":0,`)
  .replace(`"hourly_rate":5000,`, `"hourly_rate":5000,"minimum_minutes":30,`)

expect read_backup(first_backup) == read_backup(second_backup)

test "a backup that's cut short anywhere is refused" {
  sound = each(first_backup, second_backup)
  for size in 0..sound.size {
    expect read_backup(sound.first_bytes(size)) fails Unreadable { .. }
  }
}

test "a backup is refused if any of it is unknown, missing or makes no sense" {
  (sound, damaged) = each(
    (`"machine":""`, `"machine":"","notes":""`),
    (`"customer":"Bar Roma",`, ""),
    (`"hourly_rate":5000,`, ""),
    (`"drafts":{"by_id":{}},`, ""),
    (`"vat_percent":22`, `"vat_percent":122`),
    (`"worn":["element"]`, `"worn":["grinder"]`),
    (`"worn":["element"]`, `"worn":[]`),
    (`"accepted":["thermostat"]`, `"accepted":["pump"]`),
    (`"fill_valve"]`, `"thermostat"]`),
    (`"2027-03-31"`, `"2027-02-31"`),
    (`"terms_at":0`, `"terms_at":1`),
    (`5000]]`, `5000],[{"spare":"pump"},1]]`),
  )
  file = each(first_backup, second_backup)
  expect file.contains(sound)
  expect read_backup(file.replace(sound, damaged)) fails Unreadable { .. }
}

test "a backup that has lost a minimum or its version isn't taken for an old one" {
  (sound, damaged) = each(
    (`"minimum_minutes":0,`, ""),
    (`"minimum_minutes":30,`, ""),
    (`"minimum_minutes":30`, `"minimum_minutes":241`),
    (`"stet_version":2,`, ""),
    (`"stet_version":2,"name":"Bassi"`, `"name":"Bassi"`),
    (`"stet_version":2`, `"stet_version":3`),
  )
  expect second_backup.contains(sound)
  expect read_backup(second_backup.replace(sound, damaged)) fails Unreadable { .. }
}

const restored = "1/2027 | 01/03/2027 | Bar Roma | €206.67 | Accepted"

fn open_with_own_work() -> BrowserTab {
  tab = open_tab("/")
  draft(tab, "Pump", "Lido")
  tab.click("Italiano")
  tab
}

test "restoring asks first, and replaces the drafts, prices and letterhead, but not the language"
    with test_tabs {
  tab = open_with_own_work()
  before = all_saved(tab)
  choose_backup(tab, first_backup)
  tab.click("Keep mine")
  expect all_saved(tab) == before

  restore(tab, first_backup)
  tab.reload()
  expect listed(tab) == [restored] and save_backup(tab) == second_backup
  open_copy(tab, "1/2027")
  expect tab.texts(css(".sum")) == ["Totale", "193,86 €"]
}

test "a file is refused if its estimate of the same number is a different one" with test_tabs {
  tab = open_with_own_work()
  issue(tab)
  (own, before) = (save_backup(tab), all_saved(tab))
  for file in [first_backup, own.replace("Lido", "Roma"), own.replace("3400", "3401")] {
    tab.reload()
    choose_backup(tab, file)
    expect last_toast(tab).starts_with("Nothing was restored. That file lacks 1/2027")
    expect all_saved(tab) == before
  }
}

test "an estimate that's issued in another tab while the question is open isn't lost"
    with test_tabs {
  (first, second) = (open_with_own_work(), open_tab("/"))
  choose_backup(second, first_backup)
  issue(first)
  before = all_saved(first)
  second.click("Restore it")
  expect last_toast(second).starts_with("Nothing was restored. That file lacks 1/2027")
  expect all_saved(first) == before
}

test "a restore that there's no room for changes nothing" with test_tabs {
  set_time_limit(120s)
  is_wholly_full = each(true, false)
  tab = open_with_own_work()
  before = all_saved(tab)

  // Either the first save fails, or the drafts and the prices fit and then a huge book doesn't.
  if is_wholly_full { refuse_every_save(tab) }
  choose_backup(
    tab,
    first_backup.replace("Bassi", "B".repeat(if is_wholly_full { 1 } else { 6_000_000 })),
  )
  tab.click("Restore it")
  expect last_toast(tab).starts_with("Nothing was restored. This browser couldn’t save it")
  expect all_saved(tab) == before and listed(tab) == ["Lido | €134.51 | Draft"]
}

type Trouble =
  | unsaved_draft
  | unsaved_name
  | damaged_drafts
  | damaged_prices
  | damaged_book
  | only_old_ticket

fn open_full(trouble: Trouble, room: Int) -> BrowserTab {
  tab = if trouble == :only_old_ticket { open_tab("/") } else { open_with_own_work() }
  match trouble {
    :damaged_drafts => tab.store(:local, "drafts", "damaged")
    :damaged_prices => tab.store(:local, "workshop", "damaged")
    :damaged_book => tab.store(:unsent, "book", "damaged")
    :only_old_ticket => tab.store(:local, "ticket", `{"job":{"worn":["pump"]}}`)
    :unsaved_draft => {}
    :unsaved_name => show(tab, "Prices")
  }

  // Refusing every save would also refuse the writes that this is looking for.
  leave_room(room)
  too_long = "x".repeat(room + 1)
  if trouble == :unsaved_draft { tab.paste("Machine", too_long) }
  if trouble == :unsaved_name { tab.paste("Workshop name", too_long) }
  tab
}

// This asks the browser what's saved, so it covers any key that a restore writes later too.
fn every_saved_text(tab: BrowserTab) -> List<(Text, Text?)> {
  tab.stored_keys(:local).filter(key => key != "padding").map(key => (key, tab.stored(:local, key)))
    + tab.stored_keys(:unsent).map(key => (key, tab.stored(:unsent, key)))
}

test "a refused restore leaves every saved text as it was, whatever else has gone wrong"
    with test_tabs {
  set_time_limit(120s)

  // With no room a text can only shrink. With 300, the drafts and the prices fit, but not the book.
  tab = open_full(each(Trouble.all), each(0, 300))
  before = every_saved_text(tab)
  restore(tab, first_backup)
  expect last_toast(tab).starts_with("Nothing was restored. This browser couldn’t save it")
  expect every_saved_text(tab) == before

  // Nor is any of the file left on the page, to be saved when there's room.
  tab.store(:local, "padding", none)
  expect listed(tab).size == 1
  show(tab, "Prices")
  expect tab.value("VAT percent") == "22"
}

test "a restore sets aside the drafts or prices that couldn't be read" with test_tabs {
  key = each("drafts", "workshop")
  tab = open_with_own_work()
  tab.store(:local, key, "damaged")
  restore(tab, first_backup)
  expect tab.stored(:local, "{key}.unread") == "damaged" and tab.count(css(".alert")) == 0
}

test "a restore of just what's saved still replaces a change that couldn't be" with test_tabs {
  tab = open_with_own_work()
  own = save_backup(tab)
  show(tab, "Customer’s copy")

  // Only the typing has to fail, and the restore has room.
  refuse_every_save(tab)
  tab.type("Machine", "Faema")
  allow_saves(tab)
  restore(tab, own)
  expect listed(tab) == ["Lido | €134.51 | Draft"]
}

test "a file that isn't text is refused" with test_tabs {
  tab = open_tab("/")
  choose_backup(tab, [0xff, 0xd8, 0xff])
  expect last_toast(tab).contains("can’t be wholly read as a backup (it isn’t text)")
}

// 1/2027 has been accepted, and replaced by 2/2027 at higher prices. There's a draft too.
fn open_with_a_history() -> BrowserTab {
  tab = open_tab("/")
  show(tab, "Prices")
  tab.type("Workshop name", "Officina Bassi")
  draft(tab, "Heating element", "Bar Roma")
  issue(tab)
  accept(tab, ["Thermostat", "Fill valve"])
  draft(tab, "Drip tray", "Caffè Verdi")
  raise_prices(tab)
  open_copy(tab, "1/2027")
  tab.click("Revise")
  tab.click("It’s seized, so the boiler comes out too")
  show(tab, "Customer’s copy")
  issue(tab)
  tab
}

fn copies(tab: BrowserTab) -> List<Text> {
  var found = List<Text>()
  for name in ["1/2027", "2/2027", "draft for Caffè Verdi"] {
    open_copy(tab, name)
    found.append(tab.texts(css(".paper")))
  }

  found
}

test "a backup gives another browser the same list, copies and prices, and the next number"
    with test_tabs {
  set_time_limit(120s)
  tab = open_with_a_history()
  other = open_tab("/", browser: "laptop")
  restore(other, save_backup(tab))
  expect listed(other) == listed(tab) and copies(other) == copies(tab)
  expect other.stored(:local, "workshop") == tab.stored(:local, "workshop")

  open_copy(other, "draft for Caffè Verdi")
  issue(other)
  expect listed(other)[0] == "3/2027 | 01/03/2027 | Caffè Verdi | €81.74 | Waiting"
}

test "a file that lacks a later estimate, or is cut short, is refused and changes nothing"
    with test_tabs {
  set_time_limit(120s)
  tab = open_with_a_history()
  backup = save_backup(tab)
  open_copy(tab, "draft for Caffè Verdi")
  issue(tab)
  before = all_saved(tab)
  choose_backup(tab, backup)
  expect last_toast(tab).starts_with("Nothing was restored. That file lacks 3/2027")
  tab.reload()
  choose_backup(tab, backup.first_bytes(backup.size / 2))
  expect last_toast(tab).starts_with("Nothing was restored. That file can’t be wholly read")
  expect all_saved(tab) == before
}
