import test_tabs
import ../testing/reading { last_toast, listed, warnings }
import ../testing/working { draft, issue, open_with_roma_issued, save_backup }

with test_tabs

test "a book that can't be read is left alone, and gives out no number until it's restored" {
  set_time_limit(120s)
  tab = open_with_roma_issued()
  backup = save_backup(tab)
  sound = tab.stored(:unsent, book_key) else panic("An estimate was issued.")
  damaged: Text = each(sound.first_bytes(sound.size / 2), "\{}", "7")
  tab.store(:unsent, book_key, damaged)
  tab.reload()
  draft(tab, "Pump", "Lido")
  issue(tab)
  expect last_toast(tab) == "It wasn’t issued. The book of issued estimates can’t be read."
  expect warnings(tab, "couldn’t be read") == 1 and tab.stored(:unsent, book_key) == damaged
  expect listed(tab) == ["Lido | €134.51 | Draft"] and tab.is_disabled("Save a backup")

  working.restore(tab, backup)
  expect listed(tab) == ["1/2027 | 01/03/2027 | Bar Roma | €193.86 | Waiting"]
  expect warnings(tab, "couldn’t be read") == 0 and tab.stored(:unsent, "book.unread") == damaged
}

test "with no backup, the mechanic can choose to go on, and the damaged book is set aside" {
  tab = open_with_roma_issued()
  tab.store(:unsent, book_key, "damaged")
  tab.reload()
  tab.click("I have no backup")
  tab.click("Cancel")
  expect warnings(tab, "couldn’t be read") == 1

  tab.click("I have no backup")
  tab.click("Go on without them")
  draft(tab, "Pump", "Lido")
  issue(tab)
  expect listed(tab) == ["1/2027 | 01/03/2027 | Lido | €134.51 | Waiting"]
  expect warnings(tab, "couldn’t be read") == 0 and tab.stored(:unsent, "book.unread") == "damaged"
}
