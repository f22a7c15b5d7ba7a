// Ways to go behind the page, to what the browser has stored.
import json
import test_tabs { BrowserTab, open_blank_tab, wait }
import ../ticket { Ticket }

// Saves this as the only draft, as another tab might.
pub fn store_draft(tab: BrowserTab, ticket: Ticket) { store_draft_text(tab, json.encode(ticket)) }

// The same, from JSON that needn't make sense.
pub fn store_draft_text(tab: BrowserTab, ticket: Str) {
  tab.store(:local, "drafts", `{"by_id":{"first":{"ticket":` + ticket + "}}}")
}

// All that the browser has saved, to show that it hasn't changed.
pub fn all_saved(tab: BrowserTab) -> List<Text?> {
  [tab.stored(:unsent, "book"), tab.stored(:local, "drafts"), tab.stored(:local, "workshop")]
}

// Fails every save, even of a text that shrinks. It's quick, and suits a test that only needs a
// save to fail. A test of undoing a save, or of one that fits when the next doesn't, needs
// `leave_room`.
pub fn refuse_every_save(tab: BrowserTab) { tab.set_storage_full(true) }

pub fn allow_saves(tab: BrowserTab) { tab.set_storage_full(false) }

// Uses up all but this many of the characters that Chromium lets a site store. As in a browser
// that's really full, a text can still shrink or be removed, so a careless undo can lose work. It's
// slow, since it moves the test to Chromium.
pub fn leave_room(characters: Int) {
  wait(1s)

  // A blank tab lists the keys of every area.
  blank = open_blank_tab()
  blank.store(:local, "padding", "")
  used = blank.stored_keys(:local)
    .sum(key => key.size + (blank.stored(:local, key)?.utf16_size() else 0))
  blank.store(:local, "padding", "x".repeat(5 * 1024 * 1024 - used - characters))
  blank.close()
}
