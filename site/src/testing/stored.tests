// Ways to go behind the page, to what the browser has stored.
import test_tabs { BrowserTab, open_blank_tab, wait }

// Saves this JSON as the only draft, as another tab might.
pub fn store_draft(tab: BrowserTab, ticket: Str) {
  tab.store(:local, "drafts", `{"by_id":{"first":{"ticket":` + ticket + "}}}")
}

// All that the browser has saved, to show that it hasn't changed.
pub fn all_saved(tab: BrowserTab) -> List<Text?> {
  [tab.stored(:unsent, "book"), tab.stored(:local, "drafts"), tab.stored(:local, "workshop")]
}

// Uses up all but this many of the characters that Chromium lets a site store. Unlike
// `set_storage_full`, that lets a text shrink. A blank tab is asked, since it lists every area's
// keys.
pub fn leave_room(characters: Int) {
  wait(1s)
  blank = open_blank_tab()
  blank.store(:local, "padding", "")
  used = blank.stored_keys(:local)
    .sum(key => key.size + (blank.stored(:local, key)?.utf16_size() else 0))
  blank.store(:local, "padding", "x".repeat(5 * 1024 * 1024 - used - characters))
  blank.close()
}
