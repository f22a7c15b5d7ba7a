// Keeps the drafts and the workshop's settings in the browser. book/shelf.stet keeps the book.
import json
import storage
import ./book/drafts { Drafts }
import ./raw_storage { Texts }
import ./ticket { Ticket }
import ./workshop { Workshop }

const drafts_key = "drafts"
const workshop_key = "workshop"

pub const keys: List<Text> = [drafts_key, workshop_key]

// The one estimate that was kept before there was a book. It stands in until a draft is saved.
live old_ticket_slot = storage.slot("ticket", Ticket {})
live drafts_slot = storage.slot(drafts_key, Drafts.beginning_with(@old_ticket_slot.value))
live workshop_slot = storage.slot(workshop_key, Workshop {})

pub live drafts = @drafts_slot.value
pub live workshop = @workshop_slot.value

pub live were_drafts_lost =
  @drafts_slot.is_unreadable or (@drafts_slot.found is none and @old_ticket_slot.is_unreadable)

pub live were_prices_lost = @workshop_slot.is_unreadable or @workshop.were_prices_lost

// This changes whenever a save is made or fails, in any tab.
pub live last_saves =
  (@drafts_slot.found, @drafts_slot.has_failed, @workshop_slot.found, @workshop_slot.has_failed)

// A tab that has been asleep may not have heard what the others did.
pub fn catch_up() {
  @drafts_slot.read_again()
  @workshop_slot.read_again()
}

pub fn change_drafts<R: Owned, E>(make_change: pure fn(edit Drafts) -> R fails E) -> R {
  @drafts_slot.change(make_change)
}

// Any save makes the slot readable again, so it has to record that the prices were lost.
pub fn change_workshop(make_change: pure fn(edit Workshop)) {
  is_unreadable = @workshop_slot.is_unreadable
  @workshop_slot.change(it => {
    if is_unreadable { it.were_prices_lost = true }
    make_change(edit it)
  })
}

// Replaces the drafts and the settings, and then makes `last_save`, or else fails and changes
// nothing. A slot's save can't be undone, so this is the one change that goes around the slots.
pub fn replace_along_with<E>(new_drafts: Drafts, new_workshop: Workshop, last_save: fn() fails E) {
  unreadable = unreadable_texts()
  var texts = Texts {}
  texts.by_key[drafts_key] = json.encode(new_drafts)
  texts.by_key[workshop_key] = json.encode(new_workshop)
  raw_storage.replace_along_with(keys, texts, last_save)

  // All is saved, but a slot would go on showing any earlier change that it couldn't save.
  @drafts_slot.set(new_drafts)
  @workshop_slot.set(new_workshop)
  for key, text in unreadable.by_key { raw_storage.set_aside(:local, key, text) }
}

fn unreadable_texts() -> Texts {
  var unreadable = List<Text>()
  if @drafts_slot.is_unreadable { unreadable.push(drafts_key) }
  if @workshop_slot.is_unreadable { unreadable.push(workshop_key) }
  raw_storage.read(unreadable)
}
