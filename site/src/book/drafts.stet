// The estimates that are still being worked on. They hold no prices, so they follow today's.
import json { Json }
import ../ticket { Ticket }
import ./book { Book }

// A browser begins on this one, so tabs that are opened before anything is saved share a draft.
pub const first_id = "first"

pub data Draft { ticket: Ticket = Ticket {} }
pub Draft is Json

// They're in the order that they were begun.
pub data Drafts { by_id: Map<Text, Draft> }
pub Drafts is Json

pub fn Drafts.beginning_with(ticket: Ticket) -> Drafts {
  var by_id = Map<Text, Draft>()
  if ticket != Ticket {} { by_id[first_id] = Draft { ticket } }
  Drafts { by_id }
}

// A new draft isn't saved until something is put in it.
pub fn Drafts.get(self, id: Str) -> Draft { @by_id.get(id) else Draft {} }

pub fn Drafts.remove(edit self, id: Str) { @by_id.retain((other, _) => other != id) }

// A draft that has been issued can still be saved here, if the page was stopped before removing it.
pub fn Drafts.listed(self, book: Book) -> Drafts {
  var by_id = copy @by_id
  by_id.retain((id, draft) => not draft.ticket.is_empty() and not book.entries.has(id))
  Drafts { by_id }
}
