// The estimates that are still being worked on. They hold no prices, so they follow today's.
import json { Json }
import ../ticket { Ticket }

// A browser begins on this one, so tabs that are opened before anything is saved share a draft.
pub const first_id = "first"

pub data Draft { ticket: Ticket = Ticket {} }
pub Draft is Json

// They're in the order that they were begun.
pub data Drafts { by_id: Map<Text, Draft> }
pub Drafts is Json

pub fn Drafts.beginning_with(ticket: Ticket) -> Drafts {
  var by_id = Map<Text, Draft>()
  if ticket != Ticket {} { by_id[first_id] = Draft { ticket } }
  Drafts { by_id }
}

// A new draft isn't saved until something is put in it.
pub fn Drafts.get(self, id: Str) -> Draft { @by_id.get(id) else Draft {} }

pub fn Drafts.remove(edit self, id: Str) { @by_id.retain((other, _) => other != id) }

pub fn Drafts.newest_first(self) -> List<Text> {
  @by_id.keys().filter(id => not @get(id).ticket.is_empty()).reversed()
}
