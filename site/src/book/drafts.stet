// The estimates that are still being worked on. They hold no prices, so they follow today's.
import json { Json }
import ../ticket { Ticket }
import ./issued { Issued }
import ./refusal { Refusal }

// A browser begins on this one, so tabs that are opened before anything is saved share a draft.
pub const first_id = "first"

// `revises` is the id of the estimate that it will replace.
pub data Draft { ticket: Ticket = Ticket {}, revises: Text? = none }
pub Draft is Json

// They're in the order that they were begun.
pub data Drafts { by_id: Map<Text, Draft> }
pub Drafts is Json

pub fn Drafts.beginning_with(ticket: Ticket) -> Drafts {
  var by_id = Map<Text, Draft>()
  if ticket != Ticket {} { by_id[first_id] = Draft { ticket } }
  Drafts { by_id }
}

// A new draft isn't saved until something is put in it.
pub fn Drafts.get(self, id: Str) -> Draft { @by_id.get(id) else Draft {} }

pub fn Drafts.remove(edit self, id: Str) {
  claim not @by_id.has(id)
  claim every other_id, other in old @by_id { other_id == id or @by_id.get(other_id) == other }

  @by_id.retain((other, _) => other != id)
}

// Returns the id of the draft that revises this estimate, which is `new_id` if there wasn't one.
pub fn Drafts.revise(edit self, original_id: Str, original: Issued, new_id: Str) -> Text {
  if original.standing == :replaced { fail Refusal.replaced }
  for id, draft in @by_id {
    if draft.revises == original_id and not draft.ticket.is_empty() { return id }
  }

  // One that has been emptied isn't listed, so it couldn't be deleted to start again.
  @by_id.retain((_, draft) => draft.revises != original_id)
  @by_id[new_id] = Draft { ticket: original.to_revise(), revises: original_id }
  new_id
}

// An estimate keeps its draft's id, unless a revision names that. It's then the id of an estimate
// that was lost from the book, and the revision would take this one for its original.
pub fn Drafts.id_to_issue(self, draft_id: Str, new_id: Str) -> Text {
  claim every _, draft in @by_id { draft.revises != result or result == new_id }

  if @by_id.any((_, draft) => draft.revises == draft_id) { new_id } else { draft_id }
}
