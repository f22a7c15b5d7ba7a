// Issues the open draft, once the mechanic has said yes.
import page
import ../calendar
import ../parts { Part }
import ../saved_work
import ../shop
import ./drafts { Draft }
import ./issued { Terms }
import ./refusal { Refusal }
import ./shelf

// What the mechanic was shown when asked.
pub data Proposal { draft: Draft, terms: Terms, dropped_offers: List<Part> }

pub fn propose() -> Proposal {
  Proposal { draft: shop.draft, terms: shop.terms, dropped_offers: shop.dropped_offers }
}

// Every reason to refuse is tried here, in this order.
pub fn issue_open_draft(shown: Proposal) {
  shelf.catch_up()
  saved_work.catch_up()

  // 1. Another tab has issued the draft, or changed it or the prices, since the question was asked.
  if not shop.is_draft { fail Refusal.already_issued }
  if shop.draft != shown.draft or shop.terms != shown.terms { fail Refusal.changed }

  // 2. The saved book can't be read.
  was = shelf.load_readable()

  // 3. `Book.reason_not_to_issue` finds no repair, no customer, no original, or a changed answer.
  draft_id = copy shop.open_id
  id = saved_work.drafts.id_to_issue(draft_id, page.uuid())
  var now = copy was.book
  now.issue(id, shown.draft, shown.terms, calendar.read_date(), shown.dropped_offers)

  // 4. The browser can't save it.
  shelf.save(was, now)

  shop.delete_draft(draft_id)
  if id != draft_id { shop.open(id) }
}
