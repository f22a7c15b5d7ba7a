// The estimate that's open in this tab: what the bench and the copy show, and the changes to it.
import page
import ./book/drafts { Draft, first_id }
import ./book/refusal { Refusal }
import ./book/shelf
import ./estimate { estimate_for }
import ./job { Job }
import ./parts { Part }
import ./saved_work { change_drafts }
import ./suggestions { suggestions_for }
import ./ticket { Ticket }

// Each tab has its own estimate open, and a new tab begins with the last one that was opened.
pub var open_id = Storage.get(:session, "open") else Storage.get(:local, "open") else first_id

task remember_open {
  restart on @open_id

  _ = Storage.set(:session, "open", @open_id)
}

pub live draft = saved_work.drafts.get(@open_id)
pub live issued = shelf.book.get(@open_id)
pub live is_draft = @issued is none
pub live number_to_replace = if @is_draft { shelf.book.number_replaced_by(@draft) } else { none }
pub live dropped_offers = if @is_draft { shelf.book.offers_dropped_by(@draft) } else { [] }
pub live ticket = @issued?.quote.ticket else @draft.ticket

// An issued estimate has its own letterhead and prices, and a draft has today's.
pub live terms = @issued?.terms else saved_work.workshop.terms()
pub live tariff = @terms.tariff

// What the customer's copy is for. Once that's issued, no answer changes it.
pub live printed_job = @ticket.job
pub live printed_estimate = estimate_for(@printed_job, @tariff)

// What the bench is to do: the printed job, and any offers that the customer has accepted.
pub live agreed_job = @issued?.agreed_job() else @printed_job
pub live agreed_estimate = estimate_for(@agreed_job, @tariff)

pub live suggestions = if @is_draft { suggestions_for(@agreed_job, @tariff) } else { [] }
pub live offers = @issued?.offers() else @ticket.offers(@suggestions)

pub fn open(id: Str) {
  @open_id = id
  _ = Storage.set(:local, "open", id)
}

pub fn start_draft() { open(page.uuid()) }

pub fn revise() {
  shelf.catch_up()
  original = copy @issued else fail Refusal.not_issued
  (original_id, new_id) = (copy @open_id, page.uuid())
  open(change_drafts(it => it.revise(original_id, original, new_id)))
}

// app.stet claims that this waits for a yes, which may be to deleting the draft or to issuing it.
pub fn delete_draft(id: Str) { change_drafts(it => it.remove(id)) }

fn change_ticket(make_change: pure fn(edit Ticket)) {
  shelf.catch_up()
  if not @is_draft { return }

  id = copy @open_id
  change_drafts(it => make_change(edit it.by_id.get_or_insert(id, Draft {}).ticket))
}

pub fn toggle(part: Part) { change_ticket(it => it.job = it.job.toggling(part)) }

// A job that has been changed again since, as by another tab, is left alone.
pub fn undo_toggle(part: Part, before: Job) {
  change_ticket(it => if it.job == before.toggling(part) { it.job = before })
}

pub fn add(part: Part) { change_ticket(it => it.job = it.job.adding([part])) }

pub fn drop(part: Part) { change_ticket(it => it.job = it.job.dropping(part)) }

pub fn set_element_seized(is_seized: Bool) {
  change_ticket(it => it.job = it.job.with_element_seized(is_seized))
}

pub fn set_customer(name: Str) { change_ticket(it => it.customer = name) }

pub fn set_machine(name: Str) { change_ticket(it => it.machine = name) }

pub fn set_offered(part: Part, is_offered: Bool) {
  change_ticket(it => it.offer_choices[part] = is_offered)
}
