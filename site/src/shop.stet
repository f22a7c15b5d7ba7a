// The page's state: the machine that's on the bench, and all that follows from it.
import json { Json }
import page
import storage
import ./book/backup { Backup }
import ./book/drafts { Draft, Drafts, first_id }
import ./book/issued { Terms }
import ./book/refusal { Refusal }
import ./book/shelf
import ./crash_copy { drafts_key, workshop_key }
import ./customer/wording { Language }
import ./estimate { estimate_for }
import ./job { Job }
import ./parts { Part }
import ./raw_storage { Texts }
import ./suggestions { suggestions_for }
import ./tariff { HourlyRate, Item, MinimumMinutes, Percent, Price, Tariff }
import ./ticket { Ticket }

pub data Workshop {
  name: Text = "",
  address: Text = "",
  tariff: Tariff = Tariff {},
  language: Language = :english,
  // These settings took the place of some that couldn't be read, and haven't been checked since.
  needs_checking: Bool = false,
}

pub Workshop is Json

fn Workshop.terms(self) -> Terms { Terms { name: @name, address: @address, tariff: @tariff } }

live saved_workshop = storage.slot(workshop_key, Workshop {})

// The one estimate that was kept before there was a book. It stands in until a draft is saved.
live old_ticket = storage.slot("ticket", Ticket {})
live saved_drafts = storage.slot(drafts_key, Drafts.beginning_with(@old_ticket.value))

task outlast_a_crash {
  restart on @saved_drafts.found,
    @saved_drafts.has_failed,
    @saved_workshop.found,
    @saved_workshop.has_failed

  crash_copy.keep_copy()
}

// Each tab has its own estimate open, and a new tab begins with the last one that was opened.
pub var open_id = Storage.get(:session, "open") else Storage.get(:local, "open") else first_id

task remember_open {
  restart on @open_id

  _ = Storage.set(:session, "open", @open_id)
}

pub live drafts = @saved_drafts.value
pub live draft = @drafts.get(@open_id)
pub live issued = shelf.book.get(@open_id)
pub live is_draft = @issued is none
pub live number_to_replace = if @is_draft { shelf.book.number_replaced_by(@draft) } else { none }
pub live dropped_offers = if @is_draft { shelf.book.offers_dropped_by(@draft) } else { [] }
pub live ticket = @issued?.quote.ticket else @draft.ticket
pub live workshop = @saved_workshop.value

pub live were_drafts_lost =
  @saved_drafts.is_unreadable or (@saved_drafts.found is none and @old_ticket.is_unreadable)

pub live were_prices_lost = @saved_workshop.is_unreadable or @workshop.needs_checking

// An issued estimate has its own letterhead and prices, and a draft has today's.
pub live terms = @issued?.terms else @workshop.terms()
pub live tariff = @terms.tariff

// What the customer's copy is for. Once that's issued, no answer changes it.
pub live printed_job = @ticket.job
pub live printed_estimate = estimate_for(@printed_job, @tariff)

// What the bench is to do: the printed job, and any offers that the customer has accepted.
pub live agreed_job = @issued?.agreed_job() else @printed_job
pub live agreed_estimate = estimate_for(@agreed_job, @tariff)

pub live suggestions = if @is_draft { suggestions_for(@agreed_job, @tariff) } else { [] }
pub live offers = @issued?.offers() else @ticket.offers(@suggestions)

fn catch_up() {
  shelf.catch_up()
  @saved_drafts.read_again()
  @saved_workshop.read_again()
}

pub fn open(id: Str) {
  @open_id = id
  _ = Storage.set(:local, "open", id)
}

pub fn start_draft() { open(page.uuid()) }

pub fn revise() {
  shelf.catch_up()
  original = copy @issued else fail Refusal.not_issued
  (original_id, new_id) = (copy @open_id, page.uuid())
  open(@saved_drafts.change(it => it.revise(original_id, original, new_id)))
}

pub fn delete_draft(id: Str) { remove_draft(id) }

fn remove_draft(id: Str) { @saved_drafts.change(it => it.remove(id)) }

// The arguments are what the mechanic was shown before saying yes.
pub fn issue(shown: Draft, shown_terms: Terms, shown_dropped_offers: [Part]) {
  catch_up()
  if not @is_draft { fail Refusal.already_issued }
  if @draft != shown or @terms != shown_terms { fail Refusal.changed }

  draft_id = copy @open_id
  id = @drafts.id_to_issue(draft_id, page.uuid())
  shelf.issue(id, shown, shown_terms, shown_dropped_offers)
  remove_draft(draft_id)
  if id != draft_id { open(id) }
}

fn change_ticket(make_change: pure fn(edit Ticket)) {
  shelf.catch_up()
  if not @is_draft { return }

  id = copy @open_id
  @saved_drafts.change(it => make_change(edit it.by_id.get_or_insert(id, Draft {}).ticket))
}

pub fn toggle(part: Part) { change_ticket(it => it.job = it.job.toggling(part)) }

// A job that has been changed again since, as by another tab, is left alone.
pub fn undo_toggle(part: Part, before: Job) {
  change_ticket(it => if it.job == before.toggling(part) { it.job = before })
}

pub fn add(part: Part) { change_ticket(it => it.job = it.job.adding([part])) }

pub fn drop(part: Part) { change_ticket(it => it.job = it.job.dropping(part)) }

pub fn set_element_seized(is_seized: Bool) {
  change_ticket(it => it.job = it.job.with_element_seized(is_seized))
}

pub fn set_customer(name: Str) { change_ticket(it => it.customer = name) }

pub fn set_machine(name: Str) { change_ticket(it => it.machine = name) }

pub fn set_offered(part: Part, is_offered: Bool) {
  change_ticket(it => it.offer_choices[part] = is_offered)
}

// Any save makes the slot readable again, so it has to record that the prices were lost.
fn change_workshop(make_change: pure fn(edit Workshop)) {
  is_unreadable = @saved_workshop.is_unreadable
  @saved_workshop.change(it => {
    if is_unreadable { it.needs_checking = true }
    make_change(edit it)
  })
}

pub fn confirm_prices() { change_workshop(it => it.needs_checking = false) }

pub fn set_workshop_name(name: Str) { change_workshop(it => it.name = name) }

pub fn set_address(address: Str) { change_workshop(it => it.address = address) }

pub fn set_hourly_rate(rate: HourlyRate) { change_workshop(it => it.tariff.hourly_rate = rate) }

pub fn set_minimum(minutes: MinimumMinutes) {
  change_workshop(it => it.tariff.minimum_minutes = minutes)
}

pub fn set_vat(percent: Percent) { change_workshop(it => it.tariff.vat_percent = percent) }

pub fn set_price(item: Item, price: Price?) {
  change_workshop(it => it.tariff.set_price(item, price))
}

pub fn set_language(language: Language) { change_workshop(it => it.language = language) }

pub fn backup() -> Backup {
  catch_up()
  Backup {
    book: shelf.book,
    drafts: shelf.book.drafts_to_list(@drafts),
    terms: @workshop.terms(),
    were_prices_lost: @were_prices_lost,
  }
}

// The saves can't be made as one, so if one fails, the texts that were saved before are put back.
// The book's is last, since nothing is ever taken out of it.
pub fn restore(file: Backup) {
  catch_up()
  restored = Workshop {
    ..@workshop,
    name: file.terms.name,
    address: file.terms.address,
    tariff: file.terms.tariff,
    needs_checking: file.were_prices_lost,
  }

  slots = [(drafts_key, @saved_drafts.is_unreadable), (workshop_key, @saved_workshop.is_unreadable)]
  was = raw_storage.read([drafts_key, workshop_key])
  var now = Texts {}
  now.by_key[drafts_key] = json.encode(file.drafts)
  now.by_key[workshop_key] = json.encode(restored)
  raw_storage.replace_along_with([drafts_key, workshop_key], now, () => shelf.restore(file.book))

  // A slot goes on showing a change that it couldn't save, so these are only told once all is
  // saved.
  @saved_drafts.set(file.drafts)
  @saved_workshop.set(restored)

  for (key, was_unreadable) in slots {
    if was_unreadable { raw_storage.set_aside(:local, key, was.by_key.get(key)) }
  }
}
