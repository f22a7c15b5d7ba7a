// The estimates that have been issued. Each has the id that `Drafts.id_to_issue` gave it.
import json { Json }
import time { Date }
import ../estimate { estimate_for }
import ../job { Job }
import ../parts { Part }
import ../suggestions { suggestions_for }
import ../tariff { Item }
import ./drafts { Draft, Drafts }
import ./issued { Issued, Number, Quote, Standing, Terms }
import ./refusal { Refusal }

const days_valid = 30

pub data Entry { quote: Quote, terms_at: Size, standing: Standing }
  where standing.accepted_offers().all(part => quote.offers.has(part))

pub Entry is Json

pub type Book {
  pub readonly entries: Map<Text, Entry>,
  // Which estimate has each number. With this, a saved book is checked for repeats in one pass.
  pub readonly ids: Map<Number, Text>,
  // Terms are large and seldom change, and a browser only keeps about 5 MB, so estimates share
  // them.
  pub readonly terms: List<Terms>,
}
  // No number is used twice, no estimate is missing, and each has its prices. With a message on any
  // of these, `stet accept` can't compare two versions of the book.
  claim every id, entry in @entries { @ids.get(entry.quote.number) == id }
  claim every number, id in @ids {
    @entries.get(id) is some(entry) and entry.quote.number == number
  }
  claim every _, entry in @entries { entry.terms_at < @terms.size }
  claim every method { keeps_every_copy(old self, self) }

pub Book is Json { is_saved = true }

// Each estimate that was in the book is still there, with all that issuing fixed.
pub spec fn keeps_every_copy(was: Book, now: Book) -> Bool {
  every id, entry in was.entries {
    now.entries.get(id) is some(kept)
      and kept.quote == entry.quote
      and now.terms[kept.terms_at] == was.terms[entry.terms_at]
  }
}

pub proof fn no_number_is_shared(book: Book, first: Str, second: Str) {
  claim if book.get(first) is some(one) and book.get(second) is some(other) and first != second {
    one.quote.number != other.quote.number
  }
}

pub fn Book.new() -> Book { Book { entries: Map(), ids: Map(), terms: [] } }

pub fn Book.get(self, id: Str) -> Issued? {
  claim (result is none) == not @entries.has(id)
  claim if result is some(issued) and @entries.get(id) is some(entry) {
    issued.quote == entry.quote
      and issued.terms == @terms[entry.terms_at]
      and issued.standing == entry.standing
  }

  entry = try @entries.get(id)
  Issued { quote: entry.quote, terms: @terms[entry.terms_at], standing: entry.standing }
}

pub fn Book.highest_first(self) -> List<(Text, Entry)> {
  claim result.size == @entries.size
  claim every id, entry in @entries { result.any(row => row.0 == id and row.1 == entry) }
  claim every at in 1..result.size {
    (above, below) = (result[at - 1].1.quote.number, result[at].1.quote.number)
    above.year > below.year or (above.year == below.year and above.serial >= below.serial)
  }

  @entries
    .map((id, entry) => (id, entry))
    .sorted_by(((_, entry)) => (entry.quote.number.year, entry.quote.number.serial))
    .reversed()
}

// A draft that has been issued can still be saved, if the page was stopped before removing it.
pub fn Book.drafts_to_list(self, drafts: Drafts) -> Drafts {
  claim every id, draft in drafts.by_id {
    (result.by_id.get(id) == draft) == (not draft.ticket.is_empty() and not @entries.has(id))
  }

  var by_id = copy drafts.by_id
  by_id.retain((id, draft) => not draft.ticket.is_empty() and not @entries.has(id))
  Drafts { by_id }
}

fn Book.next_number(self, year: Int) -> Number {
  claim result.year == year
  claim every number, _ in @ids { number.year != year or number.serial < result.serial }
  claim result.serial == 1 or @ids.has(Number { year, serial: result.serial - 1 })

  var last = 0
  for number, _ in @ids {
    if number.year == year { last = max(last, number.serial) }
  }

  Number { year, serial: last + 1 }
}

// `dropped_offers` are the accepted offers that the mechanic was told this draft lacks.
pub fn Book.reason_not_to_issue(self, id: Str, draft: Draft, dropped_offers: [Part]) -> Refusal? {
  if @entries.has(id) { return :already_issued }
  if draft.ticket.job.worn.is_empty() { return :no_repair }
  if not draft.ticket.has_customer() { return :no_customer }
  if draft.revises is some(original_id) {
    original = @entries.get(original_id) else return :no_original
    if original.standing == :replaced { return :no_original }
  }

  if dropped_offers != @offers_dropped_by(draft) { return :answer_changed }
  none
}

pub fn Book.number_replaced_by(self, draft: Draft) -> Number? {
  @entries.get(try draft.revises)?.quote.number
}

// The offers that are accepted on a revision's original, and aren't among its own repairs.
pub fn Book.offers_dropped_by(self, draft: Draft) -> List<Part> {
  claim every part: Part {
    result.has(part)
      == (draft.revises is some(original_id)
        and @entries.get(original_id) is some(original)
        and original.standing is :accepted(offers)
        and offers.has(part)
        and not draft.ticket.job.worn.has(part))
  }

  original_id = draft.revises else return []
  original = @entries.get(original_id) else return []
  accepted = original.standing.accepted_offers()
  original.quote.offers.filter(part => accepted.has(part) and not draft.ticket.job.worn.has(part))
}

spec fn is_next_number(next: Number, year: Int, book: Book) -> Bool {
  next.year == year
    and (next.serial == 1 or any _, entry in book.entries {
      entry.quote.number.year == year and entry.quote.number.serial == next.serial - 1
    })
    and every _, entry in book.entries {
      entry.quote.number.year != year or entry.quote.number.serial < next.serial
    }
}

spec fn are_alike(fixed: Terms, terms: Terms) -> Bool {
  fixed.name == terms.name
    and fixed.address == terms.address
    and fixed.tariff.hourly_rate == terms.tariff.hourly_rate
    and fixed.tariff.minimum_minutes == terms.tariff.minimum_minutes
    and fixed.tariff.vat_percent == terms.tariff.vat_percent
    and every item: Item {
      fixed.tariff.own_prices.get(item) == terms.tariff.price_of(item)
    }
}

// So issuing a draft moves no total, whichever offers are added to it.
pub proof fn alike_terms_charge_alike(job: Job, fixed: Terms, terms: Terms) {
  require are_alike(fixed, terms)
  claim estimate_for(job, fixed.tariff) == estimate_for(job, terms.tariff)
}

pub fn Book.issue(
  edit self,
  id: Str,
  draft: Draft,
  terms: Terms,
  today: Date,
  dropped_offers: [Part],
) {
  claim succeeds
    == (not (old @entries).has(id)
      and not draft.ticket.job.worn.is_empty()
      and draft.ticket.has_customer()
      and dropped_offers == (old self).offers_dropped_by(draft)
      and if draft.revises is some(original_id) {
        (old @entries).get(original_id) is some(original) and original.standing != :replaced
      } else {
        true
      })

  claim if fails { identical(self, old self) }

  // It has the year's next number, and today's date, and is valid for 30 days more.
  claim if succeeds {
    @entries.get(id) is some(entry)
      and entry.standing == :unanswered
      and is_next_number(entry.quote.number, today.year, old self)
      and entry.quote.date == today
      and entry.quote.valid_until.day_number() == today.day_number() + 30
  }

  // It says what the draft did, at the same prices.
  claim if succeeds {
    @entries.get(id) is some(entry)
      and entry.quote.ticket == draft.ticket
      and entry.quote.offers
        == draft.ticket.offers(suggestions_for(draft.ticket.job, terms.tariff))
          .map(offer => offer.part)
  }

  claim if succeeds {
    @entries.get(id) is some(entry) and are_alike(@terms[entry.terms_at], terms)
  }

  // The estimate that it revises is Replaced and is named on it, and no other is touched.
  claim if succeeds {
    every other_id, other in old @entries {
      @entries.get(other_id) is some(now)
        and now.standing
          == (if draft.revises == other_id { Standing.replaced } else { other.standing })
    }
  }

  claim if succeeds {
    @entries.get(id) is some(entry)
      and entry.quote.replaces
        == (if draft.revises is some(original_id) {
          (old @entries).get(original_id)?.quote.number
        } else {
          none
        })
  }

  // Whatever any customer had accepted is still accepted, or is in the new estimate, or was named.
  claim every other_id, other in old @entries {
    every part in other.standing.accepted_offers() {
      (@entries.get(other_id) is some(now) and now.standing == other.standing)
        or (@entries.get(id) is some(entry) and entry.quote.ticket.job.worn.has(part))
        or dropped_offers.has(part)
    }
  }

  if @reason_not_to_issue(id, draft, dropped_offers) is some(refusal) { fail refusal }

  ticket = draft.ticket
  quote = Quote {
    number: @next_number(today.year),
    date: today,
    valid_until: today.plus_days(days_valid) else panic("The calendar ends within a month."),
    ticket,
    offers: ticket.offers(suggestions_for(ticket.job, terms.tariff)).map(offer => offer.part),
    replaces: @number_replaced_by(draft),
  }

  fixed = Terms { ..terms, tariff: terms.tariff.fixed() }
  if @terms.last() != fixed { @terms.push(fixed) }
  @ids[quote.number] = id
  @entries[id] = Entry { quote, terms_at: @terms.size - 1, standing: :unanswered }
  if draft.revises is some(original_id) and edit @entries.get(original_id) is some(original) {
    original.standing = :replaced
  }
}

pub type Answer = accept(List<Part>) | decline | take_back

pub fn Book.answer(edit self, id: Str, answer: Answer) {
  claim succeeds
    == ((old @entries).get(id) is some(entry) and match answer {
      :accept(offers) =>
        entry.standing == :unanswered and offers.all(part => entry.quote.offers.has(part))
      :decline => entry.standing == :unanswered
      :take_back => entry.standing != :replaced
    })

  claim if succeeds {
    @entries.get(id) is some(entry) and match answer {
      :accept(offers) => entry.standing == :accepted(offers)
      :decline => entry.standing == :declined
      :take_back => entry.standing == :unanswered
    }
  }

  claim every other_id, other in old @entries {
    (succeeds and other_id == id) or @entries.get(other_id) == other
  }

  edit entry = @entries.get(id) else fail Refusal.not_issued
  if entry.standing == :replaced { fail Refusal.replaced }
  if answer != :take_back and entry.standing != :unanswered { fail Refusal.already_answered }

  entry.standing = match answer {
    :accept(offers) if offers.all(part => entry.quote.offers.has(part)) => :accepted(offers)
    :accept(_) => fail Refusal.not_offered
    :decline => :declined
    :take_back => :unanswered
  }
}

// An issued estimate that would be lost if a backup were restored.
pub data NotInBackup { number: Number }

// Another browser may have given the same number to a different estimate, so all of it is compared.
pub fn Book.check_is_within(self, other: Book) {
  claim succeeds == keeps_every_copy(self, other)

  for id, entry in @entries {
    is_there = other.entries.get(id) is some(theirs)
      and theirs.quote == entry.quote
      and other.terms[theirs.terms_at] == @terms[entry.terms_at]
    if not is_there { fail NotInBackup { number: entry.quote.number } }
  }
}
