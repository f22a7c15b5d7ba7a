// The estimates that have been issued. Each keeps the id that it had as a draft.
import json { Json }
import time { Date }
import ../parts { Part }
import ../suggestions { suggestions_for }
import ./drafts { Draft }
import ./issued { Issued, Number, Quote, Standing, Terms }

const days_valid = 30

pub table Refusal  | reason: Str {
  no_repair        | "It needs a repair."
  no_customer      | "It needs a customer’s name."
  already_issued   | "It has been issued already."
  changed          | "It or your prices were changed in another tab, so look at it again."
  not_issued       | "It isn’t in the book."
  already_answered | "It has been answered already."
  not_offered      | "That job wasn’t offered."
  replaced         | "It has been replaced by a later estimate."
  no_original      | "The estimate that it revises has been replaced, or isn’t in the book."
  unreadable       | "The book of issued estimates can’t be read."
  not_saved        | "This browser couldn’t save it, and may be out of room."
}

pub data Entry { quote: Quote, terms_at: Size, standing: Standing }
  where standing.accepted_offers().all(part => quote.offers.has(part))

pub Entry is Json

pub type Book {
  pub readonly entries: Map<Text, Entry>,
  // Which estimate has each number. With this, a saved book is checked for repeats in one pass.
  pub readonly ids: Map<Number, Text>,
  // Terms are large and seldom change, and a browser only keeps about 5 MB, so estimates share
  // them.
  pub readonly terms: List<Terms>,
}
  claim every id, entry in @entries { @ids.get(entry.quote.number) == id }, "a number is used twice"
  claim every _, id in @ids { @entries.has(id) }, "an estimate is missing"
  claim every _, entry in @entries { entry.terms_at < @terms.size }, "some prices are missing"

pub Book is Json

pub fn Book.new() -> Book { Book { entries: Map(), ids: Map(), terms: [] } }

pub fn Book.get(self, id: Str) -> Issued? {
  entry = try @entries.get(id)
  Issued { quote: entry.quote, terms: @terms[entry.terms_at], standing: entry.standing }
}

pub fn Book.highest_first(self) -> List<(Text, Entry)> {
  @entries
    .map((id, entry) => (id, entry))
    .sorted_by(((_, entry)) => (entry.quote.number.year, entry.quote.number.serial))
    .reversed()
}

fn Book.next_number(self, year: Int) -> Number {
  var last = 0
  for number, _ in @ids {
    if number.year == year { last = max(last, number.serial) }
  }

  Number { year, serial: last + 1 }
}

pub fn Book.reason_not_to_issue(self, id: Str, draft: Draft) -> Refusal? {
  if @entries.has(id) { return :already_issued }
  if draft.ticket.job.worn.is_empty() { return :no_repair }
  if not draft.ticket.has_customer() { return :no_customer }
  if draft.revises is some(original_id) {
    original = @entries.get(original_id) else return :no_original
    if original.standing == :replaced { return :no_original }
  }

  none
}

pub fn Book.number_replaced_by(self, draft: Draft) -> Number? {
  @entries.get(try draft.revises)?.quote.number
}

pub fn Book.issue(edit self, id: Str, draft: Draft, terms: Terms, today: Date) {
  if @reason_not_to_issue(id, draft) is some(refusal) { fail refusal }

  ticket = draft.ticket
  quote = Quote {
    number: @next_number(today.year),
    date: today,
    valid_until: today.plus_days(days_valid) else panic("The calendar ends within a month."),
    ticket,
    offers: ticket.offers(suggestions_for(ticket.job, terms.tariff)).map(offer => offer.part),
    replaces: @number_replaced_by(draft),
  }

  fixed = Terms { ..terms, tariff: terms.tariff.fixed() }
  if @terms.last() != fixed { @terms.push(fixed) }
  @ids[quote.number] = id
  @entries[id] = Entry { quote, terms_at: @terms.size - 1, standing: :unanswered }
  if draft.revises is some(original_id) and edit @entries.get(original_id) is some(original) {
    original.standing = :replaced
  }
}

pub type Answer = accept(List<Part>) | decline | take_back

pub fn Book.answer(edit self, id: Str, answer: Answer) {
  edit entry = @entries.get(id) else fail Refusal.not_issued
  if entry.standing == :replaced { fail Refusal.replaced }
  if answer != :take_back and entry.standing != :unanswered { fail Refusal.already_answered }

  entry.standing = match answer {
    :accept(offers) if offers.all(part => entry.quote.offers.has(part)) => :accepted(offers)
    :accept(_) => fail Refusal.not_offered
    :decline => :declined
    :take_back => :unanswered
  }
}

pub data Lacking { number: Number }

// Another browser may have given the same number to a different estimate, so all of it is compared.
pub fn Book.check_is_within(self, other: Book) {
  for id, entry in @entries {
    is_there = other.entries.get(id) is some(theirs)
      and theirs.quote == entry.quote
      and other.terms[theirs.terms_at] == @terms[entry.terms_at]
    if not is_there { fail Lacking { number: entry.quote.number } }
  }
}
