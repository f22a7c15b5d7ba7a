import json
import ../parts { Part }
import ../tariff { Tariff }
import ../ticket { Ticket }

const list_terms = Terms { name: "Bassi", address: "Roma", tariff: Tariff {} }

fn day(text: Str) -> Date { Date.parse(text) else panic("That isn't a date.") }

fn draft_of(worn: List<Part>, customer: Str = "Bar Roma") -> Draft {
  Draft { ticket: Ticket { job: Job { worn }, customer } }
}

fn Book.at(self, id: Str) -> Issued { @get(id) else panic("That hasn't been issued.") }

fn Book.numbers(self) -> List<Text> {
  @highest_first().map(((_, entry)) => entry.quote.number.label())
}

test "issuing needs a repair and a customer, and happens once" {
  var book = Book()
  today = day("2027-03-01")
  expect book.issue("a", draft_of([]), list_terms, today, []) fails Refusal.no_repair
  blank = draft_of([:pump], customer: each("", "  ", "\u{a0}"))
  expect book.issue("a", blank, list_terms, today, []) fails Refusal.no_customer
  book.issue("a", draft_of([:pump]), list_terms, today, [])
  expect book.issue("a", draft_of([:gauge]), list_terms, today, []) fails Refusal.already_issued
  expect book.numbers() == ["1/2027"] and book.at("a").quote.ticket.job.worn == [:pump]
}

test "each year has its own numbers, even if the clock is put back" {
  var book = Book()
  for id in 1..=10 {
    book.issue("{id}", draft_of([:pump]), list_terms, day("2027-12-15"), [])
  }

  book.issue("new year", draft_of([:pump]), list_terms, day("2028-01-15"), [])
  book.issue("put back", draft_of([:pump]), list_terms, day("2027-01-01"), [])
  expect book.numbers()[..4] == ["1/2028", "11/2027", "10/2027", "9/2027"]
}

test "an estimate is Waiting through the 30th day after its date" {
  (issued, last, next) = each(
    ("2027-03-01", "2027-03-31", "2027-04-01"),
    ("2027-12-15", "2028-01-14", "2028-01-15"),
    ("2028-02-01", "2028-03-02", "2028-03-03"),
  )
  var book = Book()
  book.issue("a", draft_of([:pump]), list_terms, day(issued), [])
  estimate = book.at("a")
  expect estimate.quote.valid_until == day(last)
  expect [issued, last, next].map(it => estimate.state_on(day(it)))
    == [:waiting, :waiting, :expired]
}

test "each estimate keeps the terms of its own day, and the list's prices are saved with them" {
  var book = Book()
  dearer = Terms { ..list_terms, tariff: Tariff { hourly_rate: 5000 } }
  for id, terms in [list_terms, list_terms, dearer, list_terms] {
    book.issue("{id}", draft_of([:element]), terms, day("2027-03-01"), [])
  }

  // At 50.00 an hour, the thermostat takes the total from 206.27 to 219.27.
  expect ["0", "1", "2", "3"].map(id => book.at(id).offers()[0].price.now)
    == [1281, 1281, 1300, 1281]
  expect book.terms.size == 3 and book.at("0").terms.tariff.own_prices.get(:spare(:pump)) == 3400
}

test "a saved book keeps each estimate's own minimum" {
  var book = Book()
  for minimum_minutes in [30, 0, 45] {
    terms = Terms { ..list_terms, tariff: Tariff { minimum_minutes } }
    book.issue("{minimum_minutes}", draft_of([:drip_tray]), terms, day("2027-03-01"), [])
  }

  saved = json.decode_saved<Book>(json.encode(book))
  expect ["30", "0", "45"].map(id => saved.at(id).terms.tariff.minimum_minutes) == [30, 0, 45]
}

test "a saved book can't be read if a number is in it twice, or an estimate has no terms" {
  var book = Book()
  for id in ["a", "b"] {
    book.issue(id, draft_of([:pump]), list_terms, day("2027-03-01"), [])
  }

  saved = json.encode(book)
  expect json.try_decode<Book>(saved) == book
  expect json.try_decode<Book>(saved.replace(`"serial":2`, `"serial":1`)) is none
  expect json.try_decode<Book>(saved.replace(`"terms_at":0`, `"terms_at":1`)) is none
}

test "an estimate takes one answer at a time, and only with its own offers" {
  var book = Book()
  today = day("2027-03-01")
  expect book.answer("a", :decline) fails Refusal.not_issued
  book.issue("a", draft_of([:element]), list_terms, today, [])
  expect book.answer("a", :accept([:thermostat, :pump])) fails Refusal.not_offered

  book.answer("a", :accept([:thermostat]))
  expect book.at("a").state_on(day("2030-01-01")) == :accepted and book.at("a").total() == 20667
  expect book.answer("a", each(Answer.decline, :accept([]))) fails Refusal.already_answered

  book.answer("a", :take_back)
  expect book.at("a").state_on(day("2027-04-01")) == :expired
  book.answer("a", :decline)
  expect book.at("a").state_on(today) == :declined and book.at("a").total() == 19386
  expect book.answer("a", :accept([])) fails Refusal.already_answered
}

test "an estimate is replaced once, and is then past answering" {
  var book = Book()
  today = day("2027-03-01")
  revision = Draft { ..draft_of([:pump]), revises: "a" }
  expect book.issue("b", revision, list_terms, today, []) fails Refusal.no_original

  book.issue("a", draft_of([:element]), list_terms, today, [])
  book.answer("a", each(Answer.accept([:thermostat]), :decline, :take_back))
  dropped = book.at("a").standing.accepted_offers()
  book.issue("b", revision, list_terms, day("2028-01-01"), dropped)
  expect book.at("b").quote.replaces?.label() == "1/2027" and book.numbers() == ["1/2028", "1/2027"]
  expect book.at("a").state_on(today) == :replaced and book.at("a").total() == 19386
  expect book.issue("c", revision, list_terms, today, []) fails Refusal.no_original
  for answer in [Answer.accept([]), :decline, :take_back] {
    expect book.answer("a", answer) fails Refusal.replaced
  }
}

test "a revision is issued only if just the accepted offers that it lacks were named" {
  var book = Book()
  today = day("2027-03-01")
  book.issue("a", draft_of([:element]), list_terms, today, [])
  book.answer("a", :accept([:fill_valve, :water_tap, :thermostat, :fill_valve]))
  revision = Draft { ..draft_of([:water_tap]), revises: "a" }
  expect book.offers_dropped_by(revision) == [:thermostat, :fill_valve]
  expect book.offers_dropped_by(draft_of([:water_tap])).is_empty()

  stale: List<List<Part>> = [[], [:thermostat], [:thermostat, :water_tap, :fill_valve]]
  for dropped in stale {
    expect book.issue("b", revision, list_terms, today, dropped) fails Refusal.answer_changed
  }

  book.issue("b", revision, list_terms, today, [:thermostat, :fill_valve])
  expect book.at("b").quote.ticket.job.worn == [:water_tap]
}
