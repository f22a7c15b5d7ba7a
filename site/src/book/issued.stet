// An estimate that has been issued: what it promised, and at which prices.
import json { Json }
import time { Date }
import ../estimate { estimate_for }
import ../fairness { now_is_never_dearer }
import ../job { Job }
import ../parts { Part }
import ../suggestions { Suggestion, compare }
import ../tariff { Tariff }
import ../ticket { Ticket }
import ./before_minimum { TermsV1 }

pub data Number { year: Int, serial: Int } where serial >= 1
pub Number is Json

pub fn Number.label(self) -> Text { "{@serial}/{@year}" }

// The letterhead and the prices.
pub data Terms { name: Text, address: Text, tariff: Tariff }

pub Terms is Json {
  version = 2
  fn upgrade(take old: TermsV1) -> Terms { old.with_no_minimum() }
}

// All that issuing fixes, apart from the terms.
pub data Quote {
  number: Number,
  date: Date,
  valid_until: Date,
  ticket: Ticket,
  offers: List<Part>,
  replaces: Number?,
}
  where not ticket.job.worn.is_empty()
    and offers.all(part => offers.count(other => other == part) == 1)

pub Quote is Json

// What has become of it since. An acceptance has the offers that were taken.
pub type Standing = unanswered | accepted(List<Part>) | declined | replaced
pub Standing is Json

pub fn Standing.accepted_offers(self) -> List<Part> {
  if self is :accepted(offers) { offers } else { [] }
}

pub table State | label: Str {
  draft         | "Draft"
  waiting       | "Waiting"
  expired       | "Expired"
  accepted      | "Accepted"
  declined      | "Declined"
  replaced      | "Replaced"
}

pub fn Standing.state(self, valid_until: Date, today: Date) -> State {
  claim (result == :waiting)
    == (self == :unanswered and today.day_number() <= valid_until.day_number())
  claim (result == :expired)
    == (self == :unanswered and today.day_number() > valid_until.day_number())

  match self {
    :unanswered => if today <= valid_until { :waiting } else { :expired }
    :accepted(_) => :accepted
    :declined => :declined
    :replaced => :replaced
  }
}

pub data Issued { quote: Quote, terms: Terms, standing: Standing }

pub fn Issued.state_on(self, today: Date) -> State { @standing.state(@quote.valid_until, today) }

// The repairs, and any offers that have been accepted.
pub fn Issued.agreed_job(self) -> Job {
  claim every part: Part {
    result.worn.has(part)
      == (@quote.ticket.job.worn.has(part) or (@standing is :accepted(offers) and offers.has(part)))
  }

  claim result.is_element_seized == @quote.ticket.job.is_element_seized

  @quote.ticket.job.adding(@standing.accepted_offers())
}

// What a revision begins with.
pub fn Issued.to_revise(self) -> Ticket { Ticket { ..@quote.ticket, job: @agreed_job() } }

// What the repairs and these offers come to as one job, at the issued prices.
pub fn Issued.total_with(self, offers: [Part]) -> Int {
  estimate_for(@quote.ticket.job.adding(offers), @terms.tariff).total
}

pub fn Issued.total(self) -> Int {
  // It's the price of the bench's job, so all that's proved of one job's work holds of it.
  claim result == estimate_for(@agreed_job(), @terms.tariff).total

  // It's the total that was shown as the offers were ticked.
  claim if @standing is :accepted(offers) { result == @total_with(offers) }

  // Until an offer is accepted, it's the total on the copy.
  claim if @standing.accepted_offers().is_empty() {
    result == estimate_for(@quote.ticket.job, @terms.tariff).total
  }

  proof accepting_is_never_dearer(self, @standing.accepted_offers())
  @total_with(@standing.accepted_offers())
}

// The offers as the copy prints them.
pub fn Issued.offers(self) -> List<Suggestion> {
  claim result.map(offer => offer.part) == @quote.offers

  // Accepting one raises the copy's total by exactly the price that's printed for it.
  claim every offer in result {
    @total_with([offer.part])
      == estimate_for(@quote.ticket.job, @terms.tariff).total + offer.price.now
  }

  @quote.offers.map(part => Suggestion {
    part,
    price: compare(@quote.ticket.job, [part], @terms.tariff),
  })
}

// However many offers are accepted, the customer pays no less than the copy's total, and no more
// than that and one return visit for them.
pub proof fn accepting_is_never_dearer(issued: Issued, offers: [Part]) {
  spec printed = estimate_for(issued.quote.ticket.job, issued.terms.tariff).total
  claim printed
    <= issued.total_with(offers)
    <= printed + estimate_for(Job { worn: offers }, issued.terms.tariff).total

  now_is_never_dearer(issued.quote.ticket.job, offers, issued.terms.tariff)
}
