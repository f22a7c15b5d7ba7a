// An estimate that has been issued: what it promised, and at which prices.
import json { Json }
import time { Date }
import ../estimate { estimate_for }
import ../job { Job }
import ../parts { Part }
import ../suggestions { Suggestion, compare }
import ../tariff { Tariff }
import ../ticket { Ticket }

pub data Number { year: Int, serial: Int } where serial >= 1
pub Number is Json

pub fn Number.label(self) -> Text { "{@serial}/{@year}" }

// The letterhead and the prices.
pub data Terms { name: Text, address: Text, tariff: Tariff }
pub Terms is Json

// All that issuing fixes, apart from the terms.
pub data Quote {
  number: Number,
  date: Date,
  valid_until: Date,
  ticket: Ticket,
  offers: List<Part>,
  replaces: Number?,
}
  where not ticket.job.worn.is_empty()
    and offers.all(part => offers.count(other => other == part) == 1)

pub Quote is Json

// What has become of it since. An acceptance has the offers that were taken.
pub type Standing = unanswered | accepted(List<Part>) | declined | replaced
pub Standing is Json

pub fn Standing.accepted_offers(self) -> List<Part> {
  if self is :accepted(offers) { offers } else { [] }
}

pub table State | label: Str {
  draft         | "Draft"
  waiting       | "Waiting"
  expired       | "Expired"
  accepted      | "Accepted"
  declined      | "Declined"
  replaced      | "Replaced"
}

pub fn Standing.state(self, valid_until: Date, today: Date) -> State {
  match self {
    :unanswered => if today <= valid_until { :waiting } else { :expired }
    :accepted(_) => :accepted
    :declined => :declined
    :replaced => :replaced
  }
}

pub data Issued { quote: Quote, terms: Terms, standing: Standing }

pub fn Issued.state_on(self, today: Date) -> State { @standing.state(@quote.valid_until, today) }

// The repairs, and any offers that have been accepted.
pub fn Issued.job(self) -> Job { @quote.ticket.job.adding(@standing.accepted_offers()) }

// What a revision begins with.
pub fn Issued.to_revise(self) -> Ticket { Ticket { ..@quote.ticket, job: @job() } }

// What the repairs and these offers come to as one job, at the issued prices.
pub fn Issued.total_with(self, offers: [Part]) -> Int {
  estimate_for(@quote.ticket.job.adding(offers), @terms.tariff).total
}

pub fn Issued.total(self) -> Int { @total_with(@standing.accepted_offers()) }

// The offers as the copy prints them.
pub fn Issued.offers(self) -> List<Suggestion> {
  @quote.offers.map(part => Suggestion {
    part,
    price: compare(@quote.ticket.job, [part], @terms.tariff),
  })
}
