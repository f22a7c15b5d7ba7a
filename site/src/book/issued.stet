// An estimate that has been issued: what it promised, and at which prices.
import json { Json }
import time { Date }
import ../estimate { estimate_for }
import ../parts { Part }
import ../suggestions { Suggestion, compare }
import ../tariff { Tariff }
import ../ticket { Ticket }

pub data Number { year: Int, serial: Int } where serial >= 1
pub Number is Json

pub fn Number.label(self) -> Text { "{@serial}/{@year}" }

// The letterhead and the prices.
pub data Terms { name: Text, address: Text, tariff: Tariff }
pub Terms is Json

// All that issuing fixes, apart from the terms.
pub data Quote { number: Number, date: Date, valid_until: Date, ticket: Ticket, offers: List<Part> }
  where not ticket.job.worn.is_empty()
    and offers.all(part => offers.count(other => other == part) == 1)

pub Quote is Json

pub data Issued { quote: Quote, terms: Terms }

pub table State | label: Str {
  draft         | "Draft"
  waiting       | "Waiting"
  expired       | "Expired"
}

pub fn Quote.state_on(self, today: Date) -> State {
  if today <= @valid_until { :waiting } else { :expired }
}

pub fn Issued.total(self) -> Int { estimate_for(@quote.ticket.job, @terms.tariff).total }

// The offers as the copy prints them.
pub fn Issued.offers(self) -> List<Suggestion> {
  @quote.offers.map(part => Suggestion {
    part,
    price: compare(@quote.ticket.job, [part], @terms.tariff),
  })
}
