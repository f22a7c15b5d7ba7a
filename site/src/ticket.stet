// What the mechanic has entered about one machine.
import json { Json }
import unicode
import ./job { Job }
import ./parts { Part }
import ./suggestions { Suggestion, is_best_first }

// A long list of extras reads as a sales pitch, so only the best few are offered unasked.
const usual_offers = 3

pub data Ticket {
  job: Job = Job {},
  customer: Text = "",
  machine: Text = "",
  // The suggestions that the mechanic has put on the customer's copy, or has taken off it.
  offer_choices: Map<Part, Bool> = Map(),
}

pub Ticket is Json

pub fn Ticket.has_customer(self) -> Bool { not unicode.trim(@customer).is_empty() }

// Choices of jobs to offer don't count, since none shows until a repair is picked.
pub fn Ticket.is_empty(self) -> Bool {
  @job.worn.is_empty() and not @has_customer() and unicode.trim(@machine).is_empty()
}

pub fn Ticket.offers(self, best_first: [Suggestion]) -> List<Suggestion> {
  claim every offer in result {
    best_first.has(offer) and @offer_choices.get(offer.part) != false
  }

  // The best three and those that the mechanic chose are offered, and no others.
  claim every suggestion: Suggestion {
    result.has(suggestion) == any rank in 0..best_first.size {
      best_first[rank] == suggestion and (@offer_choices.get(suggestion.part) else (rank < 3))
    }
  }

  // No job is on the copy twice, and they stay in the suggestions' order.
  claim if best_first.all_distinct(it => it.part) { result.all_distinct(it => it.part) }
  claim if is_best_first(best_first) { is_best_first(result) }

  var offers = List<Suggestion>()
  for rank, suggestion in best_first {
    is_offered = @offer_choices.get(suggestion.part) else (rank < usual_offers)
    if is_offered { offers.push(suggestion) }
  }

  offers
}
