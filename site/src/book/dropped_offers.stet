// Warns that the open revision lacks offers that the customer accepted on its original.
import ../shop

pub view DroppedOffersWarning() {
  if dropped_offers_warning() is some(warning) {
    <p class="alert warning" role="status">{warning}</p>
  }
}

pub fn dropped_offers_warning() -> Text? {
  if shop.dropped_offers.is_empty() { return none }

  number = try shop.number_to_replace
  names = shop.dropped_offers.map(part => part.label).join(", ")
  "The customer accepted these on {number.label()}, and this revision lacks them: {names}."
}
