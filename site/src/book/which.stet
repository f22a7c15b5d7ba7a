// Says which estimate the bench and the copy are showing.
import ../calendar
import ../shop
import ./dropped_offers { DroppedOffersWarning }
import ./state_badge { StateBadge }

pub view WhichIsOpen() {
  names = [copy shop.ticket.customer, copy shop.ticket.machine].filter(name => not name.is_blank())

  <p id="open">
    if shop.issued is some(issued) {
      <strong>{issued.quote.number.label()}</strong>
      <StateBadge state={issued.state_on(calendar.today)}/>
    } else {
      <StateBadge state={:draft}/>
      if shop.number_to_replace is some(number) { <strong>"Revises {number.label()}"</strong> }
    }
    if not names.is_empty() { <span>{names.join(" · ")}</span> }
  </p>
  <DroppedOffersWarning/>
}
