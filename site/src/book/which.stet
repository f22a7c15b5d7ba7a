// Says which estimate the bench and the copy are showing, and what a revision would drop.
import ../calendar
import ../shop
import ./issued { State }

pub view WhichIsOpen() {
  names = [copy shop.ticket.customer, copy shop.ticket.machine].filter(name => not name.is_blank())

  <p id="open">
    if shop.issued is some(issued) {
      <strong>{issued.quote.number.label()}</strong>
      <StateBadge state={issued.state_on(calendar.today)}/>
    } else {
      <StateBadge state={:draft}/>
      if shop.number_to_replace is some(number) { <strong>"Revises {number.label()}"</strong> }
    }
    if not names.is_empty() { <span>{names.join(" · ")}</span> }
  </p>
  if dropped_offers_warning() is some(warning) {
    <p class="alert warning" role="status">{warning}</p>
  }
}

pub fn dropped_offers_warning() -> Text? {
  if shop.dropped_offers.is_empty() { return none }

  number = try shop.number_to_replace
  names = shop.dropped_offers.map(part => part.label).join(", ")
  "The customer accepted these on {number.label()}, and this revision lacks them: {names}."
}

pub view StateBadge(state: State) {
  <span
    class="state badge"
    class.waiting={state == :waiting}
    class.warning={state == :expired}
    class.success={state == :accepted}
    class.danger={state == :declined}
  >
    {state.label}
  </span>
}
