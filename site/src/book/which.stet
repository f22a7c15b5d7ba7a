// The line that says which estimate the bench and the copy are showing.
import ../shop

pub view WhichIsOpen() {
  names = [copy shop.ticket.customer, copy shop.ticket.machine].filter(name => not name.is_blank())

  <p id="open">
    <strong>"Draft"</strong>
    if not names.is_empty() { <span>{names.join(" · ")}</span> }
  </p>
}
