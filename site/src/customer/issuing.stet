// The buttons that issue a draft, and that start a new one from an issued estimate.
import widgets/dialog
import widgets/toasts
import ../book/shelf
import ../figures { euros }
import ../shop

pub view IssueButton() {
  live refusal = shelf.book.reason_not_to_issue(shop.open_id, shop.draft)

  <button class="primary" disabled={@refusal is not none} on.click={ask_to_issue()}>"Issue"</button>
  if @refusal is some(refusal) { <small class="muted">{refusal.reason}</small> }
}

action ask_to_issue() {
  skip if running

  (draft, terms) = (copy shop.draft, copy shop.terms)
  replacing = shop.number_to_replace.map(number => " It replaces {number.label()}.") else ""
  if await dialog.confirm(
    "Issue this estimate to {draft.ticket.customer.trim()}, at {euros(shop.quoted.total)}?",
    detail: "It gets a number and today’s date, and can never be changed or deleted.{replacing}",
    accept: "Issue it",
    decline: "Not yet",
  ) {
    shop.issue(draft, terms) catch refusal {
      toasts.show("It wasn’t issued. {refusal.reason}", kind: :error)
    }
  }
}

pub view ReviseButton(on.go_to_bench) {
  fn revise() {
    shop.revise() catch refusal {
      toasts.show("It can’t be revised. {refusal.reason}", kind: :error)
      return
    }

    on.go_to_bench()
  }

  <button on.click={revise()}>"Revise"</button>
}
