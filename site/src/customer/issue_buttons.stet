// The buttons that issue a draft, and that start a new one from an issued estimate.
import widgets/dialog
import widgets/toasts
import ../book/dropped_offers { dropped_offers_warning }
import ../book/issuing
import ../book/shelf
import ../figures { euros }
import ../shop

pub view IssueButton() {
  live refusal = shelf.book.reason_not_to_issue(shop.open_id, shop.draft, shop.dropped_offers)

  <button class="primary" disabled={@refusal is not none} on.click={ask_to_issue()}>"Issue"</button>
  if @refusal is some(refusal) { <small class="muted">{refusal.reason}</small> }
}

action ask_to_issue() {
  skip if running

  shown = issuing.propose()
  (customer, total) = (shown.draft.ticket.customer.trim(), euros(shop.printed_estimate.total))
  if await dialog.confirm(
    "Issue this estimate to {customer}, at {total}?",
    detail: what_issuing_does(),
    accept: "Issue it",
    decline: "Not yet",
  ) {
    issuing.issue_open_draft(shown) catch reason {
      toasts.show("It wasn’t issued. {reason}", kind: :error)
    }
  }
}

fn what_issuing_does() -> Text {
  var said = "It gets a number and today’s date, and can never be changed or deleted."
  if shop.number_to_replace is some(number) { said.add(" It replaces {number.label()}.") }
  if dropped_offers_warning() is some(warning) { said.add(" {warning}") }
  if shelf.book.entries.is_empty() {
    said.add(" This book is empty. If you have a backup, restore it first, ")
    said.add("since it can’t be restored once this is issued.")
  }

  said
}

pub view ReviseButton(on.go_to_bench) {
  fn revise() {
    shop.revise() catch refusal {
      toasts.show("It can’t be revised. {refusal.reason}", kind: :error)
      return
    }

    on.go_to_bench()
  }

  <button on.click={revise()}>"Revise"</button>
}
