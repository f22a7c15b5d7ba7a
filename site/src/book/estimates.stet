// The screen that lists the book.
import fields
import icons { Icon }
import extra/data_table { Query }
import widgets/dialog
import ../calendar
import ../estimate { estimate_for }
import ../figures { day_month_year, euros }
import ../saved_work
import ../shop
import ../ticket { Ticket }
import ./backup_buttons { BackupButtons }
import ./book { Entry }
import ./issued { State }
import ./shelf
import ./state_badge { StateBadge }

data Row {
  id: Text,
  number: Text = "",
  date: Text = "",
  customer: Text,
  machine: Text,
  state: State,
}

Row is fields.Fields

fn draft_row(id: Str, ticket: Ticket) -> Row {
  Row { id, customer: ticket.customer, machine: ticket.machine, state: :draft }
}

fn issued_row(id: Str, entry: Entry) -> Row {
  quote = entry.quote
  Row {
    ..draft_row(id, quote.ticket),
    number: quote.number.label(),
    date: day_month_year(quote.date),
    state: entry.standing.state(quote.valid_until, calendar.today),
  }
}

fn all_rows() -> List<Row> {
  drafts = shelf.book.drafts_to_list(saved_work.drafts)
  drafts.by_id.map((id, draft) => draft_row(id, draft.ticket)).reversed()
    + shelf.book.highest_first().map(((id, entry)) => issued_row(id, entry))
}

// Whoever types a whole number, such as 1/2027, doesn't mean 11/2027 or 21/2027 too.
fn narrowed_to_number(rows: [Row], typed: Str) -> List<Row> {
  is_number = not typed.is_empty() and rows.any(row => row.number == typed)
  rows.filter(row => not is_number or row.number == typed or not row.number.ends_with(typed))
}

// Only the rows that are on show are priced, which keeps a long book quick.
fn total_of(id: Str) -> Int {
  if shelf.book.get(id) is some(issued) { return issued.total() }
  estimate_for(saved_work.drafts.get(id).ticket.job, saved_work.workshop.tariff).total
}

pub view Estimates(on.open: Text) {
  var query = Query {}
  live rows = all_rows()
  live searched = narrowed_to_number(@rows, @query.search.trim())
  live columns = [
    data_table.column("number", "Number", sortable: false),
    data_table.column("date", "Date", sortable: false, searchable: false),
    data_table.column("customer", "Customer", sortable: false, cell_class: "wrap"),
    data_table.column("machine", "Machine", sortable: false, cell_class: "wrap"),
    data_table.column("total", "Total", sortable: false, numeric: true, has_data: false),
    data_table.column("state", "State", sortable: false, searchable: false),
    data_table.actions_column("Actions", width: 130),
  ]
  live table =
    data_table.table(@searched, row => row.id, @columns, @query, on.query: @query = value)

  <section class="panel" id="book">
    <header><h2>"Estimates"</h2><div class="buttons"><BackupButtons/></div></header>
    <data_table.Search table={@table} label="Search by number, customer or machine"/>
    <data_table.Table
      table={@table}
      label="Estimates"
      empty="There are none yet. Pick a worn part at the bench to begin one."
    >
      view cell(row, field) {
        match field {
          "number" => <span class="serial">{row.number}</span>
          "date" => <span class="date">{row.date}</span>
          "customer" => <span class="customer">{row.customer}</span>
          "machine" => <span class="machine">{row.machine}</span>
          "total" => <span class="amount">{euros(total_of(row.id))}</span>
          "state" => <StateBadge state={row.state}/>
          else => <RowButtons row={row} on.open={on.open(row.id)}/>
        }
      }
    </data_table.Table>
    <data_table.Footer table={@table}/>
  </section>
}

view RowButtons(row: Row, on.open) {
  draft_name = if row.customer.is_blank() { "draft" } else { "draft for {row.customer}" }
  name = if row.state == :draft { draft_name } else { row.number }

  <div class="buttons">
    <button class="small" aria-label="Open: {name}" on.click={on.open()}>"Open"</button>
    if row.state == :draft {
      <button
        class="ghost icon small"
        aria-label="Delete: {name}"
        on.click={ask_to_delete(row.id, name)}
      >
        <Icon name={icons.trash}/>
      </button>
    }
  </div>
}

action ask_to_delete(id: Text, name: Text) {
  skip if running

  if await dialog.confirm(
    "Delete the {name}?",
    accept: "Delete it",
    decline: "Keep it",
    is_destructive: true,
  ) {
    shop.delete_draft(id)
  }
}
