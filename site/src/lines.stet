// A table of an estimate's lines, each with its time or its price.
import fields
import extra/data_table { Query }
import ./estimate { Estimate }

pub data Line { title: Text, amount: Text, note: Text = "" }
pub Line is fields.Fields

// The line that ends a list of work, if the job is shorter than the minimum.
pub fn top_up_lines(estimate: Estimate, title: Str) -> List<Line> {
  if estimate.top_up() > 0 { [Line { title, amount: "{estimate.top_up()}" }] } else { [] }
}

// No table here has more rows than this, so each is shown whole.
pub const one_page = Query { page_size: 100 }

// The lines are in working order, so they can't be sorted.
pub view Lines(label: Str, amount_label: Str, lines: List<Line>, ...div) {
  live columns = [
    data_table.column("title", label, sortable: false, cell_class: "wrap"),
    data_table.column("amount", amount_label, sortable: false, numeric: true),
  ]
  live table = data_table.table(lines, line => line.title, @columns, query: one_page)

  <div class="lines" ...>
    <data_table.Table table={@table} label={label} cards={false}>
      view cell(line, field) {
        if field == "amount" {
          <span class="amount">{line.amount}</span>
        } else {
          <span class="title">{line.title}</span>
          if not line.note.is_empty() { <small class="note">{line.note}</small> }
        }
      }
    </data_table.Table>
  </div>
}
