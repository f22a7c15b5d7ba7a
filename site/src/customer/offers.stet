// The part of the customer's copy that compares doing more now with coming back later.
import fields
import extra/data_table
import ../lines { one_page }
import ../shop
import ../suggestions { Comparison, closing_for, compare }
import ./wording { Language, what_later_means, why_more_than_the_sum, why_not_the_sum, why_now }

data Row { title: Text, note: Text, now: Text, later: Text, has_box: Bool = false }
Row is fields.Fields

fn Row.new(title: Str, note: Str, price: Comparison, language: Language) -> Row {
  Row { title, note, now: "+{language.money(price.now)}", later: language.money(price.later) }
}

pub view Offers(language: Language) {
  // Someone who came back would have them all done in one visit, so that's the fair comparison.
  live offered = shop.offers.map(offer => offer.part)
  live together = compare(shop.printed_job, @offered, shop.tariff)
  live closing = closing_for(shop.printed_job, @offered, shop.tariff)

  <section id="offers" class="lines">
    <h3>{language.say(:while_open)}</h3>
    <p>{why_now(language)}</p>
    <OfferTable rows={rows_for(@together, language)} language={language}/>
    // Each offer's price may use the same spare minutes, which can only be used once.
    if shop.printed_estimate.top_up() > 0 and @offered.size > 1 {
      <small>{why_more_than_the_sum(language)}</small>
    }
    <small>{what_later_means(language)}</small>
    <dl>
      <div class="better">
        <dt>{language.say(:all_now)}</dt>
        <dd>{language.money(@closing.all_now)}</dd>
      </div>
      <div>
        <dt>{language.say(:two_visits)}</dt>
        <dd>{language.money(@closing.two_visits)}</dd>
      </div>
      <div class="saving">
        <dt>{language.say(:saving)}</dt>
        <dd>{language.money(@closing.saving)}</dd>
      </div>
    </dl>
  </section>
}

fn rows_for(together: Comparison, language: Language) -> List<Row> {
  var rows = shop.offers.map(offer => {
    names = language.names_of(offer.part)

    // This says what could happen, and mustn't read as a fault that was found.
    symptom = (names.symptom else "").lower_ascii()
    row = Row(names.repair, "{language.say(:with_age)}: {symptom}", offer.price, language)
    Row { ..row, has_box: not shop.is_draft }
  })

  if rows.size > 1 {
    rows.push(Row(language.say(:together), why_not_the_sum(language), together, language))
  }

  rows
}

view OfferTable(rows: List<Row>, language: Language) {
  live columns = [
    data_table.column("title", language.say(:optional_job), sortable: false, cell_class: "wrap"),
    data_table.column("now", language.say(:now), sortable: false, numeric: true),
    data_table.column("later", language.say(:later), sortable: false, numeric: true),
  ]
  live table = data_table.table(rows, row => row.title, @columns, query: one_page)

  <data_table.Table table={@table} label={language.say(:while_open)}>
    view cell(row, field) {
      match field {
        "title" => <OfferTitle row={row}/>
        "now" => <span class="now">{row.now}</span>
        else => <span class="later">{row.later}</span>
      }
    }
  </data_table.Table>
}

view OfferTitle(row: Row) {
  <div class="offer">
    if row.has_box { <span class="box"></span> }
    <div><span class="title">{row.title}</span><small>{row.note}</small></div>
  </div>
}
