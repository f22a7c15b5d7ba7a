// The sheet that the customer is handed.
import ../book/issued { Quote }
import ../calendar
import ../figures { day_month_year, hours_and_minutes }
import ../lines { Line, Lines, top_up_lines }
import ../parts { Part }
import ../repairs { repair_of }
import ../shop
import ./offers { Offers }
import ./wording { Language }

pub view Paper(language: Language) {
  <article class="paper light" lang={language.code}>
    <Letterhead language={language}/>
    <div class="itemized">
      <Lines
        id="work"
        label={language.say(:work)}
        amount_label={language.say(:minutes)}
        lines={work_lines(language)}
      />
      <Lines
        id="parts"
        label={language.say(:parts)}
        amount_label={language.say(:price)}
        lines={part_lines(language)}
      />
      <Totals language={language}/>
    </div>
    if not shop.offers.is_empty() { <Offers language={language}/> }
    if not shop.is_draft { <p id="signature">{language.say(:signature)}</p> }
  </article>
}

view Letterhead(language: Language) {
  <header>
    <div>
      <h2>{language.say(:title)}</h2>
      <div class="reference">
        if shop.issued is some(issued) {
          <Reference quote={issued.quote} language={language}/>
        } else {
          <p id="number">{language.say(:draft)}</p>
          <p id="date">{day_month_year(calendar.today)}</p>
        }
      </div>
      <Detail label={language.say(:customer)} text={shop.ticket.customer}/>
      <Detail label={language.say(:machine)} text={shop.ticket.machine}/>
    </div>
    <address><strong>{shop.terms.name}</strong><span>{shop.terms.address}</span></address>
  </header>
}

view Reference(quote: Quote, language: Language) {
  <p id="number">"{language.say(:number)} "<span>{quote.number.label()}</span></p>
  <p id="date">{day_month_year(quote.date)}</p>
  <p id="validity">"{language.say(:valid_until)} {day_month_year(quote.valid_until)}"</p>
  if quote.replaces is some(number) {
    <p id="replaces">"{language.say(:replaces)} {number.label()}"</p>
  }
}

view Detail(label: Str, text: Str) {
  if not text.is_blank() { <p class="detail">"{label}: "<b>{text}</b></p> }
}

fn work_lines(language: Language) -> List<Line> {
  work = shop.printed_estimate.work
  final_test = work.final_test else return []
  dismantling = Line {
    title: language.say(:dismantling),
    note: work.removals.map(part => "{language.names_of(part).part}").join(" · "),
    amount: "{work.removals.sum(part => part.minutes_off_and_on())}",
  }

  testing = Line { title: language.final_test_name(final_test), amount: "{final_test.minutes}" }
  work.repairs.map(part => repair_line(part, language))
    + [dismantling, testing]
    + top_up_lines(shop.printed_estimate, language.say(:top_up))
}

fn repair_line(part: Part, language: Language) -> Line {
  minutes = repair_of(part).minutes
  Line {
    title: language.names_of(part).repair,
    note: if part == :element and shop.printed_job.is_element_seized {
      language.say(:seized)
    } else {
      ""
    },
    amount: if minutes == 0 { "–" } else { "{minutes}" },
  }
}

fn part_lines(language: Language) -> List<Line> {
  shop.printed_estimate.work.items.map(item => Line {
    title: language.item_name(item),
    amount: language.money(shop.tariff.price_of(item)),
  })
}

view Totals(language: Language) {
  estimate = shop.printed_estimate
  time = hours_and_minutes(estimate.minutes)

  <dl id="totals">
    <dt>"{language.say(:labor)}, {time} × {language.money(shop.tariff.hourly_rate)}/h"</dt>
    <dd>{language.money(estimate.labor)}</dd>
    <dt>{language.say(:parts)}</dt>
    <dd>{language.money(estimate.parts)}</dd>
    <dt>{language.say(:subtotal)}</dt>
    <dd>{language.money(estimate.subtotal())}</dd>
    <dt>"{language.say(:vat)} {shop.tariff.vat_percent}%"</dt>
    <dd>{language.money(estimate.vat)}</dd>
    <dt class="sum">{language.say(:total)}</dt>
    <dd class="sum">{language.money(estimate.total)}</dd>
  </dl>
}
