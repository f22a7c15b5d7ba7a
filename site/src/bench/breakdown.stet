// The estimate line by line, for the mechanic.
import ../customer/wording { Phrase }
import ../figures { euros }
import ../lines { Line, Lines, top_up_lines }
import ../parts { Part }
import ../repairs { repair_of }
import ../shop
import ../tariff { Item }

pub view Labor() {
  work = shop.agreed_estimate.work
  repairs = work.repairs.filter(part => repair_of(part).minutes > 0)
  final_test = work.final_test else return
  testing = Line { title: final_test.label, amount: "{final_test.minutes}" }
  lines = work.removals.map(part => removal_line(part))
    + repairs.map(repair_line)
    + [testing]
    + top_up_lines(shop.agreed_estimate, Phrase.top_up.english)

  <p class="muted">"Take these off from the top down, and refit them in reverse."</p>
  <Lines id="labor" label="Work" amount_label="Minutes" lines={lines}/>
}

fn removal_line(part: Part) -> Line {
  sharers = shop.agreed_job.repairs_needing(part).size
  sharing = if sharers > 1 { ", once for {sharers} repairs" } else { "" }
  Line {
    title: part.label,
    note: "{part.off} off, {part.on} on{sharing}",
    amount: "{part.minutes_off_and_on()}",
  }
}

fn repair_line(part: Part) -> Line {
  repair = repair_of(part)
  Line { title: repair.title, note: "at the bench", amount: "{repair.minutes}" }
}

pub view PartsList() {
  <p class="muted">"Every joint that’s opened gets a new seal. Prices are before VAT."</p>
  <Lines
    id="parts"
    label="Part"
    amount_label="Price"
    lines={shop.agreed_estimate.work.items.map(item => item_line(item))}
  />
}

fn item_line(item: Item) -> Line {
  note = if item is :seal(_) { "single use" } else { "" }
  Line { title: item.label(), note, amount: euros(shop.tariff.price_of(item)) }
}
