// A slow, plain estimate, written from the brief, and tests that the page agrees with it. It shares
// the machine's tables with the page, but none of its calculations.
import json
import test_tabs { BrowserTab, css }
import time { Date }
import ./book/book { Answer, Book }
import ./book/drafts { Draft }
import ./book/issued { Terms }
import ./estimate { estimate_for }
import ./figures { euros, hours_and_minutes }
import ./job { Job }
import ./parts { Part }
import ./repairs { repair_of }
import ./seals { Seal }
import ./suggestions { suggestions_for }
import ./tariff { Item, Tariff }
import ./testing/reading { lines, total }
import ./testing/stored { store_draft }
import ./testing/working { open_with, pick, show }
import ./ticket { Ticket }
import ./workshop { Workshop }

data Bill {
  removed: List<Part>,
  minutes: Int,
  charged: Int,
  parts: List<(Text, Int)>,
  net: Int,
  total: Int,
}

fn take_off(part: Part, edit removed: List<Part>) {
  for blocker in part.blockers { take_off(blocker, edit removed) }
  if not removed.has(part) { removed.push(part) }
}

fn rounded(amount: Int, per: Int) -> Int {
  if 2 * (amount % per) >= per { amount / per + 1 } else { amount / per }
}

fn bill(job: Job, tariff: Tariff, more: List<Part> = []) -> Bill {
  worn = Part.all.filter(part => job.worn.has(part) or more.has(part))
  var removed = List<Part>(), parts = List<(Text, Int)>()
  var minutes = 0, is_drained = false
  for part in worn {
    repair = repair_of(part)
    take_off(part, edit removed)
    minutes += repair.minutes
    parts.push((repair.spare, tariff.own_prices.get(:spare(part)) else repair.cents))
  }

  if job.is_element_seized { take_off(:boiler, edit removed) }
  if worn.has(:boiler) {
    for part in [Part.safety_valve, :vacuum_valve, :level_probe, :element] {
      take_off(part, edit removed)
    }
  }

  for part in removed { minutes += part.off + part.on }
  for seal in Seal.all {
    if not seal.disturbed_by.any(part => removed.has(part)) { continue }
    parts.push((seal.label, tariff.own_prices.get(:seal(seal)) else seal.cents))
    if seal.label != "Portafilter gasket" { is_drained = true }
  }

  if is_drained { minutes += 20 } else if not worn.is_empty() { minutes += 5 }
  var charged = minutes
  while not worn.is_empty() and charged < tariff.minimum_minutes { charged += 1 }
  net = rounded(charged * tariff.hourly_rate, 60) + parts.sum(line => line.1)
  removed.sort_by(part => Int(part))
  Bill {
    removed,
    minutes,
    charged,
    parts,
    net,
    total: rounded(net * (100 + tariff.vat_percent), 100),
  }
}

data Extra { part: Part, now: Int, later: Int }

fn extras(job: Job, tariff: Tariff) -> List<Extra> {
  current = bill(job, tariff)
  var found = List<Extra>()
  for part in Part.all {
    if job.worn.has(part) or repair_of(part).symptom is none { continue }
    (alone, both) = (bill(Job {}, tariff, more: [part]), bill(job, tariff, more: [part]))
    if not alone.removed.any(removal => current.removed.has(removal)) { continue }
    if both.minutes - current.minutes > alone.minutes / 2 { continue }
    found.push(Extra { part, now: both.total - current.total, later: alone.total })
  }

  // They were found in working order, and each sort keeps the order of its ties.
  found.sorted_by(extra => extra.now).sorted_by(extra => 100 * extra.now / extra.later)
}

test "the estimate and the suggestions agree with the model" (job: Job, tariff: Tariff) {
  expect estimate_for(job, tariff).total == bill(job, tariff).total
  expect extras(job, tariff) == suggestions_for(job, tariff)
    .map(it => Extra { part: it.part, now: it.price.now, later: it.price.later })
}

// No price here is the list's, no two are alike, and the rate leaves fractions of a cent. A group
// head is under the minimum, and goes over it with its offers.
fn awkward_tariff() -> Tariff {
  var own_prices = Map<Item, tariff.Price>()
  for part in Part.all { own_prices[:spare(part)] = 1001 + 137 * Int(part) }
  for seal in Seal.all { own_prices[:seal(seal)] = 33 + 20 * Int(seal) }
  Tariff { hourly_rate: 5273, minimum_minutes: 143, vat_percent: 7, own_prices }
}

fn expect_bench(tab: BrowserTab, job: Job, tariff: Tariff) {
  (expected, cheap) = (bill(job, tariff), extras(job, tariff))
  expect total(tab) == euros(expected.total)
  expect tab.texts(css("#details .badge"))
    == ["{cheap.size}", "{expected.removed.size}", "{expected.parts.size}"]
  expect tab.texts(css("#suggestions .title")) == cheap.map(it => "{repair_of(it.part).title}")
  expect tab.texts(css("#suggestions .now")) == cheap.map(it => "+{euros(it.now)}")
  expect tab.texts(css("#suggestions .later")) == cheap.map(it => "{euros(it.later)} later")

  expect tab.texts(css("svg .worn .name, svg .comes_off .name")).sorted()
    == expected.removed.map(part => "{part.label}").sorted()
  expect tab.count(css("svg .seal")) == expected.parts.size - job.worn.size
  expect tab.count(css("svg .tag")) == cheap.size
  for extra in cheap {
    expect tab.texts(css(".part[aria-label='{extra.part.label}'] .tag")) == ["+{euros(extra.now)}"]
  }

  show(tab, "Comes off")
  expect minutes_in(tab, "labor") == expected.charged
  expect tab.texts(css(".total dt"))[0] == "Labor, {hours_and_minutes(expected.charged)}"
  show(tab, "Parts")
  expect lines(tab, "parts") == expected.parts.map(((name, cents)) => "{name}: {euros(cents)}")
}

fn expect_copy(tab: BrowserTab, job: Job, tariff: Tariff) {
  expected = bill(job, tariff)
  expect minutes_in(tab, "work") == expected.charged
  expect tab.texts(css("#totals dt"))[0]
    .starts_with("Labor, {hours_and_minutes(expected.charged)} ×")
  expect tab.texts(css("#work .note")).last()
    == expected.removed.map(it => "{it.label}").join(" · ")
  expect lines(tab, "parts") == expected.parts.map(((name, cents)) => "{name}: {euros(cents)}")
  expect tab.texts(css("#totals > *"))[4..6] == ["Subtotal", euros(expected.net)]
  expect tab.texts(css(".sum")) == ["Total", euros(expected.total)]

  var offers = extras(job, tariff)
  expect tab.texts(css("fieldset small")) == offers.map(offer => "+{euros(offer.now)}")
  offers.truncate(3)
  all_now = bill(job, tariff, more: offers.map(offer => offer.part)).total
  return_visit = bill(Job {}, tariff, more: offers.map(offer => offer.part)).total
  rows = offers.map(offer => (offer.now, offer.later)) + [(all_now - expected.total, return_visit)]
  expect tab.texts(css("#offers .now")) == rows.map(((now, _)) => "+{euros(now)}")
  expect tab.texts(css("#offers .later")) == rows.map(((_, later)) => euros(later))
  two_visits = expected.total + return_visit
  expect tab.texts(css("#offers dd")) == [all_now, two_visits, two_visits - all_now].map(euros)
}

// A repair that takes no time at the bench has a dash.
fn minutes_in(tab: BrowserTab, id: Str) -> Int {
  tab.texts(css("#{id} .amount"))
    .sum(text => if text == "–" { 0 } else { text.to_int() else panic("That isn't a time.") })
}

test "the bench and the copy agree with the model, at prices that are all the workshop's own"
    with test_tabs {
  set_time_limit(120s)
  job = each(
    Job { worn: [:element], is_element_seized: true },
    Job { worn: [:group_head] },
    Job { worn: [:boiler, :back_panel, :steam_tap] },
  )
  prices = awkward_tariff()
  tab = open_with([])
  tab.store(:local, "workshop", json.encode(Workshop { tariff: prices }))
  store_draft(tab, Ticket { job })
  expect_bench(tab, job, prices)

  // The caption prices any part, even one that's never suggested.
  with_panel = bill(job, prices, more: [:front_panel]).total
  tab.hover(css("svg .name", text: "Front panel"))
  expect tab.is_visible("Adds {euros(with_panel - bill(job, prices).total)} to the total")

  show(tab, "Customer’s copy")
  expect_copy(tab, job, prices)
  show(tab, "Bench")
  pick(tab, "Front panel")
  expect total(tab) == euros(with_panel)
}

// An issued estimate as a paper book would have it: a line, with its prices written beside it.
data Page {
  year: Int,
  serial: Int,
  day: Int,
  job: Job,
  tariff: Tariff,
  offers: List<Extra>,
  state: Text = "Waiting",
  accepted: List<Part> = [],
}

type Step =
  | issue(Part, Bool)
  | revise(u8)
  | accept(u8, u8)
  | decline(u8)
  | take_back(u8)
  | change_prices(Tariff)
  | let_days_pass(u8)

type Steps = List<Step> where it.size <= 20

fn new_page(pages: [Page], job: Job, tariff: Tariff, today: Date) -> Page {
  var offers = extras(job, tariff)
  offers.truncate(3)
  serial = pages.count(page => page.year == today.year) + 1
  Page { year: today.year, serial, day: today.day_number(), job, tariff, offers }
}

fn expect_book(kept: Book, pages: [Page], today: Date) {
  expect kept.highest_first().map(row => row.1.quote.number.label())
    == pages.reversed().map(page => "{page.serial}/{page.year}")
  for at, page in pages {
    found = kept.get("{at}") else panic("It was issued.")
    is_expired = page.state == "Waiting" and today.day_number() - page.day > 30
    expect found.state_on(today).label == if is_expired { "Expired" } else { page.state }
    expect found.offers()
        .map(it => Extra { part: it.part, now: it.price.now, later: it.price.later })
      == page.offers

    agreed = bill(page.job, page.tariff, more: page.accepted)
    work = estimate_for(found.agreed_job(), found.terms.tariff).work
    expect found.total() == agreed.total and work.removals == agreed.removed
    expect work.items.map(item => "{item.label()}") == agreed.parts.map(line => copy line.0)
  }
}

fn is_taken(edit kept: Book, at: Int, answer: Answer) -> Bool {
  kept.answer("{at}", answer) catch _ { return false }
  true
}

test "the book agrees with the model, whatever is done to it" (steps: Steps) {
  set_time_limit(120s)
  var kept = Book(), pages = List<Page>(), prices = Tariff {}
  var today = Date.of(2027, 12, 1) else panic("That's a date.")
  for step in [Step.issue(:element, false)] + steps {
    terms = Terms { name: "", address: "", tariff: prices }
    match step {
      :issue(part, is_seized) => {
        job = Job { worn: [part] }.with_element_seized(is_seized)
        kept.issue(
          "{pages.size}",
          Draft { ticket: Ticket { job, customer: "Lido" } },
          terms,
          today,
          [],
        )
        pages.push(new_page(pages, job, prices, today))
      }
      :revise(which) => {
        at = Int(which) % pages.size
        if pages[at].state == "Replaced" { continue }
        original = kept.get("{at}") else panic("It was issued.")
        kept.issue(
          "{pages.size}",
          Draft { ticket: original.to_revise(), revises: "{at}" },
          terms,
          today,
          [],
        )
        job = Job { ..pages[at].job, worn: pages[at].job.worn + pages[at].accepted }
        (pages[at].state, pages[at].accepted) = ("Replaced", [])
        pages.push(new_page(pages, job, prices, today))
      }
      :accept(which, bits) => {
        at = Int(which) % pages.size
        var ticked = List<Part>()
        for bit, offer in pages[at].offers {
          if (bits >> bit) & 1 == 1 { ticked.push(offer.part) }
        }

        expect is_taken(edit kept, at, :accept(ticked)) == (pages[at].state == "Waiting")
        if pages[at].state == "Waiting" {
          (pages[at].state, pages[at].accepted) = ("Accepted", ticked)
        }
      }
      :decline(which) => {
        at = Int(which) % pages.size
        expect is_taken(edit kept, at, :decline) == (pages[at].state == "Waiting")
        if pages[at].state == "Waiting" { pages[at].state = "Declined" }
      }
      :take_back(which) => {
        at = Int(which) % pages.size
        expect is_taken(edit kept, at, :take_back) == (pages[at].state != "Replaced")
        if pages[at].state != "Replaced" { (pages[at].state, pages[at].accepted) = ("Waiting", []) }
      }
      :change_prices(changed) => prices = changed
      :let_days_pass(days) => today = today.plus_days(days) else panic("That's a date.")
    }
  }

  expect_book(json.decode<Book>(json.encode(kept)), pages, today)
}
