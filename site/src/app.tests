import test_tabs { css, open_tab }
import ./parts { Part }
import ./testing/reading { agreed, heading, listed, total }
import ./testing/working { accept, draft, issue, open_copy, open_with, pick, roma, show }

with test_tabs

const seized = "It’s seized, so the boiler comes out too"

test "the example in README.md is just as the page shows it" {
  set_time_limit(120s)
  tab = open_with(["Heating element"])
  expect total(tab) == "€193.86" and tab.is_visible("While it’s open")
  expect tab.texts(css(".total dl > *"))
    == ["Labor, 2 h 02 min", "€91.50", "Parts and seals", "€67.40", "VAT 22%", "€34.96"]
  expect tab.texts(css("#suggestions li:first-child :is(.title, .now, .later, button)"))
    == ["Replace the thermostat", "+€12.81", "€38.43 later", "Add"]

  show(tab, "Customer’s copy")
  tab.type("Customer", "Bar Roma")
  expect ["Thermostat", "Water tap", "Fill valve"].all(name => tab.is_checked("Offer: {name}"))
  expect tab.texts(css("fieldset small"))[..3] == ["+€12.81", "+€35.68", "+€50.93"]
  expect tab.texts(css("#offers dt"))
    == ["Everything now", "This repair now, the rest later", "You save"]
  expect tab.texts(css("#offers dd")) == ["€293.29", "€380.76", "€87.47"]

  tab.click("Issue")
  expect tab.is_visible("Issue this estimate to Bar Roma, at €193.86?")
  tab.click("Issue it")
  expect heading(tab)[..3] == ["No. 1/2027", "01/03/2027", "Valid until 31/03/2027"]
  accept(tab, ["Thermostat"])
  expect agreed(tab) == "€206.67" and listed(tab) == ["{roma} | €206.67 | Accepted"]
}

test "every part is drawn once, with its name" {
  tab = open_tab("/")
  expect tab.texts(css("svg .name")).sorted() == Part.all.map(part => "{part.label}").sorted()
}

test "a click marks a part, what's in its way and its seals, and a second click clears them" {
  tab = open_with(["Steam tap"])
  expect tab.texts(css("svg .worn .name")) == ["Steam tap"]
  expect tab.texts(css("svg .comes_off .name")) == ["Left panel", "Steam pipe", "Cup tray"]
  expect tab.count(css("svg .seal")) == 2
  expect tab.attribute(css(".seal[aria-label='Steam pipe washer, tap end']"), "cx") == "-330"

  // It takes 20 + 6 + 9 + 12 + 11 + 12 minutes, a kit at 12.00 and two washers.
  expect tab.texts(css(".total dt")) == ["Labor, 1 h 10 min", "Parts and seals", "VAT 22%"]
  expect tab.texts(css(".total dd")) == ["€52.50", "€14.20", "€14.67"]
  expect total(tab) == "€81.37"

  pick(tab, "Steam tap")
  expect total(tab) == "€0.00" and tab.count(css("svg .seal, svg .worn, svg .comes_off")) == 0
}

test "a seized element brings the boiler out, until the element is left out" {
  tab = open_with([])
  tab.click(css("q", text: "It trips the power"))
  expect total(tab) == "€193.86"
  tab.click(seized)

  // That's 88 more minutes, and six more seals for 9.60.
  expect total(tab) == "€286.09" and tab.texts(css("svg .comes_off .name")).has("Boiler")

  tab.click("Leave out: Heating element")
  pick(tab, "Heating element")
  expect total(tab) == "€193.86" and not tab.is_checked(seized)
}

test "parts can be picked from the keyboard" {
  tab = open_tab("/")
  tab.press_in("Heating element", "enter")
  tab.press_in("Pump", "space")
  expect tab.texts(css("#repairs .title")) == ["Replace the pump", "Replace the heating element"]
}

test "the job outlasts a reload, and two tabs work on the same one" {
  first = open_with(["Heating element"])
  second = open_with(["Pump"])
  second.reload()
  expect total(first) == "€260.96" and total(second) == "€260.96"
}

test "two open tabs that take turns lose none of each other's changes" {
  (first, second) = (open_with([]), open_with([]))
  pick(first, "Heating element")
  pick(second, "Pump")
  first.click(seized)
  second.click("Leave out: Pump")
  expect total(first) == "€286.09" and total(second) == "€286.09"

  // Both have an entry under way before either is saved.
  show(first, "Prices")
  show(second, "Prices")
  first.type("Euros an hour, before VAT", "60")
  second.type("VAT percent", "10")
  show(first, "Bench")
  show(second, "Bench")

  // That's 210 minutes, and 77.00 in parts.
  expect total(first) == "€315.70" and total(second) == "€315.70"
}

test "a new estimate has no job and no customer, and keeps the prices" {
  tab = open_with(["Shower screen"])
  show(tab, "Prices")
  tab.type("VAT percent", "0")
  show(tab, "Customer’s copy")
  tab.type("Customer", "Bar Centrale")
  tab.click("New estimate")
  expect total(tab) == "€0.00"
  pick(tab, "Shower screen")
  expect total(tab) == "€34.00"
  show(tab, "Customer’s copy")
  expect tab.value("Customer") == ""
}

test "every screen fits a phone, where a tap picks a part" {
  tab = open_with([])
  tab.resize(360, 740)
  tab.tap(css("[aria-label=Boiler] .shifted"))
  expect tab.texts(css("#repairs .title")) == ["Descale the boiler"]
  for screen in ["Customer’s copy", "Estimates", "Prices", "Bench"] {
    show(tab, screen)
    expect not tab.overflows_horizontally(css("html"))
  }
}

test "an issued estimate with a long name fits a phone on every screen" {
  tab = open_with([])
  tab.resize(360, 740)
  draft(tab, "Boiler", "Torrefazione".repeat(5))
  issue(tab)
  for screen in ["Estimates", "Bench", "Customer’s copy"] {
    show(tab, screen)
    expect not tab.overflows_horizontally(css("html"))
  }
}

test "random use breaks nothing" {
  set_time_limit(120s)
  open_with(["Heating element"]).run_random_steps(60)
}

test "a held key presses each control that changes the job once" {
  set_time_limit(120s)
  (control, key) = each(
    ("Pump", "enter"),
    ("Pump", "space"),
    ("Gauge", "enter"),
    ("Gauge", "space"),
    ("Add: Pump", "enter"),
    ("Leave out: Gauge", "enter"),
    (seized, "space"),
  )
  tab = open_with(["Heating element", "Gauge"])
  (drafts, before) = (tab.stored(:local, "drafts"), total(tab))
  tab.press_in(control, key)
  after_one_press = total(tab)
  expect after_one_press != before

  for repeats in 1..=2 {
    tab.store(:local, "drafts", drafts)
    tab.focus(control)
    tab.key_down(key)
    for _ in 0..repeats { tab.key_repeat(key) }
    tab.key_up(key)
    expect total(tab) == after_one_press
  }
}

test "random use leaves an issued copy as it was" {
  set_time_limit(120s)
  tab = open_with([])
  draft(tab, "Heating element", "Bar Roma")
  issue(tab)
  printed = tab.texts(css(".paper"))
  tab.run_random_steps(60)

  next = open_tab("/")
  open_copy(next, "1/2027")
  next.click("English")
  expect next.texts(css(".paper")) == printed
}

type Leaving = reload | close | switch_app

test "what's typed in any field is there next time, however the page is left" {
  set_time_limit(120s)
  (screen, field, typed) = each(
    ("Customer’s copy", "Customer", "Bar Centrale"),
    ("Customer’s copy", "Machine", "Aurora 61"),
    ("Prices", "Workshop name", "Officina Bassi"),
    ("Prices", "Address, phone and VAT number", "Via Roma 4"),
    ("Prices", "Euros an hour, before VAT", "52.50"),
    ("Prices", "Minimum labor, minutes", "45"),
    ("Prices", "VAT percent", "10"),
    ("Prices", "Your price: Cup tray", "41.20"),
  )
  leaving = each(Leaving.all)
  tab = open_with(["Pump"])
  show(tab, screen)
  tab.type(field, typed)
  match leaving {
    :reload => tab.reload()
    :close => tab.close()

    // A phone may then discard the page without telling it.
    :switch_app => tab.hide()
  }

  next = open_tab("/")
  show(next, screen)
  expect next.value(field) == typed
}
