import test_tabs { BrowserTab, css, role, wait }
import ../job { Job }
import ../testing/reading { total }
import ../testing/stored { store_draft }
import ../testing/working { enter_own_prices, open_with, pick }
import ../ticket { Ticket }

with test_tabs

const drawing = css("svg[role=group]")

test "pointing at a part shows what more would come off, and changes nothing" {
  tab = open_with(["Gauge"])
  tab.hover(css("svg .name", text: "Steam tap"))
  expect tab.texts(css(".would_come_off .name")) == ["Steam pipe", "Steam tap"]
  expect tab.texts(css(".caption > *")) == ["Rebuild the steam tap", "Adds €49.35 to the total"]

  tab.hover(css("h1"))
  expect tab.count(css(".would_come_off, .caption")) == 0 and total(tab) == "€86.38"
}

test "the caption says what a click will add at the workshop's own prices" {
  tab = open_with(["Heating element"])
  enter_own_prices(tab)
  tab.hover(css("svg .name", text: "Pump"))

  // The pump adds 26 minutes and 51.50, which makes 77.50 before VAT.
  expect tab.texts(css(".caption span")) == ["Adds €85.25 to the total"]
  expect total(tab) == "€208.34"
  pick(tab, "Pump")
  expect total(tab) == "€293.59"

  tab.hover(css("svg .name", text: "Heating element"))
  expect tab.texts(css(".caption span")) == ["Click to leave it out"]
}

test "the caption counts on the boiler being out for a seized element" {
  tab = open_with(["Heating element"])
  tab.click("It’s seized, so the boiler comes out too")
  tab.hover(css("svg .name", text: "Pressurestat"))

  // It's off already, so it adds only 10 minutes at the bench and 42.00.
  expect tab.texts(css(".caption span")) == ["Adds €60.39 to the total"]
}

test "a part's body can be clicked, even when zoomed in, but dragging across it picks nothing" {
  tab = open_with([])
  boiler = css("[aria-label=Boiler] .shifted")
  tab.click("Zoom in")
  tab.drag(boiler, css("[aria-label=Pump] .shifted"))
  expect total(tab) == "€0.00"
  tab.click(boiler)
  expect tab.texts(css("#repairs .title")) == ["Descale the boiler"]
}

test "the machine can be seen whole without losing the job" {
  tab = open_with(["Gauge"])
  tab.click("Assembled")
  expect tab.count(css("svg.assembled")) == 1 and total(tab) == "€86.38"
}

test "a part that's clicked off leaves no preview behind" {
  tab = open_with(["Pump"])
  wait(1s)
  tab.tap(css("svg .name", text: "Pump"))
  expect total(tab) == "€0.00" and tab.count(css(".would_come_off")) == 0
}

test "zooming in on a seized element by a double click leaves it seized" {
  tab = open_with(["Heating element"])
  tab.click("It’s seized, so the boiler comes out too")
  tab.double_click(css("svg .name", text: "Heating element"))
  expect total(tab) == "€286.09"
}

test "a seized element that's clicked off, and later on again, is no longer seized" {
  tab = open_with(["Heating element"])
  tab.click("It’s seized, so the boiler comes out too")
  pick(tab, "Heating element")
  wait(1s)
  pick(tab, "Heating element")
  expect total(tab) == "€193.86"
}

test "zooming in on a price tag doesn't add its repair" {
  tab = open_with(["Heating element"])
  wait(1s)
  tab.double_click(css(".part[aria-label=Pump] .tag"))
  expect tab.is_enabled("Zoom out")
  expect total(tab) == "€193.86"
}

test "zooming in on a seized element by a double tap leaves it seized" {
  tab = open_with(["Heating element"])
  tab.click("It’s seized, so the boiler comes out too")
  wait(1s)
  for _ in 0..2 { tab.tap(css("svg .name", text: "Heating element")) }
  expect tab.is_enabled("Zoom out")
  expect total(tab) == "€286.09"
}

fn zoom_in_at(tab: BrowserTab, place: Place, is_finger: Bool) {
  (x, y) = (F64(place.0), F64(place.1))
  if is_finger {
    // A finger never lands in quite the same place twice.
    for slip in [0.0, 8.0] {
      tab.finger_down(drawing, x, y + slip)
      tab.finger_up()
    }
  } else {
    tab.point_at(drawing, x, y)
    tab.double_click(drawing)
  }
}

// Tags and rings come and go with the job, so the two halves of a press may hit different things.
test "zooming in on any name, tag or ring, by mouse or finger, changes no estimate" {
  set_time_limit(120s)
  job = Job { worn: [:element], is_element_seized: true }
  is_finger = each(false, true)
  places = each(
    pieces.map(piece => (piece.label.0, piece.label.1 - 4)),
    pieces.map(piece => (piece.label.0, piece.label.1 + 14)),
    Seal.all.map(place_of),
  )

  tab = open_with([])
  store_draft(tab, Ticket { job })
  estimate = css("#total, #repairs .title")
  before = tab.texts(estimate)
  for place in places {
    zoom_in_at(tab, place, is_finger)
    expect tab.is_enabled("Zoom out")
    expect tab.texts(estimate) == before
    tab.press_in("Pan and zoom the drawing", "0")
    wait(500ms)
  }
}

test "holding Enter on a seized element takes it off the job, and doesn't put it back unseized" {
  tab = open_with(["Heating element"])
  tab.click("It’s seized, so the boiler comes out too")
  tab.focus("Heating element")
  tab.key_down("enter")
  tab.key_repeat("enter")
  tab.key_up("enter")
  expect total(tab) == "€0.00"
}

test "a part that was under the pointer when the bench was left isn't previewed on coming back" {
  tab = open_with([])
  tab.hover(css("svg .name", text: "Pump"))
  tab.press_in(role(:tab, "Bench"), "right")
  tab.click("Pick the worn parts")
  expect tab.texts(css(".caption strong")).is_empty()
}

test "the bench comes back showing just the job, whatever was being previewed" {
  set_time_limit(120s)
  is_pointed_at = each(true, false)
  key = each("right", "end")
  tab = open_with(["Gauge"])
  marks = css(".caption, .would_come_off, .comes_off, svg .worn")
  at_rest = tab.texts(marks)
  if is_pointed_at { tab.hover(css("svg .name", text: "Boiler")) } else { tab.focus("Boiler") }
  expect tab.texts(marks) != at_rest

  tab.press_in(role(:tab, "Bench"), key)
  tab.click(role(:tab, "Bench"))
  expect tab.texts(marks) == at_rest
}
