import test_tabs { css }
import ../job { Job }
import ../parts { Part }
import ../testing/reading { lines, total }
import ../testing/stored { store_draft }
import ../testing/working { open_with, pick, show }
import ../ticket { Ticket }

with test_tabs

test "what two repairs share is listed once, and the minutes add up" {
  tab = open_with(["Steam tap", "Gauge"])
  show(tab, "Comes off")
  expect lines(tab, "labor") == [
    "Cup tray: 6", "Left panel: 9", "Gauge: 11", "Steam pipe: 12", "Steam tap: 11",
    "Replace the gauge: 4", "Rebuild the steam tap: 12", "Drain, refill and test: 20",
  ]
  expect tab.texts(css("#labor .note"))[..3]
    == ["3 off, 3 on, once for 2 repairs", "4 off, 5 on, once for 2 repairs", "5 off, 6 on"]
  expect tab.is_visible("Labor, 1 h 25 min")
}

test "draining comes and goes with the repair that opens the water circuit" {
  tab = open_with(["Thermostat"])
  show(tab, "Comes off")
  closed: List<Text> = [
    "Cup tray: 6",
    "Right panel: 9",
    "Thermostat: 7",
    "Replace the thermostat: 2",
    "Switch on and test: 5",
    "Up to the minimum charge: 1",
  ]
  expect lines(tab, "labor") == closed
  expect tab.is_visible("Labor, 30 min") and total(tab) == "€38.43"

  pick(tab, "Pressurestat")
  expect lines(tab, "labor") == [
    "Cup tray: 6", "Right panel: 9", "Thermostat: 7", "Pressurestat: 14",
    "Replace the thermostat: 2", "Replace the pressurestat: 10", "Drain, refill and test: 20",
  ]
  expect tab.is_visible("Labor, 1 h 08 min") and total(tab) == "€125.54"

  tab.click("Leave out: Pressurestat")
  expect lines(tab, "labor") == closed and total(tab) == "€38.43"
}

test "a new portafilter gasket doesn't call for draining" {
  tab = open_with(["Shower screen"])
  show(tab, "Parts")
  expect lines(tab, "parts") == ["Shower screen: €7.00", "Portafilter gasket: €4.50"]
  show(tab, "Comes off")
  expect lines(tab, "labor") == [
    "Drip tray: 2",
    "Shower screen: 6",
    "Replace the shower screen: 4",
    "Switch on and test: 5",
    "Up to the minimum charge: 13",
  ]
}

test "the parts list has the spares, and the seals of pipes that were only in the way" {
  tab = open_with(["Heating element", "Fill valve"])
  show(tab, "Parts")
  expect lines(tab, "parts") == [
    "Solenoid fill valve: €29.00", "Heating element, 1400 W: €58.00",
    "Water pipe washer, boiler end: €1.20", "Water pipe washer, tap end: €1.00",
    "Feed pipe washer, boiler end: €1.20", "Feed pipe washer, valve end: €0.80",
    "Pump outlet O-ring: €1.50", "Heating element gasket: €5.20",
  ]
  expect tab.texts(css(".total dd"))[1] == "€97.90"
  expect tab.count(css("#parts .note", text: "single use")) == 6
}

test "no line is lost when everything is worn" {
  tab = open_with([])
  store_draft(tab, Ticket { job: Job { worn: Part.all } })
  show(tab, "Parts")
  expect lines(tab, "parts").size == 26 + 17 and tab.count(css("svg .seal")) == 17
}

test "a seized element shares the steam pipe, which a free one leaves on" {
  tab = open_with(["Heating element", "Steam tap"])
  show(tab, "Comes off")
  shared_pipe = "5 off, 7 on, once for 2 repairs"
  expect not tab.is_visible(shared_pipe)
  tab.click("It’s seized, so the boiler comes out too")
  expect tab.is_visible(shared_pipe)
}
