import test_tabs { css, open_tab }
import ../testing/reading { total }

with test_tabs

test "each thing that a customer says picks its own repair" {
  tab = open_tab("/")
  for (complaint, repair, price) in [
    ("The steam wand drips", "Rebuild the steam tap", "€81.37"),
    ("It’s loud, and the coffee trickles", "Replace the pump", "€134.51"),
    ("It’s full of scale", "Descale the boiler", "€292.07"),
  ] {
    tab.click("New estimate")
    tab.click(css("q", text: complaint))
    expect tab.texts(css("#repairs .title")) == [repair] and total(tab) == price
  }
}
