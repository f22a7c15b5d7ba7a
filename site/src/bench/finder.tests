import test_tabs
import ../testing/reading { total }
import ../testing/working { open_with }

with test_tabs

const field = "Add a part by name"

test "a part is found by either name, and can't be added twice" {
  tab = open_with([])
  for typed in ["resistenza", "PUMP "] {
    tab.type(field, typed)
    tab.press("enter")
  }

  expect total(tab) == "€260.96" and tab.value(field) == ""

  tab.press("enter")
  tab.type(field, "pompa")
  expect tab.is_visible("No other part has that name.")
  tab.press("enter")
  expect total(tab) == "€260.96"
}
