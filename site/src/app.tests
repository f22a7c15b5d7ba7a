import test_tabs { css, open_tab }
import ./parts { Part }

with test_tabs

test "every part is drawn once, with its name" {
  tab = open_tab("/")
  expect tab.texts(css("svg .name")).sorted() == Part.all.map(part => "{part.label}").sorted()
}
