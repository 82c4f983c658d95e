import test_tabs { css, open_tab }
import ./player { pen, stroke }

with test_tabs

test "Undo, Redo and Start over" {
  tab = open_tab("/")
  stroke(tab, [(20, 40)])
  stroke(tab, [(20, 40), (30, 80), (40, 120)])
  tab.click("Undo")
  expect pen(tab) == (20, 40)
  tab.click("Redo")
  expect pen(tab) == (40, 120) and tab.is_disabled("Redo")
  tab.click("Start over")
  expect pen(tab) == (0, 0) and tab.is_disabled("Undo")
}
