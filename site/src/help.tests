import test_tabs { open_tab, role }

with test_tabs

test "How to play explains locks" {
  tab = open_tab("/")
  tab.click("How to play")
  expect tab.has_text(role(:dialog), "Each lock is a pair of levers")
  expect tab.has_text(role(:dialog), "within 8 steps of it")
}

test "How to play says that a night can be left" {
  tab = open_tab("/")
  tab.click("How to play")
  expect tab.has_text(role(:dialog), "You can leave a night and take it up again later")
}
