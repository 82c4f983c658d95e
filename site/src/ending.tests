import test_tabs { css, open_tab, wait }
import ./player { dovecote_route, escape, gatehouse_route, pen, stroke }

with test_tabs

test "a clean escape earns three stars, and leads to the next night" {
  tab = open_tab("/")
  escape(tab, gatehouse_route)
  expect tab.texts(css(".ending h3")) == ["Over the wall! ★★★"]
  expect tab.texts(css(".ending li"))
    == ["They got away.", "The guard slept on.", "No owl was needed."]
  expect tab.count(css(".balloon .prisoner")) == 2 and tab.count(css(".climber")) == 0
  stroke(tab, [(100, 400)])
  expect pen(tab) == (480, 480) and tab.count(css(".tug")) == 0
  expect tab.is_disabled("Undo") and tab.is_disabled("Ask the owl")
  tab.click("Next night")
  expect tab.texts(css("h2")) == ["Night 2 The Chapel"] and pen(tab) == (0, 0)
}

test "the guard and the owl each cost a star" {
  tab = open_tab("/")
  stroke(tab, [(300, 0), (29, 60), (300, 60), (50, 120), (300, 120)])
  tab.click("Ask the owl")
  escape(tab, gatehouse_route)
  expect tab.texts(css(".ending h3")) == ["Over the wall! ★☆☆"]
  expect tab.texts(css(".missed")) == ["The guard woke.", "The owl helped."]
}

test "an escape in the dark reveals the safe region, and can be watched again" {
  tab = open_tab("/?night=9")
  escape(tab, dovecote_route)
  expect tab.count(css(".safe")) == 1
  tab.click("Watch again")
  wait(1s)
  expect 150 < pen(tab).0 < 200 and tab.count(css(".ending")) == 0
  wait(6s)
  expect tab.texts(css(".ending h3")) == ["Over the wall! ★★★"]
}
