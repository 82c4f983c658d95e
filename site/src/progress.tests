import test_tabs { css, open_blank_tab, open_tab }
import ./player { dovecote_route, escape, gatehouse_route, stars_key, with_stars }

with test_tabs

test "the best stars are kept, and the next visit opens the first unfinished night" {
  tab = open_tab("/")
  escape(tab, gatehouse_route)
  tab.click("Start over")
  tab.click("Ask the owl")
  escape(tab, gatehouse_route)
  expect tab.texts(css(".ending h3")) == ["Over the wall! ★★☆"]
  tab.visit("/")
  expect tab.texts(css("h2")) == ["Night 2 The Chapel"]
  tab.click("Nights")
  expect tab.texts(css(".tile"))[..2] == ["1. The Gatehouse ★★★", "2. The Chapel ☆☆☆"]
}

test "two tabs that are open at once keep each other's stars" {
  set_time_limit(120s)
  (first, second) = (open_tab("/"), open_tab("/?night=9"))
  second.click("Ask the owl")
  escape(first, gatehouse_route)
  escape(second, dovecote_route)
  first.click("Nights")
  expect first.is_visible("5 of 48 stars")
}

test "a damaged save, or a night that doesn't exist, opens the first night" {
  tab = open_blank_tab()
  tab.store(:local, stars_key, `{"best_by_night": {"1": 99}}`)
  tab.visit("/?night=17")
  expect tab.texts(css("h2")) == ["Night 1 The Gatehouse"]
}

test "with three stars saved for each of twelve nights, the next visit opens night 13" {
  tab = with_stars(12, 3)
  tab.visit("/")
  expect tab.texts(css("h2")) == ["Night 13 The Smithy"]
  tab.click("Nights")
  expect tab.is_visible("36 of 48 stars")
}

test "with a star for every night, the next visit opens the first" {
  tab = with_stars(16, 1)
  tab.visit("/")
  expect tab.texts(css("h2")) == ["Night 1 The Gatehouse"]
  tab.click("Nights")
  expect tab.is_visible("16 of 48 stars")
}
