import test_tabs { css, open_blank_tab, open_tab }
import ./chart/region
import ./player {
  attribute, choose_night, dovecote_route, escape, gatehouse_route, pen, stars_key, with_stars,
}

with test_tabs

test "the picker opens a night afresh, and Back returns" {
  tab = open_tab("/")
  tab.press("right")
  tab.click("Nights")
  expect tab.count(css(".tile")) == 16 and tab.is_visible("0 of 48 stars")
  dovecote = attribute(tab, `.tile[href="?night=9"] polygon`, "points")
  expect dovecote.contains("-300.0,-220.0 0.0,-600.0 200.0,-140.0 330.0,-440.0")
  tab.click(css(".tile", showing: "The Armory"))
  expect tab.texts(css("h2")) == ["Night 10 The Armory"] and pen(tab) == (0, 0)
  tab.back()
  expect tab.texts(css("h2")) == ["Night 1 The Gatehouse"]
}

test "the best stars are kept, and the next visit opens the first unfinished night" {
  tab = open_tab("/")
  escape(tab, gatehouse_route)
  tab.click("Start over")
  tab.click("Ask the owl")
  escape(tab, gatehouse_route)
  expect tab.texts(css(".ending h3")) == ["Over the wall! ★★☆"]
  tab.visit("/")
  expect tab.texts(css("h2")) == ["Night 2 The Chapel"]
  tab.click("Nights")
  expect tab.texts(css(".tile"))[..2] == ["1. The Gatehouse ★★★", "2. The Chapel ☆☆☆"]
}

test "two tabs that are open at once keep each other's stars" {
  set_time_limit(120s)
  (first, second) = (open_tab("/"), open_tab("/?night=9"))
  second.click("Ask the owl")
  escape(first, gatehouse_route)
  escape(second, dovecote_route)
  first.click("Nights")
  expect first.is_visible("5 of 48 stars")
}

test "a damaged save, or a night that doesn't exist, opens the first night" {
  tab = open_blank_tab()
  tab.store(:local, stars_key, `{"best_by_night": {"1": 99}}`)
  tab.visit("/?night=17")
  expect tab.texts(css("h2")) == ["Night 1 The Gatehouse"]
}

test "no night is locked, and each opens its own roof" {
  tab = open_tab("/")
  for night in nights.offered {
    choose_night(tab, night.name)
    expect tab.texts(css("h2")) == ["Night {night.number} {night.name}"]
    expect attribute(tab, ".ridge", "points") == shapes.points(skyline.ridge(night.plan))
    expect attribute(tab, ".grid", "d") == region.grid(night.plan)
    expect tab.texts(css(".gauge")) == ["Dead level · {night.plan.slack} ft of slack"]
  }
}

test "a reload keeps the night, with a half-drawn line and its hint" {
  tab = open_tab("/?night=3")
  tab.press("up")
  tab.click("Ask the owl")
  expect pen(tab) == (0, 1) and tab.count(css(".hint")) == 1
  tab.reload()
  expect tab.texts(css("h2")) == ["Night 3 The Battlements"]
  expect pen(tab) == (0, 1) and tab.count(css(".hint")) == 1
}

test "a player who had finished twelve nights keeps their stars, and goes on to the new chapter" {
  tab = with_stars(12, 3)
  tab.visit("/")
  expect tab.texts(css("h2")) == ["Night 13 The Smithy"]
  tab.click("Nights")
  expect tab.is_visible("36 of 48 stars") and tab.count(css(".picker section")) == 4
  for chapter in 0..4 {
    tiles = tab.texts(css(".picker section:nth-of-type({chapter + 1}) .tile"))
    expect tiles.map(tile => tile.cut('.').0.to_int())
      == List.filled_by(4, i => some(chapter * 4 + i + 1))
  }
}
