import test_tabs { css, open_tab }
import ./chart/region
import ./player { attribute, choose_night, pen }

with test_tabs

test "the picker opens a night afresh, and Back returns" {
  tab = open_tab("/")
  tab.press("right")
  tab.click("Nights")
  expect tab.count(css(".tile")) == 16 and tab.is_visible("0 of 48 stars")
  dovecote = attribute(tab, `.tile[href="?night=9"] polygon`, "points")
  expect dovecote.contains("-300.0,-220.0 0.0,-600.0 200.0,-140.0 330.0,-440.0")
  tab.click(css(".tile", showing: "The Armory"))
  expect tab.texts(css("h2")) == ["Night 10 The Armory"] and pen(tab) == (0, 0)
  tab.back()
  expect tab.texts(css("h2")) == ["Night 1 The Gatehouse"]
}

test "no night is locked, and each opens its own roof" {
  tab = open_tab("/")
  for night in nights.offered {
    choose_night(tab, night.name)
    expect tab.texts(css("h2")) == ["Night {night.number} {night.name}"]
    expect attribute(tab, ".ridge", "points") == shapes.points(skyline.ridge(night.plan))
    expect attribute(tab, ".grid", "d") == region.grid(night.plan)
    expect tab.texts(css(".gauge")) == ["Dead level · {night.plan.slack} ft of slack"]
  }
}

test "the list has four chapters of four nights, in order" {
  tab = open_tab("/")
  tab.click("Nights")
  expect tab.count(css(".picker section")) == 4
  for chapter in 0..4 {
    tiles = tab.texts(css(".picker section:nth-of-type({chapter + 1}) .tile"))
    expect tiles.map(tile => tile.cut('.').0.to_int())
      == List.filled_by(4, i => some(chapter * 4 + i + 1))
  }
}
