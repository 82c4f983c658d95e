import test_tabs { BrowserTab, css, open_blank_tab, open_tab, wait }
import ./player { attribute, clicks, locks, pen }
import ./rules/nights

with test_tabs

fn line(tab: BrowserTab) -> Text { attribute(tab, ".line", "points") }

fn choose(tab: BrowserTab, name: Str) {
  tab.click("Nights")
  tab.click(css(".tile", showing: name))
}

test "a reload puts the line back at once, and an escape then earns its stars and forgets it" {
  set_time_limit(120s)
  tab = open_tab("/?night=13")
  clicks(tab, [(291, 291), (174, 406)])
  drawn = line(tab)
  tab.reload()
  expect line(tab) == drawn and pen(tab) == (174, 406) and locks(tab) == ("1 of 1 locks open", "1")
  expect tab.count(css(".lever.open")) == 2 and tab.count(css(".chain")) == 0
  expect tab.is_disabled("Undo") and tab.is_disabled("Redo")

  clicks(tab, [(291, 291)])
  player.escape(tab, [(480, 480)])
  expect tab.texts(css(".ending h3")) == ["Over the wall! ★★★"]
  expect tab.stored(:local, key(13)) is none
  tab.click("Watch again")
  expect pen(tab) == (0, 0)
  wait(1s)
  expect 150 < pen(tab).0 < 200 and pen(tab).0 == pen(tab).1

  tab.reload()
  expect pen(tab) == (0, 0) and tab.count(css(".ending")) == 0
  tab.click("Nights")
  expect tab.texts(css(".tile"))[12] == "13. The Smithy ★★★"
}

test "the line is kept as Undo or Redo left it, and Undo then goes back no further" {
  set_time_limit(120s)
  tab = open_tab("/?night=13")
  clicks(tab, [(291, 291), (174, 406)])
  tab.click("Undo")
  tab.reload()
  expect pen(tab) == (291, 291) and locks(tab) == ("0 of 1 locks open", "")
  expect tab.is_disabled("Redo")
  clicks(tab, [(400, 400)])
  tab.click("Undo")
  expect pen(tab) == (291, 291) and tab.is_disabled("Undo")
  tab.click("Redo")
  tab.reload()
  expect pen(tab) == (400, 400)
}

test "each night has its own line, which Back finds and Start over forgets" {
  set_time_limit(120s)
  tab = open_tab("/?night=13")
  clicks(tab, [(100, 100)])
  choose(tab, "The Dovecote")
  expect pen(tab) == (0, 0)
  clicks(tab, [(100, 60)])
  tab.back()
  expect tab.texts(css("h2")) == ["Night 13 The Smithy"] and pen(tab) == (100, 100)
  tab.click("Start over")
  expect pen(tab) == (0, 0)
  tab.reload()
  expect pen(tab) == (0, 0) and tab.count(css(".safe")) == 1
  choose(tab, "The Dovecote")
  expect pen(tab) == (100, 60) and tab.count(css(".safe")) == 0
}

test "a line to a chained balloon comes back with the climbers there, and earns nothing" {
  tab = open_tab("/?night=13")
  clicks(tab, [(480, 480)])
  expect tab.texts(css(".caption")) != ["The balloon is still chained."]
  tab.reload()
  expect tab.texts(css(".caption")) == ["The balloon is still chained."]
  for wing in ["west", "east"] {
    expect attribute(tab, ".climber.{wing}", "transform") == "translate(0.0,-600.0)"
  }

  wait(1s)
  expect tab.count(css(".ending")) == 0 and tab.stored(:local, "two-over-the-wall.progress") is none
}

test "a new tab has the line that a closed one left, and its lantern lights the same" {
  set_time_limit(120s)
  first = open_tab("/?night=5")
  clicks(first, [(60, 50)])
  clicked = pen(first)
  first.press("left")
  first.key_down("up")
  wait(100ms)
  first.key_up("up")
  (drawn, lit) = (line(first), attribute(first, ".lamplight:first-child", "points"))
  expect pen(first).0 == clicked.0 - 1 and pen(first).1 > clicked.1 + 3
  first.close()

  second = open_tab("/?night=5")
  expect line(second) == drawn and attribute(second, ".lamplight:first-child", "points") == lit
  expect second.count(css(".safe")) == 1 and second.count(css("[mask] .safe")) == 1
}

test "a link to a night's own roof neither shows its line nor keeps one" {
  set_time_limit(120s)
  tab = open_tab("/?night=13")
  clicks(tab, [(100, 100)])
  tab.visit("/?roof=6_14x44.28x12_17x42.31x14&locks=166x414")
  expect pen(tab) == (0, 0)
  clicks(tab, [(291, 291)])
  tab.reload()
  expect pen(tab) == (0, 0) and tab.stored_keys(:local) == [key(13)]
  tab.click("Start over")
  tab.visit("/?night=13")
  expect pen(tab) == (100, 100)
}

test "a line of 10,000 steps comes back whole" {
  set_time_limit(120s)
  tab = open_tab("/?night=13")
  clicks(tab, List.filled_by(25, i => if i % 2 == 0 { (400, 400) } else { (0, 0) }))
  tab.reload()
  expect line(tab) == List.filled(13, "0.0,480.0 400.0,80.0").join(" ") and pen(tab) == (400, 400)
}

test "stars from before lines were kept still count, and every night opens at the start" {
  set_time_limit(120s)
  tab = open_blank_tab()
  stars = List.filled_by(12, i => "[{i + 1},3]").join(",")
  tab.store(:local, "two-over-the-wall.progress", "\{\"best_by_night\":[{stars}]}")
  for night in nights.offered {
    tab.visit("/?night={night.number}")
    expect pen(tab) == (0, 0)
  }

  tab.press("up")
  tab.visit("/")
  expect tab.texts(css("h2")) == ["Night 13 The Smithy"]
  expect tab.stored_keys(:local) == [key(16), "two-over-the-wall.progress"]
  tab.click("Nights")
  expect tab.is_visible("36 of 48 stars")
}

test "a browser that keeps nothing plays as before, and isn't complained of at each step" {
  set_time_limit(120s)
  tab = open_blank_tab()
  tab.set_storage_full(true)
  tab.visit("/?night=13")
  clicks(tab, [(291, 291), (174, 406), (291, 291)])
  expect not tab.screen().contains("saved") and tab.stored_keys(:local).is_empty()
  player.escape(tab, [(480, 480)])
  expect tab.texts(css(".ending h3")) == ["Over the wall! ★★★"]

  // This is the notice that the stars were lost.
  expect tab.screen().contains("saved")
}
