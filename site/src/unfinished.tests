import test_tabs { css, open_blank_tab, open_tab, wait }
import ./player {
  attribute, choose_night, clicks, escape, gatehouse_route, line, open_locks, pen, stars_key,
  stroke, with_stars,
}
import ./rules/nights
import ./rules/samples { smithy_code }

with test_tabs

test "a reload puts the line back at once, and an escape then earns its stars and forgets it" {
  set_time_limit(120s)
  tab = open_tab("/?night=13")
  clicks(tab, [(291, 291), (174, 406)])
  drawn = line(tab)
  tab.reload()
  expect line(tab) == drawn
    and pen(tab) == (174, 406)
    and open_locks(tab) == ("1 of 1 locks open", "1")
  expect tab.count(css(".lever.open")) == 2 and tab.count(css(".chain")) == 0
  expect tab.is_disabled("Undo") and tab.is_disabled("Redo")

  clicks(tab, [(291, 291)])
  escape(tab, [(480, 480)])
  expect tab.texts(css(".ending h3")) == ["Over the wall! ★★★"]
  expect tab.stored(:local, key(13)) is none
  tab.click("Watch again")
  expect pen(tab) == (0, 0)
  wait(1s)
  expect 150 < pen(tab).0 < 200 and pen(tab).0 == pen(tab).1

  tab.reload()
  expect pen(tab) == (0, 0) and tab.count(css(".ending")) == 0
  tab.click("Nights")
  expect tab.texts(css(".tile"))[12] == "13. The Smithy ★★★"
}

test "a reload keeps the night, with a half-drawn line and its hint" {
  tab = open_tab("/?night=3")
  tab.press("up")
  tab.click("Ask the owl")
  expect pen(tab) == (0, 1) and tab.count(css(".hint")) == 1
  tab.reload()
  expect tab.texts(css("h2")) == ["Night 3 The Battlements"]
  expect pen(tab) == (0, 1) and tab.count(css(".hint")) == 1
}

test "the line is kept as Undo or Redo left it, and Undo then goes back no further" {
  set_time_limit(120s)
  tab = open_tab("/?night=13")
  clicks(tab, [(291, 291), (174, 406)])
  tab.click("Undo")
  tab.reload()
  expect pen(tab) == (291, 291) and open_locks(tab) == ("0 of 1 locks open", "")
  expect tab.is_disabled("Redo")
  clicks(tab, [(400, 400)])
  tab.click("Undo")
  expect pen(tab) == (291, 291) and tab.is_disabled("Undo")
  tab.click("Redo")
  tab.reload()
  expect pen(tab) == (400, 400)
}

test "each night has its own line, which Back finds and Start over forgets" {
  set_time_limit(120s)
  tab = open_tab("/?night=13")
  clicks(tab, [(100, 100)])
  choose_night(tab, "The Dovecote")
  expect pen(tab) == (0, 0)
  clicks(tab, [(100, 60)])
  tab.back()
  expect tab.texts(css("h2")) == ["Night 13 The Smithy"] and pen(tab) == (100, 100)
  tab.click("Start over")
  expect pen(tab) == (0, 0)
  tab.reload()
  expect pen(tab) == (0, 0) and tab.count(css(".safe")) == 1
  choose_night(tab, "The Dovecote")
  expect pen(tab) == (100, 60) and tab.count(css(".safe")) == 0
}

test "a line to a chained balloon comes back with the climbers there, and earns nothing" {
  tab = open_tab("/?night=13")
  clicks(tab, [(480, 480)])
  expect tab.texts(css(".caption")) != ["The balloon is still chained."]
  tab.reload()
  expect tab.texts(css(".caption")) == ["The balloon is still chained."]
  for wing in ["west", "east"] {
    expect attribute(tab, ".climber.{wing}", "transform") == "translate(0.0,-600.0)"
  }

  wait(1s)
  expect tab.count(css(".ending")) == 0 and tab.stored(:local, stars_key) is none
}

test "a new tab has the line that a closed one left, and its lantern lights the same" {
  set_time_limit(120s)
  first = open_tab("/?night=5")
  clicks(first, [(60, 50)])
  clicked = pen(first)
  first.press("left")
  first.key_down("up")
  wait(100ms)
  first.key_up("up")
  (drawn, lit) = (line(first), attribute(first, ".lamplight:first-child", "points"))
  expect pen(first).0 == clicked.0 - 1 and pen(first).1 > clicked.1 + 3
  first.close()

  second = open_tab("/?night=5")
  expect line(second) == drawn and attribute(second, ".lamplight:first-child", "points") == lit
  expect second.count(css(".safe")) == 1 and second.count(css("[mask] .safe")) == 1
}

test "a link to a night's own roof neither shows its line nor keeps one" {
  set_time_limit(120s)
  tab = open_tab("/?night=13")
  clicks(tab, [(100, 100)])
  tab.visit("/?roof={smithy_code}&locks=166x414")
  expect pen(tab) == (0, 0)
  clicks(tab, [(291, 291)])
  tab.reload()
  expect pen(tab) == (0, 0) and tab.stored_keys(:local) == [key(13)]
  tab.click("Start over")
  tab.visit("/?night=13")
  expect pen(tab) == (100, 100)
}

test "a line of 10,000 steps comes back whole" {
  set_time_limit(120s)
  tab = open_tab("/?night=13")
  clicks(tab, List.filled_by(25, i => if i % 2 == 0 { (400, 400) } else { (0, 0) }))
  tab.reload()
  expect line(tab) == List.filled(13, "0.0,480.0 400.0,80.0").join(" ") and pen(tab) == (400, 400)
}

test "with stars saved and no lines, the stars count, and every night opens at the start" {
  set_time_limit(120s)
  tab = with_stars(12, 3)
  for night in nights.offered {
    tab.visit("/?night={night.number}")
    expect pen(tab) == (0, 0)
  }

  tab.press("up")
  tab.visit("/")
  expect tab.texts(css("h2")) == ["Night 13 The Smithy"]
  expect tab.stored_keys(:local) == [key(16), stars_key]
  tab.click("Nights")
  expect tab.is_visible("36 of 48 stars")
}

test "a browser that keeps nothing can still play, and isn't complained of at each step" {
  set_time_limit(120s)
  tab = open_blank_tab()
  tab.set_storage_full(true)
  tab.visit("/?night=13")
  clicks(tab, [(291, 291), (174, 406), (291, 291)])
  expect not tab.screen().contains("saved") and tab.stored_keys(:local).is_empty()
  escape(tab, [(480, 480)])
  expect tab.texts(css(".ending h3")) == ["Over the wall! ★★★"]

  // This is the notice that the stars were lost.
  expect tab.screen().contains("saved")
}

test "two tabs on one night don't move each other's pen, and the last change is kept" {
  (first, second) = (open_tab("/?night=13"), open_tab("/?night=13"))
  first.press("right")
  for _ in 0..2 { second.press("up") }
  wait(1s)
  expect pen(first) == (1, 0) and pen(second) == (0, 2) and pen(open_tab("/?night=13")) == (0, 2)
  first.press("right")
  wait(1s)
  expect pen(first) == (2, 0) and pen(second) == (0, 2) and pen(open_tab("/?night=13")) == (2, 0)
  second.click("Undo")
  expect pen(first) == (2, 0) and pen(open_tab("/?night=13")) == (0, 1)
}

test "a tab that changes nothing leaves the other's line, unless it starts over" {
  (idle, busy) = (open_tab("/?night=13"), open_tab("/?night=13"))
  busy.press("up")
  for key in ["left", "ctrl+z", "ctrl+shift+z"] { idle.press(key) }
  idle.hide()
  idle.show()
  choose_night(idle, "The Dovecote")
  idle.close()
  expect pen(open_tab("/?night=13")) == (0, 1)

  busy.click("Undo")
  blank = open_tab("/?night=13")
  busy.click("Redo")
  blank.click("Start over")
  expect pen(busy) == (0, 1) and pen(open_tab("/?night=13")) == (0, 0)
}

test "watching an escape again doesn't forget a line that another tab has begun since" {
  set_time_limit(120s)
  finished = open_tab("/?night=1")
  escape(finished, gatehouse_route)
  other = open_tab("/?night=1")
  other.press("up")
  finished.click("Watch again")
  wait(6s)
  expect finished.count(css(".ending")) == 1
  finished.reload()
  expect pen(finished) == (0, 1)
}

test "leaving in the middle of a stroke loses nothing that came before it" {
  tab = open_tab("/?night=13")
  for _ in 0..3 { tab.press("right") }
  tab.key_down("up")
  wait(100ms)
  drawn = line(tab)
  tab.close()
  expect drawn.starts_with("0.0,480.0 3.0,480.0 3.0,") and line(open_tab("/?night=13")) == drawn
}

test "a reload doesn't put the guard back to sleep or take back the owl, but Start over does" {
  set_time_limit(120s)
  tab = open_tab("/?night=1")
  stroke(tab, [(300, 0), (29, 60), (300, 60), (50, 120), (300, 120)])
  tab.click("Undo")
  tab.click("Ask the owl")
  tab.reload()
  expect pen(tab) == (0, 0) and tab.count(css(".tug")) == 3 and tab.count(css(".hint")) == 1
  expect tab.texts(css(".tugs p")) == ["The guard is awake"]

  fresh = open_tab("/?night=1")
  fresh.click("Start over")
  fresh.reload()
  expect fresh.count(css(".tug, .hint")) == 0
  escape(tab, gatehouse_route)
  expect tab.texts(css(".ending h3")) == ["Over the wall! ★☆☆"]
}

test "a tug that moves nothing is kept too" {
  tab = open_tab("/?night=1")
  tab.key_down("right")
  wait(2s)
  tab.close()
  expect open_tab("/?night=1").count(css(".tug")) == 1
}

test "what can't be read, or is another night's, opens at the start and harms nothing else" {
  tab = with_stars(1, 3)
  tab.visit("/?night=9")
  tab.press("up")
  dovecote = tab.stored(:local, key(9)) else panic("nothing was kept")
  tab.store(:local, key(13), each("", "null", "[1,", dovecote.first_bytes(40), dovecote))
  tab.visit("/?night=13")
  expect pen(tab) == (0, 0)
  tab.press("right")
  tab.reload()
  expect pen(tab) == (1, 0)
  tab.visit("/?night=9")
  tab.click("Nights")
  expect pen(tab) == (0, 1) and tab.is_visible("3 of 48 stars")
}

test "a change that can't be kept leaves no older line, and the next that can keeps it all" {
  tab = open_tab("/?night=13")
  tab.press("up")
  tab.set_storage_full(true)
  tab.click("Ask the owl")
  expect pen(tab) == (0, 1) and pen(open_tab("/?night=13")) == (0, 0)
  tab.set_storage_full(false)
  tab.press("up")
  tab.reload()
  expect pen(tab) == (0, 2) and tab.count(css(".hint")) == 1
}
