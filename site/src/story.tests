import test_tabs { css, open_tab, wait }
import ./player { clicks, escape, open_locks, open_window, pen, stars_key, waypoints }
import ./rules/samples { plan_of_night }

with test_tabs

test "night 13's balloon is chained at a first visit, in the climb and in its replay" {
  set_time_limit(120s)
  tab = open_tab("/?night=13")
  escape(tab, [(480, 480)])
  expect pen(tab) == (480, 480) and open_locks(tab) == ("0 of 1 locks open", "")
  expect tab.texts(css(".caption")) == ["The balloon is still chained."]
  expect tab.count(css(".ending")) == 0 and tab.stored(:local, stars_key) is none

  clicks(tab, [(291, 291), (166, 414), (291, 291), (480, 480)])
  wait(1s)
  expect tab.texts(css(".ending h3")) == ["Over the wall! ★★★"] and tab.count(css(".chain")) == 0
  expect tab.stored(:local, stars_key) == `{"best_by_night":[[13,3]]}`

  // They reach the summit after 480 steps, at 190 a second, and the lock about 300 steps later.
  tab.click("Watch again")
  wait(2400ms)
  tab.set_frame_rate(200)
  var captions = Set<Text>()
  for _ in 0..50 {
    wait(5ms)
    captions.add(tab.texts(css(".caption"))[0])
    expect tab.count(css(".chain")) == 1 and tab.count(css(".ending, .away")) == 0
  }

  expect captions.has("The balloon is still chained.")
  tab.set_frame_rate(10)
  wait(4s)
  expect tab.texts(css(".ending h3")) == ["Over the wall! ★★★"]
}

test "night 13's lock opens at 8 steps, and Undo, Redo and Start over shut and open it" {
  shut: (Text, Text) = ("0 of 1 locks open", "")
  open: (Text, Text) = ("1 of 1 locks open", "1")
  tab = open_tab("/?night=13")
  clicks(tab, [(291, 291), (175, 405)])
  expect pen(tab) == (175, 405) and open_locks(tab) == shut
  tab.click("Undo")
  clicks(tab, [(174, 406)])
  expect open_locks(tab) == open
  for (button, after) in [("Undo", shut), ("Redo", open), ("Start over", shut)] {
    tab.click(button)
    expect open_locks(tab) == after
  }
}

test "night 12 leads to night 13" {
  set_time_limit(120s)
  tab = open_tab("/?night=12")
  escape(tab, waypoints(plan_of_night(12)))
  tab.click("Next night")
  expect tab.texts(css("h2")) == ["Night 13 The Smithy"]
}

test "the last night leads to another roof, by lantern, with 5 ft of slack and no locks" {
  set_time_limit(120s)
  tab = open_window("/?night=16", 1280, 800)
  escape(tab, waypoints(plan_of_night(16)))
  tab.click("Another roof")
  expect tab.texts(css("h2")) == ["Lantern An Uncharted Roof"]
    and tab.count(css("[mask] .safe")) == 1
  expect tab.texts(css(".gauge")) == ["Dead level · 5 ft of slack"]
  expect tab.count(css(".padlock, .locks")) == 0
}
