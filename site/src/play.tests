import test_tabs { css, open_tab, wait }
import ./player { Hand, attribute, hold, lift, move_to, pen, position, stroke }
import ./shapes

with test_tabs

test "Undo, Redo and Start over" {
  tab = open_tab("/")
  stroke(tab, [(20, 40)])
  stroke(tab, [(20, 40), (30, 80), (40, 120)])
  tab.click("Undo")
  expect pen(tab) == (20, 40)
  tab.click("Redo")
  expect pen(tab) == (40, 120) and tab.is_disabled("Redo")
  tab.click("Start over")
  expect pen(tab) == (0, 0) and tab.is_disabled("Undo")
}

test "three tugs wake the guard, and Undo doesn't put him back to sleep" {
  tab = open_tab("/")
  expect tab.texts(css(".tugs p")) == ["Guard wakes in 3 tugs"]
  stroke(tab, [(300, 0)])
  expect position(tab, ".tug") == shapes.Vector(29.0, 480.0)
  stroke(tab, [(29, 60), (300, 60)])
  expect tab.texts(css(".tugs p")) == ["Guard wakes in 1 tug"] and tab.count(css(".spent")) == 2
  expect tab.texts(css(".guard")) == ["Whassat…?"]
  stroke(tab, [(50, 120), (300, 120)])
  tab.click("Undo")
  expect tab.texts(css(".tugs p")) == ["The guard is awake"] and tab.count(css(".tug")) == 3
  expect tab.texts(css(".guard")) == ["Oi! Who’s up there?"]
  tab.click("Start over")
  expect tab.texts(css(".guard")) == ["z z Z"]
}

test "the caption says who is too high, and who is going back" {
  tab = open_tab("/")
  for (target, words) in [
    ((300, 0), "Bring Pip lower or Bruno higher"),
    ((29, 300), "Bring Bruno lower or Pip higher"),
    ((35, 90), "Bruno goes back"),
    ((20, 110), "Pip goes back"),
    ((10, 60), "both going back"),
  ] {
    stroke(tab, [target])
    wait(1s)
    expect tab.has_text(css(".caption"), words)
  }
}

test "the owl's hint begins at the pen, and doesn't move it" {
  tab = open_tab("/?night=9")
  tab.press("up")
  expect tab.count(css(".hint")) == 0
  tab.click("Ask the owl")
  expect attribute(tab, ".hint", "points").starts_with("0.0,479.0 ") and pen(tab) == (0, 1)
}

test "Undo leaves the owl's hint, and Start over clears it" {
  tab = open_tab("/")
  tab.press("up")
  tab.click("Ask the owl")
  tab.click("Undo")
  expect pen(tab) == (0, 0) and tab.count(css(".hint")) == 1
  tab.click("Start over")
  expect tab.count(css(".hint")) == 0
}

test "Undo in the middle of a drag costs no tug, and can be redone" {
  tab = open_tab("/?night=1")
  hold(tab, (0, 0))
  move_to(tab, (40, 40))
  tab.press("ctrl+z")
  move_to(tab, (183, 298))
  tab.pointer_up()
  expect pen(tab) == (0, 0) and tab.count(css(".tug")) == 0
  tab.click("Redo")
  expect pen(tab) == (40, 40)
}

test "whatever puts the pen somewhere else lets go of it, until the next press" {
  set_time_limit(120s)
  hand = each(Hand.mouse, Hand.finger)
  tab = open_tab("/?night=1")
  for (target, key, left_at) in [
    ("Ask the owl", "ctrl+z", (0, 0)),
    ("Ask the owl", "ctrl+shift+z", (40, 60)),
    ("Undo", "enter", (0, 0)),
    ("Redo", "enter", (40, 60)),
    ("Start over", "enter", (0, 0)),
  ] {
    // The knot is held at (20, 20), with one stroke to undo and another to redo.
    tab.click("Start over")
    for place in [(20, 20), (40, 60)] { stroke(tab, [place]) }
    tab.click("Undo")
    hold(tab, (20, 20), hand: hand)

    tab.press_in(target, key)
    move_to(tab, (300, 10), hand: hand)
    lift(tab, hand: hand)
    expect pen(tab) == left_at and tab.count(css(".tug")) == 0
    stroke(tab, [(20, 40)])
    expect pen(tab) == (20, 40)
  }
}

test "asking the owl in the middle of a drag doesn't let go of the knot" {
  tab = open_tab("/?night=1")
  hold(tab, (0, 0))
  tab.press_in("Ask the owl", "enter")
  move_to(tab, (20, 40))
  expect pen(tab) == (20, 40) and tab.count(css(".hint")) == 1
}

test "the caption says when only one climber is moving" {
  tab = open_tab("/?night=1")
  for (target, words) in [
    ((20, 0), "Pip goes on, while Bruno waits."),
    ((20, 30), "Bruno goes on, while Pip waits."),
    ((40, 50), "On they go, together."),
    ((20, 50), "Pip goes back, while Bruno waits."),
    ((20, 30), "Bruno goes back, while Pip waits."),
  ] {
    stroke(tab, [target])
    wait(1s)
    expect tab.texts(css(".caption")) == [words]
  }
}
