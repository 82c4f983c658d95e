import test_tabs { BrowserTab, css, open_tab, wait }
import ../player { clicks, escape, position }
import ../shapes { Vector }

with test_tabs

// The numbers on the levers that have been pulled, and whether the balloon is chained.
fn castle(tab: BrowserTab) -> (Text, Bool) {
  (tab.texts(css(".lever.open")).join(" "), tab.count(css(".chain")) == 1)
}

test "each lock has a lever on either side, where its climber stands at the lock's point" {
  tab = open_tab("/?roof=5__&locks=240x264.120x96&light=dark")
  expect tab.texts(css(".lever")) == ["1", "1", "2", "2"] and castle(tab) == ("", true)
  places = List.filled_by(4, i => position(tab, ".lever:nth-child({i + 1} of .lever)"))
  expect places == [
    Vector(-250.0, -300.0), Vector(225.0, -330.0), Vector(-375.0, -150.0), Vector(400.0, -120.0),
  ]
  tab.visit("/?roof=5__")
  expect tab.count(css(".lever, .chain")) == 0
}

test "the levers and the chain change as the climbers get there, after Undo and in a replay too" {
  tab = open_tab("/?roof=5__&locks=400x400.100x100")
  tab.set_frame_rate(10)
  clicks(tab, [(420, 420)])
  expect castle(tab) == ("", true)
  wait(1s)
  expect castle(tab) == ("1 1 2 2", false)
  tab.click("Undo")
  expect castle(tab) == ("", true)
  escape(tab, [(480, 480)])

  // A replay takes 190 steps a second.
  tab.click("Watch again")
  expect castle(tab) == ("", true)
  wait(1500ms)
  expect castle(tab) == ("2 2", true)
  wait(1s)
  expect castle(tab) == ("1 1 2 2", false)
}

test "at a chained balloon the climbers stay on the roof, and nothing is finished or revealed" {
  tab = open_tab("/?roof=5__&locks=200x217&light=dark")
  escape(tab, [(480, 480)])
  expect tab.texts(css(".caption")) == ["The balloon is still chained."]
    and castle(tab) == ("", true)
  expect tab.count(css(".climber")) == 2 and tab.count(css(".ending, .away, .safe")) == 0
  expect tab.is_enabled("Undo") and tab.is_enabled("Ask the owl")
}
