import test_tabs { css, open_tab, wait }
import ./player { attribute, escape, pen }

with test_tabs

test "a link opens its own roof, in its own light" {
  tab = open_tab("/?roof=4_9x40.16x16_&light=dark")
  expect attribute(tab, ".ridge", "points")
    == "-500.0,0.0 -410.0,-400.0 -340.0,-160.0 0.0,-600.0 500.0,0.0"
  expect tab.texts(css(".gauge")) == ["Dead level · 4 ft of slack"] and tab.count(css(".safe")) == 0
}

test "a linked roof can be climbed by keys alone, and adds no stars to the story" {
  tab = open_tab("/?roof=5__")
  tab.key_down("right")
  tab.key_down("up")
  wait(7s)
  expect tab.texts(css(".ending h3")) == ["Over the wall! ★★★"]
  tab.click("Nights")
  expect tab.is_visible("0 of 48 stars")
}

test "a roof with no route isn't offered, and nor is a torn link" {
  tab = open_tab("/?roof=5_10x-8_")
  expect tab.texts(css("h2")) == ["There’s no way over this roof"] and tab.count(css(".chart")) == 0
  tab.visit("/?roof=5_10x")
  expect tab.texts(css("h2")) == ["This link is torn"]
  tab.click("Back to the story")
  expect tab.texts(css("h2")) == ["Night 1 The Gatehouse"] and tab.count(css(".chart")) == 1
}

test "after a linked roof comes another, in the same light" {
  tab = open_tab("/?roof=5__&light=dark")
  tab.key_down("right")
  tab.key_down("up")
  wait(7s)
  tab.click("Another roof")
  wait(1s)
  expect tab.address().ends_with("&light=dark") and not tab.address().contains("5__")
  expect pen(tab) == (0, 0) and tab.count(css(".ending")) == 0
}

test "a linked roof can be passed on, or taken to the workshop" {
  tab = open_tab("/?roof=4_9x40.16x16_&light=dark")
  tab.click("Copy its link")
  copied = tab.copied() else ""
  expect copied.starts_with("http") and copied.ends_with("/?roof=4_9x40.16x16_&light=dark")
  tab.click("rebuild it")
  expect tab.count(css(".handle")) == 2
    and tab.value("Slack") == "4"
    and tab.value("Light") == "dark"
}

test "going back from one linked roof to another changes the rope's rule with the picture" {
  tab = open_tab("/?roof=2__")
  tab.key_down("right")
  tab.key_down("up")
  wait(7s)
  tab.key_up("right")
  tab.key_up("up")
  tab.click("Another roof")
  expect tab.texts(css(".gauge")) == ["Dead level · 5 ft of slack"]
  tab.back()
  expect attribute(tab, ".ridge", "points") == "-500.0,0.0 0.0,-600.0 500.0,0.0"
  tab.key_down("right")
  wait(500ms)
  expect pen(tab) == (16, 0)
}

test "a link is refused for its lowest lock that's out of reach, and so is a draft" {
  night_16 = "5_9x46.20x0.31x34.39x16_12x32.23x14.34x48.41x30"
  tab = open_tab("/?roof=5__&locks=200x256")
  expect tab.count(css(".pen")) == 1
  for (query, words) in [
    ("5__&locks=200x257", "Lock 1 is out of reach."),
    ("{night_16}&locks=115x432.320x374", "Lock 2 is out of reach."),
    ("5__&locks=9x9.0x480.480x0", "Lock 2 is out of reach."),
  ] {
    tab.visit("/?roof={query}")
    expect tab.texts(css("h2")) == [words] and tab.count(css(".chart")) == 0
    tab.visit("/?build={query}")
    expect tab.texts(css(".verdict")) == [words] and tab.is_disabled("Climb it")
  }

  tab.visit("/?roof=5_10x-8_&locks=0x480")
  expect tab.texts(css("h2")) == ["There’s no way over this roof"]
}

test "locks that are malformed tear a link to a roof or a draft" {
  tab = open_tab("/?{each("roof", "build")}=5__&locks={each("481x0", "200", "1x1.2x2.3x3.4x4")}")
  expect tab.texts(css("h2")) == ["This link is torn"]
}

test "copying, rebuilding and Climb it keep the locks, and empty ones leave the link as it was" {
  (given, kept) = each(("400x425.175x200", "&locks=400x425.175x200"), ("", ""))
  tab = open_tab("/?roof=5__&locks={given}")
  tab.click("Copy its link")
  expect (tab.copied() else "").ends_with("/?roof=5__&locks={given}")
  tab.click("rebuild it")
  expect tab.address() == "/?build=5__{kept}&light=moon"
  tab.click("Climb it")
  expect tab.address() == "/?roof=5__{kept}&light=moon"
}

test "the roof after one with locks has none" {
  tab = open_tab("/?roof=5__&locks=200x216")
  escape(tab, [(480, 480)])
  tab.click("Another roof")
  expect not tab.address().contains("locks") and not tab.address().contains("5__")
}
