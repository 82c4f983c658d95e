import test_tabs { BrowserTab, css, open_tab, wait }
import ../player { attribute, castle_stroke, drag, line, open_window }
import ../rules/plan { Slack }
import ../shapes { Vector }

with test_tabs

test "dragging a corner out of reach takes the roof off offer, until there's more slack" {
  tab = open_tab("/?build=5__20x30")
  expect tab.is_visible("Checked: there’s a way over.") and line(tab).ends_with(" 480.0,0.0")
  maze = attribute(tab, ".safe", "d")
  drag(tab, css(".editor"), [Vector(300.0, -300.0), Vector(400.0, 70.0)])
  tab.point_at(css(".editor"), 200.0, -200.0)
  expect attribute(tab, ".ridge", "points") == "-500.0,0.0 0.0,-600.0 400.0,70.0 500.0,0.0"
  expect tab.is_disabled("Climb it") and tab.has_text(css(".verdict"), "no way over")
  expect line(tab) == "" and attribute(tab, ".safe", "d") != maze
  tab.type("Slack", "7")
  expect tab.is_enabled("Climb it")
}

test "the arrow keys move a corner the way that they point, on either side" {
  tab = open_tab("/?build=5_20x30_20x30")
  tab.press_in(css(".handle.west"), "right")
  tab.press("up")
  tab.press_in(css(".handle.east"), "right")
  wait(1s)
  tab.reload()
  expect attribute(tab, ".ridge", "points")
    == "-500.0,0.0 -290.0,-310.0 0.0,-600.0 310.0,-300.0 500.0,0.0"
}

test "a draft can be climbed at once, and Back returns to it" {
  tab = open_tab("/?build=5__20x30")
  tab.click("Add a bump for Pip")
  tab.click("Remove a bump for Bruno")
  tab.type("Light", "Lantern")
  tab.click("Climb it")
  expect tab.address() == "/?roof=5_16x42.34x18_&light=lantern" and tab.count(css(".pen")) == 1
  tab.back()
  expect tab.count(css(".handle.west")) == 2 and tab.is_disabled("Remove a bump for Bruno")
}

test "the workshop opens on a roof that has a route, and so does each surprise" {
  tab = open_tab("/")
  tab.click("Build")
  for _ in 0..3 {
    expect tab.is_enabled("Climb it")
    ridge = attribute(tab, ".ridge", "points")
    tab.click("Surprise me")
    expect attribute(tab, ".ridge", "points") != ridge
  }
}

test "Back returns to a roof that a surprise replaced" {
  tab = open_tab("/?build=5_20x30_")
  tab.press_in(css(".handle"), "up")
  wait(1s)
  tab.click("Surprise me")
  wait(1s)
  tab.back()
  expect attribute(tab, ".ridge", "points") == "-500.0,0.0 -300.0,-310.0 0.0,-600.0 500.0,0.0"
}

test "Back returns the corners that a removed bump took" {
  tab = open_tab("/?build=5_30x50.40x20_")
  for button in ["Add a bump for Pip", "Remove a bump for Pip"] {
    tab.click(button)
    wait(1s)
  }

  tab.back()
  expect attribute(tab, ".ridge", "points").contains("-200.0,-500.0 -100.0,-200.0")
}

test "a reload keeps edits that were made without a pause" {
  tab = open_tab("/?build=5_20x30_")
  for _ in 0..10 {
    tab.press_in(css(".handle"), "up")
    wait(200ms)
  }

  tab.reload()
  expect attribute(tab, ".ridge", "points") == "-500.0,0.0 -300.0,-400.0 0.0,-600.0 500.0,0.0"
}

type Edit =
  | move_corner
  | add_bump(Wing)
  | remove_bump(Wing)
  | slack(Slack)
  | light(Light)
  | surprise

const every_edit: List<Edit> = [
  :add_bump(:west),
  :move_corner,
  :remove_bump(:west),
  :slack(2),
  :light(:dark),
  :surprise,
  :remove_bump(:east),
  :add_bump(:east),
]

fn make_edit(tab: BrowserTab, change: Edit) {
  match change {
    :move_corner => tab.press_in(css(".editor > :last-child"), "up")
    :add_bump(wing) => tab.click("Add a bump for {wing.climber}")
    :remove_bump(wing) => tab.click("Remove a bump for {wing.climber}")
    :slack(feet) => tab.type("Slack", "{feet}")
    :light(light) => tab.type("Light", light.title)
    :surprise => tab.click("Surprise me")
  }
}

fn draft(tab: BrowserTab) -> Text {
  "{attribute(tab, ".ridge", "points")}, {tab.value("Slack")} ft, {tab.value("Light")}"
}

test "no edit loses a draft: Back undoes it, and Forward and a reload keep it" {
  set_time_limit(120s)
  tab = open_tab("/?build=5_20x30_30x20")
  for change in each(copy every_edit, every_edit.reversed()) {
    before = draft(tab)
    make_edit(tab, change)
    after = draft(tab)
    expect after != before

    tab.back()
    expect draft(tab) == before
    tab.forward()
    expect draft(tab) == after
    tab.reload()
    expect draft(tab) == after
  }
}

test "Back undoes a whole drag, and only the last" {
  tab = open_tab("/?build=5_20x30_")
  for from in [30, 40] {
    castle_stroke(tab, [(20, from), (20, from + 3), (20, from + 6), (20, from + 10)])
  }

  for height in [50, 40] {
    expect tab.address() == "/?build=5_20x{height}_&light=moon"
    tab.back()
  }

  expect tab.address() == "/?build=5_20x30_"
}

test "a corner's keys join the drag just before them, so one Back undoes both" {
  tab = open_window("/?build=5_20x30_", 1280, 800)
  castle_stroke(tab, [(20, 30), (20, 40)])
  for key in ["up", "right"] { tab.press(key) }
  expect tab.address() == "/?build=5_21x41_&light=moon"
  tab.back()
  expect tab.address() == "/?build=5_20x30_"
}

// The corners that match, as a link writes them.
fn corners(tab: BrowserTab, selector: Str) -> List<Text> {
  List.filled_by(tab.count(css(selector)), i => {
    label = attribute(tab, ".handle:nth-child({i + 1} of {selector})", "aria-label")
    label.split(' ').list().filter(word => word.to_int() is not none).join("x")
  })
}

fn marks(tab: BrowserTab) -> (Text, Text) {
  (corners(tab, ".marked.west").join(" "), corners(tab, ".marked.east").join(" "))
}

test "+ and then − leaves the corners that were placed by hand, and a press marks others" {
  tab = open_tab("/?build=5_30x50.40x20_")
  tab.click("Add a bump for Pip")
  expect tab.address() == "/?build=5_10x37.20x13.30x50.40x20_&light=moon"
  expect marks(tab) == ("10x37 20x13", "")
  tab.click("Remove a bump for Pip")
  expect tab.address() == "/?build=5_30x50.40x20_&light=moon"
  tab.back()
  expect marks(tab) == ("30x50 40x20", "")
  castle_stroke(tab, [(20, 13)])
  expect marks(tab) == ("20x13 30x50", "")
  tab.click("Remove a bump for Pip")
  expect tab.address() == "/?build=5_10x37.40x20_&light=moon"
}

test "− removes just the marked corners, whichever one has the focus" {
  (focused, marked, left) =
    each((10, "10x10 20x20", "30x30"), (20, "20x20 30x30", "10x10"), (30, "20x20 30x30", "10x10"))
  tab = open_tab("/?build=5_25x25_10x10.20x20.30x30")
  tab.focus("Bruno’s corner, {focused} ft in and {focused} ft up")
  expect marks(tab) == ("25x25", marked) and tab.count(css(".marked .minus")) == 3
  tab.click("Remove a bump for Bruno")
  expect tab.address() == "/?build=5_25x25_{left}&light=moon" and marks(tab) == ("25x25", left)
  tab.click("Remove a bump for Bruno")
  expect tab.address() == "/?build=5_25x25_&light=moon"
}

test "the marks stay through other edits, and − resets only those of its own side" {
  tab = open_tab("/?build=5_30x50.35x30.40x20.45x50_30x50.40x20")
  expect marks(tab) == ("40x20 45x50", "30x50 40x20")
  tab.click("Add a bump for Bruno")
  tab.press_in("Pip’s corner, 30 ft in and 50 ft up", "up")
  tab.type("Slack", "7")
  tab.type("Light", "Lantern")
  expect marks(tab) == ("30x51 35x30", "10x37 20x13")
  tab.click("Add a bump for Pip")
  expect marks(tab) == ("10x37 20x13", "10x37 20x13")
  tab.click("Remove a bump for Pip")
  expect marks(tab) == ("40x20 45x50", "10x37 20x13")
}

test "Back, Forward, a reload and a surprise mark the two innermost corners on both sides" {
  tab = open_tab("/?build=5_10x10.20x20.30x30_10x10.20x20.30x30")
  for light in ["Lantern", "Pitch dark"] { tab.type("Light", light) }
  tab.back()
  for side in ["west", "east"] { tab.focus(css(".handle:nth-child(1 of .{side})")) }
  expect marks(tab) == ("10x10 20x20", "10x10 20x20")
  match each("back", "forward", "reload", "surprise") {
    "back" => tab.back()
    "forward" => tab.forward()
    "reload" => tab.reload()
    else => tab.click("Surprise me")
  }

  for side in ["west", "east"] {
    all = corners(tab, ".handle.{side}")
    expect corners(tab, ".marked.{side}") == all[all.size - 2..]
  }
}

test "a corner that kept the focus through Back is marked again by a press or an arrow" {
  tab = open_tab("/?build=5_10x10.20x20.30x30_")
  tab.press_in("Pip’s corner, 10 ft in and 10 ft up", "up")
  tab.back()
  expect marks(tab).0 == "20x20 30x30"
  if each(false, true) {
    tab.press("down")
    tab.press("up")
  } else {
    tab.finger_down(css(".editor"), -400.0, -100.0)
  }

  expect marks(tab).0 == "10x10 20x20"
}

test "removing the corner that's being dragged doesn't hand the drag to another" {
  tab = open_tab("/?build=5_10x10.20x20.30x30.40x40_")
  tab.point_at(css(".editor"), -400.0, -100.0)
  tab.pointer_down()
  tab.press_in("Remove a bump for Pip", "enter")
  tab.point_at(css(".editor"), -400.0, -200.0)
  expect tab.address() == "/?build=5_30x30.40x40_&light=moon"
}
