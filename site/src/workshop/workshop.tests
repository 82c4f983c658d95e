import test_tabs { BrowserTab, css, open_tab, wait }
import ../player { attribute }
import ../rules/plan { Slack }

with test_tabs

test "dragging a corner out of reach takes the roof off offer, until there's more slack" {
  tab = open_tab("/?build=5__20x30")
  expect tab.is_visible("Checked: there’s a way over.")
    and attribute(tab, ".line", "points").ends_with(" 480.0,0.0")
  maze = attribute(tab, ".safe", "d")
  tab.point_at(css(".editor"), 300.0, -300.0)
  tab.pointer_down()
  tab.point_at(css(".editor"), 400.0, 70.0)
  tab.pointer_up()
  tab.point_at(css(".editor"), 200.0, -200.0)
  expect attribute(tab, ".ridge", "points") == "-500.0,0.0 0.0,-600.0 400.0,70.0 500.0,0.0"
  expect tab.is_disabled("Climb it") and tab.has_text(css(".verdict"), "no way over")
  expect attribute(tab, ".line", "points") == "" and attribute(tab, ".safe", "d") != maze
  tab.type("Slack", "7")
  expect tab.is_enabled("Climb it")
}

test "the arrow keys move a corner the way that they point, on either side" {
  tab = open_tab("/?build=5_20x30_20x30")
  tab.press_in(css(".handle.west"), "right")
  tab.press("up")
  tab.press_in(css(".handle.east"), "right")
  wait(1s)
  tab.reload()
  expect attribute(tab, ".ridge", "points")
    == "-500.0,0.0 -290.0,-310.0 0.0,-600.0 310.0,-300.0 500.0,0.0"
}

test "a draft can be climbed at once, and Back returns to it" {
  tab = open_tab("/?build=5__20x30")
  tab.click("Add a bump for Pip")
  tab.click("Remove a bump for Bruno")
  tab.type("Light", "Lantern")
  tab.click("Climb it")
  expect tab.address() == "/?roof=5_16x42.34x18_&light=lantern" and tab.count(css(".pen")) == 1
  tab.back()
  expect tab.count(css(".handle.west")) == 2 and tab.is_disabled("Remove a bump for Bruno")
}

test "the workshop opens on a roof that has a route, and so does each surprise" {
  tab = open_tab("/")
  tab.click("Build")
  for _ in 0..3 {
    expect tab.is_enabled("Climb it")
    ridge = attribute(tab, ".ridge", "points")
    tab.click("Surprise me")
    expect attribute(tab, ".ridge", "points") != ridge
  }
}

test "Back returns to a roof that a surprise replaced" {
  tab = open_tab("/?build=5_20x30_")
  tab.press_in(css(".handle"), "up")
  wait(1s)
  tab.click("Surprise me")
  wait(1s)
  tab.back()
  expect attribute(tab, ".ridge", "points") == "-500.0,0.0 -300.0,-310.0 0.0,-600.0 500.0,0.0"
}

test "Back returns the corners that a removed bump took" {
  tab = open_tab("/?build=5_30x50.40x20_")
  for button in ["Add a bump for Pip", "Remove a bump for Pip"] {
    tab.click(button)
    wait(1s)
  }

  tab.back()
  expect attribute(tab, ".ridge", "points").contains("-200.0,-500.0 -100.0,-200.0")
}

test "a reload keeps edits that were made without a pause" {
  tab = open_tab("/?build=5_20x30_")
  for _ in 0..10 {
    tab.press_in(css(".handle"), "up")
    wait(200ms)
  }

  tab.reload()
  expect attribute(tab, ".ridge", "points") == "-500.0,0.0 -300.0,-400.0 0.0,-600.0 500.0,0.0"
}

type Edit =
  | move_corner
  | add_bump(Wing)
  | remove_bump(Wing)
  | slack(Slack)
  | light(Light)
  | surprise

const every_edit: List<Edit> = [
  :add_bump(:west),
  :move_corner,
  :remove_bump(:west),
  :slack(2),
  :light(:dark),
  :surprise,
  :remove_bump(:east),
  :add_bump(:east),
]

fn make_edit(tab: BrowserTab, change: Edit) {
  match change {
    :move_corner => tab.press_in(css(".editor > :last-child"), "up")
    :add_bump(wing) => tab.click("Add a bump for {wing.climber}")
    :remove_bump(wing) => tab.click("Remove a bump for {wing.climber}")
    :slack(feet) => tab.type("Slack", "{feet}")
    :light(light) => tab.type("Light", light.title)
    :surprise => tab.click("Surprise me")
  }
}

fn draft(tab: BrowserTab) -> Text {
  "{attribute(tab, ".ridge", "points")}, {tab.value("Slack")} ft, {tab.value("Light")}"
}

test "no edit loses a draft: Back undoes it, and Forward and a reload keep it" {
  set_time_limit(120s)
  tab = open_tab("/?build=5_20x30_30x20")
  for change in each(copy every_edit, every_edit.reversed()) {
    before = draft(tab)
    make_edit(tab, change)
    after = draft(tab)
    expect after != before

    tab.back()
    expect draft(tab) == before
    tab.forward()
    expect draft(tab) == after
    tab.reload()
    expect draft(tab) == after
  }
}

test "Back undoes a whole drag, and only the last" {
  tab = open_tab("/?build=5_20x30_")
  for (from, to) in [(-300.0, -400.0), (-400.0, -500.0)] {
    tab.point_at(css(".editor"), -300.0, from)
    tab.pointer_down()
    for y in [from - 30.0, from - 60.0, to] { tab.point_at(css(".editor"), -300.0, y) }
    tab.pointer_up()
  }

  for height in [50, 40] {
    expect tab.address() == "/?build=5_20x{height}_&light=moon"
    tab.back()
  }

  expect tab.address() == "/?build=5_20x30_"
}

test "+ and then − leaves the corners that were placed by hand" {
  tab = open_tab("/?build=5_30x50.40x20_")
  tab.click("Add a bump for Pip")
  expect tab.address() == "/?build=5_10x37.20x13.30x50.40x20_&light=moon"
  tab.click("Remove a bump for Pip")
  expect tab.address() == "/?build=5_30x50.40x20_&light=moon"
}
