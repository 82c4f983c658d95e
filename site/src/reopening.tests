import random
import test_tabs { css, open_blank_tab, open_tab, wait }
import ./player { choose_night, clicks, escape, open_locks, open_window, pen }
import ./rules/samples { smithy_code }

with test_tabs

test "choosing the night that's showing opens it again after another tab's change, or an escape" {
  set_time_limit(120s)
  (first, second) = (open_tab("/?night=13"), open_tab("/?night=13"))
  clicks(second, [(291, 291), (174, 406)])
  second.close()
  expect pen(first) == (0, 0)
  choose_night(first, "The Smithy")
  expect pen(first) == (174, 406) and open_locks(first) == ("1 of 1 locks open", "1")
  expect first.is_disabled("Undo")

  clicks(first, [(291, 291)])
  choose_night(first, "The Smithy")
  expect pen(first) == (291, 291)
  first.click("Undo")
  expect pen(first) == (174, 406)

  escape(first, [(291, 291), (480, 480)])
  expect first.count(css(".ending")) == 1
  choose_night(first, "The Smithy")
  expect first.count(css(".ending")) == 0 and pen(first) == (0, 0)
  first.click("Nights")
  expect first.texts(css(".tile"))[12] == "13. The Smithy ★★★"
}

test "in a browser that keeps nothing, choosing the night that's showing leaves its line" {
  tab = open_blank_tab()
  tab.set_storage_full(true)
  tab.visit("/?night=13")
  clicks(tab, [(100, 100)])
  choose_night(tab, "The Smithy")
  expect pen(tab) == (100, 100) and tab.is_enabled("Undo")
}

test "Start over after an escape leaves nothing to open again, but a replay does" {
  set_time_limit(120s)
  route = [(291, 291), (174, 406), (291, 291), (480, 480)]
  tab = open_window("/?night=13", 1280, 800)
  clicks(tab, route)
  tab.click("Start over")
  clicks(tab, [(100, 100)])
  choose_night(tab, "The Smithy")
  expect pen(tab) == (100, 100)
  tab.click("Undo")
  expect pen(tab) == (0, 0)

  clicks(tab, route)
  wait(2s)
  tab.click("Watch again")
  wait(1s)
  expect pen(tab) != (0, 0)
  choose_night(tab, "The Smithy")
  for _ in 0..2 {
    expect pen(tab) == (0, 0) and open_locks(tab) == ("0 of 1 locks open", "")
    wait(1s)
  }
}

test "choosing a night from a link to its roof, or from the workshop, opens its own line" {
  tab = open_window("/?night=13", 1280, 800)
  clicks(tab, [(100, 100)])
  tab.visit("/?roof={smithy_code}&locks=166x414")
  clicks(tab, [(200, 200)])
  choose_night(tab, "The Smithy")
  expect tab.address() == "/?night=13" and pen(tab) == (100, 100) and tab.is_disabled("Undo")
  tab.click("Build")
  choose_night(tab, "The Smithy")
  expect pen(tab) == (100, 100)
}

type Visitor = first | second
type Move = step | undo | start_over | choose | reload

// A tab whose line only ever goes up, by a step in each stroke.
data ModelTab { up: Int = 0, strokes: Int = 0, is_behind: Bool = false }

fn expect_tabs_follow_model(moves: [(Visitor, Move)]) {
  tabs = [open_tab("/?night=13"), open_tab("/?night=13")]
  var models = [ModelTab {}, ModelTab {}], kept_up = 0
  for (visitor, move) in moves {
    (i, tab) = (Int(visitor), tabs[Int(visitor)])
    var model = models[i]
    is_change = move is :step | :start_over or (move == :undo and model.strokes > 0)
    match move {
      :step => {
        tab.press("up")
        model = ModelTab { up: model.up + 1, strokes: model.strokes + 1 }
      }
      :undo => {
        tab.press("ctrl+z")
        if is_change {
          model = ModelTab { up: model.up - 1, strokes: model.strokes - 1 }
        }
      }
      :start_over => {
        tab.click("Start over")
        model = ModelTab {}
      }
      :choose => {
        choose_night(tab, "The Smithy")
        if model.is_behind { model = ModelTab { up: kept_up } }
      }
      :reload => {
        tab.reload()
        model = ModelTab { up: kept_up }
      }
    }

    models[i] = model
    if is_change and model.up != kept_up {
      kept_up = model.up
      models[1 - i].is_behind = true
    }

    wait(1s)
    for j, shown in tabs {
      expect (pen(shown), shown.is_enabled("Undo")) == ((0, models[j].up), models[j].strokes > 0)
    }
  }
}

test "two tabs agree with a plain model, whatever each draws, undoes or chooses" {
  set_time_limit(120s)

  // Opening the tabs is slow, so this has a few long runs.
  var rng = random.new(each(1, 2, 3))
  expect_tabs_follow_model(
    List.filled_by(
      40,
      _ => (Visitor.all[rng.below(Visitor.all.size)], Move.all[rng.below(Move.all.size)]),
    )
  )
}

test "a change in another tab counts, even if it's undone, and until this tab makes its own" {
  set_time_limit(120s)
  expect_tabs_follow_model([
    (:second, :step), (:first, :choose),
    (:first, :step), (:second, :reload), (:second, :step), (:second, :undo), (:first, :choose),
    (:second, :step), (:first, :step), (:first, :step), (:first, :choose), (:first, :undo),
  ])
}

test "a tab that slept through another's change still opens the night again" {
  tab = open_tab("/?night=13")
  tab.press("up")
  key = "two-over-the-wall.night.13"
  earlier = tab.stored(:local, key)
  tab.press("right")
  tab.store(:local, key, earlier, is_heard: false)
  choose_night(tab, "The Smithy")
  expect pen(tab) == (0, 1) and tab.is_disabled("Undo")
}
