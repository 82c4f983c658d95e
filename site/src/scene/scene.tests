import test_tabs { css, open_tab, wait }
import ../player { attribute, position, stroke }
import ../reading { number }

with test_tabs

test "the castle's ridge has the night's corners" {
  ridge = attribute(open_tab("/"), ".ridge", "points")
  expect ridge == "-500.0,0.0 -330.0,-400.0 -210.0,-140.0 0.0,-600.0 280.0,-160.0 500.0,0.0"
}

test "the climbers, the rope and the gauge follow the line" {
  tab = open_tab("/")
  expect tab.texts(css(".gauge")) == ["Dead level · 7 ft of slack"]

  // Pip is three tenths of the way to (17, 40), and Bruno is on his corner at (22, 16).
  stroke(tab, [(51, 165)])
  wait(1s)
  expect position(tab, ".climber.west") == Vector(-449.0, -120.0)
  expect position(tab, ".climber.east") == Vector(280.0, -160.0)

  // Three sevenths of the slack is left, so the rope sags by 3/7 × 729 × 0.22 = 68.7.
  expect attribute(tab, ".rope", "d") == "M-449.0,-158.0Q-84.5,-109.3 280.0,-198.0"
  expect number(attribute(tab, ".band", "y")) == -175.0
  expect number(attribute(tab, ".band", "height")) == 70.0
  expect tab.texts(css(".gauge")) == ["Bruno is 4.0 ft higher · 7 ft of slack"]
  expect attribute(tab, ".bubble", "style").contains("75%")
  expect tab.count(css(".taut")) == 0

  stroke(tab, [(300, 165)])
  wait(1s)
  expect tab.texts(css(".gauge")) == ["Pip is 6.8 ft higher · 7 ft of slack"]
  expect tab.count(css(".taut .rope")) == 1
}

test "a climber who retreats turns round" {
  tab = open_tab("/")
  stroke(tab, [(51, 165)])
  wait(1s)
  expect attribute(tab, ".east .body", "transform").contains("scale(-1.1")
  stroke(tab, [(51, 130)])
  wait(1s)
  expect attribute(tab, ".east .body", "transform").contains("scale(1.1")
  expect attribute(tab, ".west .body", "transform").contains("scale(1.1")
}

test "after an Undo, the climbers walk the new line and don't jump to its end" {
  tab = open_tab("/")
  stroke(tab, [(51, 165)])
  wait(1s)
  tab.click("Undo")
  expect position(tab, ".climber.east") == Vector(500.0, 0.0)
  stroke(tab, [(51, 165)])
  wait(100ms)
  expect 290.0 < position(tab, ".climber.east").x < 490.0
}
