import test_tabs { open_tab }
import ../player { attribute }

with test_tabs

test "the castle's ridge has the night's corners" {
  ridge = attribute(open_tab("/"), ".ridge", "points")
  expect ridge == "-500.0,0.0 -330.0,-400.0 -210.0,-140.0 0.0,-600.0 280.0,-160.0 500.0,0.0"
}
