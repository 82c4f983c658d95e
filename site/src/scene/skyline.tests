import ../rules/plan { Height }
import ../rules/samples { bump, plan_of }

expect shapes.points(ridge(bump)) == "-500.0,0.0 -410.0,-400.0 -340.0,-160.0 0.0,-600.0 500.0,0.0"
expect towers(ridge(bump)).map(tower => tower.eaves) == [-230.0, -430.0]

test "a level top gets one tower, and a ledge gets none" {
  expect towers(ridge(Plan([(5, 20), (10, 20), (15, 10)], [(5, 20), (10, 20)], 5))).size == 2
}

test "towers never overlap" (west: List<Height>, east: List<Height>) {
  all = towers(ridge(plan_of(west, east, 5)))
  expect all.size >= 1 and every i in 1..all.size { all[i - 1].right <= all[i].left }
}
