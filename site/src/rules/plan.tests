fn plan_for(cutting: Cutting, direction: Direction, turns: [Turn]) -> Plan {
  Plan { cutting, line: Guest.all[..cutting.count], direction, turns }
}

fn slices_served(plan: Plan) -> List<Int> {
  List.filled_by(plan.cutting.count, place => plan.slice_for(place))
}

test "an unturned cake is served from the top" {
  expect slices_served(plan_for(:quarters, :clockwise, [])) == [0, 1, 2, 3]
  expect slices_served(plan_for(:quarters, :counterclockwise, [])) == [0, 3, 2, 1]
}

test "a clockwise turn brings a slice up from the left" {
  expect slices_served(plan_for(:sixths, :clockwise, [2])) == [4, 5, 0, 1, 2, 3]
  expect slices_served(plan_for(:fifths, :counterclockwise, [3, -2])) == [4, 3, 2, 1, 0]
}

test "serving matches a cake that's turned one slice at a time" (
  cutting: Cutting,
  direction: Direction,
  turns: List<Turn>,
) {
  // These are the slices as they lie on the table, clockwise from the top.
  var on_table = List.filled_by(cutting.count, slice => slice)
  for turn in turns {
    for _ in 0..turn.abs() {
      if turn > 0 {
        on_table.insert(0, on_table.remove(cutting.count - 1))
      } else {
        on_table.push(on_table.remove(0))
      }
    }
  }

  if direction == :counterclockwise { on_table[1..].reverse() }
  plan = plan_for(cutting, direction, turns)
  expect slices_served(plan) == on_table
  for place, slice in on_table { expect plan.place_for(slice) == place }
}

test "a guest who's in line twice is noticed, wherever they stand" {
  expect has_nobody_twice([:pip, :nana, :papa, :mama])
  expect not has_nobody_twice([:pip, :nana, :papa, :pip])
  expect not has_nobody_twice([:pip, :nana, :nana, :mama])
}
