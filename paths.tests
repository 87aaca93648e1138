import vectors { vec3 }
import ./support/awkward
import ./support/scene { floor }

const half = ticks_per_step / 2

test "a vertex stays where it was first stopped" {
  (start, end) = ([vec3(0.1, 0.0, 4.0)] + floor, [vec3(0.1, 2.0, 0.0)] + floor)
  var paths = Paths(start, end)
  expect paths.is_moving(0) and paths.stop(0, half, 1) and not paths.stop(0, half + 9, 2)
  expect paths.to[0] == vec3(0.1, 1.0, 2.0) and not paths.is_moving(0)
  expect paths.stops[0] == half and paths.round_of([0, 1]) == 1
}

test "stopping a vertex that lies still gives it a time, and changes nothing else" {
  var paths = Paths(floor, floor)
  expect not paths.stop(1, half, 1)
  expect paths.stops[1] == half and paths.to == floor and paths.round_of([0, 1, 2]) == 0
}

test "a vertex can be stopped on a way that's longer than the largest float" {
  far = vec3(F64.max_value(), 0.0, 1.0)
  (start, end) = ([far], [-far])
  var paths = Paths(start, end)
  expect paths.stop(0, half / 2, 1) and (paths.to[0] - far * 0.5).over(far).x.abs() <= 1e-15
}

test "a pair keeps its floor when a stop makes its coordinates smaller" {
  (start, end) = ([vec3(0.0, 0.0, 0.25)] + floor, [vec3(0.0, 0.0, -1e6)] + floor)
  var paths = Paths(start, end)
  least = paths.motion_of(awkward.pair(true)).clearance(0.125).floor
  expect paths.stop(0, 0, 1)
  expect paths.motion_of(awkward.pair(true)).clearance(0.125).floor == least
  expect paths.motion_of(awkward.pair(true)).judge(least, 0.0, 1.0) == :apart
}
