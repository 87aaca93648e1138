import random
import vectors { vec3 }
import ./support/answers { is_at }
import ./support/awkward
import ./support/exact
import ./support/scene { floor }

fn near_face(vertex: Point) -> Contact { Contact(awkward.pair(true), 0.0, [vertex] + floor, false) }

test "a vertex is nearest a face's inside, a side or a corner" {
  over = near_face(vec3(0.0, -0.5, -0.25))
  expect over.points == [vec3(0.0, -0.5, -0.25), vec3(0.0, -0.5, 0.0)] and over.distance == 0.25
  expect over.weights == [1.0, 0.375, 0.375, 0.25] and over.normal == vec3(0.0, 0.0, -1.0)

  beside = near_face(vec3(0.5, -2.0, 0.0))
  expect beside.weights == [1.0, 0.25, 0.75, 0.0] and beside.normal == vec3(0.0, -1.0, 0.0)

  beyond = near_face(vec3(0.0, 4.0, 4.0))
  expect beyond.weights == [1.0, 0.0, 0.0, 1.0] and beyond.distance == 5.0
}

test "a pair that began touching has no normal, and nor has one that touches now" {
  expect Contact(awkward.pair(true), 0.0, [vec3(0.0, 0.0, 1e-15)] + floor, true).normal is none
  expect near_face(vec3(0.0, 0.0, 0.0)).normal is none
}

test "parallel edges get two points that are their distance apart" {
  ends = [vec3(0.0, 0.0, 1.0), vec3(4.0, 0.0, 1.0), vec3(8.0, 0.0, 0.0), vec3(2.0, 0.0, 0.0)]
  contact = Contact(awkward.pair(false), 0.0, ends, false)
  expect contact.distance == 1.0 and contact.normal == vec3(0.0, 0.0, 1.0)
  expect 2.0 <= contact.points[0].x <= 4.0 and contact.points[1].x == contact.points[0].x
}

test "a contact's measurements don't depend on the units" {
  size = each(1e-310, 1e-200, 1e200, F64.max_value())
  points = ([vec3(0.0, -0.5, 0.25)] + floor).map(point => point * size)
  contact = Contact(awkward.pair(true), 0.0, points, false)
  expect (contact.distance / size - 0.25).abs() <= 1e-12 and contact.normal == vec3(0.0, 0.0, 1.0)
  expect is_at(contact.points[1], vec3(0.0, -0.5, 0.0) * size, 1e-12 * size)
}

test "a contact's points are as near as exact arithmetic says, for any shape" (seed: u64) {
  var rng = random.new(seed)
  for trial in 0..10 {
    (pair, split) = (awkward.pair(trial % 2 == 0), 1 + trial % 2)
    corners = awkward.features(edit rng, trial % 2 == 0)
    Contact { points, distance, weights, normal, .. } = Contact(pair, 0.0, corners, false)
    truth = exact.distance(pair, corners, corners, 0.0).root()
    expect (distance - truth).abs() <= 1e-15

    expect weights.all(weight => 0.0 <= weight <= 1.0)
    for feature, (from, to) in [(0, split), (split, 4)] {
      var blended = vec3(0.0, 0.0, 0.0)
      for k in from..to { blended = blended + corners[k] * weights[k] }
      expect is_at(blended, points[feature], 1e-15)
      expect (weights[from..to].sum() - 1.0).abs() <= 1e-15
    }

    // Near a minimum, a distance that's right to 16 places only fixes a point to 8.
    direction = normal else {
      expect truth <= 1e-15
      continue
    }

    expect (direction.length() - 1.0).abs() <= 1e-15
    expect (direction.dot(points[0] - points[1]) - truth).abs() <= 2e-15
    expect is_at(direction * distance, points[0] - points[1], 1e-15 + 1e-7 * distance.sqrt())
  }
}
