// Where each vertex goes in an advance: along its line until it's stopped, and then nowhere.

import ./hull { Point }
import ./motion { Motion }
import ./pairs { Pair }
import ./search { Tick, fraction_at, ticks_per_step }

// Vertices are stopped in batches, which are numbered from 1. What was worked out about a pair
// holds until a later round stops one of its moving vertices.
pub type Round = Size

// Since its latest stop, each vertex has been on the line from `from` at time 0 to `to` at time 1,
// so a step's bounds apply to those. A vertex that hasn't been stopped has a stop of
// `ticks_per_step`, and one whose line hasn't changed has a round of 0.
pub type Paths {
  pub readonly start: [Point],
  pub readonly end: [Point],
  pub readonly from: List<Point>,
  pub readonly to: List<Point>,
  pub readonly stops: List<Tick>,
  rounds: List<Round>,
}

// The positions have to be finite.
pub fn Paths.new(start: [Point], end: [Point]) -> Paths {
  require start.size == end.size

  Paths {
    start,
    end,
    from: copy start,
    to: copy end,
    stops: List.filled(start.size, ticks_per_step),
    rounds: List.filled(start.size, 0),
  }
}

// Only a vertex's first stop counts. Returns whether it was moving.
pub fn Paths.stop(edit self, vertex: Int, at: Tick, round: Round) -> Bool {
  require at < ticks_per_step

  if @stops[vertex] < ticks_per_step { return false }
  @stops[vertex] = at
  position = position_at(@start[vertex], @end[vertex], fraction_at(at))
  (@from[vertex], @to[vertex]) = (position, position)
  if @start[vertex] == @end[vertex] { return false }

  @rounds[vertex] = round
  true
}

// Nothing is worked out after this, so it needs no round.
pub fn Paths.stop_the_rest(edit self, at: Tick) {
  for vertex in 0..@stops.size { _ = @stop(vertex, at, 0) }
}

pub fn Paths.is_moving(self, vertex: Int) -> Bool { @from[vertex] != @to[vertex] }

// The latest round that changed how any of these vertices move.
pub fn Paths.round_of(self, vertices: [Int]) -> Round {
  var latest: Round = 0
  for vertex in vertices { latest = max(latest, @rounds[vertex]) }
  latest
}

// How the pair moves since its latest stop.
pub fn Paths.motion_of(self, pair: Pair) -> Motion {
  Motion.resumed(pair, @start, @end, @from, @to)
}

fn position_at(start: Point, end: Point, time: F64) -> Point {
  if time == 0.0 or start == end { return start }

  // The way from one to the other may be longer than the largest float, but half of it isn't.
  if (end - start).is_finite() {
    start.mix(end, time)
  } else {
    (start * 0.5).mix(end * 0.5, time) * 2.0
  }
}
