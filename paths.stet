// Where each vertex goes in an advance: along its line until it's stopped, and then nowhere.

import ./hull { Point }
import ./motion { Motion }
import ./pairs { Pair }
import ./ticks { Tick, fraction_at, ticks_per_step }

// Vertices are stopped in batches, which are numbered from 1. What was worked out about a pair
// holds until a later round stops one of its moving vertices.
pub type Round = Size

// Since its latest stop, each vertex has been on the line from `from` at time 0 to `to` at time 1,
// so a step's bounds apply to those. A vertex that hasn't been stopped has a stop of
// `ticks_per_step`, and one whose line hasn't changed has a round of 0.
pub type Paths {
  pub readonly start: [Point],
  pub readonly end: [Point],
  pub readonly from: List<Point>,
  pub readonly to: List<Point>,
  pub readonly stops: List<Tick>,
  // The stops so far are all from `earliest` to `latest`, and no new one may be before that.
  pub readonly earliest: Tick,
  pub readonly latest: Tick,
  rounds: List<Round>,
}
  claim @end.size == @start.size and @to.size == @start.size and @stops.size == @start.size
  claim @earliest <= @latest
  claim every stop in @stops { @earliest <= stop <= @latest or stop == ticks_per_step }
  claim every vertex, stop in @stops {
    identical(@to[vertex], position_at(@start[vertex], @end[vertex], stop))
  }

// The positions have to be finite.
pub fn Paths.new(start: [Point], end: [Point], earliest: Tick = 0) -> Paths {
  require start.size == end.size
  claim identical(result.start, start)
    and identical(result.end, end)
    and result.earliest == earliest
  claim every stop in result.stops { stop == ticks_per_step }

  Paths {
    start,
    end,
    from: copy start,
    to: copy end,
    stops: List.filled(start.size, ticks_per_step),
    earliest,
    latest: earliest,
    rounds: List.filled(start.size, 0),
  }
}

// Only a vertex's first stop counts. Returns whether it was moving.
pub fn Paths.stop(edit self, vertex: Int, at: Tick, round: Round) -> Bool {
  require @latest <= at < ticks_per_step
  claim @continues(old self) and @latest == at
  claim 0 <= vertex < @stops.size and every other, stop in old @stops {
    @stops[other] == if other == vertex { min(stop, at) } else { stop }
  }

  @latest = at
  if @stops[vertex] < ticks_per_step { return false }
  @stops[vertex] = at
  position = position_at(@start[vertex], @end[vertex], at)
  (@from[vertex], @to[vertex]) = (position, position)
  if @start[vertex] == @end[vertex] { return false }

  @rounds[vertex] = round
  true
}

// Nothing is worked out after this, so it needs no round.
pub fn Paths.stop_the_rest(edit self, at: Tick) {
  claim @continues(old self)
  claim every vertex, stop in old @stops { @stops[vertex] == min(stop, at) }

  for vertex in 0..@stops.size { _ = @stop(vertex, at, 0) }
}

pub fn Paths.is_moving(self, vertex: Int) -> Bool { @from[vertex] != @to[vertex] }

// The latest round that changed how any of these vertices move.
pub fn Paths.round_of(self, vertices: [Int]) -> Round {
  var latest: Round = 0
  for vertex in vertices { latest = max(latest, @rounds[vertex]) }
  latest
}

// How the pair moves since its latest stop.
pub fn Paths.motion_of(self, pair: Pair) -> Motion {
  Motion.resumed(pair, @start, @end, @from, @to)
}

fn position_at(start: Point, end: Point, tick: Tick) -> Point {
  if tick == ticks_per_step { return end }
  if tick == 0 or start == end { return start }
  time = fraction_at(tick)

  // The way from one to the other may be longer than the largest float, but half of it isn't.
  if (end - start).is_finite() {
    start.mix(end, time)
  } else {
    (start * 0.5).mix(end * 0.5, time) * 2.0
  }
}

// Only stops have come between them.
pub spec fn Paths.continues(self, before: Paths) -> Bool {
  identical(@start, before.start) and identical(@end, before.end) and @earliest == before.earliest
}
