// Carries a step on from its first contact, stopping only the vertices that meet.
//
// Each pair that's in doubt waits in a queue, by the time that it has been cleared until, and the
// earliest is always taken further. So wherever the budget runs out, all before that is safe. When
// a vertex stops, its pairs in the queue no longer apply, and the lookout finds them afresh.

import ./budget { Budget }
import ./late_tree { LateTree }
import ./lookout { Lookout }
import ./motion { Motion }
import ./neighbors { Gaps }
import ./pairs { Pair, is_among }
import ./paths { Paths, Round }
import ./search { first_slice }
import ./shortlist { Scan, Suspect }
import ./ticks { Grain, Span, Tick, fraction_at, grain_for, slice_from, ticks_per_step }

// Two grains of this many ticks move a pair by less than is left of its allowance for rounding.
const least_grain = 16

pub data Meeting { pair: Pair, at: Tick }

// A suspect that's clear until its span, for so long as `round` is the latest to have changed it.
type Pursuit { suspect: Suspect, round: Round, span: Span }

// `meetings` have been found, but haven't stopped their vertices yet. `ties` has those that are a
// grain later than another, under each of their moving vertices. `contacts` may have a pair twice.
pub type Advancer {
  pub readonly paths: Paths,
  pub readonly contacts: List<Meeting>,
  gaps: Gaps,
  too_close: [Pair],
  grain: Grain,
  round: Round,
  lookout: Lookout,
  pursuits: Heap<Pursuit>,
  meetings: Heap<Meeting>,
  ties: Map<Int, List<Pair>>,
}
  claim explains(@contacts, @paths.stops)

fn is_behind(a: Pursuit, b: Pursuit) -> Bool { a.span.from < b.span.from }
fn is_earlier(a: Meeting, b: Meeting) -> Bool { a.at < b.at }

// It carries on from where a step's scan has got to. No vertex may have been stopped yet, and
// `too_close` has to be in order. A contact is placed to within `resolution` ticks.
pub fn Advancer.new(
  take paths: Paths,
  scan: Scan,
  too_close: [Pair],
  resolution: Tick,
) -> Advancer {
  proved require every stop in paths.stops { stop == ticks_per_step }
  claim identical(result.paths, old paths)

  // Rounding may put pairs that meet at one instant in neighboring slices, so two have to fit.
  grain = grain_for(max(resolution / 2, least_grain))
  var lookout = Lookout(LateTree(scan.swept, scan.walk.tree, scan.start, scan.end), grain)
  lookout.take_over(scan.walk.agenda)
  Advancer {
    paths,
    contacts: [],
    gaps: scan.gaps,
    too_close,
    grain,
    round: 0,
    lookout,
    pursuits: Heap(),
    meetings: Heap(),
    ties: Map(),
  }
}

// Goes from a tick that all of a step's suspects are clear until, to the end of the step. If the
// budget runs out first, it returns a tick that's safe.
pub fn Advancer.run(edit self, suspects: [Suspect], from: Tick, edit budget: Budget) -> Tick? {
  require from < ticks_per_step
  claim tests_made() == old budget.left - budget.left
  claim if result is not none { budget.left == 0 }
  claim @paths.continues(old @paths)

  for suspect in suspects {
    pursuit = Pursuit { suspect, round: 0, span: Span { from, to: ticks_per_step } }
    if not @pursue(pursuit, edit budget) { return from }
  }

  loop {
    look_at = @lookout.next_due() else ticks_per_step
    now = min(look_at, @pursuits.peek()?.span.from else ticks_per_step)
    meet_at = @meetings.peek()?.at else ticks_per_step
    if now > meet_at + @grain or (now == ticks_per_step and meet_at < now) {
      @stop_all(meet_at)
    } else if now == ticks_per_step {
      return none
    } else {
      is_paid = if now == look_at { @look(now, edit budget) } else { @pursue_next(edit budget) }
      if not is_paid { return min(now, meet_at) }
    }
  }
}

// This and the two that follow return false if the budget ran out.
fn Advancer.look(edit self, now: Tick, edit budget: Budget) -> Bool {
  claim tests_made() == old budget.left - budget.left
  claim result or budget.left == 0

  pairs = @lookout.look(@paths, edit budget) else return false
  for pair in pairs {
    floor = @floor_of(pair, edit budget) else return false
    pursuit = Pursuit {
      suspect: Suspect { pair, floor },
      round: @paths.round_of(pair.vertices()),
      span: Span { from: now, to: ticks_per_step },
    }

    if not @pursue(pursuit, edit budget) { return false }
  }

  true
}

fn Advancer.pursue_next(edit self, edit budget: Budget) -> Bool {
  claim tests_made() == old budget.left - budget.left
  claim result or budget.left == 0

  pursuit = @pursuits.pop(is_behind) else panic("a pair is in doubt")
  @paths.round_of(pursuit.suspect.pair.vertices()) != pursuit.round or @pursue(pursuit, edit budget)
}

fn Advancer.pursue(edit self, pursuit: Pursuit, edit budget: Budget) -> Bool {
  claim tests_made() == old budget.left - budget.left
  claim result or budget.left == 0

  Suspect { pair, floor } = pursuit.suspect
  motion = @paths.motion_of(pair)
  progress = first_slice(floor, pursuit.span, @grain, edit budget, (least, slice) => {
    motion.judge(least, fraction_at(slice.from), fraction_at(slice.to))
  })

  match progress {
    :cleared(until) => if until < ticks_per_step {
      @pursuits.push(Pursuit { ..pursuit, span: slice_from(until) }, is_behind)
    }
    :contact => @add_meeting(Meeting { pair, at: pursuit.span.from })
    :out_of_budget => return false
  }

  true
}

// It's the floor that the pair began the call with. Only one that's reported as too close may have
// less than its gap, and measuring that costs a unit. Returns none if the budget ran out.
fn Advancer.floor_of(self, pair: Pair, edit budget: Budget) -> F64? {
  (motion, gap) = (Motion(pair, @paths.start, @paths.end), @gaps.of(pair))
  if not is_among(@too_close, pair) { return motion.gap_floor(gap) }
  if budget.spend(1) { motion.clearance(gap).floor } else { none }
}

fn Advancer.add_meeting(edit self, meeting: Meeting) {
  if @meetings.peek() is some(first) and first.at < meeting.at {
    for vertex in meeting.pair.vertices() {
      if @paths.is_moving(vertex) { @ties.get_or_insert(vertex, []).push(meeting.pair) }
    }
  }

  @meetings.push(meeting, is_earlier)
}

// Stops the pairs that meet at a tick, as one round. One that meets a grain later may really be
// tied with them, so if this would stop one of its vertices, it's a contact now.
fn Advancer.stop_all(edit self, at: Tick) {
  claim @paths.continues(old @paths)

  var pairs = List<Pair>(), stopped = List<Int>()
  while @meetings.peek()?.at == at {
    pairs.push((@meetings.pop(is_earlier) else panic("it has one")).pair)
  }

  @round += 1
  while pairs.pop() is some(pair) {
    // Each contact and its stops are made together, so neither is ever without the other.
    invariant explains(@contacts, @paths.stops)

    // A tie is still among the meetings after it has been stopped.
    if pair.vertices().all(vertex => @paths.stops[vertex] < at) { continue }

    for vertex in add_contact(Meeting { pair, at }, @round, edit @contacts, edit @paths) {
      stopped.push(vertex)
      if @ties.swap_remove(vertex) is some(tied) { pairs.extend(tied) }
    }
  }

  if not stopped.is_empty() { @lookout.note(stopped, at, @round) }
}

// Stops the pair's vertices, and returns those that were moving.
fn add_contact(
  contact: Meeting,
  round: Round,
  edit contacts: List<Meeting>,
  edit paths: Paths,
) -> List<Int> {
  proved require explains(contacts, paths.stops)
  proved require any vertex in contact.pair.vertices() {
    0 <= vertex < paths.stops.size and paths.stops[vertex] >= contact.at
  }

  claim explains(contacts, paths.stops)
  claim paths.continues(old paths)

  contacts.push(contact)
  var moving = List<Int>()
  vertices = contact.pair.vertices()
  for k in 0..4 {
    invariant k == 0 or contact.at < ticks_per_step and old paths.latest <= contact.at
    invariant old paths.latest <= paths.latest
    invariant every j in 0..k { 0 <= vertices[j] < paths.stops.size }
    invariant every vertex, stop in old paths.stops {
      paths.stops[vertex] == if vertices[..k].has(vertex) { min(stop, contact.at) } else { stop }
    }

    if paths.stop(vertices[k], contact.at, round) { moving.push(vertices[k]) }
  }

  moving
}

// Each contact is when the last of its vertices stopped, and each stop has a contact at its time.
pub spec fn explains(contacts: [Meeting], stops: [Tick]) -> Bool {
  (every contact in contacts { is_at_last_stop(contact, stops) }) and every vertex, stop in stops {
    stop == ticks_per_step
      or any contact in contacts { contact.at == stop and contact.pair.vertices().has(vertex) }
  }
}

pub spec fn is_at_last_stop(contact: Meeting, stops: [Tick]) -> Bool {
  [a, b, c, d] = contact.pair.vertices()
  contact.pair.is_within(stops.size)
    and contact.at < ticks_per_step
    and contact.at == max(max(stops[a], stops[b]), max(stops[c], stops[d]))
}

// How many slices have been judged so far, how many pairs measured, and how many parts compared.
pub spec fn tests_made() -> Int {
  search.ask.calls.size + shortlist.tests_made() + lookout.tests_made()
}
