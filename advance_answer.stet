// Turns the stops and meetings of an advance into what its caller sees.

part proofs/advance_answer

import ./advancer { Meeting, explains, is_at_last_stop }
import ./contact { Contact }
import ./hull { Point }
import ./motion { Motion }
import ./pairs { rank }
import ./paths { Paths }
import ./ticks { Tick, fraction_at, fractions_are_in_order, ticks_per_step }

pub data AdvanceAnswer { fractions: List<F64>, positions: List<Point>, contacts: List<Contact> }

// If the budget ran out, all that had no contact stops at that tick.
pub fn AdvanceAnswer.new(
  take paths: Paths,
  meetings: [Meeting],
  ran_out_at: Tick?,
) -> AdvanceAnswer {
  proved require explains(meetings, paths.stops)
  claim result.is_on_paths(old paths.start, old paths.end)
  claim every fraction in result.fractions { fraction >= fraction_at(old paths.earliest) }
  claim if (ran_out_at else ticks_per_step) == old paths.earliest {
    every fraction in result.fractions { fraction == fraction_at(old paths.earliest) }
  }

  claim result.stops_by_each_contact() and is_in_time_order(result.contacts)
  claim ran_out_at is not none or result.stops_only_at_contacts()

  ordered = in_time_order(meetings, proof_only(paths.stops))
  contacts = ordered.map(meeting => contact_of(meeting, paths))
  prove is_in_time_order(contacts) by { keeps_order(contacts, ordered, paths.stops) }

  spec before = paths.stops
  if ran_out_at is some(at) { paths.stop_the_rest(at) }
  spec after = paths
  answer = AdvanceAnswer { fractions: paths.stops.map(fraction_at), positions: paths.to, contacts }
  proof follows_paths(answer, after)
  proof stops_by_each(answer, ordered, before, after)
  answer
}

fn contact_of(meeting: Meeting, paths: Paths) -> Contact {
  claim result.pair == meeting.pair and identical(result.time, fraction_at(meeting.at))

  Meeting { pair, at } = meeting
  began_touching = at == 0 and Motion(pair, paths.start, paths.end).begins_touching()
  Contact(pair, fraction_at(at), paths.to, began_touching)
}

// Returns each meeting once, by time and then as a step orders pairs.
fn in_time_order(meetings: [Meeting], stops: ProofOnly<List<Tick>>) -> List<Meeting> {
  proved require explains(meetings, stops)
  claim explains(result, stops)
  claim every i in 0..result.size, j in 0..i { comes_before(result[j], result[i]) }

  var ordered = copy meetings
  ordered.sort_with(comes_before)
  prove every i in 0..ordered.size, j in 0..i { not comes_before(ordered[i], ordered[j]) }
  prove every a in ordered { is_at_last_stop(a, stops) }
  prove every a in ordered, b in ordered { a == b or comes_before(a, b) or comes_before(b, a) } by {
    is_total(a, b, stops)
  }

  ordered.dedup()
  prove every meeting in meetings { ordered.has(meeting) }
  prove every meeting in ordered { meetings.has(meeting) }
  ordered
}

fn comes_before(a: Meeting, b: Meeting) -> Bool {
  (early, late) = (fraction_at(a.at), fraction_at(b.at))
  early < late or (early == late and rank(a.pair) < rank(b.pair))
}

// Each vertex is where its fraction says, and that's exact at either end or if it lay still.
pub spec fn AdvanceAnswer.is_on_paths(self, start: [Point], end: [Point]) -> Bool {
  @fractions.size == start.size
    and @positions.size == start.size
    and end.size == start.size
    and every vertex, fraction in @fractions {
      is_on_path(@positions[vertex], start[vertex], end[vertex], fraction)
    }
}

spec fn is_on_path(position: Point, start: Point, end: Point, fraction: F64) -> Bool {
  if fraction == 1.0 { return identical(position, end) }
  if fraction == 0.0 or start == end { return 0.0 <= fraction < 1.0 and identical(position, start) }
  0.0 < fraction < 1.0
    and (not (end - start).is_finite() or identical(position, start.mix(end, fraction)))
}

// No vertex goes on past a contact that it's in.
pub spec fn AdvanceAnswer.stops_by_each_contact(self) -> Bool {
  every contact in @contacts, vertex in contact.pair.vertices() {
    0 <= vertex < @fractions.size and @fractions[vertex] <= contact.time < 1.0
  }
}

// Each vertex that stops is in a contact at that time.
pub spec fn AdvanceAnswer.stops_only_at_contacts(self) -> Bool {
  every vertex, fraction in @fractions {
    fraction == 1.0 or any contact in @contacts {
      contact.time == fraction and contact.pair.vertices().has(vertex)
    }
  }
}

// They're in order of time and then of pair, and no pair is there twice.
pub spec fn is_in_time_order(contacts: [Contact]) -> Bool {
  every i in 0..contacts.size, j in 0..i {
    (a, b) = (contacts[j], contacts[i])
    a.pair != b.pair and (a.time < b.time or (a.time == b.time and rank(a.pair) < rank(b.pair)))
  }
}
