// Why what's true of ticks and meetings is true of fractions and contacts.

part of advance_answer

spec fn are_of(contacts: [Contact], meetings: [Meeting]) -> Bool {
  contacts.size == meetings.size and every i, contact in contacts {
    contact.pair == meetings[i].pair and identical(contact.time, fraction_at(meetings[i].at))
  }
}

spec fn AdvanceAnswer.is_of(self, paths: Paths) -> Bool {
  identical(@positions, paths.to)
    and @fractions.size == paths.stops.size
    and every vertex, stop in paths.stops { identical(@fractions[vertex], fraction_at(stop)) }
}

// A pair's time is its last stop, so it can't have two.
proof fn is_total(a: Meeting, b: Meeting, stops: [Tick]) {
  require is_at_last_stop(a, stops), is_at_last_stop(b, stops)
  claim a == b or comes_before(a, b) or comes_before(b, a)
}

proof fn keeps_order(contacts: [Contact], meetings: [Meeting], stops: [Tick]) {
  require are_of(contacts, meetings), every meeting in meetings { is_at_last_stop(meeting, stops) }
  require every i in 0..meetings.size, j in 0..i { comes_before(meetings[j], meetings[i]) }
  claim is_in_time_order(contacts)
}

proof fn follows_paths(answer: AdvanceAnswer, paths: Paths) {
  require answer.is_of(paths)
  claim answer.is_on_paths(paths.start, paths.end)
  claim every fraction in answer.fractions { fraction >= fraction_at(paths.earliest) }
}

proof fn stops_by_each(answer: AdvanceAnswer, meetings: [Meeting], before: [Tick], paths: Paths) {
  require answer.is_of(paths), are_of(answer.contacts, meetings)
  require every meeting in meetings { is_at_last_stop(meeting, before) }
  require before.size == paths.stops.size,
    every vertex, stop in before { paths.stops[vertex] <= stop }
  claim answer.stops_by_each_contact()

  prove every i, contact in answer.contacts {
    every vertex in contact.pair.vertices() {
      0 <= vertex < before.size and answer.fractions[vertex] <= contact.time < 1.0
    }
  } by {
    fractions_are_in_order(paths.stops[vertex], meetings[i].at)
  }
}
