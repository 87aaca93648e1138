import ./ticks { slice_from, whole_step }

type Instant = Int where 0 <= it <= 64
type Blur = Int where 0 <= it <= 8

// A stand-in for a pair, in a step of 64 ticks. It's in contact for an instant at `at`, or else
// just misses then, which takes a slice of at most `blur` ticks to see.
data Event { at: Instant, is_contact: Bool, blur: Blur }

const short_step = Span { from: 0, to: 64 }

fn judge_event(event: Event, span: Span) -> Verdict {
  if event.at < span.from or event.at > span.to { return :apart }
  if not event.is_contact {
    return if span.to - span.from <= max(event.blur, 1) { :apart } else { :unsure }
  }

  if event.at == span.from or event.at == span.to { :meets } else { :unsure }
}

fn limit_for(events: [Event], resolution: Tick, units: Size) -> Limit<Event>? {
  var budget = Budget(units)
  first_limit(events, short_step, resolution, edit budget, judge_event)
}

test "a search ends in the first slice with a contact, and blames just those in it" (
  events: List<Event>,
) {
  width = each(1, 4, 64)
  var expected: Limit<Event>? = none
  for from in 0..64 by width {
    blamed = events.filter(event => event.is_contact and from <= event.at <= from + width)
    if not blamed.is_empty() {
      expected = Limit { at: from, is_out_of_budget: false, blamed }
      break
    }
  }

  expect limit_for(events, width, 1_000_000) == expected
}

test "searching a step in two parts finds the same limit, wherever between slices it's cut" (
  events: List<Event>,
) {
  cut = 4 * each(1..16)
  var budget = Budget(1_000_000)
  found = first_limit(events, Span { from: 0, to: cut }, 4, edit budget, judge_event)
    else first_limit(events, Span { from: cut, to: 64 }, 4, edit budget, judge_event)
  expect found == limit_for(events, 4, 1_000_000)
}

test "with less budget a search gives the same answer, or an earlier one that says so" (
  events: List<Event>,
  units: u8,
) {
  full = limit_for(events, 4, 1_000_000)
  short = limit_for(events, 4, units)
  if short == full { return }
  limit = short else panic("it called the step clear without finishing")
  expect limit.is_out_of_budget and not limit.blamed.is_empty()
  expect limit.at <= (full?.at else 64)
}

test "each judgment in a search of many suspects costs one unit" {
  var budget = Budget(100)
  event = Event { at: 40, is_contact: true, blur: 0 }

  // It judges 0-64, 0-32, 32-64, 32-48 and 32-40.
  expect first_limit([event], short_step, 8, edit budget, judge_event)?.at == 32
  expect budget.left == 95
  expect limit_for([event], 8, 5)?.is_out_of_budget == false
  expect limit_for([event], 8, 4) == Limit { at: 32, is_out_of_budget: true, blamed: [event] }
}

test "a tick that can't be cleared counts as a contact" {
  var budget = Budget(100)
  expect first_limit([7], whole_step, 0, edit budget, (_, _) => :unsure)
    == Limit { at: 0, is_out_of_budget: false, blamed: [7] }
}

test "one suspect, from any tick, is cleared up to the slice that it meets in" (
  event: Event,
  from: Instant,
) {
  grain = each(1, 4, 32)
  if from == 64 { return }

  var budget = Budget(1000), span = Span { from, to: 64 }, limit: Int? = none
  while limit is none and span.from < 64 {
    match first_slice(event, span, grain, edit budget, judge_event) {
      :cleared(until) => span = slice_from(until)
      :contact => limit = span.from
      :out_of_budget => panic("the budget is ample")
    }
  }

  // Only the slice that it sets off in may be cut short.
  expect (limit is not none) == (event.is_contact and from <= event.at)
  if limit is some(at) {
    expect at <= event.at <= at + grain and (at == from or (at % grain == 0 and at < event.at))
  }
}

test "each judgment of one suspect costs one unit" {
  // It judges 5-64, 5-32 and 5-16.
  (event, span) = (Event { at: 20, is_contact: true, blur: 0 }, Span { from: 5, to: 64 })
  var enough = Budget(3), short = Budget(2)
  expect first_slice(event, span, 1, edit enough, judge_event) == :cleared(16) and enough.left == 0
  expect first_slice(event, span, 1, edit short, judge_event) == :out_of_budget
}
