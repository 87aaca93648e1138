// Halves time to find the first contact among many suspects. All of them go through the step
// together, earliest slice first, so no work is spent refining a contact that an earlier one makes
// moot, and wherever the budget runs out, everything before that point has been cleared.

import ./budget { Budget }
import ./motion { Verdict }
import ./ticks { Span, Tick }

// What ends a step early. Every suspect is clear until `at`. `blamed` has those that meet in the
// slice that begins there, or if the budget ran out, those that were still to be judged in it.
pub data Limit<T: Plain> { at: Tick, is_out_of_budget: Bool, blamed: List<T> }

type Finding = clear | contact | out_of_budget

// How far one suspect got: it's clear until a later tick, or else it didn't get past its first.
pub type Progress = cleared(Tick) | contact | out_of_budget

// Returns none if every suspect is clear for the whole span. A contact is placed to within
// `resolution` ticks. Each call of `judge` costs one unit of the budget.
pub fn first_limit<T: Plain + Equal>(
  suspects: [T],
  span: Span,
  resolution: Tick,
  edit budget: Budget,
  judge: pure fn(T, Span) -> Verdict,
) -> Limit<T>? {
  claim ask.calls.size == old budget.left - budget.left
  claim budget.left <= old budget.left
  claim if result is some(limit) and limit.is_out_of_budget { budget.left < suspects.size }
  claim if result is some(limit) {
    span.from <= limit.at < span.to and not limit.blamed.is_empty()
  }

  claim every suspect in suspects {
    every tick in span.from..(result?.at else span.to) {
      any slice: Span {
        slice.from <= tick < slice.to and judge(suspect, slice) == :apart
      }
    }
  }

  claim if result is some(limit) {
    every suspect in limit.blamed { suspects.has(suspect) }
  }

  claim if result is some(limit) and not limit.is_out_of_budget {
    every suspect in limit.blamed {
      any slice: Span {
        limit.at <= slice.from
          and slice.to <= limit.at + max(resolution, 1)
          and is_contact(judge(suspect, slice), slice)
      }
    }
  }

  decreases span.to - span.from

  if suspects.is_empty() { return none }
  if span.to - span.from <= max(resolution, 1) { return settle(suspects, span, edit budget, judge) }
  if not budget.spend(suspects.size) {
    return Limit { at: span.from, is_out_of_budget: true, blamed: copy suspects }
  }

  remaining = suspects.filter(suspect => ask(judge, suspect, span) != :apart)

  // allow(deep-input): the ticks in each part differ in fewer bits, and there are only 52
  first_limit(remaining, span.first_part(), resolution, edit budget, judge)
    else first_limit(remaining, span.second_part(), resolution, edit budget, judge)
}

// Takes one suspect through the longest first part of the span that it can clear. A contact is
// within `grain` ticks of the span's start. Each call of `judge` costs one unit of the budget.
pub fn first_slice<T: Plain>(
  suspect: T,
  span: Span,
  grain: Tick,
  edit budget: Budget,
  judge: pure fn(T, Span) -> Verdict,
) -> Progress {
  claim ask.calls.size == old budget.left - budget.left
  claim if result == :out_of_budget { budget.left == 0 }
  claim if result is :cleared(until) {
    span.from < until <= span.to and every tick in span.from..until {
      any slice: Span {
        slice.from <= tick < slice.to and judge(suspect, slice) == :apart
      }
    }
  }

  claim if result == :contact {
    any slice: Span {
      span.from <= slice.from
        and slice.to <= span.from + max(grain, 1)
        and is_contact(judge(suspect, slice), slice)
    }
  }

  var slice = span
  while slice.to - slice.from > max(grain, 1) {
    if not budget.spend(1) { return :out_of_budget }
    if ask(judge, suspect, slice) == :apart { return :cleared(slice.to) }
    slice = slice.first_part()
  }

  match examine(suspect, slice, edit budget, judge) {
    :clear => :cleared(slice.to)
    :contact => :contact
    :out_of_budget => :out_of_budget
  }
}

// The span is as short as the caller asked for, so all that's left is to say who meets in it.
fn settle<T: Plain + Equal>(
  suspects: [T],
  span: Span,
  edit budget: Budget,
  judge: pure fn(T, Span) -> Verdict,
) -> Limit<T>? {
  claim ask.calls.size == old budget.left - budget.left
  claim budget.left <= old budget.left
  claim if result is some(limit) and limit.is_out_of_budget { budget.left == 0 }
  claim if result is some(limit) { limit.at == span.from and not limit.blamed.is_empty() }
  claim if result is none {
    every suspect in suspects {
      every tick in span.from..span.to {
        any slice: Span {
          slice.from <= tick < slice.to and judge(suspect, slice) == :apart
        }
      }
    }
  }

  claim if result is some(limit) {
    every suspect in limit.blamed { suspects.has(suspect) }
  }

  claim if result is some(limit) and not limit.is_out_of_budget {
    every suspect in limit.blamed {
      any slice: Span {
        span.from <= slice.from and slice.to <= span.to and is_contact(judge(suspect, slice), slice)
      }
    }
  }

  var blamed = List<T>()
  for suspect in suspects {
    match examine(suspect, span, edit budget, judge) {
      :clear => {}
      :contact => blamed.push(suspect)
      :out_of_budget => return Limit {
        at: span.from,
        is_out_of_budget: true,
        blamed: copy suspects,
      }
    }
  }

  if blamed.is_empty() { none } else { Limit { at: span.from, is_out_of_budget: false, blamed } }
}

// Keeps halving below the resolution, so that a near miss isn't blamed for a contact. In one tick,
// a pair moves by less than the rounding margin, so a tick that can't be cleared is a contact.
fn examine<T: Plain>(
  suspect: T,
  span: Span,
  edit budget: Budget,
  judge: pure fn(T, Span) -> Verdict,
) -> Finding {
  claim ask.calls.size == old budget.left - budget.left
  claim budget.left <= old budget.left
  claim if result == :clear {
    every tick in span.from..span.to {
      any slice: Span {
        slice.from <= tick < slice.to and judge(suspect, slice) == :apart
      }
    }
  }

  claim if result == :contact {
    any slice: Span {
      span.from <= slice.from and slice.to <= span.to and is_contact(judge(suspect, slice), slice)
    }
  }

  claim if result == :out_of_budget { budget.left == 0 }
  decreases span.to - span.from

  if not budget.spend(1) { return :out_of_budget }
  verdict = ask(judge, suspect, span)
  if verdict == :apart { return :clear }
  if verdict == :meets or span.to - span.from == 1 { return :contact }

  // allow(deep-input): as in `first_limit`
  early = examine(suspect, span.first_part(), edit budget, judge)
  if early == :clear { examine(suspect, span.second_part(), edit budget, judge) } else { early }
}

// Every call of `judge` goes through here, so that claims can count them.
inline fn ask<T: Plain>(judge: pure fn(T, Span) -> Verdict, suspect: T, span: Span) -> Verdict {
  judge(suspect, span)
}

// The pair is at its floor at one end of the slice, or else it's one tick that can't be cleared.
pub spec fn is_contact(verdict: Verdict, slice: Span) -> Bool {
  verdict == :meets or (verdict == :unsure and slice.to - slice.from == 1)
}
