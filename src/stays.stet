// Which country each of a worker's days belongs to.
import time { DayNumber }

// A hire or a transfer made the country the worker's home, at some time on that day. A worker's
// stays are listed in the order that they happened, and several may begin on one day.
pub data Stay { country: Text, since: DayNumber }

// Both days are included.
pub data Run { first: DayNumber, last: DayNumber }

pub spec fn home_at_end_of(stays: [Stay], day: Int) -> Text? {
  latest = stays.last() else return none
  if latest.since <= day { latest.country } else { home_at_end_of(stays[..stays.size - 1], day) }
}

// The worker's home on a day, and the last day up to `to` before another stay begins.
fn stretch_from(stays: [Stay], first: DayNumber, to: DayNumber) -> (Text?, DayNumber) {
  require first <= to
  claim first <= result.1 <= to
  claim every day in first..=result.1 { home_at_end_of(stays, day) == result.0 }

  var home: Text? = none, last = to
  for stay in stays {
    if stay.since <= first { home = stay.country } else { last = min(last, stay.since - 1) }
  }

  (home, last)
}

pub spec fn covers(runs: [Run], day: Int) -> Bool {
  any run in runs { run.first <= day <= run.last }
}

pub fn runs_in(stays: [Stay], country: Text, from: DayNumber, to: DayNumber) -> List<Run> {
  claim every day: Int {
    covers(result, day) == (from <= day <= to and home_at_end_of(stays, day) == country)
  }

  // They're in order, none is empty, and there's a break between any two.
  claim every run in result { run.first <= run.last }
  claim every at in 1..result.size { result[at - 1].last + 1 < result[at].first }

  var runs = List<Run>(), first: Int = from
  while first <= to {
    invariant first == from or from <= first <= to + 1
    invariant every run in runs { run.first <= run.last < first }

    // The days before `first` are done.
    invariant every day: Int {
      covers(runs, day) == (from <= day < first and home_at_end_of(stays, day) == country)
    }

    (home, last) = stretch_from(stays, first, to)
    if home == country {
      if runs.last() is some(previous) and previous.last + 1 == first {
        runs[runs.size - 1].last = last
      } else {
        runs.push(Run { first, last })
      }
    }

    first = last + 1
  }

  runs
}

// No day since the hire is left unpaid, and none before every stay is paid.
pub proof fn days_have_a_home_from_the_hire(stays: [Stay], day: Int) {
  claim (home_at_end_of(stays, day) is not none) == any stay in stays { stay.since <= day }
}

pub proof fn no_day_is_paid_twice(
  stays: [Stay],
  a: Text,
  b: Text,
  from: DayNumber,
  to: DayNumber,
  day: Int,
) {
  claim if covers(runs_in(stays, a, from, to), day) and covers(runs_in(stays, b, from, to), day) {
    a == b
  }
}

pub proof fn a_move_leaves_earlier_days_alone(stays: [Stay], move: Stay, day: Int) {
  claim if day < move.since {
    home_at_end_of(stays + [move], day) == home_at_end_of(stays, day)
  }
}
