// Which country each of a worker's days belongs to.
import time { DayNumber }

// A hire or a transfer made the country the worker's home, at some time on that day. A worker's
// stays are listed in the order that they happened, and several may begin on one day.
pub data Stay { country: Text, since: DayNumber }

// Both days are included.
pub data Run { first: DayNumber, last: DayNumber }

pub spec fn home_at_end_of(stays: [Stay], day: Int) -> Text? {
  latest = stays.last() else return none
  if latest.since <= day { latest.country } else { home_at_end_of(stays[..stays.size - 1], day) }
}

// The worker's home on a day, and the last day up to `to` before another stay begins.
fn stretch_from(stays: [Stay], first: DayNumber, to: DayNumber) -> (Text?, DayNumber) {
  var home: Text? = none, last = to
  for stay in stays {
    if stay.since <= first { home = stay.country } else { last = min(last, stay.since - 1) }
  }

  (home, last)
}

pub fn runs_in(stays: [Stay], country: Text, from: DayNumber, to: DayNumber) -> List<Run> {
  var runs = List<Run>(), first: Int = from
  while first <= to {
    (home, last) = stretch_from(stays, first, to)
    if home == country {
      if runs.last() is some(previous) and previous.last + 1 == first {
        runs[runs.size - 1].last = last
      } else {
        runs.push(Run { first, last })
      }
    }

    first = last + 1
  }

  runs
}
