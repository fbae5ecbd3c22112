// When a revision that's dated ahead takes effect, and where its changes then go in a history.
//
// Its changes are saved when it's recorded, like any others, and nothing is written when its time
// comes. They count once the clock has reached that time. So taking effect can't be late, be
// refused for want of room, or be left half done.
//
// This knows nothing of moves and withdrawals, which `timing` applies to the changes first.
part proofs/schedule

import ./log_time { LogClock }
import ./names { Name }
import ./pages { Change }

// `effective_at` is by the clock, and `since` is the log time at which the revision was given it.
pub data DatedAhead { effective_at: Moment, since: Moment }

// Whether its time is still to come.
pub fn DatedAhead.is_ahead(self, clock: LogClock) -> Bool {
  claim result == (clock.now < clock.first_reaching(@effective_at, @since))

  clock.time_reaching(@effective_at, @since) is none
}

// Each change of a revision that's dated ahead carries that date.
pub fn date_in(change: Change) -> DatedAhead? {
  DatedAhead { effective_at: try change.effective_at, since: change.at }
}

pub fn is_ahead(change: Change, clock: LogClock) -> Bool {
  claim result
    == (change.effective_at is some(due) and clock.now < clock.first_reaching(due, change.at))

  date_in(change) is some(date) and date.is_ahead(clock)
}

// Returns a page's history as it stands at the clock's time, given the changes that are saved for
// it. One that's dated ahead is left out until its time, and then is as if recorded at that moment.
pub fn history(take changes: List<Change>, clock: LogClock) -> List<Change> {
  claim result == history_by(old changes, clock)

  proof waiting_does_nothing(changes, clock)
  changes.retain(change => not is_ahead(change, clock))
  spec kept = changes
  for next in 0..changes.size {
    invariant changes.size == kept.size and changes[next..] == kept[next..]
    invariant changes[..next] == history_by(kept[..next], clock)

    at = changes[next].at
    if changes[next].effective_at is some(due) {
      changes[next].at = clock.time_reaching(due, since: at) else panic("its time has come")
    } else {
      place = place_for(changes[..next], at)
      if place < next {
        change = changes.remove(next)
        changes.insert(place, change)
      }
    }
  }

  changes
}

// A change that was made at this time goes before those that were still waiting then. This doesn't
// sort by date, since a history from before log time (saved/0002) may be dated out of order.
fn place_for(changes: [Change], at: Moment) -> Size {
  last = changes.find_last_where(each => each.effective_at is none or each.at <= at) else return 0
  last + 1
}

pub spec fn history_by(saved: [Change], clock: LogClock) -> [Change] {
  claim result.size <= saved.size
  claim if every change in saved { change.effective_at is none } { result == saved }
  claim every change in result { change.effective_at is none or change.at <= clock.now }

  last = saved.last() else return []
  earlier = history_by(saved[..saved.size - 1], clock)
  if last.effective_at is some(due) {
    at = clock.first_reaching(due, last.at)
    return if at <= clock.now { earlier + [Change { ..last, at }] } else { earlier }
  }

  placed(earlier, last)
}

spec fn placed(earlier: [Change], added: Change) -> [Change] {
  before = earlier.find_last_where(each => each.effective_at is none or each.at <= added.at) else -1
  earlier[..before + 1] + [added] + earlier[before + 1..]
}
