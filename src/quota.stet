// How much a tablet may add to the history in a day. History is never removed, so without this one
// faulty tablet could soon fill the server for them all.
import error
import time
import ./state { CheckIn }

const daily_quota = 2_000_000

// Returns what the tablet will have added on the day of this reading, or fails if that's too much.
pub fn charge(last: CheckIn?, added: Int, reading: Moment) -> Int {
  total = added_on(time.date(reading), last) + added
  if total > daily_quota {
    fail error.new(429, "this tablet has reported too many changes today", code: "over_quota")
  }

  total
}

fn added_on(day: time.Date, last: CheckIn?) -> Int {
  if last is some(check_in) and time.date(check_in.approval.granted_at) == day {
    check_in.added_today
  } else {
    0
  }
}
