// Things that change over time, and are kept as a log of what they became and when.
import time
import server/store

pub data Dated<T> { at: Moment, value: T }

// The `until` of a span that hasn't ended.
pub const open_end = Moment.from_ms(time.max_millis)

// The time from `from` up to, but not including, `until`. It's empty unless `from` is earlier.
pub data Span { from: Moment, until: Moment }

pub spec fn Span.includes(self, moment: Moment) -> Bool { @from <= moment < @until }

pub spec fn covers(spans: [Span], moment: Moment) -> Bool {
  any span in spans { span.includes(moment) }
}

// Whether none is empty, and each ends before the next begins.
pub spec fn are_apart(spans: [Span]) -> Bool {
  every later in 0..spans.size {
    spans[later].from < spans[later].until
      and every earlier in 0..later { spans[earlier].until < spans[later].from }
  }
}

pub fn Span.is_empty(self) -> Bool { @from >= @until }

pub fn Span.length(self) -> Duration {
  if @is_empty() { 0s } else { @until - @from }
}

pub fn Span.clipped_to(self, other: Span) -> Span {
  claim every moment: Moment {
    (result.from <= moment < result.until)
      == (@from <= moment < @until and other.from <= moment < other.until)
  }

  Span { from: max(@from, other.from), until: min(@until, other.until) }
}

pub fn Span.overlaps(self, other: Span) -> Bool { not @clipped_to(other).is_empty() }

pub fn Span.overlaps_any(self, others: [Span]) -> Bool {
  claim result == any moment: Moment { @includes(moment) and covers(others, moment) }

  others.any(other => @overlaps(other))
}

// How far this sticks out of the other, on either side. An end that hasn't come doesn't count.
pub fn Span.reach_beyond(self, other: Span) -> Duration {
  max(other.from - @from, if @until == open_end { 0s } else { @until - other.until })
}

// Returns the shortest span that has all of these in it.
pub fn hull(spans: [Span]) -> Span? {
  claim every moment: Moment {
    if covers(spans, moment) { result is some(whole) and whole.includes(moment) }
  }

  Span {
    from: try spans.map(span => span.from).min(),
    until: try spans.map(span => span.until).max(),
  }
}

// Joins the spans that touch or overlap, and returns them in order.
pub fn merged(spans: [Span]) -> List<Span> {
  claim every moment: Moment { covers(result, moment) == covers(spans, moment) }
  claim if every span in spans { span.from < span.until } { are_apart(result) }

  var joined = List<Span>()
  sorted = spans.sorted_by(each => each.from)
  for done, span in sorted {
    invariant every moment: Moment { covers(joined, moment) == covers(sorted[..done], moment) }
    invariant every each in joined {
      every at in done..sorted.size { each.from <= sorted[at].from }
    }

    if edit joined.last() is some(last) and span.from <= last.until {
      last.until = max(last.until, span.until)
    } else {
      joined.push(span)
    }
  }

  joined
}

pub data Period<T> { span: Span, value: T }

// A table of logs. A key is whose log it is, and then the entry's position.
pub type Logs<K: store.SavedKey, T: Copy + Owned> = store.Table<K, Dated<T>>

// The value of the last entry that had been made by then.
pub spec fn value_at<K: store.SavedKey, T: Copy + Owned>(
  logs: Logs<K, T>,
  whose: store.Prefix<K>,
  moment: Moment,
) -> T? {
  rows = logs.entries()
  at = try rows.find_last_where(row => whose.covers(row.0) and row.1.at <= moment)
  rows[at].1.value
}

// Whether none is empty or goes past `open_end`, and they're in order with no overlaps.
pub spec fn are_in_order<T: Copy + Owned>(periods: [Period<T>]) -> Bool {
  every later in 0..periods.size {
    span = periods[later].span
    span.from < span.until <= open_end
      and every earlier in 0..later { periods[earlier].span.until <= span.from }
  }
}

// Each period has the log's value throughout, and there's one whenever the log has a value within
// the window.
pub spec fn are_periods_of<K: store.SavedKey, T: Copy + Owned>(
  found: [Period<T>],
  logs: Logs<K, T>,
  whose: store.Prefix<K>,
  window: Span,
) -> Bool {
  are_right = every period in found {
    every moment: Moment {
      if period.span.includes(moment) {
        identical(value_at(logs, whose, moment), some(period.value))
      }
    }
  }

  are_right and are_in_order(found) and every moment: Moment {
    if window.includes(moment) and moment < open_end and value_at(logs, whose, moment) is not none {
      has_period(found, moment)
    }
  }
}

pub spec fn has_period<T: Copy + Owned>(periods: [Period<T>], moment: Moment) -> Bool {
  any period in periods { period.span.includes(moment) }
}

// Returns the periods that reach into the span, without going through the others.
pub fn during<T: Copy + Owned>(periods: [Period<T>], span: Span) -> [Period<T>] {
  proved require are_in_order(periods)
  claim every period in periods {
    if period.span.overlaps(span) {
      any found in result { identical(found, period) }
    }
  }

  rest = periods[periods.partition_point(period => period.span.until <= span.from)..]
  rest[..rest.partition_point(period => period.span.from < span.until)]
}

// Returns the whole of each period that reaches into the window, in order and with no overlaps. A
// log may be very long, so this reads back from its end, and no further than the window's start.
//
// Entries from before log time (saved/0002) may be out of order, and then the later one wins for
// the time that they share.
pub fn periods<K: store.SavedKey, T: Copy + Owned>(
  logs: Logs<K, T>,
  whose: store.Prefix<K>,
  window: Span,
) -> List<Period<T>> {
  require store.has_parts<K>()
  claim are_periods_of(result, logs, whose, window)

  var found = List<Period<T>>(), until = open_end
  for row in logs.all().under(whose).reversed() {
    invariant every key: K {
      if _rest.rows_left().get(key) is some(entry) {
        whose.covers(key) and identical(logs.row(key), some(entry))
      }
    }

    invariant every key: K, left: K {
      if whose.covers(key)
          and logs.row(key) is not none
          and _rest.rows_left().get(key) is none
          and _rest.rows_left().get(left) is not none {
        left < key
      }
    }

    invariant until <= open_end and every key: K {
      if whose.covers(key) and logs.row(key) is some(entry) and _rest.rows_left().get(key) is none {
        until <= entry.at
      }
    }

    invariant every later in 0..found.size {
      span = found[later].span
      until <= span.from < span.until <= open_end
        and every earlier in 0..later { span.until <= found[earlier].span.from }
    }

    invariant every period in found {
      every moment: Moment {
        if period.span.includes(moment) {
          identical(value_at(logs, whose, moment), some(period.value))
        }
      }
    }

    invariant every moment: Moment {
      if until <= moment < open_end and moment < window.until { has_period(found, moment) }
    }

    from = row.read(entry => entry.at)
    if from >= until { continue }
    prove every key: K {
      if whose.covers(key) and row.key() < key and logs.row(key) is some(entry) {
        until <= entry.at
      }
    }

    prove every moment: Moment {
      if from <= moment < until {
        identical(value_at(logs, whose, moment), some(row.value().value))
      }
    }

    if from < window.until {
      found.push(Period { span: Span { from, until }, value: row.value().value })
    }

    until = from
    if until <= window.from { break }
  }

  found.reverse()
  found
}
