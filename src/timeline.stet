// Things that change over time, and are kept as a log of what they became and when.
import time

pub data Dated<T> { at: Moment, value: T }

// The `until` of a span that hasn't ended.
pub const open_end = Moment.from_ms(time.max_millis)

// The time from `from` up to, but not including, `until`. It's empty unless `from` is earlier.
pub data Span { from: Moment, until: Moment }

pub spec fn Span.includes(self, moment: Moment) -> Bool { @from <= moment < @until }

pub spec fn covers(spans: [Span], moment: Moment) -> Bool {
  any span in spans { span.includes(moment) }
}

// Whether none is empty, and each ends before the next begins.
pub spec fn are_apart(spans: [Span]) -> Bool {
  every later in 0..spans.size {
    spans[later].from < spans[later].until
      and every earlier in 0..later { spans[earlier].until < spans[later].from }
  }
}

pub fn Span.is_empty(self) -> Bool { @from >= @until }

pub fn Span.length(self) -> Duration {
  if @is_empty() { 0s } else { @until - @from }
}

pub fn Span.clipped_to(self, other: Span) -> Span {
  claim every moment: Moment {
    (result.from <= moment < result.until)
      == (@from <= moment < @until and other.from <= moment < other.until)
  }

  Span { from: max(@from, other.from), until: min(@until, other.until) }
}

pub fn Span.overlaps(self, other: Span) -> Bool { not @clipped_to(other).is_empty() }

pub fn Span.overlaps_any(self, others: [Span]) -> Bool {
  claim result == any moment: Moment { @includes(moment) and covers(others, moment) }

  others.any(other => @overlaps(other))
}

// Joins the spans that touch or overlap, and returns them in order.
pub fn merged(spans: [Span]) -> List<Span> {
  claim every moment: Moment { covers(result, moment) == covers(spans, moment) }
  claim if every span in spans { span.from < span.until } { are_apart(result) }

  var joined = List<Span>()
  sorted = spans.sorted_by(each => each.from)
  for done, span in sorted {
    invariant every moment: Moment { covers(joined, moment) == covers(sorted[..done], moment) }
    invariant every each in joined {
      every at in done..sorted.size { each.from <= sorted[at].from }
    }

    if edit joined.last() is some(last) and span.from <= last.until {
      last.until = max(last.until, span.until)
    } else {
      joined.push(span)
    }
  }

  joined
}

pub data Period<T> { span: Span, value: T }

// The value of the last entry that had been made by then.
pub spec fn value_at<T: Copy + Owned>(log: [Dated<T>], moment: Moment) -> T? {
  at = try log.find_last_where(entry => entry.at <= moment)
  log[at].value
}

// Whether none is empty or goes past `open_end`, and they're in order with no overlaps.
pub spec fn are_in_order<T: Copy + Owned>(periods: [Period<T>]) -> Bool {
  every later in 0..periods.size {
    span = periods[later].span
    span.from < span.until <= open_end
      and every earlier in 0..later { periods[earlier].span.until <= span.from }
  }
}

// Each period has the log's value throughout, and there's one whenever the log has a value.
pub spec fn are_periods_of<T: Copy + Owned>(found: [Period<T>], log: [Dated<T>]) -> Bool {
  are_right = every period in found {
    every moment: Moment {
      if period.span.includes(moment) { identical(value_at(log, moment), some(period.value)) }
    }
  }

  are_right and are_in_order(found) and every moment: Moment {
    if moment < open_end and value_at(log, moment) is not none { has_period(found, moment) }
  }
}

pub spec fn has_period<T: Copy + Owned>(periods: [Period<T>], moment: Moment) -> Bool {
  any period in periods { period.span.includes(moment) }
}

// Returns when each of a log's values held, in order and with no overlaps. Entries from before
// there was log time may be out of order, and then the later one wins for the time that they share.
pub fn periods<T: Copy + Owned>(log: [Dated<T>]) -> List<Period<T>> {
  claim are_periods_of(result, log)

  var found = List<Period<T>>(), until = open_end
  for at, entry in reverse log {
    invariant until <= open_end and every later in at..log.size { until <= log[later].at }
    invariant every period in found {
      until <= period.span.from < period.span.until <= open_end and every moment: Moment {
        if period.span.includes(moment) { identical(value_at(log, moment), some(period.value)) }
      }
    }

    invariant every moment: Moment {
      if until <= moment < open_end {
        any period in found { period.span.includes(moment) }
      }
    }

    if entry.at >= until { continue }
    found.push(Period { span: Span { from: entry.at, until }, value: entry.value })
    until = entry.at
  }

  found.reverse()
  found
}
