// Things that change over time, and are kept as a log of what they became and when.
import time

pub data Dated<T> { at: Moment, value: T }

// The `until` of a span that hasn't ended.
pub const open_end = Moment.from_ms(time.max_millis)

// The time from `from` up to, but not including, `until`. It's empty unless `from` is earlier.
pub data Span { from: Moment, until: Moment }

pub fn Span.is_empty(self) -> Bool { @from >= @until }

pub fn Span.length(self) -> Duration {
  if @is_empty() { 0s } else { @until - @from }
}

pub fn Span.clipped_to(self, other: Span) -> Span {
  claim every moment: Moment {
    (result.from <= moment < result.until)
      == (@from <= moment < @until and other.from <= moment < other.until)
  }

  Span { from: max(@from, other.from), until: min(@until, other.until) }
}

pub fn Span.overlaps(self, other: Span) -> Bool { not @clipped_to(other).is_empty() }

pub fn Span.overlaps_any(self, others: [Span]) -> Bool { others.any(other => @overlaps(other)) }

// Joins the spans that touch or overlap, and returns them in order.
pub fn merged(spans: [Span]) -> List<Span> {
  var joined = List<Span>()
  for span in spans.sorted_by(each => each.from) {
    if edit joined.last() is some(last) and span.from <= last.until {
      last.until = max(last.until, span.until)
    } else {
      joined.push(span)
    }
  }

  joined
}

pub data Period<T> { span: Span, value: T }

// Returns when each of a log's values held, in order and with no overlaps. Entries from before
// there was log time may be out of order, and then the later one wins for the time that they share.
pub fn periods<T: Copy + Owned>(log: [Dated<T>]) -> List<Period<T>> {
  var found = List<Period<T>>(), until = open_end
  for entry in reverse log {
    if entry.at >= until { continue }
    found.push(Period { span: Span { from: entry.at, until }, value: entry.value })
    until = entry.at
  }

  found.reverse()
  found
}
