import ./by_hand { at }

type Hour = Int where 0 <= it <= 12

// Changes that the clock gives one time are dated a microsecond apart.
fn is_near(a: Duration, b: Duration) -> Bool { -1ms < a - b < 1ms }

test "log time always moves on, and reads back as the clock's time" (hours: List<Hour>) {
  var clock = LogClock {}
  times = hours.map(hour => clock.advance(at(hour)))
  for i in 1..times.size { expect times[i - 1] < times[i] }
  for i, time in times { expect is_near(clock.reading_at(time) - at(hours[i]), 0s) }
}

test "an hour counts once for each time that the clock passed it" (hours: List<Hour>, asked: Hour) {
  var clock = LogClock {}, last = 0, passes = 0
  for hour in hours {
    _ = clock.advance(at(hour))
    if last <= asked < hour { passes += 1 }
    last = hour
  }

  spans = clock.times_showing(Span { from: at(asked), until: at(asked + 1) })
  expect is_near(1us * spans.sum(span => span.length().micros()), 1h * passes)
  for i in 1..spans.size { expect spans[i - 1].until <= spans[i].from }
  expect clock.has_reached(at(asked)) == (asked <= (hours.max() else 0))
}

test "a time is reached when the clock next shows it, and stays reached" (
  earlier: List<Hour>,
  later: List<Hour>,
  due: Hour,
) {
  var clock = LogClock {}, reached: Moment? = none
  for hour in earlier { _ = clock.advance(at(hour)) }
  (since, reading) = (clock.now, at(due) + 30m)
  if reading <= clock.reading { return }

  for hour in later {
    _ = clock.advance(at(hour))
    time = clock.time_reaching(reading, since)
    if reached is none and hour > due {
      expect time is some(first) and first > since and clock.reading_at(first) == reading
      reached = time
    }

    expect time == reached
  }
}
