// The time that history is dated by. It's the server's clock, except that it never goes back.
//
// Whether a tablet held a superseded page depends on the order of entries in several logs, and the
// clock can't be trusted with that. So when the clock is set back, log time carries on, and is
// ahead of it by that much from then on.
//
// It came with `State.clock` (saved/0002). Older changes and log entries have the clock's own time,
// so their dates may be out of order.
import ./timeline { open_end, Span }

// From the log time `at` on, log time is ahead of the clock by `lead`.
pub data Setback { at: Moment, lead: Duration }

// `now` is the log time at which the clock showed `reading`.
pub data LogClock {
  now: Moment = Moment.epoch(),
  reading: Moment = Moment.epoch(),
  setbacks: List<Setback> = [],
}

// Returns the log time for a new reading of the clock. It's later than the last one even if the
// clock has stood still, so a page that was held between two changes was held for some time.
pub fn LogClock.advance(edit self, reading: Moment) -> Moment {
  claim old @now < result < open_end and result == @now and @reading == reading
  claim (old @setbacks).is_prefix_of(@setbacks) and @follows(old self)
  claim if (old self).is_in_order() { @is_in_order() }

  next = @now + 1us
  if reading < @reading { @setbacks.push(Setback { at: next, lead: next - reading }) }
  @reading = reading
  @now = max(@time_for(reading), next)
  if @now >= open_end { panic("log time has reached the end of the year 9999") }
  @now
}

// Whether this could be that one, later on.
pub spec fn LogClock.follows(self, earlier: LogClock) -> Bool {
  earlier.now <= @now
    and earlier.setbacks.is_prefix_of(@setbacks)
    and every i in earlier.setbacks.size..@setbacks.size { earlier.now < @setbacks[i].at }
}

// This is true of a new one, and `advance` keeps it so.
pub spec fn LogClock.is_in_order(self) -> Bool {
  @time_for(@reading) <= @now < open_end and every later in 0..@setbacks.size {
    Setback { at, lead } = @setbacks[later]
    at <= @now and lead >= 0s and every earlier in 0..later {
      @setbacks[earlier].at <= at and @setbacks[earlier].lead <= lead
    }
  }
}

pub proof fn new_clock_is_in_order() { claim LogClock {}.is_in_order() }

// Returns what the clock showed at a log time.
pub fn LogClock.reading_at(self, time: Moment) -> Moment {
  claim every shown: Moment {
    if shown.micros() == @micros_shown(time) { result == shown }
  }

  time - (@setbacks.last_where(setback => setback.at <= time)?.lead else 0s)
}

spec fn LogClock.micros_shown(self, time: Moment) -> Int {
  at = @setbacks.find_last_where(setback => setback.at <= time) else return time.micros()
  time.micros() - @setbacks[at].lead.micros()
}

// Whether the clock has ever shown this time or a later one.
pub fn LogClock.has_reached(self, reading: Moment) -> Bool {
  reading <= @reading or @setbacks.any(setback => reading <= @reading_at(setback.at - 1us))
}

// Returns the log time at which the clock will show this, unless it's set back first.
pub fn LogClock.time_for(self, reading: Moment) -> Moment {
  reading + (@setbacks.last()?.lead else 0s)
}

// Returns the first log time, from `since` on, at which the clock showed this reading or a later
// one. It's none if that hasn't come yet.
pub fn LogClock.time_reaching(self, reading: Moment, since: Moment) -> Moment? {
  spec first = @first_reaching(reading, since)
  claim result == if first <= @now { some(first) } else { none }

  // **Never early.**
  claim if @is_in_order() and result is some(found) {
    since <= found <= @now and @micros_shown(found) >= reading.micros()
  }

  // **Never late.**
  claim every moment: Moment {
    if @is_in_order() and since <= moment <= @now and @micros_shown(moment) >= reading.micros() {
      result is some(found) and found <= moment
    }
  }

  var time = max(reading, since)
  for Setback { at, lead } in @setbacks {
    if at <= time { time = max(reading + lead, time) }
  }

  if time <= @now { time } else { none }
}

// The same, even if it's still to come.
pub spec fn LogClock.first_reaching(self, reading: Moment, since: Moment) -> Moment {
  delayed(@setbacks, reading, since)
}

spec fn delayed(setbacks: [Setback], reading: Moment, since: Moment) -> Moment {
  last = setbacks.last() else return max(reading, since)
  time = delayed(setbacks[..setbacks.size - 1], reading, since)
  if last.at <= time { max(reading + last.lead, time) } else { time }
}

// **Setting the clock back undoes nothing.** A time that was reached keeps its log time.
pub proof fn stays_reached(clock: LogClock, later: LogClock, reading: Moment, since: Moment) {
  require later.follows(clock) and clock.first_reaching(reading, since) <= clock.now

  claim later.first_reaching(reading, since) == clock.first_reaching(reading, since)

  too_late_to_delay(later.setbacks, clock.setbacks.size, reading, since)
}

// And a time that hadn't been reached is reached later, if at all.
pub proof fn reached_alike(clock: LogClock, later: LogClock, reading: Moment, since: Moment) {
  require later.follows(clock)

  spec was = clock.first_reaching(reading, since)
  spec now = later.first_reaching(reading, since)
  claim if was <= clock.now { now == was } else { clock.now < now }

  if was <= clock.now { stays_reached(clock, later, reading, since) }
  setbacks_only_delay(later.setbacks, clock.setbacks.size, reading, since)
}

proof fn setbacks_only_delay(setbacks: [Setback], count: Int, reading: Moment, since: Moment) {
  require 0 <= count <= setbacks.size
  claim delayed(setbacks[..count], reading, since) <= delayed(setbacks, reading, since)

  if count < setbacks.size {
    setbacks_only_delay(setbacks[..setbacks.size - 1], count, reading, since)
  }
}

proof fn too_late_to_delay(setbacks: [Setback], count: Int, reading: Moment, since: Moment) {
  require 0 <= count <= setbacks.size
  require every i in count..setbacks.size {
    delayed(setbacks[..count], reading, since) < setbacks[i].at
  }

  claim delayed(setbacks, reading, since) == delayed(setbacks[..count], reading, since)

  if count < setbacks.size {
    too_late_to_delay(setbacks[..setbacks.size - 1], count, reading, since)
  }
}

// Returns the log times so far at which the clock was within `shown`, in order. There's more than
// one span if the clock was set back into it.
pub fn LogClock.times_showing(self, shown: Span) -> List<Span> {
  claim every time: Moment {
    timeline.covers(result, time)
      == (time < @now and shown.from.micros() <= @micros_shown(time) < shown.until.micros())
  }

  claim every later in 0..result.size {
    every earlier in 0..later { result[earlier].until <= result[later].from }
  }

  claim every span in result { span.from < span.until }

  var found = List<Span>(), until = @now
  for done, Setback { at, lead } in reverse @setbacks {
    invariant every later in 0..found.size {
      until <= found[later].from
        and every earlier in 0..later { found[later].until <= found[earlier].from }
    }

    invariant every time: Moment {
      (time < until)
        == (time < @now and every later in done..@setbacks.size { time < @setbacks[later].at })
    }

    invariant every time: Moment {
      timeline.covers(found, time)
        == (until <= time < @now
          and shown.from.micros() <= @micros_shown(time) < shown.until.micros())
    }

    found.push(Span { from: max(shown.from + lead, at), until: min(shown.until + lead, until) })
    until = min(until, at)
  }

  found.push(Span { from: shown.from, until: min(shown.until, until) })
  found.reversed().filter(span => not span.is_empty())
}
