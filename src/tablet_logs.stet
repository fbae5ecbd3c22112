// Reads the logs for inspectors: which aircraft a tablet served, which pages it held, and when.
import ./effectivity { Aircraft }
import ./names { Name }
import ./pages { ChapterId, IssueId }
import ./state { Configuration, Digest, State }
import ./timeline { open_end, Period, Span }

// The tablet's aircraft at that log time, with the modifications that it had then.
pub spec fn aircraft_at(state: State, tablet: Name, moment: Moment) -> Aircraft? {
  registration = try (try timeline.value_at(state.assignment_log, tablet, moment))
  configuration = try timeline.value_at(state.configuration_log, registration, moment)
  Aircraft { registration, modifications: configuration.modifications }
}

// Whether the issue was in the tablet's latest list for the chapter, at that log time.
pub spec fn was_held(
  state: State,
  tablet: Name,
  id: ChapterId,
  issue: IssueId,
  moment: Moment,
) -> Bool {
  timeline.value_at(state.holding_log, (tablet, id.manual, id.chapter), moment)
      is some(some(digest))
    and has_issue(state, digest, issue)
}

pub spec fn has_issue(state: State, digest: Digest, issue: IssueId) -> Bool {
  state.page_lists.row(digest) is some(issues) and issues.has(issue)
}

// Returns each aircraft that the tablet was assigned to in the window, as it was configured then.
pub fn assignments(state: State, tablet: Name, window: Span) -> List<Period<Aircraft>> {
  claim timeline.are_in_order(result) and are_assignments(result, state, tablet)
  claim has_assignments(result, state, tablet, window)

  var found = List<Period<Aircraft>>()
  var histories = Map<Name, List<Period<Configuration>>>()  // so that each is read only once
  served = timeline.periods(state.assignment_log, tablet, window)
  for done, assigned in served {
    invariant every period in found {
      done > 0 and period.span.until <= served[done - 1].span.until
    }

    invariant every moment: Moment {
      if window.includes(moment)
          and timeline.has_period(served[..done], moment)
          and aircraft_at(state, tablet, moment) is not none {
        timeline.has_period(found, moment)
      }
    }

    invariant every name, history in histories {
      timeline.are_periods_of(history, state.configuration_log, name, window)
    }

    registration = assigned.value else continue
    configurations = histories.get_or_insert_by(
      registration,
      () => timeline.periods(state.configuration_log, registration, window),
    )
    for passed, configured in configurations {
      invariant every period in found {
        period.span.until <= assigned.span.from
          or (passed > 0
            and period.span.until
              <= min(assigned.span.until, configurations[passed - 1].span.until))
      }

      invariant every moment: Moment {
        if (window.includes(moment)
              and timeline.has_period(served[..done], moment)
              and aircraft_at(state, tablet, moment) is not none)
            or (assigned.span.includes(moment)
              and timeline.has_period(configurations[..passed], moment)) {
          timeline.has_period(found, moment)
        }
      }

      span = assigned.span.clipped_to(configured.span)
      if span.is_empty() { continue }
      found.push(Period {
        span,
        value: Aircraft { registration, modifications: configured.value.modifications },
      })
    }
  }

  found
}

pub spec fn are_assignments(periods: [Period<Aircraft>], state: State, tablet: Name) -> Bool {
  every period in periods {
    every moment: Moment {
      if period.span.includes(moment) {
        identical(aircraft_at(state, tablet, moment), some(period.value))
      }
    }
  }
}

// There's a period for each moment of the window at which the tablet had an aircraft.
pub spec fn has_assignments(
  periods: [Period<Aircraft>],
  state: State,
  tablet: Name,
  window: Span,
) -> Bool {
  every moment: Moment {
    if window.includes(moment)
        and moment < open_end
        and aircraft_at(state, tablet, moment) is not none {
      timeline.has_period(periods, moment)
    }
  }
}

// Returns what the tablet held of the chapter in the window, and when.
pub fn chapter_periods(
  state: State,
  tablet: Name,
  id: ChapterId,
  window: Span,
) -> List<Period<Digest?>> {
  claim timeline.are_periods_of(result, state.holding_log, (tablet, id.manual, id.chapter), window)

  timeline.periods(state.holding_log, (tablet, id.manual, id.chapter), window)
}

pub fn has_ever_held(state: State, tablet: Name, manual: Name) -> Bool {
  claim every id: ChapterId, issue: IssueId, moment: Moment {
    if id.manual == manual and was_held(state, tablet, id, issue, moment) { result }
  }

  state.holding_log.count_under((tablet, manual)) > 0
}

// This copies only the pages that it returns.
pub fn pages_where(
  state: State,
  digest: Digest,
  is_wanted: pure fn(IssueId) -> Bool,
) -> List<IssueId> {
  claim every issue: IssueId {
    result.has(issue) == (has_issue(state, digest, issue) and is_wanted(issue))
  }

  state.page_lists.read(digest, issues => issues.filter(is_wanted))
    else panic("a page list is never removed")
}
