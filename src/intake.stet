// Saves a check-in: its pages, its approval, and the notice that the tablet is then owed.
import server/http { Request }
import ./access { Tablet }
import ./holdings { Logged }
import ./inventories { Arrival }
import ./names { Name }
import ./notice
import ./outlook { Outlook }
import ./pages { ChapterId }
import ./quota
import ./refusals
import ./state { CheckIn, database, snapshot, State }
import ./timing { Waiting }
import ./verdicts { Approval }

// `then` is the state that the check-in's change left.
pub data Saved { check_in: CheckIn, told: List<Waiting>, then: Frozen<State> }

// A check-in's change found a state that its outlook doesn't cover, and so saved nothing.
data Overtaken { by: Frozen<State> }

pub fn save(tablet: Tablet, request: Request, arrival: Arrival, period: Duration) -> Saved {
  claim if succeeds {
    Saved { check_in, told, then } = result
    check_in.aircraft == arrival.aircraft
      and check_in.approval.is_in_force(then.clock)
      and check_in.approval.granted_at == then.clock.reading
      and check_in.approval.expires_at == min(then.clock.reading + period, timing.first_due(told))
  }

  var outlook = Outlook(arrival.aircraft), seen = snapshot()
  loop {
    outlook = request.compute(() => outlook.brought_up_to(seen.value))
    return database.change(tablet.caller, (state, tx) => {
      found = state.at(tx.now)
      told = outlook.told_in(found) else fail Overtaken { by: Frozen.of(found) }
      check_in = record(edit state, arrival, told, period, tx.now)
      Saved { check_in, told, then: Frozen.of(copy state) }
    }) catch Overtaken(overtaken) {
      seen = overtaken.by
      continue
    }
  }
}

// `told` has the revisions in the reply's `upcoming`.
pub fn record(
  edit state: State,
  arrival: Arrival,
  told: [Waiting],
  period: Duration,
  reading: Moment,
) -> CheckIn {
  claim if succeeds {
    result.aircraft == arrival.aircraft
      and identical(result.told_of, some(notice.by_manual(told)))
      and identical(state.check_ins.row(arrival.tablet), some(result))
      and every id: ChapterId { result.chapters.get(id) == arrival.lists.get(id)?.digest }
  }

  // The approval runs for one period from now, or until the first of those revisions if that's
  // sooner, both by the clock and in log time.
  claim if succeeds {
    deadline = timing.first_due(told)
    state.clock.reading == reading
      and result.approval == Approval {
        granted_at: reading,
        expires_at: min(reading + period, deadline),
        log_expiry: min(state.clock.now + period, state.clock.time_for(deadline)),
      }
  }

  // **No promise is forgotten** while its revision waits.
  claim every name: Name, manual: Name, revision: Name {
    if succeeds
        and timing.status_of(state, manual, revision) is :waiting
        and notice.promised_to(old state, name, manual, revision) is some(was) {
      notice.promised_to(state, name, manual, revision) is some(end) and was <= end
    }
  }

  claim if succeeds { result.approval.is_in_force(state.clock) }
  claim if succeeds and (old state).are_holdings_in_step() { state.are_holdings_in_step() }
  claim if succeeds and (old state).are_assignments_in_step() { state.are_assignments_in_step() }

  // The log ends with what the tablet now holds of each chapter that has changed.
  claim if succeeds {
    every id: ChapterId {
      held = result.chapters.get(id)
      (old state).check_ins.row(arrival.tablet)?.chapters.get(id) == held
        or (state.last_holding(arrival.tablet, id) is some(last) and last.value == held)
    }
  }

  claim if succeeds {
    holdings.has_only_added(old state, state, arrival.tablet, result.chapters)
  }

  Arrival { tablet, aircraft, .. } = arrival
  if state.tablets.get(tablet) is some(:retired) { panic("a retired tablet can't sign in") }
  if not state.aircraft.has(aircraft) {
    fail refusals.unknown("aircraft", "there's no such aircraft")
  }

  _ = state.clock.advance(reading)
  last = state.check_ins.get(tablet)
  Logged { chapters, added } = holdings.log_changes(edit state, arrival, last)
  added_today = quota.charge(last, added, reading)
  approval = Approval.grant(state.clock, period, timing.first_due(told))
  told_of = notice.by_manual(told)
  still_owed = notice.carried_over(state, last, told_of, approval.expires_at)

  check_in = CheckIn { aircraft, chapters, approval, added_today, told_of, still_owed }
  state.check_ins.put(tablet, check_in)
  check_in
}
