// What librarians do to a manual: they record revisions, and move or withdraw those that wait.
import error
import server/saved_state { Tx }
import ./entry_checks
import ./histories { is_added_now, is_filed, is_in_effect }
import ./names { Name }
import ./notice
import ./refusals
import ./revisions
import ./schedule { DatedAhead }
import ./state { Rescheduling, Revision, State, Withdrawal }
import ./timing

const furthest_ahead = 24h * 365

pub fn record_regular(edit state: State, tx: Tx, manual: Name, sent: revisions.Regular) {
  // **Filed whole, and under the right pages.**
  claim if succeeds {
    is_filed(old state, state, manual, sent.changes(state.clock.now))
  }

  claim if succeeds { is_added_now(old state, state) }

  // **In effect at once,** unless it's dated ahead.
  claim if succeeds and sent.effective_at is none {
    is_in_effect(old state, state, manual, sent.changes(state.clock.now))
  }

  // **One time for the whole revision.** Its status goes by the same two times as its changes.
  claim if succeeds {
    state.revisions.row((manual, sent.name)) is some(saved)
      and saved.ahead == sent.effective_at.map(effective_at => schedule.DatedAhead {
        effective_at,
        since: state.clock.now,
      })
  }

  claim if succeeds and sent.effective_at is some(due) {
    0 < due.micros() - tx.now.micros() <= 365 * 86_400_000_000
  }

  now = state.clock.advance(tx.now)
  var record = error.found(state.manuals.get(manual))
  if sent.effective_at is some(due) { check_date(due, tx.now) }
  if state.revisions.has((manual, sent.name)) { fail refusals.name_taken() }
  if timing.waiting_in(state, manual) is not none {
    fail error.conflict("another regular revision is waiting", code: "revision_waiting")
  }

  if sent.follows != timing.latest_regular(state, manual, record) {
    fail error.with_field(
      error.conflict("it has to follow the latest regular revision", code: "out_of_order"),
      "follows",
    )
  }

  entry_checks.check_regular(state, manual, sent)

  ahead = sent.effective_at.map(effective_at => schedule.DatedAhead { effective_at, since: now })
  record.latest_regular = if ahead is none { sent.name } else { sent.follows }
  record.dated_ahead = if ahead is none { none } else { sent.name }
  state.manuals.put(manual, record)
  state.revisions.insert((manual, sent.name), Revision {
    kind: :regular,
    at: tx.now,
    by: tx.user_id,
    ahead,
  })

  histories.append(edit state, manual, sent.changes(now))
}

pub fn record_temporary(edit state: State, tx: Tx, manual: Name, sent: revisions.Temporary) {
  claim if succeeds {
    is_filed(old state, state, manual, sent.changes(state.clock.now))
  }

  claim if succeeds { is_added_now(old state, state) }
  claim if succeeds {
    is_in_effect(old state, state, manual, sent.changes(state.clock.now))
  }

  now = state.clock.advance(tx.now)
  if not state.manuals.has(manual) { fail error.not_found() }
  if state.revisions.has((manual, sent.name)) { fail refusals.name_taken() }
  entry_checks.check_temporary(state, manual, sent)

  state.revisions.insert((manual, sent.name), Revision {
    kind: :temporary,
    at: tx.now,
    by: tx.user_id,
  })

  histories.append(edit state, manual, sent.changes(now))
}

// The revision and its changes stay saved, so its name stays taken.
pub fn withdraw(edit state: State, tx: Tx, manual: Name, revision: Name) {
  claim if succeeds { state.withdrawals.row((manual, revision)) is not none }
  claim state.withdrawals.differs_only_at((old state).withdrawals, (manual, revision))

  _ = state.clock.advance(tx.now)
  if not state.revisions.has((manual, revision)) { fail error.not_found() }
  match timing.status_of(state, manual, revision) {
    :waiting =>
      state.withdrawals.insert((manual, revision), Withdrawal { at: tx.now, by: tx.user_id })
    :withdrawn => {}
    :in_effect => fail already_in_effect()
  }
}

// Moves a waiting revision to another time.
pub fn reschedule(edit state: State, tx: Tx, manual: Name, revision: Name, due: Moment) {
  // **It has the new time,** from now on. If it had that already, nothing is saved but the clock.
  claim if succeeds {
    if timing.date_of(old state, manual, revision)?.effective_at == due {
      state.is_later_than(old state)
    } else {
      state.reschedulings.row((manual, revision)) == Rescheduling {
        ahead: schedule.DatedAhead { effective_at: due, since: state.clock.now },
        at: tx.now,
        by: tx.user_id,
      }
    }
  }

  claim if succeeds { 0 < due.micros() - tx.now.micros() <= 365 * 86_400_000_000 }

  // **Nothing else changes:** no other revision, no page and no approval.
  claim state.reschedulings.differs_only_at((old state).reschedulings, (manual, revision))
  claim identical(state, State {
    ..old state,
    clock: state.clock,
    reschedulings: state.reschedulings,
  })

  // **A refused move changes nothing.** The store doesn't save the clock then, either.
  claim if fails { state.is_later_than(old state) }

  // **Never into the approval of a tablet that was told of it.**
  claim every tablet: Name {
    if succeeds
        and timing.date_of(old state, manual, revision)?.effective_at != due
        and notice.promised_to(state, tablet, manual, revision) is some(end) {
      end <= due
    }
  }

  now = state.clock.advance(tx.now)
  if not state.revisions.has((manual, revision)) { fail error.not_found() }
  check_date(due, tx.now)
  match timing.status_of(state, manual, revision) {
    :waiting => {}
    :withdrawn => fail error.conflict("that revision has been withdrawn", code: "withdrawn")
    :in_effect => fail already_in_effect()
  }

  if timing.date_of(state, manual, revision)?.effective_at == due { return }
  if notice.owed_until(state, manual, revision) is some(end) and due < end {
    fail error.conflict(
      "a tablet that was told of that revision is approved until {end}",
      code: "approval_outstanding",
    )
  }

  state.reschedulings.put((manual, revision), Rescheduling {
    ahead: schedule.DatedAhead { effective_at: due, since: now },
    at: tx.now,
    by: tx.user_id,
  })
}

fn already_in_effect() -> error.Error {
  error.conflict("that revision has taken effect", code: "in_effect")
}

fn check_date(due: Moment, now: Moment) {
  if not (now < due <= now + furthest_ahead) {
    fail error.with_field(
      error.bad_request("it has to be later than now, by 365 days at most", code: "out_of_range"),
      "effective_at",
    )
  }
}
