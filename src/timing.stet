// Whether a revision still waits, and for what time.
//
// That isn't saved. A revision's row and its changes keep the date that it was recorded with, and a
// move or a withdrawal only adds a row of its own. `waits` puts those together with the clock.
import ./names { Name }
import ./pages { Change }
import ./schedule { DatedAhead }
import ./state { Manual, State }
import ./timeline { open_end }

pub type RevisionStatus = waiting | in_effect | withdrawn

// `recorded` is the date that the revision was recorded with, if it was dated ahead.
fn waits(state: State, manual: Name, revision: Name, recorded: DatedAhead?) -> Bool {
  recorded is some(first)
    and last_date(state, manual, revision, first).is_ahead(state.clock)
    and not state.withdrawals.has((manual, revision))
}

fn last_date(state: State, manual: Name, revision: Name, first: DatedAhead) -> DatedAhead {
  state.reschedulings.get((manual, revision))?.ahead else first
}

// The revision has to have been recorded.
pub fn status_of(state: State, manual: Name, revision: Name) -> RevisionStatus {
  if state.withdrawals.has((manual, revision)) { return :withdrawn }
  recorded = state.revisions.get((manual, revision))?.ahead
  if waits(state, manual, revision, recorded) { :waiting } else { :in_effect }
}

// Whether a saved change belongs to a waiting revision.
pub fn is_waiting(state: State, manual: Name, change: Change) -> Bool {
  waits(state, manual, change.revision, schedule.date_in(change))
}

// Returns the last time that the revision was given, if it was dated ahead.
pub fn date_of(state: State, manual: Name, revision: Name) -> DatedAhead? {
  last_date(state, manual, revision, try state.revisions.get((manual, revision))?.ahead)
}

pub data Waiting { manual: Name, revision: Name, effective_at: Moment }

// Returns the manual's waiting revision. There's at most one.
pub fn waiting_in(state: State, manual: Name) -> Waiting? {
  revision = try state.manuals.get(manual)?.dated_ahead
  if status_of(state, manual, revision) is not :waiting { return none }
  Waiting { manual, revision, effective_at: try date_of(state, manual, revision)?.effective_at }
}

// Returns when the first of these takes effect, or `open_end` if there are none.
pub fn first_due(revisions: [Waiting]) -> Moment {
  claim every each in revisions { result <= each.effective_at }
  claim if revisions.is_empty() {
    result == open_end
  } else {
    any each in revisions { result == each.effective_at }
  }

  revisions.map(each => each.effective_at).min() else open_end
}

// Returns the last of the manual's regular revisions to have taken effect.
pub fn latest_regular(state: State, name: Name, manual: Manual) -> Name? {
  if manual.dated_ahead is some(last) and status_of(state, name, last) is :in_effect { return last }
  manual.latest_regular
}

// Returns saved changes as they're now planned. Those of a withdrawn revision are left out, and
// those of a moved one are as if it had been recorded at its latest move, for the time given then.
pub fn as_planned(state: State, manual: Name, take changes: List<Change>) -> List<Change> {
  claim result == planned(state, manual, old changes)

  // Only a revision that was dated ahead can have been withdrawn, so the others aren't looked up.
  changes.retain(change => {
    change.effective_at is none or not state.withdrawals.has((manual, change.revision))
  })

  spec kept = changes
  for done, edit change in changes {
    invariant changes.size == kept.size and every at in 0..kept.size {
      changes[at] == if at < done { redated(state, manual, kept[at]) } else { kept[at] }
    }

    redate(state, manual, edit change)
  }

  changes
}

fn redate(state: State, manual: Name, edit change: Change) {
  claim change == redated(state, manual, old change)

  date = last_date(state, manual, change.revision, schedule.date_in(change) else return)
  change.at = date.since
  change.effective_at = date.effective_at
}

// **Never anything if it's withdrawn.**
pub spec fn planned(state: State, manual: Name, saved: [Change]) -> [Change] {
  saved
    .filter(change => {
      change.effective_at is none or state.withdrawals.row((manual, change.revision)) is none
    })
    .map(change => redated(state, manual, change))
}

// **At the last time that it was given.**
pub spec fn redated(state: State, manual: Name, change: Change) -> Change {
  if change.effective_at is none { return change }
  last = state.reschedulings.row((manual, change.revision)) else return change
  Change { ..change, at: last.ahead.since, effective_at: last.ahead.effective_at }
}
