// How far a waiting revision may be brought forward.
//
// A tablet goes by the `expires_at` that it was given, and can't be reached to shorten that. So a
// revision that it was told of has to wait until then.
import ./names { Name }
import ./state { CheckIn, State }
import ./timeline { open_end, Span }

// Returns the last `expires_at` of the approvals that were granted with notice of the revision,
// leaving out those that have ended.
pub fn owed_until(state: State, manual: Name, revision: Name) -> Moment? {
  // **No tablet is missed.**
  claim every tablet: Name {
    if promised_to(state, tablet, manual, revision) is some(end) {
      result is some(last) and end <= last
    }
  }

  var last: Moment? = none
  for row in state.check_ins.all() {
    invariant every tablet: Name {
      if _rest.rows_left().get(tablet) is none
          and promised_to(state, tablet, manual, revision) is some(end) {
        last is some(found) and end <= found
      }
    }

    tablet = row.key()
    end = row.read(check_in => owed_to(state, tablet, check_in, manual, revision)) else continue
    last = max(last else end, end)
  }

  last
}

// The tablet's `expires_at`, if it was told of the revision and isn't retired.
pub spec fn promised_to(state: State, tablet: Name, manual: Name, revision: Name) -> Moment? {
  CheckIn { approval, told_of, .. } = try state.check_ins.row(tablet)
  is_retired = state.tablets.row(tablet) is some(:retired)
  if told_of?.get(manual) == revision and not is_retired { approval.expires_at } else { none }
}

fn owed_to(state: State, tablet: Name, check_in: CheckIn, manual: Name, revision: Name) -> Moment? {
  if state.clock.now >= check_in.approval.log_expiry { return none }
  if state.tablets.get(tablet) is some(:retired) { return none }
  is_told = match check_in.told_of {
    some(told) => told.get(manual) == revision
    none => may_have_been_told(state, check_in, manual, revision)
  }

  if is_told { check_in.approval.expires_at } else { none }
}

// An earlier release didn't save what it told a tablet, so this rules out what it can.
fn may_have_been_told(state: State, check_in: CheckIn, manual: Name, revision: Name) -> Bool {
  recorded = state.revisions.get((manual, revision)) else return false
  since = recorded.ahead?.since else return false
  due = state.date_of(manual, revision)?.effective_at else return false
  came_first = check_in.approval.granted_at < recorded.at
    and state.clock.setbacks.all(setback => setback.at <= since)
  if came_first or check_in.approval.expires_at > due { return false }

  timeline.periods(state.configuration_log, check_in.aircraft, Span {
    from: since,
    until: open_end,
  }).any(period => period.value.manuals.has(manual))
}
