// How far a waiting revision may be brought forward.
//
// A tablet goes by the `expires_at` that it was given, and can't be reached to shorten that. So a
// revision that it was told of has to wait until then.
import ./names { Name }
import ./state { CheckIn, State }
import ./timeline { open_end, Span }
import ./timing

// Returns the last `expires_at` of the approvals that were granted with notice of the revision,
// leaving out those of retired tablets.
pub fn owed_until(state: State, manual: Name, revision: Name) -> Moment? {
  // **No tablet is missed.**
  claim every tablet: Name {
    if promised_to(state, tablet, manual, revision) is some(end) {
      result is some(last) and end <= last
    }
  }

  var last: Moment? = none
  for row in state.check_ins.all() {
    invariant every tablet: Name {
      if _rest.rows_left().get(tablet) is none
          and promised_to(state, tablet, manual, revision) is some(end) {
        last is some(found) and end <= found
      }
    }

    tablet = row.key()
    if state.tablets.get(tablet) is some(:retired) { continue }
    end = row.read(check_in => owed_after(state, check_in, manual, revision)) else continue
    last = max(last else end, end)
  }

  last
}

// The latest `expires_at` that the tablet was given with notice of the revision, unless it's
// retired.
pub spec fn promised_to(state: State, tablet: Name, manual: Name, revision: Name) -> Moment? {
  if state.tablets.row(tablet) is some(:retired) { return none }
  promised_by(try state.check_ins.row(tablet), manual, revision)
}

spec fn promised_by(last: CheckIn, manual: Name, revision: Name) -> Moment? {
  (earlier, end) = (last.still_owed.get((manual, revision)), last.approval.expires_at)
  if last.told_of?.get(manual) == revision { max(earlier else end, end) } else { earlier }
}

// Returns the `still_owed` of the check-in that takes the place of the last.
pub fn carried_over(
  state: State,
  last: CheckIn?,
  told_of: Map<Name, Name>,
  expires_at: Moment,
) -> Map<(Name, Name), Moment> {
  claim every manual: Name, revision: Name {
    if last is some(check_in)
        and timing.status_of(state, manual, revision) is :waiting
        and promised_by(check_in, manual, revision) is some(was) {
      (told_of.get(manual) == revision and was <= expires_at)
        or (result.get((manual, revision)) is some(end) and was <= end)
    }
  }

  var owed = Map<(Name, Name), Moment>()
  check_in = last else return owed
  heard_of = revisions_heard_of(state, check_in)
  for done, (manual, revision) in heard_of {
    invariant every key in heard_of[..done] {
      if timing.status_of(state, key.0, key.1) is :waiting
          and promised_by(check_in, key.0, key.1) is some(was) {
        (told_of.get(key.0) == key.1 and was <= expires_at)
          or (owed.get(key) is some(kept) and was <= kept)
      }
    }

    if timing.status_of(state, manual, revision) is not :waiting { continue }
    end = owed_after(state, check_in, manual, revision) else continue
    if told_of.get(manual) != revision or expires_at < end { owed[(manual, revision)] = end }
  }

  owed
}

// Returns the revisions that a tablet with this last check-in could be owed notice of.
fn revisions_heard_of(state: State, last: CheckIn) -> List<(Name, Name)> {
  claim every manual: Name, revision: Name {
    if promised_by(last, manual, revision) is not none { result.has((manual, revision)) }
  }

  last.still_owed.keys() + match last.told_of {
    some(told) => told.map((manual, revision) => (copy manual, copy revision))
    none => state.manuals.all()
      .to_list()
      .filter_map(((name, manual)) => (copy name, copy try manual.dated_ahead))
  }
}

// Returns until when notice of the revision is owed to a tablet with this last check-in.
fn owed_after(state: State, last: CheckIn, manual: Name, revision: Name) -> Moment? {
  claim if promised_by(last, manual, revision) is some(was) { result is some(end) and was <= end }

  is_told = match last.told_of {
    some(told) => told.get(manual) == revision
    none => may_have_been_told(state, last, manual, revision)
  }

  (earlier, end) = (last.still_owed.get((manual, revision)), last.approval.expires_at)
  if is_told { max(earlier else end, end) } else { earlier }
}

// An earlier release didn't save what it told a tablet, so this rules out what it can.
fn may_have_been_told(state: State, check_in: CheckIn, manual: Name, revision: Name) -> Bool {
  recorded = state.revisions.get((manual, revision)) else return false
  since = recorded.ahead?.since else return false
  due = timing.date_of(state, manual, revision)?.effective_at else return false
  came_first = check_in.approval.granted_at < recorded.at
    and state.clock.setbacks.all(setback => setback.at <= since)
  if came_first or check_in.approval.expires_at > due { return false }

  timeline.periods(state.configuration_log, check_in.aircraft, Span {
    from: since,
    until: open_end,
  }).any(period => period.value.manuals.has(manual))
}
