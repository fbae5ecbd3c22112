// How far a waiting revision may be brought forward.
//
// A tablet goes by the `expires_at` that it was given, and can't be reached to shorten that. So a
// revision that it was told of has to wait until then.
import ./names { Name }
import ./state { CheckIn, RevisionKey, State }
import ./timeline { open_end, Span }
import ./timing { Waiting }

// Returns the last `expires_at` of the approvals that were granted with notice of the revision,
// leaving out those of retired tablets.
pub fn owed_until(state: State, manual: Name, revision: Name) -> Moment? {
  // **No tablet is missed.**
  claim every tablet: Name {
    if promised_to(state, tablet, manual, revision) is some(end) {
      result is some(last) and end <= last
    }
  }

  var last: Moment? = none
  for row in state.check_ins.all() {
    invariant every tablet: Name {
      if _rest.rows_left().get(tablet) is none
          and promised_to(state, tablet, manual, revision) is some(end) {
        last is some(found) and end <= found
      }
    }

    tablet = row.key()
    if state.tablets.get(tablet) is some(:retired) { continue }
    owed = row.read(check_in => owed_after(state, check_in, asked_about: manual))
    end = owed.get((manual, revision)) else continue
    last = max(last else end, end)
  }

  last
}

// The latest `expires_at` that the tablet was given with notice of the revision, unless it's
// retired.
pub spec fn promised_to(state: State, tablet: Name, manual: Name, revision: Name) -> Moment? {
  if state.tablets.row(tablet) is some(:retired) { return none }
  promised_by(try state.check_ins.row(tablet), manual, revision)
}

spec fn promised_by(last: CheckIn, manual: Name, revision: Name) -> Moment? {
  (earlier, end) = (last.still_owed.get((manual, revision)), last.approval.expires_at)
  if last.told_of?.get(manual) == revision { max(earlier else end, end) } else { earlier }
}

// Returns the `told_of` of a check-in that's told of these revisions.
pub fn by_manual(told: [Waiting]) -> Map<Name, Name> {
  Map.of(told, each => (copy each.manual, copy each.revision))
}

// Returns the `still_owed` of the check-in that takes the place of the last.
pub fn carried_over(
  state: State,
  last: CheckIn?,
  told_of: Map<Name, Name>,
  expires_at: Moment,
) -> Map<RevisionKey, Moment> {
  claim every manual: Name, revision: Name {
    if last is some(check_in)
        and timing.status_of(state, manual, revision) is :waiting
        and promised_by(check_in, manual, revision) is some(was) {
      (told_of.get(manual) == revision and was <= expires_at)
        or (result.get((manual, revision)) is some(end) and was <= end)
    }
  }

  var owed = owed_after(state, last else return Map(), asked_about: none)
  owed.retain(((manual, revision), end) => {
    timing.status_of(state, manual, revision) is :waiting
      and (told_of.get(manual) != revision or expires_at < end)
  })

  owed
}

// Returns until when notice of each revision is owed to a tablet with this last check-in. If only
// one manual is asked about, the others' revisions may be left out.
fn owed_after(state: State, last: CheckIn, asked_about: Name?) -> Map<RevisionKey, Moment> {
  claim every manual: Name, revision: Name {
    if promised_by(last, manual, revision) is some(was) {
      result.get((manual, revision)) is some(end) and was <= end
    }
  }

  told_of = last.told_of else presumed_told_of(state, last, asked_about)
  end = last.approval.expires_at
  var owed = copy last.still_owed
  for manual, revision in told_of {
    invariant every key, was in last.still_owed { owed.get(key) is some(kept) and was <= kept }
    invariant every name, told in told_of {
      _rest.has(name) or (owed.get((name, told)) is some(kept) and end <= kept)
    }

    owed[(manual, revision)] = max(owed.get((manual, revision)) else end, end)
  }

  owed
}

// A check-in from before revisions could be moved (saved/0006) has no `told_of`. It counts as told
// of each waiting revision, unless that can be ruled out.
fn presumed_told_of(state: State, check_in: CheckIn, asked_about: Name?) -> Map<Name, Name> {
  manuals = if asked_about is some(manual) { [manual] } else { state.manuals.all().keys() }
  waiting = manuals.filter_map(manual => timing.waiting_in(state, manual))
  by_manual(waiting.filter(each => may_have_been_told(state, check_in, each)))
}

fn may_have_been_told(state: State, check_in: CheckIn, waiting: Waiting) -> Bool {
  recorded = state.revisions.get((waiting.manual, waiting.revision)) else return false
  since = recorded.ahead?.since else return false
  came_first = check_in.approval.granted_at < recorded.at
    and state.clock.setbacks.all(setback => setback.at <= since)
  if came_first or check_in.approval.expires_at > waiting.effective_at { return false }

  since_then = Span { from: since, until: open_end }
  timeline.periods(state.configuration_log, check_in.aircraft, since_then)
    .any(period => period.value.manuals.has(waiting.manual))
}
