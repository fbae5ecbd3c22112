// Why waiting changes that are idle for an aircraft leave its list alone when their time comes.
part of effective_lists

pub proof fn page_stays(state: State, later: State, key: PageKey, aircraft: Aircraft) {
  require will_stay(state, key, aircraft) and later.is_later_than(state)

  claim every revision: Name {
    pages.has_effective(history_at(later, key), revision, aircraft)
      == pages.has_effective(history_at(state, key), revision, aircraft)
  }

  histories.plans_stay(state, later, key)
  schedule.time_only_adds(histories.planned_at(state, key), state.clock, later.clock)
  schedule.added_ones_waited(histories.planned_at(state, key), state.clock, later.clock)
  idle_changes_do_nothing(history_at(later, key), state.clock.now, aircraft)
}

proof fn idle_changes_do_nothing(history: [Change], time: Moment, aircraft: Aircraft) {
  spec earlier = schedule.as_of(history, time)

  require every change in history {
    if schedule.came_after(change, time) { pages.is_idle(change, earlier, aircraft) }
  }

  claim every revision: Name {
    pages.has_effective(history, revision, aircraft)
      == pages.has_effective(earlier, revision, aircraft)
  }

  // Positions differ between the two histories, so compare them by way of `survives`.
  prove every issue: Change {
    is_kept(history, issue, aircraft) == is_kept(earlier, issue, aircraft)
  } by {
    survives_if_kept(history, issue, aircraft)
    survives_if_kept(earlier, issue, aircraft)
    survives_either_way(history, time, issue, aircraft)
  }
}

spec fn is_kept(history: [Change], issue: Change, aircraft: Aircraft) -> Bool {
  any at in 0..history.size {
    history[at] == issue and pages.is_effective(history, at, aircraft)
  }
}

// The same, a change at a time, so that it doesn't depend on positions.
spec fn survives(history: [Change], issue: Change, aircraft: Aircraft) -> Bool {
  last = history.last() else return false
  (last == issue and issue.is_issue() and issue.applies_to.covers(aircraft))
    or (survives(history[..history.size - 1], issue, aircraft) and not last.ends(issue, aircraft))
}

proof fn survives_if_kept(history: [Change], issue: Change, aircraft: Aircraft) {
  claim survives(history, issue, aircraft) == is_kept(history, issue, aircraft)

  if history.size > 0 {
    survives_if_kept(history[..history.size - 1], issue, aircraft)
  }
}

proof fn survives_either_way(history: [Change], time: Moment, issue: Change, aircraft: Aircraft) {
  require every change in history {
    if schedule.came_after(change, time) {
      not (change.is_issue() and change.applies_to.covers(aircraft))
    }
  }

  spec did_survive = survives(schedule.as_of(history, time), issue, aircraft)
  spec is_spared = every change in history {
    not (schedule.came_after(change, time) and change.ends(issue, aircraft))
  }

  claim if survives(history, issue, aircraft) { did_survive }
  claim if did_survive and is_spared { survives(history, issue, aircraft) }

  if history.size > 0 {
    survives_either_way(history[..history.size - 1], time, issue, aircraft)
  }
}
