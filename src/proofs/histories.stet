// The terms that the proof of `State.rules` uses for a revision, and lemmas about saved changes.
part of histories

type EntryKey = (Name, Name, Name, Int)  // a PageKey, and a position in that page's log

// What `State.rules` asks of a change to the pages.
pub spec fn is_added_now(before: State, after: State) -> Bool {
  before.clock.now < after.clock.now
    and before.clock.setbacks.is_prefix_of(after.clock.setbacks)
    and has_only_new_rows(before, after)
}

// No row was written again. Each new one is dated now, and is at the end of its page's history.
spec fn has_only_new_rows(before: State, after: State) -> Bool {
  (every key: PageKey {
    is_kept_or_new(before.pages.row(key), after.pages.row(key), after.clock.now)
  })
    and every key: EntryKey {
      (was, now) = (before.page_log.row(key), after.page_log.row(key))
      is_kept_or_new(was, now, after.clock.now) and (was == now or is_last(after, key))
    }
}

spec fn page_of(entry: EntryKey) -> PageKey { (entry.0, entry.1, entry.2) }

spec fn is_last(state: State, entry: EntryKey) -> Bool {
  state.pages.row(page_of(entry)) is not none
    and entry.3 == state.page_log.count_in(:under(page_of(entry))) - 1
}

spec fn is_kept_or_new(was: List<Change>?, now: List<Change>?, at: Moment) -> Bool {
  was == now or (was is none and now is some(added) and every change in added { change.at == at })
}

proof fn filed_now_goes_last(before: State, after: State, manual: Name, changes: [PageChange]) {
  require is_filed(before, after, manual, changes)
  require identical(before.withdrawals, after.withdrawals)
  require identical(before.reschedulings, after.reschedulings)
  require every each in changes {
    each.change.effective_at is none and each.change.at == after.clock.now
  }

  claim is_in_effect(before, after, manual, changes)

  prove every key: PageKey {
    was = schedule.history_by(planned_at(before, key), after.clock)
    history_at(after, key)
      == if key.0 == manual { was + revisions.changes_to(changes, key.1, key.2) } else { was }
  } by {
    spec added = revisions.changes_to(changes, key.1, key.2)
    prove every change in added { change.effective_at is none and change.at == after.clock.now }
    prove planned_at(after, key)
      == if key.0 == manual { planned_at(before, key) + added } else { planned_at(before, key) }
    schedule.others_go_last(planned_at(before, key), added, after.clock)
  }
}

// **A moved revision takes effect once, whole, at the last time that it was given,** unless it's
// withdrawn. The times that its changes were saved with make no difference.
pub proof fn moved_revision_takes_effect(
  state: State,
  key: PageKey,
  revision: Name,
  last: Rescheduling,
) {
  require state.reschedulings.row((key.0, revision)) == last
  require every change in schedule.made_by(saved_at(state, key), revision) {
    change.effective_at is not none
  }

  spec due = last.ahead.effective_at
  spec time = state.clock.first_reaching(due, last.ahead.since)
  spec is_kept = state.withdrawals.row((key.0, revision)) is none
  spec saved = schedule.made_by(saved_at(state, key), revision)
  claim schedule.made_by(history_at(state, key), revision)
    == if is_kept and time <= state.clock.now {
      saved.map(change => Change { ..change, at: time, effective_at: due })
    } else {
      []
    }

  all_are_redated(state, key.0, saved_at(state, key), revision, last)
  schedule.takes_effect_once(planned_at(state, key), revision, state.clock, time)
}

proof fn all_are_redated(
  state: State,
  manual: Name,
  saved: [Change],
  revision: Name,
  last: Rescheduling,
) {
  require state.reschedulings.row((manual, revision)) == last
  require every change in saved {
    change.revision != revision or change.effective_at is not none
  }

  claim schedule.made_by(timing.planned(state, manual, saved), revision)
    == if state.withdrawals.row((manual, revision)) is none {
      schedule.made_by(saved, revision).map(change => Change {
        ..change,
        at: last.ahead.since,
        effective_at: last.ahead.effective_at,
      })
    } else {
      []
    }

  if saved.size > 0 {
    all_are_redated(state, manual, saved[..saved.size - 1], revision, last)
  }
}

// None of these saved changes is waiting.
pub spec fn is_settled(state: State, manual: Name, changes: [Change]) -> Bool {
  every change in changes { not timing.is_waiting(state, manual, change) }
}

proof fn settled_rows_add_up(state: State, key: PageKey, count: Int) {
  require is_settled(state, key.0, state.pages.row(key) else [])
  require every entry: EntryKey {
    if page_of(entry) == key { is_settled(state, key.0, state.page_log.row(entry) else []) }
  }

  claim is_settled(state, key.0, saved_up_to(state, key, count))

  if count > 0 { settled_rows_add_up(state, key, count - 1) }
}

pub proof fn plans_stay(state: State, later: State, key: PageKey) {
  require later.is_later_than(state)
  claim planned_at(later, key) == planned_at(state, key)
}

// Time alone doesn't change the history of a page that has nothing waiting.
pub proof fn settled_page_stays(state: State, later: State, key: PageKey) {
  require is_settled(state, key.0, saved_at(state, key)) and later.is_later_than(state)

  claim history_at(later, key) == history_at(state, key)

  schedule.time_undoes_nothing(planned_at(state, key), state.clock, later.clock)
}
