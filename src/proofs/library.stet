// The terms that the proof of `State.rules` uses for a revision.
part of library

type EntryKey = (Name, Name, Name, Int)  // a PageKey, and a position in that page's log

// What `State.rules` asks of a change to the pages.
spec fn is_added_now(before: State, after: State) -> Bool {
  before.clock.now < after.clock.now
    and before.clock.setbacks.is_prefix_of(after.clock.setbacks)
    and has_only_new_rows(before, after)
}

// No row was written again. Each new one is dated now, and is at the end of its page's history.
spec fn has_only_new_rows(before: State, after: State) -> Bool {
  (every key: PageKey {
    is_kept_or_new(before.pages.row(key), after.pages.row(key), after.clock.now)
  })
    and every key: EntryKey {
      (was, now) = (before.page_log.row(key), after.page_log.row(key))
      is_kept_or_new(was, now, after.clock.now) and (was == now or is_last(after, key))
    }
}

spec fn page_of(entry: EntryKey) -> PageKey { (entry.0, entry.1, entry.2) }

spec fn is_last(state: State, entry: EntryKey) -> Bool {
  state.pages.row(page_of(entry)) is not none
    and entry.3 == state.page_log.count_in(:under(page_of(entry))) - 1
}

spec fn is_kept_or_new(was: List<Change>?, now: List<Change>?, at: Moment) -> Bool {
  was == now or (was is none and now is some(added) and every change in added { change.at == at })
}
