// Files a revision's changes under their pages, and reads each page's history back.
part proofs/histories

import ./names { Name }
import ./pages { Change }
import ./revisions { PageChange }
import ./schedule
import ./state { Rescheduling, State }
import ./timing

pub type PageKey = (Name, Name, Name)  // a manual, a chapter and a page

pub fn append(edit state: State, manual: Name, changes: [PageChange]) {
  proved require every each in changes { each.change.at == state.clock.now }
  claim is_filed(old state, state, manual, changes)
  claim has_only_new_rows(old state, state)
  claim if every each in changes { each.change.effective_at is none } {
    is_in_effect(old state, state, manual, changes)
  } by {
    filed_now_goes_last(old state, state, manual, changes)
  }

  // Each page gets one new row, however often the revision names it.
  groups = changes.group_by(each => (each.chapter, each.page))
  for (chapter, page), group in groups {
    invariant every key: PageKey {
      saved_at(state, key)
        == if key.0 == manual and not _rest.has((key.1, key.2)) {
          saved_at(old state, key) + revisions.changes_to(changes, key.1, key.2)
        } else {
          saved_at(old state, key)
        }
    }

    invariant has_only_new_rows(old state, state)
    invariant every key: EntryKey {
      if _rest.has((key.1, key.2)) { state.page_log.row(key) == (old state).page_log.row(key) }
    }

    prove every each in group { each.change.at == state.clock.now }
    add_row(edit state, (manual, chapter, page), group.map(each => each.change))
  }
}

fn add_row(edit state: State, key: PageKey, added: List<Change>) {
  claim every other: PageKey {
    saved_at(state, other)
      == if other == key { saved_at(old state, other) + added } else { saved_at(old state, other) }
  }

  claim state.pages.row(key) is not none and every other: PageKey {
    (was, now) = ((old state).pages.row(other), state.pages.row(other))
    was == now or (other == key and was is none and now == some(added))
  }

  claim every entry: EntryKey {
    (was, now) = ((old state).page_log.row(entry), state.page_log.row(entry))
    was == now
      or (page_of(entry) == key and was is none and now == some(added) and is_last(state, entry))
  }

  claim every other: PageKey {
    other == key
      or state.page_log.count_in(:under(other)) == (old state).page_log.count_in(:under(other))
  }

  position = state.page_log.count_under(key)
  if state.pages.has(key) {
    state.page_log.insert((key.0, key.1, key.2, position), added)
  } else {
    if position > 0 { panic("a page's log has no beginning") }
    state.pages.insert(key, added)
  }
}

// Returns the changes that are in effect. A page that no revision has issued has an empty history.
pub fn history(state: State, manual: Name, chapter: Name, page: Name) -> List<Change> {
  claim result == history_at(state, (manual, chapter, page))

  schedule.history(planned_changes(state, manual, chapter, page), state.clock)
}

// Returns the changes that are in effect or waiting, in the order that they were saved.
pub fn planned_changes(state: State, manual: Name, chapter: Name, page: Name) -> List<Change> {
  claim result == planned_at(state, (manual, chapter, page))

  timing.as_planned(state, manual, saved_changes(state, manual, chapter, page))
}

fn saved_changes(state: State, manual: Name, chapter: Name, page: Name) -> List<Change> {
  claim result == saved_at(state, (manual, chapter, page))

  var changes = state.pages.get((manual, chapter, page)) else return []
  entries = state.page_log.all().under((manual, chapter, page)).to_list()
  prove entries.size == state.page_log.count_in(:under((manual, chapter, page)))
  prove every (key, added) in entries {
    page_of(key) == (manual, chapter, page) and state.page_log.row(key) == added
  }

  for position, (key, added) in take entries {
    // The walk gives the entries by position, which is how `saved_at` counts them.
    invariant changes == saved_up_to(state, (manual, chapter, page), position)

    if key.3 != position { panic("a page's log has a gap") }
    changes.append(added)
  }

  changes
}

// Returns the manual's pages whose histories may change just by time passing, in order. Glancing at
// each row like this is much quicker than reading each history.
pub fn pages_dated_ahead(state: State, manual: Name) -> List<PageKey> {
  claim every key in result { key.0 == manual }
  claim every key: PageKey {
    if key.0 == manual and not result.has(key) { is_settled(state, manual, saved_at(state, key)) }
  }

  var found = Set<PageKey>()
  for row in state.pages.all().under(manual) {
    invariant every key: PageKey {
      if _rest.rows_left().get(key) is not none { key.0 == manual }
    }

    invariant every key: PageKey {
      if key.0 == manual and _rest.rows_left().get(key) is none and not found.has(key) {
        is_settled(state, manual, state.pages.row(key) else [])
      }
    }

    if row.read(changes => has_any_waiting(state, manual, changes)) { found.add(row.key()) }
  }

  for row in state.page_log.all().under(manual) {
    invariant every key in found { key.0 == manual }
    invariant every key: PageKey {
      if key.0 == manual and not found.has(key) {
        is_settled(state, manual, state.pages.row(key) else [])
      }
    }

    invariant every key: EntryKey {
      if key.0 == manual and _rest.rows_left().get(key) is none and not found.has(page_of(key)) {
        is_settled(state, manual, state.page_log.row(key) else [])
      }
    }

    if row.read(changes => has_any_waiting(state, manual, changes)) {
      (_, chapter, page, _) = row.key()
      found.add((manual, chapter, page))
    }
  }

  prove every key: PageKey {
    if key.0 == manual and not found.has(key) { is_settled(state, manual, saved_at(state, key)) }
  } by {
    settled_rows_add_up(state, key, state.page_log.count_in(:under(key)))
  }

  found.keys().sorted()
}

fn has_any_waiting(state: State, manual: Name, changes: [Change]) -> Bool {
  claim result == not is_settled(state, manual, changes)

  changes.any(change => timing.is_waiting(state, manual, change))
}

pub spec fn history_at(state: State, key: PageKey) -> [Change] {
  schedule.history_by(planned_at(state, key), state.clock)
}

pub spec fn planned_at(state: State, key: PageKey) -> [Change] {
  timing.planned(state, key.0, saved_at(state, key))
}

spec fn saved_at(state: State, key: PageKey) -> [Change] {
  if state.pages.row(key) is none { return [] }
  saved_up_to(state, key, state.page_log.count_in(:under(key)))
}

// The page's first changes, followed by this many entries of its log.
spec fn saved_up_to(state: State, key: PageKey, count: Int) -> [Change] {
  if count <= 0 { return state.pages.row(key) else [] }
  saved_up_to(state, key, count - 1) + entry_at(state, key, count - 1)
}

spec fn entry_at(state: State, key: PageKey, position: Int) -> [Change] {
  if not (0 <= position <= Int.max_value()) { return [] }
  state.page_log.row((key.0, key.1, key.2, position)) else []
}

// Each of the manual's pages has had its own changes added, in order, and no other page has any.
pub spec fn is_filed(before: State, after: State, manual: Name, changes: [PageChange]) -> Bool {
  every key: PageKey {
    saved_at(after, key)
      == if key.0 == manual {
        saved_at(before, key) + revisions.changes_to(changes, key.1, key.2)
      } else {
        saved_at(before, key)
      }
  }
}

// The same for the histories that tablets and inspectors are answered from.
pub spec fn is_in_effect(before: State, after: State, manual: Name, changes: [PageChange]) -> Bool {
  every key: PageKey {
    was = schedule.history_by(planned_at(before, key), after.clock)
    history_at(after, key)
      == if key.0 == manual { was + revisions.changes_to(changes, key.1, key.2) } else { was }
  }
}
