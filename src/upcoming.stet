// What the waiting revisions will do to an aircraft's effective list.
part proofs/upcoming

import json { Json }
import ./effective_lists { should_have }
import ./effectivity { Aircraft }
import ./histories { PageKey }
import ./names { Name }
import ./pages { ChapterId, is_listed, IssueId, PagesByChapter }
import ./state { Configuration, State }
import ./timing { Waiting }
import ./verdicts

pub data Difference is Json { chapter: Name, add: List<IssueId>, remove: List<IssueId> }

pub data Upcoming is Json {
  manual: Name,
  revision: Name,
  effective_at: Moment,
  chapters: List<Difference>,
}

pub fn Upcoming.waiting(self) -> Waiting {
  Waiting { manual: @manual, revision: @revision, effective_at: @effective_at }
}

// Returns each waiting revision that would change the aircraft's effective list, soonest first.
pub fn list(state: State, registration: Name) -> List<Upcoming> {
  claim is_right(result, state, registration)

  configuration = state.aircraft.get(registration) else return []
  list_among(state, registration, configuration.manuals)
}

// The same, for a caller who knows that only these of the aircraft's manuals will change.
pub fn list_among(state: State, registration: Name, manuals: Set<Name>) -> List<Upcoming> {
  proved require every manual: Name { manuals.has(manual) or can_skip(state, manual, registration) }

  claim is_right(result, state, registration)

  prove every waiting: Waiting {
    if timing.waiting_in(state, waiting.manual) == waiting and not manuals.has(waiting.manual) {
      foretells([], waiting, state, registration)
    }
  } by {
    manual_stays(state, waiting, registration)
  }

  var found = manuals.keys().filter_map(manual => {
    entry = entry_for(state, try timing.waiting_in(state, manual), registration)
    if entry.chapters.is_empty() { none } else { entry }
  })

  prove is_complete(found, state, registration)
  found.sort_by(each => (each.effective_at, each.manual[..]))
  found
}

// The rule for a reply's `upcoming`.
pub spec fn is_right(entries: [Upcoming], state: State, registration: Name) -> Bool {
  (every entry in entries { is_entry_right(entry, state, registration) })
    and is_complete(entries, state, registration)
    and are_in_order(entries)
}

// **Exactly what will change,** and never nothing.
spec fn is_entry_right(entry: Upcoming, state: State, registration: Name) -> Bool {
  timing.waiting_in(state, entry.manual) == entry.waiting()
    and not entry.chapters.is_empty()
    and foretells(entry.chapters, entry.waiting(), state, registration)
}

// **None is left out,** unless it changes nothing for the aircraft.
spec fn is_complete(entries: [Upcoming], state: State, registration: Name) -> Bool {
  every manual: Name {
    if timing.waiting_in(state, manual) is some(waiting) {
      (any entry in entries { entry.waiting() == waiting })
        or foretells([], waiting, state, registration)
    }
  }
}

// **In order** of time, and then of manual.
spec fn are_in_order(entries: [Upcoming]) -> Bool {
  every later in 0..entries.size {
    every earlier in 0..later {
      (entries[earlier].effective_at, entries[earlier].manual)
        <= (entries[later].effective_at, entries[later].manual)
    }
  }
}

pub spec fn changes_nothing_before(end: Moment, state: State, registration: Name) -> Bool {
  every manual: Name {
    if timing.waiting_in(state, manual) is some(waiting) and waiting.effective_at < end {
      foretells([], waiting, state, registration)
    }
  }
}

// Applying these gives the list that the aircraft will have at the revision's time.
spec fn foretells(
  chapters: [Difference],
  waiting: Waiting,
  state: State,
  registration: Name,
) -> Bool {
  opaque
  if state.at(waiting.effective_at) returns later {
    is_exact(chapters, waiting.manual, state, later, registration)
  }
}

// These add just what the aircraft gains in the manual, and remove just what it loses.
pub spec fn is_exact(
  chapters: [Difference],
  manual: Name,
  before: State,
  after: State,
  registration: Name,
) -> Bool {
  every chapter: Name, issue: IssueId {
    id = ChapterId { manual, chapter }
    (was, will_be) =
      (should_have(before, registration, id, issue), should_have(after, registration, id, issue))
    tells(chapters, chapter, issue, was, will_be)
  }
}

spec fn tells(
  chapters: [Difference],
  chapter: Name,
  issue: IssueId,
  was: Bool,
  will_be: Bool,
) -> Bool {
  (any each in chapters { each.chapter == chapter and each.add.has(issue) })
      == (will_be and not was)
    and (any each in chapters { each.chapter == chapter and each.remove.has(issue) })
      == (was and not will_be)
}

// Returns what the revision will change for the aircraft, which may be nothing. The list for
// afterward is worked out just as it will be then, by moving a copy's clock on.
fn entry_for(state: State, waiting: Waiting, registration: Name) -> Upcoming {
  claim result.waiting() == waiting
  claim foretells(result.chapters, waiting, state, registration)

  Waiting { manual, revision, effective_at } = waiting
  Configuration { manuals, modifications } =
    state.aircraft.get(registration) else panic("an aircraft is never removed")
  if not manuals.has(manual) { panic("an aircraft is told only of its own manuals") }
  aircraft = Aircraft { registration, modifications }
  keys = histories.pages_dated_ahead(state, manual)
  var before = PagesByChapter(), after = PagesByChapter()
  effective_lists.list_pages(edit before, state, keys, aircraft)
  later = state.at(effective_at)
  effective_lists.list_pages(edit after, later, keys, aircraft)
  prove every key: PageKey {
    if key.0 == manual and not keys.has(key) {
      histories.history_at(later, key) == histories.history_at(state, key)
    }
  } by {
    histories.settled_page_stays(state, later, key)
  }

  Upcoming { manual, revision, effective_at, chapters: differences(manual, before, after) }
}

// These are in the order of a verdict, which has the pages to remove as a tablet's are sorted.
fn differences(manual: Name, before: PagesByChapter, after: PagesByChapter) -> List<Difference> {
  proved require every id: ChapterId, issue: IssueId {
    if is_listed(before, id, issue) or is_listed(after, id, issue) { id.manual == manual }
  }

  claim every chapter: Name, issue: IssueId {
    id = ChapterId { manual, chapter }
    tells(result, chapter, issue, is_listed(before, id, issue), is_listed(after, id, issue))
  }

  claim every each in result { each.add.size + each.remove.size > 0 }

  var found = List<Difference>()
  ids = Set.of(before.keys() + after.keys()).keys().sorted()
  for done, id in ids {
    invariant every chapter: Name, issue: IssueId {
      other = ChapterId { manual, chapter }
      is_done = ids[..done].has(other)
      tells(
        found,
        chapter,
        issue,
        is_done and is_listed(before, other, issue),
        is_done and is_listed(after, other, issue),
      )
    }

    (was, will_be) = (before.get(id) else [], after.get(id) else [])
    (add, remove) = (verdicts.lacking(will_be, was), verdicts.lacking(was, will_be))
    if add.is_empty() and remove.is_empty() { continue }
    found.push(Difference { chapter: id.chapter, add, remove: remove.sorted() })
  }

  found
}

// The aircraft doesn't use the manual, or nothing that waits there does anything for it.
spec fn can_skip(state: State, manual: Name, registration: Name) -> Bool {
  Configuration { manuals, modifications } = state.aircraft.row(registration) else return true
  not manuals.has(manual)
    or effective_lists.will_manual_stay(state, manual, Aircraft { registration, modifications })
}
