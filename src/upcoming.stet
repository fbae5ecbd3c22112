// What the waiting revisions will do to an aircraft's effective list.
import json { Json }
import ./effective_lists { should_have }
import ./effectivity { Aircraft }
import ./histories { PageKey }
import ./names { Name }
import ./pages { ChapterId, is_listed, IssueId, PagesByChapter }
import ./state { Configuration, State }
import ./timing { Waiting }
import ./verdicts

pub data Difference is Json { chapter: Name, add: List<IssueId>, remove: List<IssueId> }

pub data Upcoming is Json {
  manual: Name,
  revision: Name,
  effective_at: Moment,
  chapters: List<Difference>,
}

pub fn Upcoming.waiting(self) -> Waiting {
  Waiting { manual: @manual, revision: @revision, effective_at: @effective_at }
}

// Returns each waiting revision that would change the aircraft's effective list, soonest first.
pub fn list(state: State, registration: Name) -> List<Upcoming> {
  // **Exactly what will change.** Applying an entry gives the list that the aircraft will have.
  claim every entry in result {
    timing.waiting_in(state, entry.manual) == entry.waiting()
      and not entry.chapters.is_empty()
      and is_exact(entry.chapters, entry.manual, state, state.at(entry.effective_at), registration)
  }

  // **None is left out** of the aircraft's manuals, unless it changes nothing there.
  claim every manual: Name {
    if state.aircraft.row(registration) is some(configuration)
        and configuration.manuals.has(manual)
        and timing.waiting_in(state, manual) is some(Waiting { effective_at, .. }) {
      (any entry in result { entry.manual == manual })
        or is_exact([], manual, state, state.at(effective_at), registration)
    }
  }

  claim every later in 0..result.size {
    every earlier in 0..later {
      (result[earlier].effective_at, result[earlier].manual)
        <= (result[later].effective_at, result[later].manual)
    }
  }

  configuration = state.aircraft.get(registration) else return []
  var found = configuration.manuals.keys().filter_map(manual => {
    entry = entry_for(state, try timing.waiting_in(state, manual), registration)
    if entry.chapters.is_empty() { none } else { entry }
  })

  found.sort_by(each => (each.effective_at, each.manual[..]))
  found
}

// These add just what the aircraft gains in the manual, and remove just what it loses.
pub spec fn is_exact(
  chapters: [Difference],
  manual: Name,
  before: State,
  after: State,
  registration: Name,
) -> Bool {
  every chapter: Name, issue: IssueId {
    id = ChapterId { manual, chapter }
    (was, will_be) =
      (should_have(before, registration, id, issue), should_have(after, registration, id, issue))
    tells(chapters, chapter, issue, was, will_be)
  }
}

spec fn tells(
  chapters: [Difference],
  chapter: Name,
  issue: IssueId,
  was: Bool,
  will_be: Bool,
) -> Bool {
  (any each in chapters { each.chapter == chapter and each.add.has(issue) })
      == (will_be and not was)
    and (any each in chapters { each.chapter == chapter and each.remove.has(issue) })
      == (was and not will_be)
}

// Returns an entry for each of these revisions, which wait in the aircraft's manuals.
pub fn entries_for(state: State, told: [Waiting], registration: Name) -> List<Upcoming> {
  claim result.map(each => each.waiting()) == told
  claim every entry in result {
    is_exact(entry.chapters, entry.manual, state, state.at(entry.effective_at), registration)
  }

  told.map(waiting => entry_for(state, waiting, registration))
}

// Returns what the revision will change for the aircraft, which may be nothing. The list for
// afterward is worked out just as it will be then, by moving a copy's clock on.
fn entry_for(state: State, waiting: Waiting, registration: Name) -> Upcoming {
  claim result.waiting() == waiting
  claim is_exact(result.chapters, result.manual, state, state.at(result.effective_at), registration)

  Waiting { manual, revision, effective_at } = waiting
  Configuration { manuals, modifications } =
    state.aircraft.get(registration) else panic("an aircraft is never removed")
  if not manuals.has(manual) { panic("an aircraft is told only of its own manuals") }
  aircraft = Aircraft { registration, modifications }
  keys = histories.pages_dated_ahead(state, manual)
  var before = PagesByChapter(), after = PagesByChapter()
  _ = effective_lists.list_pages(edit before, state, keys, aircraft)
  later = state.at(effective_at)
  _ = effective_lists.list_pages(edit after, later, keys, aircraft)
  prove every key: PageKey {
    if key.0 == manual and not keys.has(key) {
      histories.history_at(later, key) == histories.history_at(state, key)
    }
  } by {
    histories.settled_page_stays(state, later, key)
  }

  Upcoming { manual, revision, effective_at, chapters: differences(manual, before, after) }
}

// These are in the order of a verdict, which has the pages to remove as a tablet's are sorted.
fn differences(manual: Name, before: PagesByChapter, after: PagesByChapter) -> List<Difference> {
  proved require every id: ChapterId, issue: IssueId {
    if is_listed(before, id, issue) or is_listed(after, id, issue) { id.manual == manual }
  }

  claim every chapter: Name, issue: IssueId {
    id = ChapterId { manual, chapter }
    tells(result, chapter, issue, is_listed(before, id, issue), is_listed(after, id, issue))
  }

  claim every each in result { each.add.size + each.remove.size > 0 }

  var found = List<Difference>()
  ids = Set.of(before.keys() + after.keys()).keys().sorted()
  for done, id in ids {
    invariant every chapter: Name, issue: IssueId {
      other = ChapterId { manual, chapter }
      is_done = ids[..done].has(other)
      tells(
        found,
        chapter,
        issue,
        is_done and is_listed(before, other, issue),
        is_done and is_listed(after, other, issue),
      )
    }

    (was, will_be) = (before.get(id) else [], after.get(id) else [])
    (add, remove) = (verdicts.lacking(will_be, was), verdicts.lacking(was, will_be))
    if add.is_empty() and remove.is_empty() { continue }
    found.push(Difference { chapter: id.chapter, add, remove: remove.sorted() })
  }

  found
}
