// What the waiting revisions will do to an aircraft's effective list.
import json { Json }
import ./effectivity { Aircraft }
import ./library { PageKey, should_have }
import ./names { Name }
import ./pages { ChapterId, is_listed, IssueId, PagesByChapter }
import ./state { Configuration, State }
import ./timeline { open_end }
import ./verdicts

pub data Difference is Json { chapter: Name, add: List<IssueId>, remove: List<IssueId> }

pub data Upcoming is Json {
  manual: Name,
  revision: Name,
  effective_at: Moment,
  chapters: List<Difference>,
}

// Returns each waiting revision that would change the aircraft's effective list, soonest first.
pub fn list(state: State, registration: Name) -> List<Upcoming> {
  // **Exactly what will change.** Applying an entry gives the list that the aircraft will have.
  claim every entry in result {
    state.waiting_in(entry.manual) == (entry.revision, entry.effective_at)
      and not entry.chapters.is_empty()
      and is_exact(entry.chapters, entry.manual, state, state.at(entry.effective_at), registration)
  }

  // **None is left out** of the aircraft's manuals, unless it changes nothing there.
  claim every manual: Name {
    if state.aircraft.row(registration) is some(configuration)
        and configuration.manuals.has(manual)
        and state.waiting_in(manual) is some((_, effective_at)) {
      (any entry in result { entry.manual == manual })
        or is_exact([], manual, state, state.at(effective_at), registration)
    }
  }

  claim every later in 0..result.size {
    every earlier in 0..later {
      (result[earlier].effective_at, result[earlier].manual)
        <= (result[later].effective_at, result[later].manual)
    }
  }

  configuration = state.aircraft.get(registration) else return []
  aircraft = Aircraft { registration, modifications: configuration.modifications }
  var found =
    configuration.manuals.keys().filter_map(manual => upcoming_in(state, manual, aircraft))
  found.sort_by(each => (each.effective_at, each.manual[..]))
  found
}

// These add just what the aircraft gains in the manual, and remove just what it loses.
spec fn is_exact(
  chapters: [Difference],
  manual: Name,
  before: State,
  after: State,
  registration: Name,
) -> Bool {
  every chapter: Name, issue: IssueId {
    id = ChapterId { manual, chapter }
    (was, will_be) =
      (should_have(before, registration, id, issue), should_have(after, registration, id, issue))
    tells(chapters, chapter, issue, was, will_be)
  }
}

spec fn tells(
  chapters: [Difference],
  chapter: Name,
  issue: IssueId,
  was: Bool,
  will_be: Bool,
) -> Bool {
  (any each in chapters { each.chapter == chapter and each.add.has(issue) })
      == (will_be and not was)
    and (any each in chapters { each.chapter == chapter and each.remove.has(issue) })
      == (was and not will_be)
}

// Returns when the first of these takes effect, or `open_end` if there are none.
pub fn earliest(entries: [Upcoming]) -> Moment {
  claim every each in entries { result <= each.effective_at }
  claim result == open_end or any each in entries { result == each.effective_at }

  entries.map(each => each.effective_at).min() else open_end
}

// A quick test of two states of the store. If it's true, `list` gives the same for both.
pub fn is_same_in(one: State, other: State, registration: Name) -> Bool {
  basis(one, registration) == basis(other, registration)
}

// Returns the aircraft's modifications and, for each of its manuals that has a revision waiting,
// that one's time and how many revisions there are. Revisions are only added, so the count stands
// for all of a manual's pages.
fn basis(state: State, registration: Name) -> (Set<Name>, Map<Name, (Moment, Int)>)? {
  Configuration { manuals, modifications } = try state.aircraft.get(registration)
  var waiting = Map<Name, (Moment, Int)>()
  for manual in manuals {
    (_, effective_at) = state.waiting_in(manual) else continue
    waiting[manual] = (effective_at, state.revisions.count_under(manual))
  }

  (modifications, waiting)
}

// The list for afterward is worked out just as it will be then, by moving a copy's clock on.
fn upcoming_in(state: State, manual: Name, aircraft: Aircraft) -> Upcoming? {
  claim match state.waiting_in(manual) {
    none => result is none
    some((revision, effective_at)) => {
      later = state.at(effective_at)
      chapters = result?.chapters else []
      (if result is some(entry) {
        (entry.manual, entry.revision, entry.effective_at) == (manual, revision, effective_at)
          and not chapters.is_empty()
      })
        and every chapter: Name, issue: IssueId {
          id = ChapterId { manual, chapter }
          tells(
            chapters,
            chapter,
            issue,
            library.is_due(state, id, issue, aircraft),
            library.is_due(later, id, issue, aircraft),
          )
        }
    }
  }

  (revision, effective_at) = try state.waiting_in(manual)
  keys = library.pages_dated_ahead(state, manual)
  var before = PagesByChapter(), after = PagesByChapter()
  library.list_pages(edit before, state, keys, aircraft)
  later = state.at(effective_at)
  library.list_pages(edit after, later, keys, aircraft)
  prove every key: PageKey {
    if key.0 == manual and not keys.has(key) {
      library.history_at(later, key) == library.history_at(state, key)
    }
  } by {
    library.settled_page_stays(state, later, key)
  }

  chapters = differences(manual, before, after)
  if chapters.is_empty() { return none }
  Upcoming { manual, revision, effective_at, chapters }
}

// These are in the order of a verdict, which has the pages to remove as a tablet's are sorted.
fn differences(manual: Name, before: PagesByChapter, after: PagesByChapter) -> List<Difference> {
  proved require every id: ChapterId, issue: IssueId {
    if is_listed(before, id, issue) or is_listed(after, id, issue) { id.manual == manual }
  }

  claim every chapter: Name, issue: IssueId {
    id = ChapterId { manual, chapter }
    tells(result, chapter, issue, is_listed(before, id, issue), is_listed(after, id, issue))
  }

  claim every each in result { each.add.size + each.remove.size > 0 }

  var found = List<Difference>()
  ids = Set.of(before.keys() + after.keys()).keys().sorted()
  for done, id in ids {
    invariant every chapter: Name, issue: IssueId {
      other = ChapterId { manual, chapter }
      is_done = ids[..done].has(other)
      tells(
        found,
        chapter,
        issue,
        is_done and is_listed(before, other, issue),
        is_done and is_listed(after, other, issue),
      )
    }

    (was, will_be) = (before.get(id) else [], after.get(id) else [])
    (add, remove) = (verdicts.lacking(will_be, was), verdicts.lacking(was, will_be))
    if add.is_empty() and remove.is_empty() { continue }
    found.push(Difference { chapter: id.chapter, add, remove: remove.sorted() })
  }

  found
}
