// What the waiting revisions will do to an aircraft's effective list.
import json { Json }
import ./effectivity { Aircraft }
import ./library
import ./names { Name }
import ./pages { IssueId, PagesByChapter }
import ./state { Configuration, State }
import ./verdicts

pub data Difference is Json { chapter: Name, add: List<IssueId>, remove: List<IssueId> }

pub data Upcoming is Json {
  manual: Name,
  revision: Name,
  effective_at: Moment,
  chapters: List<Difference>,
}

// Returns each waiting revision that would change the aircraft's effective list, soonest first.
pub fn list(state: State, registration: Name) -> List<Upcoming> {
  configuration = state.aircraft.get(registration) else return []
  aircraft = Aircraft { registration, modifications: configuration.modifications }
  var found =
    configuration.manuals.keys().filter_map(manual => upcoming_in(state, manual, aircraft))
  found.sort_by(each => (each.effective_at, each.manual[..]))
  found
}

// A quick test of two states of the store. If it's true, `list` gives the same for both.
pub fn is_same_in(one: State, other: State, registration: Name) -> Bool {
  basis(one, registration) == basis(other, registration)
}

// Returns the aircraft's modifications, and how many revisions there are in each of its manuals
// that has one waiting. Revisions are only added, so the count stands for all of a manual's pages.
fn basis(state: State, registration: Name) -> (Set<Name>, Map<Name, Int>)? {
  Configuration { manuals, modifications } = try state.aircraft.get(registration)
  waiting = manuals.keys().filter(manual => state.waiting_in(manual) is not none)
  (modifications, Map.of(waiting, manual => (copy manual, state.revisions.count_under(manual))))
}

// The list for afterward is worked out just as it will be then, by moving a copy's clock on.
fn upcoming_in(state: State, manual: Name, aircraft: Aircraft) -> Upcoming? {
  (revision, effective_at) = try state.waiting_in(manual)
  keys = library.pages_dated_ahead(state, manual)
  var before = PagesByChapter(), after = PagesByChapter()
  library.list_pages(edit before, state, keys, aircraft)
  library.list_pages(edit after, state.at(effective_at), keys, aircraft)

  chapters = differences(before, after)
  if chapters.is_empty() { return none }
  Upcoming { manual, revision, effective_at, chapters }
}

// These are in the order of a verdict, which has the pages to remove as a tablet's are sorted.
fn differences(before: PagesByChapter, after: PagesByChapter) -> List<Difference> {
  Set.of(before.keys() + after.keys()).keys().sorted().filter_map(id => {
    (was, will_be) = (before.get(id) else [], after.get(id) else [])
    (add, remove) = (verdicts.lacking(will_be, was), verdicts.lacking(was, will_be))
    if add.is_empty() and remove.is_empty() { return none }
    Difference { chapter: id.chapter, add, remove: remove.sorted() }
  })
}
