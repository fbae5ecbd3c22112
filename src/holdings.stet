// Logs which aircraft each tablet serves and which pages it holds. `tablet_logs` reads those logs.
import ./inventories { Arrival, PageList }
import ./names { Name }
import ./pages { ChapterId, IssueId, PagesByChapter }
import ./state { CheckIn, Digest, State }
import ./timeline { Dated }

// `added` counts the new log entries, and the pages of each list that no tablet had sent before.
pub data Logged { chapters: Map<ChapterId, Digest>, added: Int }

// Logs just what differs from the tablet's last check-in, at the time that the clock stands at.
pub fn log_changes(edit state: State, arrival: Arrival, last: CheckIn?) -> Logged {
  spec name = arrival.tablet
  claim every id: ChapterId { result.chapters.get(id) == arrival.lists.get(id)?.digest }

  // The log ends with what the tablet now holds of each chapter that has changed.
  claim every id: ChapterId {
    held = result.chapters.get(id)
    last?.chapters.get(id) == held
      or state.last_holding(name, id) == Dated { at: state.clock.now, value: held }
  }

  // Every other log of pages ends as it did.
  claim every other: Name, id: ChapterId {
    (other == name and last?.chapters.get(id) != result.chapters.get(id))
      or state.last_holding(other, id) == (old state).last_holding(other, id)
  }

  claim has_only_added(old state, state, name, result.chapters)

  Arrival { tablet, aircraft, lists } = arrival
  (now, entries_before) = (state.clock.now, log_entries(state))
  if last?.aircraft != aircraft { log_assignment(edit state, tablet, aircraft, now) }

  chapters = digests_of(lists)
  changed = changed_chapters(last?.chapters else Map(), chapters)
  stored = store_lists(edit state, lists, changed)
  log_holdings(edit state, tablet, changed, chapters, now)
  Logged { chapters, added: stored + log_entries(state) - entries_before }
}

// The only new entries are at the ends of the tablet's logs, and name the stored lists that it has.
pub spec fn has_only_added(
  before: State,
  after: State,
  tablet: Name,
  chapters: Map<ChapterId, Digest>,
) -> Bool {
  every key: HoldingKey {
    held = chapters.get(chapter_of(key))
    after.holding_log.row(key) == before.holding_log.row(key)
      or (key.0 == tablet
        and key.3 == after.holding_count(tablet, chapter_of(key)) - 1
        and after.holding_log.row(key) is some(added)
        and added.value == held
        and if held is some(digest) { after.page_lists.row(digest) is not none } else { true })
  }
}

fn digests_of(lists: Map<ChapterId, PageList>) -> Map<ChapterId, Digest> {
  claim every id: ChapterId { result.get(id) == lists.get(id)?.digest }

  var digests = Map<ChapterId, Digest>()
  for id, list in lists { digests[id] = list.digest }
  digests
}

fn changed_chapters(was: Map<ChapterId, Digest>, now: Map<ChapterId, Digest>) -> Set<ChapterId> {
  claim every id: ChapterId { result.has(id) == (was.get(id) != now.get(id)) }

  Set.of((was.keys() + now.keys()).filter(id => was.get(id) != now.get(id)))
}

// Stores the changed chapters' lists, unless a tablet has sent them before. Returns how many pages
// that added.
fn store_lists(edit state: State, lists: Map<ChapterId, PageList>, changed: Set<ChapterId>) -> Int {
  claim every id, list in lists {
    if changed.has(id) { state.page_lists.row(list.digest) is not none }
  }

  claim every digest: Digest {
    if (old state).page_lists.row(digest) is some(list) { state.page_lists.row(digest) == list }
  }

  var added = 0
  for id, list in lists {
    if changed.has(id) and not state.page_lists.has(list.digest) {
      state.page_lists.insert(list.digest, list.pages)
      added += list.pages.size
    }
  }

  added
}

fn log_entries(state: State) -> Int { state.assignment_log.size() + state.holding_log.size() }

// A retired tablet is assigned to no aircraft, so nothing that it holds is superseded any longer.
pub fn record_retirement(edit state: State, tablet: Name, reading: Moment) {
  now = state.clock.advance(reading)
  log_assignment(edit state, tablet, none, now)
}

fn log_assignment(edit state: State, tablet: Name, aircraft: Name?, at: Moment) {
  spec end = (old state).assignment_log.count_in(:under(tablet))
  claim end < Int.max_value()
    and state.assignment_log.row((tablet, end)) == Dated { at, value: aircraft }
  claim state.assignment_log.differs_only_at((old state).assignment_log, (tablet, end))
  claim every name: Name {
    state.assignment_log.count_in(:under(name))
      == (old state).assignment_log.count_in(:under(name)) + if name == tablet { 1 } else { 0 }
  }

  position = state.assignment_log.count_under(tablet)
  state.assignment_log.insert((tablet, position), Dated { at, value: aircraft })
}

type HoldingKey = (Name, Name, Name, Int)

// Adds one entry to the end of each changed chapter's log, and leaves the rest as it was.
fn log_holdings(
  edit state: State,
  tablet: Name,
  changed: Set<ChapterId>,
  chapters: Map<ChapterId, Digest>,
  at: Moment,
) {
  claim every name: Name, id: ChapterId {
    state.holding_count(name, id)
      == (old state).holding_count(name, id)
        + if name == tablet and changed.has(id) { 1 } else { 0 }
  }

  claim every id in changed {
    state.holding(tablet, id, (old state).holding_count(tablet, id))
      == Dated { at, value: chapters.get(id) }
  }

  claim every key: HoldingKey {
    state.holding_log.row(key) == (old state).holding_log.row(key)
      or (is_next(old state, tablet, key) and changed.has(chapter_of(key)))
  }

  for id in changed {
    invariant every name: Name, other: ChapterId {
      is_done = name == tablet and changed.has(other) and not _rest.has(other)
      state.holding_count(name, other)
        == (old state).holding_count(name, other) + if is_done { 1 } else { 0 }
    }

    invariant every other in changed {
      _rest.has(other)
        or state.holding(tablet, other, (old state).holding_count(tablet, other))
          == Dated { at, value: chapters.get(other) }
    }

    invariant every key: HoldingKey {
      state.holding_log.row(key) == (old state).holding_log.row(key)
        or (is_next(old state, tablet, key)
          and changed.has(chapter_of(key))
          and not _rest.has(chapter_of(key)))
    }

    log_holding(edit state, tablet, id, chapters.get(id), at)
  }
}

fn log_holding(edit state: State, tablet: Name, id: ChapterId, digest: Digest?, at: Moment) {
  claim every name: Name, other: ChapterId {
    state.holding_count(name, other)
      == (old state).holding_count(name, other) + if name == tablet and other == id { 1 } else { 0 }
  }

  spec end = (old state).holding_count(tablet, id)
  claim (old state).holding(tablet, id, end) is none
    and state.holding(tablet, id, end) == Dated { at, value: digest }
  claim state.holding_log.differs_only_at(
    (old state).holding_log,
    (tablet, id.manual, id.chapter, end),
  )

  position = state.holding_log.count_under((tablet, id.manual, id.chapter))
  state.holding_log.insert((tablet, id.manual, id.chapter, position), Dated { at, value: digest })
}

fn chapter_of(key: HoldingKey) -> ChapterId { ChapterId { manual: key.1, chapter: key.2 } }

// Whether this key is the free one at the end of one of the tablet's logs.
spec fn is_next(state: State, tablet: Name, key: HoldingKey) -> Bool {
  key.0 == tablet
    and key.3 == state.holding_count(tablet, chapter_of(key))
    and state.holding_log.row(key) is none
}

pub fn pages_in(state: State, digest: Digest) -> List<IssueId> {
  state.page_lists.get(digest) else panic("a page list is never removed")
}

pub fn pages_listed_in(state: State, check_in: CheckIn) -> PagesByChapter {
  Map.of_pairs(check_in.chapters.map((id, digest) => (copy id, pages_in(state, digest))))
}
