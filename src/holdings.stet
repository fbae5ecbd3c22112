// Records what each tablet says that it holds, and reads that back.
import error
import time
import ./inventories { PageList }
import ./names { Name }
import ./notice
import ./pages { ChapterId, IssueId, PagesByChapter }
import ./refusals
import ./state { CheckIn, Digest, State }
import ./timeline { Dated, open_end }
import ./timing
import ./verdicts { Approval }

// History is never removed, so without this one faulty tablet could fill the server for them all.
// It counts log entries, and the pages of each list that no tablet has sent before.
const daily_quota = 2_000_000

// The logs get an entry only for what differs from the tablet's last check-in. `deadline` is
// a time by the clock that the approval mustn't go past.
pub fn record(
  edit state: State,
  tablet: Name,
  aircraft: Name,
  lists: Map<ChapterId, PageList>,
  reading: Moment,
  period: Duration,
  deadline: Moment = open_end,
  take told_of: Map<Name, Name> = Map(),
  quota: Int = daily_quota,
) -> CheckIn {
  claim if succeeds {
    result.aircraft == aircraft
      and identical(result.told_of, some(old told_of))
      and identical(state.check_ins.row(tablet), some(result))
      and every id: ChapterId { result.chapters.get(id) == lists.get(id)?.digest }
  }

  // The approval runs for one period from now, or until the deadline if that's sooner, both by the
  // clock and in log time.
  claim if succeeds {
    state.clock.reading == reading
      and result.approval == Approval {
        granted_at: reading,
        expires_at: min(reading + period, deadline),
        log_expiry: min(state.clock.now + period, state.clock.time_for(deadline)),
      }
  }

  // **No promise is forgotten** while its revision waits.
  claim every name: Name, manual: Name, revision: Name {
    if succeeds
        and timing.status_of(state, manual, revision) is :waiting
        and notice.promised_to(old state, name, manual, revision) is some(was) {
      notice.promised_to(state, name, manual, revision) is some(end) and was <= end
    }
  }

  claim if succeeds { result.approval.is_in_force(state.clock) }
  claim if succeeds and (old state).are_holdings_in_step() { state.are_holdings_in_step() }
  claim if succeeds and (old state).are_assignments_in_step() { state.are_assignments_in_step() }

  // The log ends with what the tablet now holds of each chapter that has changed.
  claim if succeeds {
    every id: ChapterId {
      held = result.chapters.get(id)
      (old state).check_ins.row(tablet)?.chapters.get(id) == held
        or (state.holding(tablet, id, state.holding_count(tablet, id) - 1) is some(last)
          and last.value == held)
    }
  }

  claim if succeeds {
    every key: HoldingKey {
      held = result.chapters.get(chapter_of(key))
      state.holding_log.row(key) == (old state).holding_log.row(key)
        or (key.0 == tablet
          and key.3 == state.holding_count(tablet, chapter_of(key)) - 1
          and state.holding_log.row(key) is some(added)
          and added.value == held
          and if held is some(digest) { state.page_lists.row(digest) is not none } else { true })
    }
  }

  if state.tablets.get(tablet) is some(:retired) { panic("a retired tablet can't sign in") }
  if not state.aircraft.has(aircraft) {
    fail refusals.unknown("aircraft", "there's no such aircraft")
  }

  now = state.clock.advance(reading)
  last = state.check_ins.get(tablet)
  entries_before = log_entries(state)
  var added_today = added_on(time.date(reading), last)
  if last?.aircraft != aircraft { log_assignment(edit state, tablet, aircraft, now) }

  chapters = digests_of(lists)
  changed = changed_chapters(last?.chapters else Map(), chapters)
  added_today += store_lists(edit state, lists, changed)
  log_holdings(edit state, tablet, changed, chapters, now)
  prove every id in changed {
    state.holding(tablet, id, state.holding_count(tablet, id) - 1)
      == Dated { at: now, value: chapters.get(id) }
  }

  prove every name: Name, id: ChapterId {
    position = state.holding_count(name, id) - 1
    (name == tablet and changed.has(id))
      or state.holding(name, id, position)
        == (old state).holding(name, id, (old state).holding_count(name, id) - 1)
  }

  prove every id: ChapterId {
    changed.has(id) == ((old state).check_ins.row(tablet)?.chapters.get(id) != chapters.get(id))
  }

  added_today += log_entries(state) - entries_before
  if added_today > quota {
    fail error.new(429, "this tablet has reported too many changes today", code: "over_quota")
  }

  approval = Approval {
    granted_at: reading,
    expires_at: min(reading + period, deadline),
    log_expiry: min(now + period, state.clock.time_for(deadline)),
  }

  if not approval.is_in_force(state.clock) { panic("a waiting revision's time is still to come") }
  still_owed = notice.carried_over(state, last, told_of, approval.expires_at)
  check_in = CheckIn { aircraft, chapters, approval, added_today, told_of, still_owed }
  state.check_ins.put(tablet, check_in)
  check_in
}

fn digests_of(lists: Map<ChapterId, PageList>) -> Map<ChapterId, Digest> {
  claim every id: ChapterId { result.get(id) == lists.get(id)?.digest }

  var digests = Map<ChapterId, Digest>()
  for id, list in lists { digests[id] = list.digest }
  digests
}

fn changed_chapters(was: Map<ChapterId, Digest>, now: Map<ChapterId, Digest>) -> Set<ChapterId> {
  claim every id: ChapterId { result.has(id) == (was.get(id) != now.get(id)) }

  Set.of((was.keys() + now.keys()).filter(id => was.get(id) != now.get(id)))
}

// Stores the changed chapters' lists, unless a tablet has sent them before. Returns how many pages
// that added.
fn store_lists(edit state: State, lists: Map<ChapterId, PageList>, changed: Set<ChapterId>) -> Int {
  claim every id, list in lists {
    if changed.has(id) { state.page_lists.row(list.digest) is not none }
  }

  claim every digest: Digest {
    if (old state).page_lists.row(digest) is some(list) { state.page_lists.row(digest) == list }
  }

  var added = 0
  for id, list in lists {
    if changed.has(id) and not state.page_lists.has(list.digest) {
      state.page_lists.insert(list.digest, list.pages)
      added += list.pages.size
    }
  }

  added
}

fn added_on(day: time.Date, last: CheckIn?) -> Int {
  if last is some(check_in) and time.date(check_in.approval.granted_at) == day {
    check_in.added_today
  } else {
    0
  }
}

fn log_entries(state: State) -> Int { state.assignment_log.size() + state.holding_log.size() }

// A retired tablet is assigned to no aircraft, so nothing that it holds is superseded any longer.
pub fn record_retirement(edit state: State, tablet: Name, reading: Moment) {
  now = state.clock.advance(reading)
  log_assignment(edit state, tablet, none, now)
}

fn log_assignment(edit state: State, tablet: Name, aircraft: Name?, at: Moment) {
  spec end = (old state).assignment_log.count_in(:under(tablet))
  claim end < Int.max_value()
    and state.assignment_log.row((tablet, end)) == Dated { at, value: aircraft }
  claim state.assignment_log.differs_only_at((old state).assignment_log, (tablet, end))
  claim every name: Name {
    state.assignment_log.count_in(:under(name))
      == (old state).assignment_log.count_in(:under(name)) + if name == tablet { 1 } else { 0 }
  }

  position = state.assignment_log.count_under(tablet)
  state.assignment_log.insert((tablet, position), Dated { at, value: aircraft })
}

type HoldingKey = (Name, Name, Name, Int)

// Adds one entry to the end of each changed chapter's log, and leaves the rest as it was.
fn log_holdings(
  edit state: State,
  tablet: Name,
  changed: Set<ChapterId>,
  chapters: Map<ChapterId, Digest>,
  at: Moment,
) {
  claim every name: Name, id: ChapterId {
    state.holding_count(name, id)
      == (old state).holding_count(name, id)
        + if name == tablet and changed.has(id) { 1 } else { 0 }
  }

  claim every id in changed {
    state.holding(tablet, id, (old state).holding_count(tablet, id))
      == Dated { at, value: chapters.get(id) }
  }

  claim every key: HoldingKey {
    state.holding_log.row(key) == (old state).holding_log.row(key)
      or (is_next(old state, tablet, key) and changed.has(chapter_of(key)))
  }

  for id in changed {
    invariant every name: Name, other: ChapterId {
      is_done = name == tablet and changed.has(other) and not _rest.has(other)
      state.holding_count(name, other)
        == (old state).holding_count(name, other) + if is_done { 1 } else { 0 }
    }

    invariant every other in changed {
      _rest.has(other)
        or state.holding(tablet, other, (old state).holding_count(tablet, other))
          == Dated { at, value: chapters.get(other) }
    }

    invariant every key: HoldingKey {
      state.holding_log.row(key) == (old state).holding_log.row(key)
        or (is_next(old state, tablet, key)
          and changed.has(chapter_of(key))
          and not _rest.has(chapter_of(key)))
    }

    log_holding(edit state, tablet, id, chapters.get(id), at)
  }
}

fn log_holding(edit state: State, tablet: Name, id: ChapterId, digest: Digest?, at: Moment) {
  claim every name: Name, other: ChapterId {
    state.holding_count(name, other)
      == (old state).holding_count(name, other) + if name == tablet and other == id { 1 } else { 0 }
  }

  spec end = (old state).holding_count(tablet, id)
  claim (old state).holding(tablet, id, end) is none
    and state.holding(tablet, id, end) == Dated { at, value: digest }
  claim state.holding_log.differs_only_at(
    (old state).holding_log,
    (tablet, id.manual, id.chapter, end),
  )

  position = state.holding_log.count_under((tablet, id.manual, id.chapter))
  state.holding_log.insert((tablet, id.manual, id.chapter, position), Dated { at, value: digest })
}

fn chapter_of(key: HoldingKey) -> ChapterId { ChapterId { manual: key.1, chapter: key.2 } }

// Whether this key is the free one at the end of one of the tablet's logs.
spec fn is_next(state: State, tablet: Name, key: HoldingKey) -> Bool {
  key.0 == tablet
    and key.3 == state.holding_count(tablet, chapter_of(key))
    and state.holding_log.row(key) is none
}

pub fn pages_in(state: State, digest: Digest) -> List<IssueId> {
  state.page_lists.get(digest) else panic("a page list is never removed")
}

pub fn held_at(state: State, check_in: CheckIn) -> PagesByChapter {
  Map.of_pairs(check_in.chapters.map((id, digest) => (copy id, pages_in(state, digest))))
}
