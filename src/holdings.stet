// Records what each tablet says that it holds, and reads that back.
import error
import json { Json }
import sha256
import time
import ./effectivity { Aircraft }
import ./names { Name }
import ./pages { ChapterId, IssueId, PagesByChapter }
import ./refusals
import ./state { CheckIn, Digest, State }
import ./timeline { Dated, Period }
import ./verdicts { Approval }

pub data ChapterPages is Json { manual: Name, chapter: Name, pages: List<IssueId> }

// An aircraft's effective list and a tablet's check-in both have this shape.
pub data Inventory is Json { aircraft: Name, chapters: List<ChapterPages> }

pub spec fn is_among(chapters: [ChapterPages], id: ChapterId, issue: IssueId) -> Bool {
  any each in chapters {
    each.manual == id.manual and each.chapter == id.chapter and each.pages.has(issue)
  }
}

pub spec fn Inventory.has_just(self, held: PagesByChapter) -> Bool {
  every id: ChapterId, issue: IssueId {
    pages.is_listed(held, id, issue) == is_among(@chapters, id, issue)
  }
}

// The pages that a tablet holds in one chapter, in order and without repeats.
pub type PageList { digest: Digest, pages: List<IssueId> }

// Sorts and hashes each chapter's pages. That's done ahead of the change, which other writers wait
// for. A chapter with no pages is left out.
pub fn page_lists(chapters: [ChapterPages]) -> Map<ChapterId, PageList> {
  claim if succeeds {
    every id: ChapterId, issue: IssueId {
      is_in(result, id, issue) == is_among(chapters, id, issue)
    }
  }

  var lists = Map<ChapterId, PageList>(), seen = Set<ChapterId>()
  for at, each in chapters {
    invariant every id: ChapterId {
      if lists.has(id) { seen.has(id) }
    }

    invariant every id: ChapterId, issue: IssueId {
      is_in(lists, id, issue) == is_among(chapters[..at], id, issue)
    }

    id = ChapterId { manual: each.manual, chapter: each.chapter }
    if not seen.add(id) {
      fail refusals.inconsistent("chapters[{at}]", "that chapter is listed twice")
    }

    if each.pages.is_empty() { continue }

    var issues = each.pages.sorted()
    issues.dedup()
    lists[id] = PageList { digest: sha256.sha256(json.encode(issues)), pages: issues }
  }

  lists
}

pub spec fn is_in(lists: Map<ChapterId, PageList>, id: ChapterId, issue: IssueId) -> Bool {
  lists.get(id) is some(list) and list.pages.has(issue)
}

pub fn pages_of(lists: Map<ChapterId, PageList>) -> PagesByChapter {
  claim every id: ChapterId, issue: IssueId {
    pages.is_listed(result, id, issue) == is_in(lists, id, issue)
  }

  var chapters = PagesByChapter()
  for id, list in lists { chapters[id] = list.pages }
  chapters
}

// History is never removed, so without this one faulty tablet could fill the server for them all.
// It counts log entries, and the pages of each list that no tablet has sent before.
const daily_quota = 2_000_000

// The logs get an entry only for what differs from the tablet's last check-in.
pub fn record(
  edit state: State,
  tablet: Name,
  aircraft: Name,
  lists: Map<ChapterId, PageList>,
  approval: Approval,
  quota: Int = daily_quota,
) -> CheckIn {
  claim if succeeds {
    result.aircraft == aircraft
      and result.approval == approval
      and identical(state.check_ins.row(tablet), some(result))
  }

  if not state.aircraft.has(aircraft) {
    fail refusals.unknown("aircraft", "there's no such aircraft")
  }

  now = state.clock.advance(approval.granted_at)
  last = state.check_ins.get(tablet)
  entries_before = log_entries(state)
  var added_today = added_on(time.date(approval.granted_at), last)
  if last?.aircraft != aircraft { log_assignment(edit state, tablet, aircraft, now) }

  held_before = last?.chapters else Map()
  for id, _ in held_before {
    if not lists.has(id) { log_holding(edit state, tablet, id, none, now) }
  }

  var chapters = Map<ChapterId, Digest>()
  for id, list in lists {
    chapters[id] = list.digest
    if held_before.get(id) == list.digest { continue }
    if not state.page_lists.has(list.digest) {
      state.page_lists.insert(list.digest, list.pages)
      added_today += list.pages.size
    }

    log_holding(edit state, tablet, id, list.digest, now)
  }

  added_today += log_entries(state) - entries_before
  if added_today > quota {
    fail error.new(429, "this tablet has reported too many changes today", code: "over_quota")
  }

  check_in = CheckIn { aircraft, chapters, approval, added_today }
  state.check_ins.put(tablet, check_in)
  check_in
}

fn added_on(day: time.Date, last: CheckIn?) -> Int {
  if last is some(check_in) and time.date(check_in.approval.granted_at) == day {
    check_in.added_today
  } else {
    0
  }
}

fn log_entries(state: State) -> Int { state.assignment_log.size() + state.holding_log.size() }

// A retired tablet is assigned to no aircraft, so nothing that it holds is superseded any longer.
pub fn record_retirement(edit state: State, tablet: Name, reading: Moment) {
  now = state.clock.advance(reading)
  log_assignment(edit state, tablet, none, now)
}

fn log_assignment(edit state: State, tablet: Name, aircraft: Name?, at: Moment) {
  position = state.assignment_log.count_under(tablet)
  state.assignment_log.insert((tablet, position), Dated { at, value: aircraft })
}

fn log_holding(edit state: State, tablet: Name, id: ChapterId, digest: Digest?, at: Moment) {
  position = state.holding_log.count_under((tablet, id.manual, id.chapter))
  state.holding_log.insert((tablet, id.manual, id.chapter, position), Dated { at, value: digest })
}

// Returns each aircraft that the tablet has been assigned to, as it was configured at the time.
pub fn assignments(state: State, tablet: Name) -> List<Period<Aircraft>> {
  var found = List<Period<Aircraft>>()
  for assigned in timeline.periods(state.assignment_log.all().under(tablet).values()) {
    registration = assigned.value else continue
    for configured in timeline.periods(state.configuration_log.all().under(registration).values()) {
      span = assigned.span.clipped_to(configured.span)
      if span.is_empty() { continue }
      found.push(Period {
        span,
        value: Aircraft { registration, modifications: configured.value.modifications },
      })
    }
  }

  found
}

// Returns what the tablet has held of each chapter, and when.
pub fn chapter_periods(state: State, tablet: Name) -> Map<ChapterId, List<Period<Digest?>>> {
  var logs = Map<ChapterId, List<Dated<Digest?>>>()
  for row in state.holding_log.all().under(tablet) {
    (_, manual, chapter, _) = row.key()
    logs.get_or_insert(ChapterId { manual, chapter }, []).push(row.value())
  }

  Map.of_pairs(logs.map((id, log) => (copy id, timeline.periods(log))))
}

pub fn pages_in(state: State, digest: Digest) -> List<IssueId> {
  state.page_lists.get(digest) else panic("a page list is never removed")
}

pub fn held_at(state: State, check_in: CheckIn) -> PagesByChapter {
  Map.of_pairs(check_in.chapters.map((id, digest) => (copy id, pages_in(state, digest))))
}
