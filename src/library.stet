// Records revisions, and reads an aircraft's effective pages back out of them.
part proofs/library

import error
import server/saved_state { Tx }
import ./catalog
import ./effectivity { Aircraft, Effectivity }
import ./log_time { LogClock }
import ./names { Name }
import ./notice
import ./pages { Change, ChapterId, is_listed, IssueId, PagesByChapter }
import ./refusals
import ./revisions { Cancellation, Page, PageChange, RegularPage }
import ./schedule
import ./state { Configuration, Rescheduling, Revision, State, Withdrawal }
import ./timing

pub type PageKey = (Name, Name, Name)  // a manual, a chapter and a page

const furthest_ahead = 24h * 365

pub fn record_regular(edit state: State, tx: Tx, manual: Name, sent: revisions.Regular) {
  // **Filed whole, and under the right pages.**
  claim if succeeds {
    is_filed(old state, state, manual, sent.changes(state.clock.now))
  }

  claim if succeeds { is_added_now(old state, state) }

  // **In effect at once,** unless it's dated ahead.
  claim if succeeds and sent.effective_at is none {
    is_in_effect(old state, state, manual, sent.changes(state.clock.now))
  }

  // **One time for the whole revision.** Its status goes by the same two times as its changes.
  claim if succeeds {
    state.revisions.row((manual, sent.name)) is some(saved)
      and saved.ahead == sent.effective_at.map(effective_at => schedule.DatedAhead {
        effective_at,
        since: state.clock.now,
      })
  }

  claim if succeeds and sent.effective_at is some(due) {
    0 < due.micros() - tx.now.micros() <= 365 * 86_400_000_000
  }

  now = state.clock.advance(tx.now)
  var record = error.found(state.manuals.get(manual))
  if sent.effective_at is some(due) { check_date(due, tx.now) }
  if state.revisions.has((manual, sent.name)) { fail refusals.name_taken() }
  if timing.waiting_in(state, manual) is not none {
    fail error.conflict("another regular revision is waiting", code: "revision_waiting")
  }

  if sent.follows != timing.latest_regular(state, manual, record) {
    fail error.with_field(
      error.conflict("it has to follow the latest regular revision", code: "out_of_order"),
      "follows",
    )
  }

  check_issues(state, sent.pages.map(each => Page {
    chapter: each.chapter,
    page: each.page,
    applies_to: each.applies_to,
  }))

  check_incorporations(state, manual, sent.pages)
  check_deletions(state, manual, sent.deletes)
  check_cancellations(state, manual, sent.cancels)

  ahead = sent.effective_at.map(effective_at => schedule.DatedAhead { effective_at, since: now })
  record.latest_regular = if ahead is none { sent.name } else { sent.follows }
  record.dated_ahead = if ahead is none { none } else { sent.name }
  state.manuals.put(manual, record)
  state.revisions.insert((manual, sent.name), Revision {
    kind: :regular,
    at: tx.now,
    by: tx.user_id,
    ahead,
  })

  append(edit state, manual, sent.changes(now))
}

pub fn record_temporary(edit state: State, tx: Tx, manual: Name, sent: revisions.Temporary) {
  claim if succeeds {
    is_filed(old state, state, manual, sent.changes(state.clock.now))
  }

  claim if succeeds { is_added_now(old state, state) }
  claim if succeeds {
    is_in_effect(old state, state, manual, sent.changes(state.clock.now))
  }

  now = state.clock.advance(tx.now)
  if not state.manuals.has(manual) { fail error.not_found() }
  if state.revisions.has((manual, sent.name)) { fail refusals.name_taken() }
  check_issues(state, sent.pages)
  check_cancellations(state, manual, sent.cancels)

  state.revisions.insert((manual, sent.name), Revision {
    kind: :temporary,
    at: tx.now,
    by: tx.user_id,
  })

  append(edit state, manual, sent.changes(now))
}

// The revision and its changes stay saved, so its name stays taken.
pub fn withdraw(edit state: State, tx: Tx, manual: Name, revision: Name) {
  claim if succeeds { state.withdrawals.row((manual, revision)) is not none }
  claim state.withdrawals.differs_only_at((old state).withdrawals, (manual, revision))

  _ = state.clock.advance(tx.now)
  if not state.revisions.has((manual, revision)) { fail error.not_found() }
  match timing.status_of(state, manual, revision) {
    :waiting =>
      state.withdrawals.insert((manual, revision), Withdrawal { at: tx.now, by: tx.user_id })
    :withdrawn => {}
    :in_effect => fail already_in_effect()
  }
}

// Moves a waiting revision to another time.
pub fn reschedule(edit state: State, tx: Tx, manual: Name, revision: Name, due: Moment) {
  // **It has the new time,** from now on. If it had that already, nothing is saved but the clock.
  claim if succeeds {
    if timing.date_of(old state, manual, revision)?.effective_at == due {
      state.is_later_than(old state)
    } else {
      state.reschedulings.row((manual, revision)) == Rescheduling {
        ahead: schedule.DatedAhead { effective_at: due, since: state.clock.now },
        at: tx.now,
        by: tx.user_id,
      }
    }
  }

  claim if succeeds { 0 < due.micros() - tx.now.micros() <= 365 * 86_400_000_000 }

  // **Nothing else changes:** no other revision, no page and no approval.
  claim state.reschedulings.differs_only_at((old state).reschedulings, (manual, revision))
  claim identical(state, State {
    ..old state,
    clock: state.clock,
    reschedulings: state.reschedulings,
  })

  // **A refused move changes nothing.** The store doesn't save the clock then, either.
  claim if fails { state.is_later_than(old state) }

  // **Never into the approval of a tablet that was told of it.**
  claim every tablet: Name {
    if succeeds
        and timing.date_of(old state, manual, revision)?.effective_at != due
        and notice.promised_to(state, tablet, manual, revision) is some(end) {
      end <= due
    }
  }

  now = state.clock.advance(tx.now)
  if not state.revisions.has((manual, revision)) { fail error.not_found() }
  check_date(due, tx.now)
  match timing.status_of(state, manual, revision) {
    :waiting => {}
    :withdrawn => fail error.conflict("that revision has been withdrawn", code: "withdrawn")
    :in_effect => fail already_in_effect()
  }

  if timing.date_of(state, manual, revision)?.effective_at == due { return }
  if notice.owed_until(state, manual, revision) is some(end) and due < end {
    fail error.conflict(
      "a tablet that was told of that revision is approved until {end}",
      code: "approval_outstanding",
    )
  }

  state.reschedulings.put((manual, revision), Rescheduling {
    ahead: schedule.DatedAhead { effective_at: due, since: now },
    at: tx.now,
    by: tx.user_id,
  })
}

fn already_in_effect() -> error.Error {
  error.conflict("that revision has taken effect", code: "in_effect")
}

fn check_date(due: Moment, now: Moment) {
  if not (now < due <= now + furthest_ahead) {
    fail error.with_field(
      error.bad_request("it has to be later than now, by 365 days at most", code: "out_of_range"),
      "effective_at",
    )
  }
}

// An issue is known by its page and revision, so a revision can have only one for each page.
fn check_issues(state: State, issued: [Page]) {
  var seen = Set<(Name, Name)>()
  for at, page in issued {
    if not seen.add((page.chapter, page.page)) {
      fail refusals.inconsistent("pages[{at}]", "that page is listed twice")
    }

    check_effectivity(state, page.applies_to, "pages[{at}].applies_to")
  }
}

fn check_deletions(state: State, manual: Name, deleted: [Page]) {
  for at, page in deleted {
    if not history(state, manual, page.chapter, page.page).any(change => change.action is :issue) {
      fail refusals.unknown("deletes[{at}]", "there's no such regular page")
    }

    check_effectivity(state, page.applies_to, "deletes[{at}].applies_to")
  }
}

fn check_incorporations(state: State, manual: Name, issued: [RegularPage]) {
  for at, page in issued {
    for position, issue in page.incorporates {
      check_temporary(state, manual, page.chapter, issue, "pages[{at}].incorporates[{position}]")
    }
  }
}

fn check_cancellations(state: State, manual: Name, canceled: [Cancellation]) {
  for at, Cancellation { chapter, page, revision, applies_to } in canceled {
    check_temporary(state, manual, chapter, IssueId { page, revision }, "cancels[{at}]")
    check_effectivity(state, applies_to, "cancels[{at}].applies_to")
  }
}

fn check_temporary(state: State, manual: Name, chapter: Name, issue: IssueId, field: Str) {
  is_known = history(state, manual, chapter, issue.page)
    .any(change => change.action is :issue_temporary and change.revision == issue.revision)
  if not is_known {
    fail refusals.unknown(field, "there's no such temporary page")
  }
}

fn check_effectivity(state: State, applies_to: Effectivity, field: Str) {
  if applies_to.aircraft is some(listed)
      and listed.find_where(name => not state.aircraft.has(name)) is some(at) {
    fail refusals.unknown("{field}.aircraft[{at}]", "there's no such aircraft")
  }

  Effectivity { with_modifications, without_modifications, .. } = applies_to
  catalog.check_modifications(state, with_modifications, "{field}.with_modifications")
  catalog.check_modifications(state, without_modifications, "{field}.without_modifications")
  if Set.of(with_modifications).has_any(Set.of(without_modifications)) {
    fail refusals.inconsistent(field, "no aircraft is both with and without a modification")
  }
}

fn append(edit state: State, manual: Name, changes: [PageChange]) {
  proved require every each in changes { each.change.at == state.clock.now }
  claim is_filed(old state, state, manual, changes)
  claim has_only_new_rows(old state, state)
  claim if every each in changes { each.change.effective_at is none } {
    is_in_effect(old state, state, manual, changes)
  } by {
    filed_now_goes_last(old state, state, manual, changes)
  }

  // Each page gets one new row, however often the revision names it.
  groups = changes.group_by(each => (each.chapter, each.page))
  for (chapter, page), group in groups {
    invariant every key: PageKey {
      saved_at(state, key)
        == if key.0 == manual and not _rest.has((key.1, key.2)) {
          saved_at(old state, key) + revisions.changes_to(changes, key.1, key.2)
        } else {
          saved_at(old state, key)
        }
    }

    invariant has_only_new_rows(old state, state)
    invariant every key: EntryKey {
      if _rest.has((key.1, key.2)) { state.page_log.row(key) == (old state).page_log.row(key) }
    }

    prove every each in group { each.change.at == state.clock.now }
    add_row(edit state, (manual, chapter, page), group.map(each => each.change))
  }
}

fn add_row(edit state: State, key: PageKey, added: List<Change>) {
  claim every other: PageKey {
    saved_at(state, other)
      == if other == key { saved_at(old state, other) + added } else { saved_at(old state, other) }
  }

  claim state.pages.row(key) is not none and every other: PageKey {
    (was, now) = ((old state).pages.row(other), state.pages.row(other))
    was == now or (other == key and was is none and now == some(added))
  }

  claim every entry: EntryKey {
    (was, now) = ((old state).page_log.row(entry), state.page_log.row(entry))
    was == now
      or (page_of(entry) == key and was is none and now == some(added) and is_last(state, entry))
  }

  claim every other: PageKey {
    other == key
      or state.page_log.count_in(:under(other)) == (old state).page_log.count_in(:under(other))
  }

  position = state.page_log.count_under(key)
  if state.pages.has(key) {
    state.page_log.insert((key.0, key.1, key.2, position), added)
  } else {
    if position > 0 { panic("a page's log has no beginning") }
    state.pages.insert(key, added)
  }
}

// Returns the changes that are in effect. A page that no revision has issued has an empty history.
pub fn history(state: State, manual: Name, chapter: Name, page: Name) -> List<Change> {
  claim result == history_at(state, (manual, chapter, page))

  saved = saved_changes(state, manual, chapter, page)
  schedule.history(timing.as_planned(state, manual, saved), state.clock)
}

fn saved_changes(state: State, manual: Name, chapter: Name, page: Name) -> List<Change> {
  claim result == saved_at(state, (manual, chapter, page))

  var changes = state.pages.get((manual, chapter, page)) else return []
  entries = state.page_log.all().under((manual, chapter, page)).to_list()
  prove entries.size == state.page_log.count_in(:under((manual, chapter, page)))
  prove every (key, added) in entries {
    page_of(key) == (manual, chapter, page) and state.page_log.row(key) == added
  }

  for position, (key, added) in take entries {
    // The walk gives the entries by position, which is how `saved_at` counts them.
    invariant changes == saved_up_to(state, (manual, chapter, page), position)

    if key.3 != position { panic("a page's log has a gap") }
    changes.append(added)
  }

  changes
}

// Returns the manual's pages whose histories may change just by time passing, in order. Glancing at
// each row like this is much quicker than reading each history.
pub fn pages_dated_ahead(state: State, manual: Name) -> List<PageKey> {
  claim every key in result { key.0 == manual }
  claim every key: PageKey {
    if key.0 == manual and not result.has(key) { is_settled(state, manual, saved_at(state, key)) }
  }

  var found = Set<PageKey>()
  for row in state.pages.all().under(manual) {
    invariant every key: PageKey {
      if _rest.rows_left().get(key) is not none { key.0 == manual }
    }

    invariant every key: PageKey {
      if key.0 == manual and _rest.rows_left().get(key) is none and not found.has(key) {
        is_settled(state, manual, state.pages.row(key) else [])
      }
    }

    if row.read(changes => has_any_ahead(state, manual, changes)) { found.add(row.key()) }
  }

  for row in state.page_log.all().under(manual) {
    invariant every key in found { key.0 == manual }
    invariant every key: PageKey {
      if key.0 == manual and not found.has(key) {
        is_settled(state, manual, state.pages.row(key) else [])
      }
    }

    invariant every key: EntryKey {
      if key.0 == manual and _rest.rows_left().get(key) is none and not found.has(page_of(key)) {
        is_settled(state, manual, state.page_log.row(key) else [])
      }
    }

    if row.read(changes => has_any_ahead(state, manual, changes)) {
      (_, chapter, page, _) = row.key()
      found.add((manual, chapter, page))
    }
  }

  prove every key: PageKey {
    if key.0 == manual and not found.has(key) { is_settled(state, manual, saved_at(state, key)) }
  } by {
    settled_rows_add_up(state, key, state.page_log.count_in(:under(key)))
  }

  found.keys().sorted()
}

fn has_any_ahead(state: State, manual: Name, changes: [Change]) -> Bool {
  claim result == not is_settled(state, manual, changes)

  changes.any(change => timing.is_waiting(state, manual, change))
}

// Returns a page that passes the test, among those for which the revision has an entry that applies
// to the aircraft.
pub fn find_page(
  state: State,
  manual: Name,
  revision: Name,
  aircraft: Aircraft,
  is_wanted: pure fn(PageKey) -> Bool,
) -> PageKey? {
  for row in state.page_log.all().under(manual) {
    if not row.read(changes => has_entry_for(changes, revision, aircraft)) { continue }
    (_, chapter, page, _) = row.key()
    if is_wanted((manual, chapter, page)) { return (manual, chapter, page) }
  }

  for row in state.pages.all().under(manual) {
    if row.read(changes => has_entry_for(changes, revision, aircraft)) and is_wanted(row.key()) {
      return row.key()
    }
  }

  none
}

fn has_entry_for(changes: [Change], revision: Name, aircraft: Aircraft) -> Bool {
  changes.any(change => change.revision == revision and change.applies_to.covers(aircraft))
}

// Returns each chapter that has ever had a page, in order.
pub fn all_chapters(state: State) -> List<ChapterId> {
  claim every key: PageKey {
    if state.pages.row(key) is not none { result.has(ChapterId { manual: key.0, chapter: key.1 }) }
  }

  var found = List<ChapterId>()
  for row in state.pages.all() {
    invariant every key: PageKey {
      if state.pages.row(key) is not none and _rest.rows_left().get(key) is none {
        found.has(ChapterId { manual: key.0, chapter: key.1 })
      }
    }

    (manual, chapter, _) = row.key()
    id = ChapterId { manual, chapter }
    if found.last() != id { found.push(id) }
  }

  found
}

// Whether the chapter has ever had an issue with these names. One that's none matches any.
pub fn has_issued(state: State, id: ChapterId, page: Name?, revision: Name?) -> Bool {
  claim if result {
    any issue: IssueId {
      was_issued(state, id, issue)
        and (page else issue.page) == issue.page
        and (revision else issue.revision) == issue.revision
    }
  }

  // This saves reading the histories of a manual that has no such revision.
  if revision is some(name) and not state.revisions.has((id.manual, name)) { return false }
  if page is some(name) { return has_issued_page(state, id, name, revision) }
  state.pages.all()
    .under((id.manual, id.chapter))
    .keys()
    .any(((_, _, name)) => has_issued_page(state, id, name, revision))
}

fn has_issued_page(state: State, id: ChapterId, page: Name, revision: Name?) -> Bool {
  claim if result {
    any name: Name {
      was_issued(state, id, IssueId { page, revision: name }) and (revision else name) == name
    }
  }

  history(state, id.manual, id.chapter, page)
    .any(change => change.is_issue() and (revision is none or revision == change.revision))
}

// Returns the aircraft's effective pages, in order, for each chapter that has any.
pub fn effective_list(
  state: State,
  registration: Name,
  configuration: Configuration,
) -> PagesByChapter {
  // **Nothing extra, and nothing missing.**
  claim every id: ChapterId, issue: IssueId {
    is_listed(result, id, issue)
      == (configuration.manuals.has(id.manual) and is_due(state, id, issue, Aircraft {
        registration,
        modifications: configuration.modifications,
      }))
  }

  aircraft = Aircraft { registration, modifications: configuration.modifications }
  var chapters = PagesByChapter()
  manuals = configuration.manuals.keys().sorted()
  for done, manual in manuals {
    invariant every id: ChapterId, issue: IssueId {
      is_listed(chapters, id, issue)
        == (manuals[..done].has(id.manual) and is_due(state, id, issue, aircraft))
    }

    list_pages(edit chapters, state, state.pages.all().under(manual).keys(), aircraft)
  }

  chapters
}

// Adds the issues of these pages that are effective for the aircraft.
pub fn list_pages(
  edit chapters: PagesByChapter,
  state: State,
  keys: [PageKey],
  aircraft: Aircraft,
) {
  claim every id: ChapterId, issue: IssueId {
    is_listed(chapters, id, issue)
      == (is_listed(old chapters, id, issue)
        or (keys.has((id.manual, id.chapter, issue.page)) and is_due(state, id, issue, aircraft)))
  }

  for (manual, chapter, page) in keys {
    due = pages.effective_issues(history(state, manual, chapter, page), aircraft)
    list_page(edit chapters, ChapterId { manual, chapter }, page, due)
  }
}

fn list_page(edit chapters: PagesByChapter, chapter: ChapterId, page: Name, due: [Name]) {
  claim every id: ChapterId, issue: IssueId {
    is_listed(chapters, id, issue)
      == (is_listed(old chapters, id, issue)
        or (id == chapter and issue.page == page and due.has(issue.revision)))
  }

  if due.is_empty() { return }
  chapters.get_or_insert(chapter, []).append(due.map(revision => IssueId { page, revision }))
}

// Whether the issue is effective for the aircraft, as that's configured now.
pub spec fn should_have(state: State, registration: Name, id: ChapterId, issue: IssueId) -> Bool {
  state.aircraft.row(registration) is some(configuration)
    and configuration.manuals.has(id.manual)
    and is_due(state, id, issue, Aircraft {
      registration,
      modifications: configuration.modifications,
    })
}

pub spec fn is_due(state: State, id: ChapterId, issue: IssueId, aircraft: Aircraft) -> Bool {
  changes = history_at(state, (id.manual, id.chapter, issue.page))
  any at in 0..changes.size {
    changes[at].revision == issue.revision and pages.is_effective(changes, at, aircraft)
  }
}

// Whether a revision has ever issued it, as a regular or a temporary page, for any aircraft.
pub spec fn was_issued(state: State, id: ChapterId, issue: IssueId) -> Bool {
  any change in history_at(state, (id.manual, id.chapter, issue.page)) {
    change.action is :issue | :issue_temporary and change.revision == issue.revision
  }
}

pub spec fn history_at(state: State, key: PageKey) -> [Change] {
  schedule.history_by(planned_at(state, key), state.clock)
}

spec fn planned_at(state: State, key: PageKey) -> [Change] {
  timing.planned(state, key.0, saved_at(state, key))
}

spec fn saved_at(state: State, key: PageKey) -> [Change] {
  if state.pages.row(key) is none { return [] }
  saved_up_to(state, key, state.page_log.count_in(:under(key)))
}

// The page's first changes, followed by this many entries of its log.
spec fn saved_up_to(state: State, key: PageKey, count: Int) -> [Change] {
  if count <= 0 { return state.pages.row(key) else [] }
  saved_up_to(state, key, count - 1) + entry_at(state, key, count - 1)
}

spec fn entry_at(state: State, key: PageKey, position: Int) -> [Change] {
  if not (0 <= position <= Int.max_value()) { return [] }
  state.page_log.row((key.0, key.1, key.2, position)) else []
}

// Each of the manual's pages has had its own changes added, in order, and no other page has any.
spec fn is_filed(before: State, after: State, manual: Name, changes: [PageChange]) -> Bool {
  every key: PageKey {
    saved_at(after, key)
      == if key.0 == manual {
        saved_at(before, key) + revisions.changes_to(changes, key.1, key.2)
      } else {
        saved_at(before, key)
      }
  }
}

// The same for the histories that tablets and inspectors are answered from.
spec fn is_in_effect(before: State, after: State, manual: Name, changes: [PageChange]) -> Bool {
  every key: PageKey {
    was = schedule.history_by(planned_at(before, key), after.clock)
    history_at(after, key)
      == if key.0 == manual { was + revisions.changes_to(changes, key.1, key.2) } else { was }
  }
}
