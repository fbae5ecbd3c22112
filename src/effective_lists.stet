// Works out an aircraft's effective list, from the histories of its manuals' pages.
part proofs/effective_lists

import ./effectivity { Aircraft }
import ./histories { history_at, PageKey }
import ./names { Name }
import ./pages { Change, ChapterId, is_listed, IssueId, PagesByChapter }
import ./schedule
import ./state { Configuration, State }
import ./timing

pub data EffectiveList {
  chapters: PagesByChapter = Map(),  // the pages, in order, of each chapter that has any
  changing: Set<Name> = Set(),       // the manuals in which a waiting revision will change those
}

pub fn effective_list(
  state: State,
  registration: Name,
  configuration: Configuration,
) -> EffectiveList {
  spec configured = Aircraft { registration, modifications: configuration.modifications }

  // **Nothing extra, and nothing missing.**
  claim every id: ChapterId, issue: IssueId {
    is_listed(result.chapters, id, issue)
      == (configuration.manuals.has(id.manual) and is_due(state, id, issue, configured))
  }

  claim every manual in configuration.manuals {
    result.changing.has(manual) or will_manual_stay(state, manual, configured)
  }

  aircraft = Aircraft { registration, modifications: configuration.modifications }
  var list = EffectiveList {}
  manuals = configuration.manuals.keys().sorted()
  for done, manual in manuals {
    invariant every id: ChapterId, issue: IssueId {
      is_listed(list.chapters, id, issue)
        == (manuals[..done].has(id.manual) and is_due(state, id, issue, aircraft))
    }

    invariant every each in manuals[..done] {
      list.changing.has(each) or will_manual_stay(state, each, aircraft)
    }

    will_change = list_manual(edit list.chapters, state, manual, aircraft)
    if will_change { list.changing.add(manual) }
  }

  list
}

// Adds the manual's effective issues, and returns whether a waiting revision will change them.
// Finding that out on the way saves going through the manual again.
fn list_manual(
  edit chapters: PagesByChapter,
  state: State,
  manual: Name,
  aircraft: Aircraft,
) -> Bool {
  claim every id: ChapterId, issue: IssueId {
    is_listed(chapters, id, issue)
      == (is_listed(old chapters, id, issue)
        or (id.manual == manual and is_due(state, id, issue, aircraft)))
  }

  claim result or will_manual_stay(state, manual, aircraft)

  keys = state.pages.all().under(manual).keys()
  prove every key in keys { key.0 == manual }
  prove every id: ChapterId, issue: IssueId {
    if id.manual == manual and is_due(state, id, issue, aircraft) {
      keys.has((id.manual, id.chapter, issue.page))
    }
  }

  if timing.waiting_in(state, manual) is none {
    list_pages(edit chapters, state, keys, aircraft)
    return false
  }

  for done, key in keys {
    invariant every each in keys[..done] { will_stay(state, each, aircraft) }
    invariant every id: ChapterId, issue: IssueId {
      is_listed(chapters, id, issue)
        == (is_listed(old chapters, id, issue)
          or (keys[..done].has((id.manual, id.chapter, issue.page))
            and is_due(state, id, issue, aircraft)))
    }

    due = effective_page(state, key, aircraft)
    if due.will_change {
      list_pages(edit chapters, state, keys[done..], aircraft)
      return true
    }

    (_, chapter, page) = key
    list_page(edit chapters, ChapterId { manual, chapter }, page, due.revisions)
  }

  false
}

// Adds the issues of these pages that are effective for the aircraft.
pub fn list_pages(
  edit chapters: PagesByChapter,
  state: State,
  keys: [PageKey],
  aircraft: Aircraft,
) {
  claim every id: ChapterId, issue: IssueId {
    is_listed(chapters, id, issue)
      == (is_listed(old chapters, id, issue)
        or (keys.has((id.manual, id.chapter, issue.page)) and is_due(state, id, issue, aircraft)))
  }

  for (manual, chapter, page) in keys {
    due = pages.effective_issues(histories.history(state, manual, chapter, page), aircraft)
    list_page(edit chapters, ChapterId { manual, chapter }, page, due)
  }
}

// The issues of one page that an aircraft should have, and whether a waiting revision will change
// which those are.
pub data EffectivePage { revisions: List<Name>, will_change: Bool }

pub fn effective_page(state: State, key: PageKey, aircraft: Aircraft) -> EffectivePage {
  claim every revision: Name {
    result.revisions.has(revision)
      == pages.has_effective(history_at(state, key), revision, aircraft)
  }

  claim result.will_change == not will_stay(state, key, aircraft)

  (manual, chapter, page) = key
  planned = histories.planned_changes(state, manual, chapter, page)
  waiting = planned.filter(change => {
    schedule.is_ahead(change, state.clock) and change.applies_to.covers(aircraft)
  })

  history = schedule.history(planned, state.clock)
  EffectivePage {
    revisions: pages.effective_issues(history, aircraft),
    will_change: waiting.any(change => change.would_alter(history, aircraft)),
  }
}

fn list_page(edit chapters: PagesByChapter, chapter: ChapterId, page: Name, due: [Name]) {
  claim every id: ChapterId, issue: IssueId {
    is_listed(chapters, id, issue)
      == (is_listed(old chapters, id, issue)
        or (id == chapter and issue.page == page and due.has(issue.revision)))
  }

  if due.is_empty() { return }
  chapters.get_or_insert(chapter, []).append(due.map(revision => IssueId { page, revision }))
}

// Whether the issue is effective for the aircraft, as that's configured now.
pub spec fn should_have(state: State, registration: Name, id: ChapterId, issue: IssueId) -> Bool {
  state.aircraft.row(registration) is some(configuration)
    and configuration.manuals.has(id.manual)
    and is_due(state, id, issue, Aircraft {
      registration,
      modifications: configuration.modifications,
    })
}

pub spec fn is_due(state: State, id: ChapterId, issue: IssueId, aircraft: Aircraft) -> Bool {
  changes = history_at(state, (id.manual, id.chapter, issue.page))
  pages.has_effective(changes, issue.revision, aircraft)
}

// No revision waits in the manual, or none that does anything for the aircraft.
pub spec fn will_manual_stay(state: State, manual: Name, aircraft: Aircraft) -> Bool {
  timing.waiting_in(state, manual) is none or every key: PageKey {
    if key.0 == manual { will_stay(state, key, aircraft) }
  }
}

// None of the page's waiting changes does anything for the aircraft.
pub spec fn will_stay(state: State, key: PageKey, aircraft: Aircraft) -> Bool {
  every change in histories.planned_at(state, key) {
    if schedule.is_ahead(change, state.clock) {
      pages.is_idle(change, history_at(state, key), aircraft)
    }
  }
}
