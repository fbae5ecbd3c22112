// Works out an aircraft's effective list, from the histories of its manuals' pages.
import ./effectivity { Aircraft }
import ./histories { history, history_at, PageKey }
import ./names { Name }
import ./pages { ChapterId, is_listed, IssueId, PagesByChapter }
import ./state { Configuration, State }

// Returns the aircraft's effective pages, in order, for each chapter that has any.
pub fn effective_list(
  state: State,
  registration: Name,
  configuration: Configuration,
) -> PagesByChapter {
  // **Nothing extra, and nothing missing.**
  claim every id: ChapterId, issue: IssueId {
    is_listed(result, id, issue)
      == (configuration.manuals.has(id.manual) and is_due(state, id, issue, Aircraft {
        registration,
        modifications: configuration.modifications,
      }))
  }

  aircraft = Aircraft { registration, modifications: configuration.modifications }
  var chapters = PagesByChapter()
  manuals = configuration.manuals.keys().sorted()
  for done, manual in manuals {
    invariant every id: ChapterId, issue: IssueId {
      is_listed(chapters, id, issue)
        == (manuals[..done].has(id.manual) and is_due(state, id, issue, aircraft))
    }

    list_pages(edit chapters, state, state.pages.all().under(manual).keys(), aircraft)
  }

  chapters
}

// Adds the issues of these pages that are effective for the aircraft.
pub fn list_pages(
  edit chapters: PagesByChapter,
  state: State,
  keys: [PageKey],
  aircraft: Aircraft,
) {
  claim every id: ChapterId, issue: IssueId {
    is_listed(chapters, id, issue)
      == (is_listed(old chapters, id, issue)
        or (keys.has((id.manual, id.chapter, issue.page)) and is_due(state, id, issue, aircraft)))
  }

  for (manual, chapter, page) in keys {
    due = pages.effective_issues(history(state, manual, chapter, page), aircraft)
    list_page(edit chapters, ChapterId { manual, chapter }, page, due)
  }
}

fn list_page(edit chapters: PagesByChapter, chapter: ChapterId, page: Name, due: [Name]) {
  claim every id: ChapterId, issue: IssueId {
    is_listed(chapters, id, issue)
      == (is_listed(old chapters, id, issue)
        or (id == chapter and issue.page == page and due.has(issue.revision)))
  }

  if due.is_empty() { return }
  chapters.get_or_insert(chapter, []).append(due.map(revision => IssueId { page, revision }))
}

// Whether the issue is effective for the aircraft, as that's configured now.
pub spec fn should_have(state: State, registration: Name, id: ChapterId, issue: IssueId) -> Bool {
  state.aircraft.row(registration) is some(configuration)
    and configuration.manuals.has(id.manual)
    and is_due(state, id, issue, Aircraft {
      registration,
      modifications: configuration.modifications,
    })
}

pub spec fn is_due(state: State, id: ChapterId, issue: IssueId, aircraft: Aircraft) -> Bool {
  changes = history_at(state, (id.manual, id.chapter, issue.page))
  any at in 0..changes.size {
    changes[at].revision == issue.revision and pages.is_effective(changes, at, aircraft)
  }
}
