// What a revision does to an aircraft's manual, in terms of what the librarian sent. Each lemma is
// about one page, and the changes that `library` is proved to add to its history.
part of revisions

// Whether the list has an entry for this page that applies to the aircraft.
spec fn has_page(pages: [Page], chapter: Name, page: Name, aircraft: Aircraft) -> Bool {
  any listed in pages {
    listed.chapter == chapter and listed.page == page and listed.applies_to.covers(aircraft)
  }
}

spec fn has_canceled(
  cancels: [Cancellation],
  chapter: Name,
  issue: IssueId,
  aircraft: Aircraft,
) -> Bool {
  any listed in cancels {
    listed.chapter == chapter
      and listed.page == issue.page
      and listed.revision == issue.revision
      and listed.applies_to.covers(aircraft)
  }
}

spec fn Regular.issues(self, chapter: Name, page: Name, aircraft: Aircraft) -> Bool {
  any listed in @pages {
    listed.chapter == chapter and listed.page == page and listed.applies_to.covers(aircraft)
  }
}

spec fn Regular.incorporates(self, chapter: Name, issue: IssueId, aircraft: Aircraft) -> Bool {
  any listed in @pages {
    listed.chapter == chapter
      and listed.incorporates.has(issue)
      and listed.applies_to.covers(aircraft)
  }
}

// **A regular revision does just what it says.** It removes a temporary page exactly when it
// incorporates or cancels it, and a regular one exactly when it reissues or deletes it.
pub proof fn regular_removes_what_it_lists(
  sent: Regular,
  now: Moment,
  chapter: Name,
  page: Name,
  history: [Change],
  at: Int,
  aircraft: Aircraft,
) {
  require pages.is_effective(history, at, aircraft)

  spec issue = IssueId { page, revision: history[at].revision }
  spec added = changes_to(sent.changes(now), chapter, page)
  spec is_removed = if history[at].action is :issue_temporary {
    sent.incorporates(chapter, issue, aircraft)
      or has_canceled(sent.cancels, chapter, issue, aircraft)
  } else {
    sent.issues(chapter, page, aircraft) or has_page(sent.deletes, chapter, page, aircraft)
  }

  claim pages.is_effective(history + added, at, aircraft) == not is_removed

  regular_actions(sent, now, chapter, issue, aircraft)
}

// **A temporary revision** removes just the temporary pages that it cancels.
pub proof fn temporary_removes_what_it_lists(
  sent: Temporary,
  now: Moment,
  chapter: Name,
  page: Name,
  history: [Change],
  at: Int,
  aircraft: Aircraft,
) {
  require pages.is_effective(history, at, aircraft)

  spec issue = IssueId { page, revision: history[at].revision }
  spec added = changes_to(sent.changes(now), chapter, page)
  spec is_removed =
    history[at].action is :issue_temporary and has_canceled(sent.cancels, chapter, issue, aircraft)

  claim pages.is_effective(history + added, at, aircraft) == not is_removed

  temporary_actions(sent, now, chapter, issue, aircraft)
}

spec fn gains_issue(history: [Change], added: [Change], aircraft: Aircraft) -> Bool {
  any at in history.size..history.size + added.size {
    pages.is_effective(history + added, at, aircraft)
  }
}

// **New pages arrive.** An aircraft gets a new issue of just the pages that are listed for it.
pub proof fn regular_adds_what_it_lists(
  sent: Regular,
  now: Moment,
  chapter: Name,
  page: Name,
  history: [Change],
  aircraft: Aircraft,
) {
  spec added = changes_to(sent.changes(now), chapter, page)
  claim gains_issue(history, added, aircraft) == sent.issues(chapter, page, aircraft)

  regular_actions(sent, now, chapter, IssueId { page, revision: sent.name }, aircraft)
  order_is_kept(sent.changes(now), chapter, page)
  if added.find_last_where(each => each.action is :issue and each.applies_to.covers(aircraft))
      is some(last) {
    prove pages.is_effective(history + added, history.size + last, aircraft)
  }
}

pub proof fn temporary_adds_what_it_lists(
  sent: Temporary,
  now: Moment,
  chapter: Name,
  page: Name,
  history: [Change],
  aircraft: Aircraft,
) {
  spec added = changes_to(sent.changes(now), chapter, page)
  claim gains_issue(history, added, aircraft) == has_page(sent.pages, chapter, page, aircraft)

  temporary_actions(sent, now, chapter, IssueId { page, revision: sent.name }, aircraft)
  order_is_kept(sent.changes(now), chapter, page)
}

spec fn does(added: [Change], action: Action, aircraft: Aircraft) -> Bool {
  any change in added {
    change.action == action and change.applies_to.covers(aircraft)
  }
}

proof fn order_is_kept(changes: [PageChange], chapter: Name, page: Name) {
  require has_issues_last(changes.map(each => each.change))
  claim has_issues_last(changes_to(changes, chapter, page))
}

proof fn regular_actions(
  sent: Regular,
  now: Moment,
  chapter: Name,
  issue: IssueId,
  aircraft: Aircraft,
) {
  spec added = changes_to(sent.changes(now), chapter, issue.page)
  claim does(added, :issue, aircraft) == sent.issues(chapter, issue.page, aircraft)
  claim does(added, :delete, aircraft) == has_page(sent.deletes, chapter, issue.page, aircraft)
  claim does(added, :incorporate(issue.revision), aircraft)
    == sent.incorporates(chapter, issue, aircraft)
  claim does(added, :cancel(issue.revision), aircraft)
    == has_canceled(sent.cancels, chapter, issue, aircraft)
  claim not does(added, :issue_temporary, aircraft)

  spec changes = sent.changes(now)
  prove every listed in sent.pages {
    changes.has(page_change(listed.chapter, listed.page, :issue, listed.applies_to, sent, now))
  }

  prove every listed in sent.pages {
    if listed.incorporates.has(issue) {
      changes.has(
        page_change(
          listed.chapter,
          issue.page,
          :incorporate(issue.revision),
          listed.applies_to,
          sent,
          now,
        )
      )
    }
  }

  prove every listed in sent.deletes {
    changes.has(page_change(listed.chapter, listed.page, :delete, listed.applies_to, sent, now))
  }

  prove every listed in sent.cancels {
    changes.has(listed.change(sent.name, now, sent.effective_at))
  }
}

spec fn page_change(
  chapter: Name,
  page: Name,
  action: Action,
  applies_to: Effectivity,
  sent: Regular,
  now: Moment,
) -> PageChange {
  Regular { name, effective_at, .. } = sent
  change = Change { revision: name, at: now, action, applies_to, effective_at }
  PageChange { chapter, page, change }
}

proof fn temporary_actions(
  sent: Temporary,
  now: Moment,
  chapter: Name,
  issue: IssueId,
  aircraft: Aircraft,
) {
  spec added = changes_to(sent.changes(now), chapter, issue.page)
  claim does(added, :issue_temporary, aircraft)
    == has_page(sent.pages, chapter, issue.page, aircraft)
  claim does(added, :cancel(issue.revision), aircraft)
    == has_canceled(sent.cancels, chapter, issue, aircraft)
  claim every change in added { change.action is :issue_temporary | :cancel(_) }

  spec changes = sent.changes(now)
  prove every listed in sent.pages {
    changes.has(listed.change(:issue_temporary, sent.name, now, none))
  }

  prove every listed in sent.cancels { changes.has(listed.change(sent.name, now, none)) }
}
