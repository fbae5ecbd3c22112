// Refuses a revision if its entries contradict each other, or name something that isn't there.
import ./catalog
import ./effectivity { Effectivity }
import ./histories { history }
import ./names { Name }
import ./pages { IssueId }
import ./refusals
import ./revisions { Cancellation, Page, RegularPage }
import ./state { State }

pub fn check_regular(state: State, manual: Name, sent: revisions.Regular) {
  check_issues(state, sent.pages.map(each => Page {
    chapter: each.chapter,
    page: each.page,
    applies_to: each.applies_to,
  }))

  check_incorporations(state, manual, sent.pages)
  check_deletions(state, manual, sent.deletes)
  check_cancellations(state, manual, sent.cancels)
}

pub fn check_temporary(state: State, manual: Name, sent: revisions.Temporary) {
  check_issues(state, sent.pages)
  check_cancellations(state, manual, sent.cancels)
}

data PageId { chapter: Name, page: Name }

// An issue is known by its page and revision, so a revision can have only one for each page.
fn check_issues(state: State, issued: [Page]) {
  var seen = Set<PageId>()
  for at, page in issued {
    if not seen.add(PageId { chapter: page.chapter, page: page.page }) {
      fail refusals.inconsistent("pages[{at}]", "that page is listed twice")
    }

    check_effectivity(state, page.applies_to, "pages[{at}].applies_to")
  }
}

fn check_deletions(state: State, manual: Name, deleted: [Page]) {
  for at, page in deleted {
    if not history(state, manual, page.chapter, page.page).any(change => change.action is :issue) {
      fail refusals.unknown("deletes[{at}]", "there's no such regular page")
    }

    check_effectivity(state, page.applies_to, "deletes[{at}].applies_to")
  }
}

fn check_incorporations(state: State, manual: Name, issued: [RegularPage]) {
  for at, page in issued {
    for position, issue in page.incorporates {
      check_was_issued(state, manual, page.chapter, issue, "pages[{at}].incorporates[{position}]")
    }
  }
}

fn check_cancellations(state: State, manual: Name, canceled: [Cancellation]) {
  for at, Cancellation { chapter, page, revision, applies_to } in canceled {
    check_was_issued(state, manual, chapter, IssueId { page, revision }, "cancels[{at}]")
    check_effectivity(state, applies_to, "cancels[{at}].applies_to")
  }
}

fn check_was_issued(state: State, manual: Name, chapter: Name, issue: IssueId, field: Str) {
  is_known = history(state, manual, chapter, issue.page)
    .any(change => change.action is :issue_temporary and change.revision == issue.revision)
  if not is_known {
    fail refusals.unknown(field, "there's no such temporary page")
  }
}

fn check_effectivity(state: State, applies_to: Effectivity, field: Str) {
  if applies_to.aircraft is some(listed)
      and listed.find_where(name => not state.aircraft.has(name)) is some(at) {
    fail refusals.unknown("{field}.aircraft[{at}]", "there's no such aircraft")
  }

  Effectivity { with_modifications, without_modifications, .. } = applies_to
  catalog.check_modifications(state, with_modifications, "{field}.with_modifications")
  catalog.check_modifications(state, without_modifications, "{field}.without_modifications")
  if Set.of(with_modifications).has_any(Set.of(without_modifications)) {
    fail refusals.inconsistent(field, "no aircraft is both with and without a modification")
  }
}
