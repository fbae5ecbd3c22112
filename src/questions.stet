// What an inspector asks, and whether the names in it match a page that was really issued.
import time
import server/http
import ./histories { history, history_at, PageKey }
import ./names { Name }
import ./pages { ChapterId, IssueId }
import ./paging { Limit }
import ./refusals
import ./state { State }

// The optional names narrow the question, down to one issue of one page.
pub data Question is http.Query {
  day: time.Date,
  manual: Name?,
  chapter: Name?,
  page: Name?,
  revision: Name?,
  from: Text = "",
  limit: Limit = 100,
}

pub fn Question.is_about(self, chapter: ChapterId, issue: IssueId) -> Bool {
  claim result
    == ((@manual else chapter.manual) == chapter.manual
      and (@chapter else chapter.chapter) == chapter.chapter
      and (@page else issue.page) == issue.page
      and (@revision else issue.revision) == issue.revision)

  @is_about_chapter(chapter) and allows(@page, issue.page) and allows(@revision, issue.revision)
}

pub spec fn Question.is_about_an_issue(self, state: State) -> Bool {
  any chapter: ChapterId, issue: IssueId {
    @is_about(chapter, issue) and was_issued(state, chapter, issue)
  }
}

pub fn Question.is_about_chapter(self, id: ChapterId) -> Bool {
  allows(@manual, id.manual) and allows(@chapter, id.chapter)
}

fn allows(wanted: Name?, name: Name) -> Bool { wanted is none or wanted == name }

// Refuses the first name that, together with those before it, matches no issue of any page.
// `chapters` are those that the question's manual and chapter match.
pub fn check_names(state: State, question: Question, chapters: [ChapterId]) {
  Question { chapter, page, revision, .. } = question
  if chapter is not none and not chapters.any(id => has_issued(state, id, none, none)) {
    fail refusals.unknown("chapter", "no such chapter has been issued")
  }

  if page is not none and not chapters.any(id => has_issued(state, id, page, none)) {
    fail refusals.unknown("page", "no such page has been issued")
  }

  if revision is not none and not chapters.any(id => has_issued(state, id, page, revision)) {
    fail refusals.unknown("revision", "no such page has been issued by that revision")
  }
}

// Returns each chapter that has ever had a page, in order.
pub fn all_chapters(state: State) -> List<ChapterId> {
  claim every key: PageKey {
    if state.pages.row(key) is not none { result.has(ChapterId { manual: key.0, chapter: key.1 }) }
  }

  var found = List<ChapterId>()
  for row in state.pages.all() {
    invariant every key: PageKey {
      if state.pages.row(key) is not none and _rest.rows_left().get(key) is none {
        found.has(ChapterId { manual: key.0, chapter: key.1 })
      }
    }

    (manual, chapter, _) = row.key()
    id = ChapterId { manual, chapter }
    if found.last() != id { found.push(id) }
  }

  found
}

// Whether the chapter has ever had an issue with these names. One that's none matches any.
fn has_issued(state: State, id: ChapterId, page: Name?, revision: Name?) -> Bool {
  claim if result {
    any issue: IssueId {
      was_issued(state, id, issue)
        and (page else issue.page) == issue.page
        and (revision else issue.revision) == issue.revision
    }
  }

  // This saves reading the histories of a manual that has no such revision.
  if revision is some(name) and not state.revisions.has((id.manual, name)) { return false }
  if page is some(name) { return has_issued_page(state, id, name, revision) }
  state.pages.all()
    .under((id.manual, id.chapter))
    .keys()
    .any(((_, _, name)) => has_issued_page(state, id, name, revision))
}

fn has_issued_page(state: State, id: ChapterId, page: Name, revision: Name?) -> Bool {
  claim if result {
    any name: Name {
      was_issued(state, id, IssueId { page, revision: name }) and (revision else name) == name
    }
  }

  history(state, id.manual, id.chapter, page)
    .any(change => change.is_issue() and (revision is none or revision == change.revision))
}

// Whether a revision has ever issued it, as a regular or a temporary page, for any aircraft.
spec fn was_issued(state: State, id: ChapterId, issue: IssueId) -> Bool {
  any change in history_at(state, (id.manual, id.chapter, issue.page)) {
    change.action is :issue | :issue_temporary and change.revision == issue.revision
  }
}
