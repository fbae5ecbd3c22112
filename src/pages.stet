// The history of one page number, and which of its issues are effective for an aircraft.
//
// A history lists what revisions did to that page, in the order that they took effect. It only
// grows. An issue is known by the name of the revision that brought it.
import json { Json }
import ./effectivity { Aircraft, Effectivity }
import ./names { Name }

pub data ChapterId is Ordered { manual: Name, chapter: Name }

// One issue of a page, within its chapter.
pub data IssueId is Ordered, Json { page: Name, revision: Name }

pub type PagesByChapter = Map<ChapterId, List<IssueId>>

pub spec fn is_listed(chapters: PagesByChapter, id: ChapterId, issue: IssueId) -> Bool {
  chapters.get(id) is some(issues) and issues.has(issue)
}

pub type Action =
  | issue              // a regular issue, which replaces the one before it
  | delete             // removes the regular issue
  | issue_temporary    // is filed beside the regular issue
  | incorporate(Name)  // removes the temporary issue of that revision, as `cancel` does
  | cancel(Name)

// A change does nothing for the aircraft that it doesn't apply to. It has an `effective_at` if its
// revision was dated ahead. Then it's saved with the times of its recording, but a history has it
// with the last `effective_at` that it was given, and the `at` of its taking effect.
pub data Change {
  revision: Name,
  at: Moment,
  action: Action,
  applies_to: Effectivity,
  effective_at: Moment? = none,
}

pub fn Change.is_issue(self) -> Bool { @action is :issue | :issue_temporary }

// Whether this change removes an earlier issue from the aircraft's manual.
pub fn Change.ends(self, issue: Change, aircraft: Aircraft) -> Bool {
  @is_aimed_at(issue) and @applies_to.covers(aircraft)
}

pub fn Change.is_aimed_at(self, issue: Change) -> Bool {
  match @action {
    :issue | :delete => issue.action is :issue
    :incorporate(named) | :cancel(named) =>
      issue.action is :issue_temporary and issue.revision == named
    :issue_temporary => false
  }
}

// The rule, written apart from the code that it checks.
pub spec fn is_effective(history: [Change], at: Int, aircraft: Aircraft) -> Bool {
  0 <= at < history.size and history[at].applies_to.covers(aircraft) and match history[at].action {
    :issue => every later in at + 1..history.size {
      not (history[later].action is :issue | :delete and history[later].applies_to.covers(aircraft))
    }
    :issue_temporary => every later in at + 1..history.size {
      not (names(history[later], history[at].revision)
        and history[later].applies_to.covers(aircraft))
    }
    else => false
  }
}

// Whether the change explicitly incorporates or cancels the temporary issue of that revision.
spec fn names(change: Change, revision: Name) -> Bool {
  change.action == :incorporate(revision) or change.action == :cancel(revision)
}

fn stands(history: [Change], at: Size, aircraft: Aircraft) -> Bool {
  require at < history.size
  claim result == is_effective(history, at, aircraft)

  issue = history[at]
  if not issue.is_issue() or not issue.applies_to.covers(aircraft) { return false }
  for later in at + 1..history.size {
    if history[later].ends(issue, aircraft) { return false }
  }

  true
}

// Returns the revisions whose issues of this page the aircraft should have, oldest first.
pub fn effective_issues(history: [Change], aircraft: Aircraft) -> List<Name> {
  // **The effective list.** It has every effective issue, and nothing else.
  claim every at in 0..history.size {
    if is_effective(history, at, aircraft) { result.has(history[at].revision) }
  }

  claim every revision in result {
    any at in 0..history.size {
      history[at].revision == revision and is_effective(history, at, aircraft)
    }
  }

  var revisions = List<Name>()
  for at, change in history {
    if stands(history, at, aircraft) { revisions.push(change.revision) }
  }

  revisions
}

// Whether making this change next would alter which issues the aircraft should have.
pub fn Change.would_alter(self, history: [Change], aircraft: Aircraft) -> Bool {
  claim result == not is_idle(self, history, aircraft)

  if not @applies_to.covers(aircraft) { return false }
  if @is_issue() { return true }
  for at, issue in history {
    if @is_aimed_at(issue) and stands(history, at, aircraft) { return true }
  }

  false
}

// The change issues nothing for the aircraft, and all that it removes has gone already.
pub spec fn is_idle(change: Change, history: [Change], aircraft: Aircraft) -> Bool {
  not (change.is_issue() and change.applies_to.covers(aircraft)) and every at in 0..history.size {
    not (is_effective(history, at, aircraft) and change.ends(history[at], aircraft))
  }
}

pub spec fn has_effective(history: [Change], revision: Name, aircraft: Aircraft) -> Bool {
  any at in 0..history.size {
    history[at].revision == revision and is_effective(history, at, aircraft)
  }
}

// **One regular issue.** A mechanic never has to choose between two issues of one page.
pub proof fn one_regular_issue(history: [Change], a: Int, b: Int, aircraft: Aircraft) {
  require is_effective(history, a, aircraft) and history[a].action is :issue
  require is_effective(history, b, aircraft) and history[b].action is :issue

  claim a == b
}

// **Temporary pages stay.** No change removes one without naming it.
pub proof fn temporary_issue_stays(history: [Change], at: Int, next: Change, aircraft: Aircraft) {
  require is_effective(history, at, aircraft) and history[at].action is :issue_temporary
  require not names(next, history[at].revision)

  claim is_effective(history + [next], at, aircraft)
}

// **No way back.** No change makes an old issue effective again.
pub proof fn old_issue_never_returns(history: [Change], at: Int, next: Change, aircraft: Aircraft) {
  require at < history.size and not is_effective(history, at, aircraft)

  claim not is_effective(history + [next], at, aircraft)
}
