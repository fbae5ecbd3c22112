// Why `list_among` needn't look at the other manuals.
part of upcoming

proof fn manual_stays(state: State, waiting: Waiting, registration: Name) {
  require timing.waiting_in(state, waiting.manual) == waiting
  require can_skip(state, waiting.manual, registration)
  claim foretells([], waiting, state, registration)

  prove every later: State, id: ChapterId, issue: IssueId {
    if later.is_later_than(state) and id.manual == waiting.manual {
      should_have(later, registration, id, issue) == should_have(state, registration, id, issue)
    }
  } by {
    issue_stays(state, later, registration, id, issue)
  }
}

proof fn issue_stays(
  state: State,
  later: State,
  registration: Name,
  id: ChapterId,
  issue: IssueId,
) {
  require timing.waiting_in(state, id.manual) is not none
  require can_skip(state, id.manual, registration) and later.is_later_than(state)
  claim should_have(later, registration, id, issue) == should_have(state, registration, id, issue)

  Configuration { manuals, modifications } = state.aircraft.row(registration) else return
  if not manuals.has(id.manual) { return }
  spec aircraft = Aircraft { registration, modifications }
  effective_lists.page_stays(state, later, (id.manual, id.chapter, issue.page), aircraft)
}
