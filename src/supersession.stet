// When a page was superseded for an aircraft, and for how long a tablet held it after that.
import ./effectivity { Aircraft }
import ./names { Name }
import ./pages { Action, Change }
import ./timeline { open_end, Period, Span }

pub type Reason = replaced | deleted | incorporated | canceled | modification

// `by` is the revision, unless the reason is a modification.
pub data Ending { at: Moment, reason: Reason, by: Name? }

// Returns since when the issue at that position has been superseded for an aircraft like this one.
pub fn ending(history: [Change], at: Size, aircraft: Aircraft) -> Ending? {
  require at < history.size and history[at].is_issue()

  // **Nobody is blamed for a good page.**
  claim if result is not none { not pages.is_effective(history, at, aircraft) }

  // **No old page is missed.** One that applies to the aircraft is either effective or superseded.
  claim if result is none and history[at].applies_to.covers(aircraft) {
    pages.is_effective(history, at, aircraft)
  }

  // Unless a modification is the reason, the time is that of a later change which ended the issue.
  claim if result is some(ended) and not history[at].applies_to.is_outgrown_by(aircraft) {
    any later in at + 1..history.size {
      history[later].at == ended.at and history[later].ends(history[at], aircraft)
    }
  }

  issue = history[at]
  if issue.applies_to.is_outgrown_by(aircraft) {
    return Ending { at: issue.at, reason: :modification, by: none }
  }

  for later in at + 1..history.size {
    change = history[later]
    if change.ends(issue, aircraft) {
      return Ending { at: change.at, reason: reason_for(change.action), by: change.revision }
    }
  }

  none
}

fn reason_for(action: Action) -> Reason {
  match action {
    :issue => :replaced
    :delete => :deleted
    :incorporate(_) => :incorporated
    :cancel(_) => :canceled
    :issue_temporary => panic("a temporary issue ends nothing")
  }
}

// Returns none for a page that was never issued. That's a wrong page, but not a superseded one.
fn position_of(history: [Change], revision: Name) -> Size? {
  history.find_where(change => change.is_issue() and change.revision == revision)
}

// A quick test that needs no aircraft. If it's false, this revision's issue wasn't superseded for
// any of them before that time.
pub fn may_have_ended(history: [Change], revision: Name, before: Moment) -> Bool {
  claim every aircraft: Aircraft {
    if position_of(history, revision) is some(at)
        and ending(history, at, aircraft) is some(ended)
        and ended.at < before {
      result
    }
  }

  at = position_of(history, revision) else return false
  issue = history[at]
  not issue.applies_to.without_modifications.is_empty()
    or history[at + 1..].any(change => change.at < before and change.is_aimed_at(issue))
}

// An unbroken time for which a tablet held one superseded page. It may have served several aircraft
// in that time, and `ending` is for the first.
pub data Spell { span: Span, ending: Ending, aircraft: List<Name> }

// `held` is when the tablet had this revision's issue of the page, and `assignments` is which
// aircraft it served. Each has to be in order, with no overlaps.
pub fn spells(
  history: [Change],
  revision: Name,
  held: [Span],
  assignments: [Period<Aircraft>],
) -> List<Spell> {
  var found = List<Spell>()
  at = position_of(history, revision) else return found
  for holding in held {
    for Period { span: assigned, value: aircraft } in assignments {
      if not holding.overlaps(assigned) { continue }
      ended = ending(history, at, aircraft) else continue
      span = holding.clipped_to(assigned).clipped_to(Span { from: ended.at, until: open_end })
      if span.is_empty() { continue }

      if edit found.last() is some(last) and last.span.until == span.from {
        last.span.until = span.until
        last.aircraft.push_unique(aircraft.registration)
      } else {
        found.push(Spell { span, ending: ended, aircraft: [aircraft.registration] })
      }
    }
  }

  found
}
