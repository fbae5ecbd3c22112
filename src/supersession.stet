// When a page was superseded for an aircraft, and for how long a tablet held it after that.
import ./effectivity { Aircraft, Effectivity }
import ./names { Name }
import ./pages { Action, Change }
import ./timeline { open_end, Period, Span }

pub type Reason = replaced | deleted | incorporated | canceled | modification

// `by` is the revision, unless the reason is a modification.
pub data Ending { at: Moment, reason: Reason, by: Name? }

// Returns since when the issue at that position has been superseded for an aircraft like this one.
// `for_all` is the same for every aircraft, so it's found only once, by `find_end_for_all`.
fn ending(history: [Change], at: Size, for_all: Size?, aircraft: Aircraft) -> Ending? {
  require at < history.size and history[at].is_issue()
  proved require for_all == first_end_for_all(history, at)

  claim every moment: Moment {
    is_superseded_at(history, at, aircraft, moment)
      == (result is some(ended) and ended.at <= moment)
  }

  // **Nobody is blamed for a good page.**
  claim if result is not none { not pages.is_effective(history, at, aircraft) }

  // **No old page is missed.** One that applies to the aircraft is either effective or superseded.
  claim if result is none and history[at].applies_to.covers(aircraft) {
    pages.is_effective(history, at, aircraft)
  }

  // **The reason.** It's the modification if there is one, and otherwise the first change that
  // ended the issue, either for this aircraft or for everyone.
  claim (result is some(Ending { reason: :modification, .. })) == is_outgrown(history[at], aircraft)
  claim if result is some(ended) {
    if is_outgrown(history[at], aircraft) {
      ended.at == history[at].at and ended.by is none
    } else {
      any later in at + 1..history.size {
        change = history[later]
        supersedes(change, history[at], aircraft)
          and (every between in at + 1..later {
            not supersedes(history[between], history[at], aircraft)
          })
          and (if is_dated_in_order(history) { ended.at == change.at })
          and ended.by == change.revision
          and explains(ended.reason, change.action)
      }
    }
  }

  claim if result is none {
    every later in at + 1..history.size { not supersedes(history[later], history[at], aircraft) }
  }

  issue = history[at]
  if issue.applies_to.is_outgrown_by(aircraft) {
    return Ending { at: issue.at, reason: :modification, by: none }
  }

  later = history[at + 1..]
  own = later.find_where(change => change.ends(issue, aircraft))

  // If there's just one of the two, it stands for both.
  (one, other) = (try (own else for_all), try (for_all else own))
  first = later[min(one, other)]

  // In a history from before log time (saved/0002), the first change may have the later date.
  Ending {
    at: min(later[one].at, later[other].at),
    reason: reason_for(first.action),
    by: first.revision,
  }
}

// Returns which of the changes after an issue first ended it for all that it was issued for.
fn find_end_for_all(history: [Change], at: Size) -> Size? {
  require at < history.size
  claim result == first_end_for_all(history, at)

  issue = history[at]
  history[at + 1..].find_where(change => {
    change.is_aimed_at(issue) and change.applies_to.is_no_narrower_than(issue.applies_to)
  })
}

spec fn first_end_for_all(history: [Change], at: Int) -> Int? {
  history[at + 1..].find_where(change => ends_for_all(change, history[at]))
}

spec fn is_outgrown(issue: Change, aircraft: Aircraft) -> Bool {
  any name in issue.applies_to.without_modifications { aircraft.modifications.has(name) }
}

// Whether this one change ends the issue for all that it was issued for.
spec fn ends_for_all(change: Change, issue: Change) -> Bool {
  (entry, own) = (change.applies_to, issue.applies_to)
  change.is_aimed_at(issue)
    and (if entry.aircraft is some(listed) {
      own.aircraft is some(issued_for) and every name in issued_for { listed.has(name) }
    })
    and (every name in entry.with_modifications { own.with_modifications.has(name) })
    and every name in entry.without_modifications { own.without_modifications.has(name) }
}

spec fn supersedes(change: Change, issue: Change, aircraft: Aircraft) -> Bool {
  change.ends(issue, aircraft) or ends_for_all(change, issue)
}

// Only a history from before log time (saved/0002) can be out of order.
spec fn is_dated_in_order(history: [Change]) -> Bool {
  every later in 0..history.size {
    every earlier in 0..later { history[earlier].at <= history[later].at }
  }
}

spec fn explains(reason: Reason, action: Action) -> Bool {
  (reason, action) is (:replaced, :issue)
    | (:deleted, :delete)
    | (:incorporated, :incorporate(_))
    | (:canceled, :cancel(_))
}

// Whether that revision's issue had been superseded by then, for an aircraft like this one.
pub spec fn is_superseded(
  history: [Change],
  revision: Name,
  aircraft: Aircraft,
  moment: Moment,
) -> Bool {
  at = history.find_where(change => change.is_issue() and change.revision == revision)
    else return false
  is_superseded_at(history, at, aircraft, moment)
}

spec fn is_superseded_at(history: [Change], at: Int, aircraft: Aircraft, moment: Moment) -> Bool {
  if is_outgrown(history[at], aircraft) { return history[at].at <= moment }
  own = history[at + 1..].find_where(change => change.ends(history[at], aircraft))
  (own is some(first) and history[at + 1 + first].at <= moment)
    or (first_end_for_all(history, at) is some(first) and history[at + 1 + first].at <= moment)
}

// **No aircraft hides a page that has ended for all.** Once one change has ended an issue for all
// that it was issued for, it's superseded wherever a tablet takes it.
pub proof fn ended_for_all_is_superseded_everywhere(history: [Change], at: Int, later: Int) {
  require 0 <= at < later < history.size and ends_for_all(history[later], history[at])
  require is_dated_in_order(history)
  require history.find_where(
    change => change.is_issue() and change.revision == history[at].revision
  ) == at

  claim every aircraft: Aircraft, moment: Moment {
    if history[later].at <= moment {
      is_superseded(history, history[at].revision, aircraft, moment)
    }
  }
}

// **Inspectors and tablets are told the same.** At any moment, a page that applies to an aircraft
// is superseded just if it isn't effective by the changes that had been recorded.
pub proof fn superseded_means_not_effective(
  history: [Change],
  at: Int,
  recorded: Int,
  aircraft: Aircraft,
  moment: Moment,
) {
  require 0 <= at < recorded <= history.size and history[at].applies_to.covers(aircraft)
  require every i in 0..history.size { (history[i].at <= moment) == (i < recorded) }
  require history.find_where(
    change => change.is_issue() and change.revision == history[at].revision
  ) == at

  claim is_superseded(history, history[at].revision, aircraft, moment)
    == not pages.is_effective(history[..recorded], at, aircraft)
}

fn reason_for(action: Action) -> Reason {
  match action {
    :issue => :replaced
    :delete => :deleted
    :incorporate(_) => :incorporated
    :cancel(_) => :canceled
    :issue_temporary => panic("a temporary issue ends nothing")
  }
}

fn position_of(history: [Change], revision: Name) -> Size? {
  history.find_where(change => change.is_issue() and change.revision == revision)
}

// From `at` on, an issue is superseded for these aircraft.
pub data Cutoff { at: Moment, applies_to: Effectivity }

// For whom an issue is superseded, and since when. They name no page, so many issues share them.
pub type Cutoffs = List<Cutoff>

pub spec fn is_cut_off(cutoffs: [Cutoff], aircraft: Aircraft, moment: Moment) -> Bool {
  any cutoff in cutoffs { cutoff.at <= moment and cutoff.applies_to.covers(aircraft) }
}

// Returns the cutoffs of this revision's issue before that time, or none if there's no such issue.
//
// These only pick candidates for `ending` to decide on. So they have to cover every moment at which
// it says that the issue is superseded, which is the claim, but needn't otherwise agree with it.
// One too many would cost time, and change no answer.
pub fn cutoffs_of(history: [Change], revision: Name, before: Moment) -> Cutoffs? {
  claim every aircraft: Aircraft, moment: Moment {
    if moment < before and is_superseded(history, revision, aircraft, moment) {
      result is some(cutoffs) and is_cut_off(cutoffs, aircraft, moment)
    }
  }

  at = try position_of(history, revision)
  (issue, later) = (history[at], history[at + 1..])
  var cutoffs = issue.applies_to.without_modifications.map(name => {
    Cutoff { at: issue.at, applies_to: Effectivity { with_modifications: [name] } }
  })

  var until = before
  if find_end_for_all(history, at) is some(first) and later[first].at < before {
    until = later[first].at
    cutoffs.push(Cutoff { at: until, applies_to: Effectivity {} })
  }

  for change in later {
    if change.at < until and change.is_aimed_at(issue) {
      cutoffs.push(Cutoff { at: change.at, applies_to: change.applies_to })
    }
  }

  cutoffs
}

// Whether one of the cutoffs had come at any of these times, for the aircraft being served.
// As with `cutoffs_of`, only a wrong "no" could change an answer.
pub fn is_cut_off_during(
  cutoffs: [Cutoff],
  times: [Span],
  assignments: [Period<Aircraft>],
) -> Bool {
  claim every moment: Moment {
    every assigned in assignments {
      if timeline.covers(times, moment)
          and assigned.span.includes(moment)
          and is_cut_off(cutoffs, assigned.value, moment) {
        result
      }
    }
  }

  cutoffs.any(cutoff => assignments.any(Period { span, value: aircraft } => {
    cutoff.applies_to.covers(aircraft)
      and Span { ..span, from: max(span.from, cutoff.at) }.overlaps_any(times)
  }))
}

// An unbroken time for which a tablet held one superseded page. It may have served several aircraft
// in that time, and `ending` is for the first.
pub data Spell { span: Span, ending: Ending, aircraft: List<Name> }

// Returns exactly when a tablet held one issue while that was superseded.
//
// `held` is when the tablet had this revision's issue of the page, and `assignments` is which
// aircraft it served. Each has to be in order, with no overlaps.
pub fn spells_by_history(
  history: [Change],
  revision: Name,
  held: [Span],
  assignments: [Period<Aircraft>],
) -> List<Spell> {
  // **For just the right time:** while it was held, and superseded for the aircraft being served.
  claim every moment: Moment {
    is_in_spell(result, moment)
      == (timeline.covers(held, moment)
        and is_superseded_for_tablet(history, revision, assignments, moment))
  }

  claim every spell in result { spell.span.from < spell.span.until }

  // **Unbroken.** No two spells touch or overlap.
  spec is_sorted = timeline.are_apart(held) and timeline.are_in_order(assignments)
  claim if is_sorted { have_gaps(result) }

  // A page that was never issued is a wrong page, but not a superseded one.
  at = position_of(history, revision) else return []
  for_all = find_end_for_all(history, at)
  var found = List<Spell>()
  for done, holding in held {
    invariant if is_sorted {
      have_gaps(found)
        and every spell in found { done > 0 and spell.span.until <= held[done - 1].until }
    }

    invariant every moment: Moment {
      is_in_spell(found, moment)
        == (timeline.covers(held[..done], moment)
          and is_superseded_for_tablet(history, revision, assignments, moment))
    }

    for passed, Period { span: assigned, value: aircraft } in assignments {
      invariant if is_sorted {
        have_gaps(found) and every spell in found {
          spell.span.until <= holding.until
            and (spell.span.until < holding.from
              or (passed > 0 and spell.span.until <= assignments[passed - 1].span.until))
        }
      }

      invariant every moment: Moment {
        is_in_spell(found, moment)
          == ((timeline.covers(held[..done], moment)
              and is_superseded_for_tablet(history, revision, assignments, moment))
            or (holding.includes(moment)
              and is_superseded_for_tablet(history, revision, assignments[..passed], moment)))
      }

      if not holding.overlaps(assigned) { continue }
      ended = ending(history, at, for_all, aircraft) else continue
      span = holding.clipped_to(assigned).clipped_to(Span { from: ended.at, until: open_end })
      if span.is_empty() { continue }

      if edit found.last() is some(last) and last.span.until == span.from {
        last.span.until = span.until
        last.aircraft.push_unique(aircraft.registration)
      } else {
        found.push(Spell { span, ending: ended, aircraft: [aircraft.registration] })
      }
    }
  }

  found
}

pub spec fn is_in_spell(found: [Spell], moment: Moment) -> Bool {
  any spell in found { spell.span.includes(moment) }
}

pub spec fn is_superseded_for_tablet(
  history: [Change],
  revision: Name,
  assignments: [Period<Aircraft>],
  moment: Moment,
) -> Bool {
  moment < open_end and any assigned in assignments {
    assigned.span.includes(moment) and is_superseded(history, revision, assigned.value, moment)
  }
}

pub spec fn have_gaps(found: [Spell]) -> Bool {
  every later in 0..found.size {
    every earlier in 0..later { found[earlier].span.until < found[later].span.from }
  }
}
