// Decides which of a tablet's chapters are fit to use, and what it has to add and remove.
import json { Json }
import ./log_time { LogClock }
import ./names { Name }
import ./pages { ChapterId, IssueId, PagesByChapter }
import ./timeline { open_end }

// What one check-in earns. Its period is also counted in log time, up to `log_expiry`, so that
// setting the clock back can't lengthen it. One from before saved/0003 has no such limit.
pub data Approval { granted_at: Moment, expires_at: Moment, log_expiry: Moment = open_end }

// Runs from now for one period, or until the clock shows the deadline if that's sooner.
pub fn Approval.grant(clock: LogClock, period: Duration, deadline: Moment) -> Approval {
  approval = Approval {
    granted_at: clock.reading,
    expires_at: min(clock.reading + period, deadline),
    log_expiry: min(clock.now + period, clock.time_for(deadline)),
  }

  if not approval.is_in_force(clock) { panic("a waiting revision's time is still to come") }
  approval
}

// If the clock has been set back to before the check-in, its age is unknown, so it doesn't count.
pub fn Approval.is_in_force(self, clock: LogClock) -> Bool {
  @granted_at <= clock.reading < @expires_at and clock.now < @log_expiry
}

pub type Status = current | blocked

pub data Verdict is Json {
  manual: Name,
  chapter: Name,
  status: Status,
  add: List<IssueId>,
  remove: List<IssueId>,
}

// Returns a verdict for each chapter that the tablet holds or should hold, in order.
pub fn judge(
  effective: PagesByChapter,
  held: PagesByChapter,
  approval: Approval,
  clock: LogClock,
) -> List<Verdict> {
  claim every verdict in result {
    id = ChapterId { manual: verdict.manual, chapter: verdict.chapter }
    is_right(verdict, pages_of(effective, id), pages_of(held, id), approval.is_in_force(clock))
  }

  // **No chapter is left out.**
  claim every id: ChapterId {
    if effective.has(id) or held.has(id) {
      any verdict in result {
        verdict.manual == id.manual and verdict.chapter == id.chapter
      }
    }
  }

  // **Expiry.** Once the approval has run out, nothing is current, whatever the tablet holds.
  claim if clock.reading >= approval.expires_at or clock.now >= approval.log_expiry {
    every verdict in result { verdict.status is :blocked }
  }

  ids = Set.of(effective.keys() + held.keys()).keys().sorted()
  ids.map(
    id => judge_chapter(
      id,
      effective.get(id) else [],
      held.get(id) else [],
      approval.is_in_force(clock),
    )
  )
}

fn judge_chapter(
  id: ChapterId,
  effective: [IssueId],
  held: [IssueId],
  is_approved: Bool,
) -> Verdict {
  claim result.manual == id.manual and result.chapter == id.chapter
  claim is_right(result, effective, held, is_approved)

  (add, remove) = (lacking(effective, held), lacking(held, effective))
  status = if is_approved and add.is_empty() and remove.is_empty() {
    Status.current
  } else {
    :blocked
  }

  Verdict { manual: id.manual, chapter: id.chapter, status, add, remove }
}

// Returns the issues that aren't among the others.
pub fn lacking(issues: [IssueId], others: [IssueId]) -> List<IssueId> {
  claim every issue: IssueId {
    result.has(issue) == (issues.has(issue) and not others.has(issue))
  }

  present = Set.of(others)
  issues.filter(issue => not present.has(issue))
}

spec fn pages_of(chapters: PagesByChapter, id: ChapterId) -> [IssueId] { chapters.get(id) else [] }

// **Exact match.** A chapter is current just when it's approved and its pages are the effective
// ones. It's told to add just what it lacks, and to remove just what it shouldn't have.
spec fn is_right(
  verdict: Verdict,
  effective: [IssueId],
  held: [IssueId],
  is_approved: Bool,
) -> Bool {
  is_exact = (every issue in held { effective.has(issue) })
    and (every issue in effective { held.has(issue) })
  (verdict.status is :current) == (is_approved and is_exact) and every issue: IssueId {
    verdict.add.has(issue) == (effective.has(issue) and not held.has(issue))
      and verdict.remove.has(issue) == (held.has(issue) and not effective.has(issue))
  }
}

// **One round is enough.** A tablet that does as it's told is current at its next check-in.
pub proof fn obeying_makes_current(
  effective: [IssueId],
  held: [IssueId],
  told: Verdict,
  then_held: [IssueId],
  then_told: Verdict,
) {
  require is_right(told, effective, held, true) and is_right(then_told, effective, then_held, true)
  require every issue: IssueId {
    then_held.has(issue)
      == (told.add.has(issue) or (held.has(issue) and not told.remove.has(issue)))
  }

  claim then_told.status is :current
}
