// The route that tablets check in by, and those that show staff how each tablet stands now.
import error
import format { Flat }
import json { Json }
import settings
import server/http { Request }
import server/verbs { Verbs }
import ./access { Staff, Tablet }
import ./effective_lists
import ./holdings
import ./intake { Saved }
import ./inventories { Arrival, Inventory }
import ./log_time { LogClock }
import ./names { Name }
import ./pages { ChapterId, IssueId, PagesByChapter }
import ./paging { Listing, Wanted }
import ./state { CheckIn, database, snapshot, State }
import ./timing
import ./upcoming { Upcoming }
import ./verdicts { Approval, Verdict }

pub data Policy { approval_period: Duration } where approval_period > 0s

pub fn Policy.from_settings() -> Policy {
  approval_period = settings.duration("APPROVAL_PERIOD") else 24h
  if not (1s <= approval_period <= 24h * 365) {
    fail settings.invalid("APPROVAL_PERIOD", "must be from a second to a year")
  }

  Policy { approval_period }
}

pub fn add_routes(edit router: http.Router<Text>) {
  router.read("GET /tablets", list)
  router.with(http.Options { max_body: 16 << 20, cpu: 25s, memory: 1 << 30 }, group => {
    // allow(mass-assignment): an IssueId is only two names, which the tablet is meant to give.
    group.write("POST /check-ins", receive)
    group.read("GET /tablets/:name", show)
  })
}

type Standing = never_checked_in | in_force | expired | retired

data Summary {
  tablet: Name,
  approval: Standing,
  aircraft: Name?,
  checked_in_at: Moment?,
  expires_at: Moment?,
}

Summary is Json { writes_null = true }

data Report is Json { summary: Flat<Summary>, chapters: List<Verdict>, upcoming: List<Upcoming> }

// This ignores idempotency keys. Checking in twice does no harm, while repeating a stored reply
// could call a chapter current after a revision.
fn receive(tablet: Tablet, request: Request, sent: Inventory) -> Report {
  // **The reply is about this check-in:** the pages that were sent, and the aircraft that was
  // named.
  claim if succeeds {
    any judge(state, _, held, _) returned _ {
      sent.has_just(held) and are_right(result.chapters, state, sent.aircraft, held, true)
    }
  }

  // **All about one moment.** Its verdicts, what it says will change, and its time go by one state.
  // Its `upcoming` is in order, has no empty entry, and leaves out no revision that changes the
  // aircraft's list.
  claim if succeeds {
    every judge(state, _, _, _) returned _ {
      result.summary.value.checked_in_at == state.clock.reading
        and upcoming.is_right(result.upcoming, state, sent.aircraft)
    }
  }

  claim if succeeds {
    summary = result.summary.value
    summary.tablet == tablet.name
      and summary.aircraft == sent.aircraft
      and summary.approval is :in_force
  }

  // **It expires one period after the check-in,** or when the first upcoming revision takes effect
  // if that's sooner.
  claim if succeeds {
    any settings.Given<Policy>.get() returned policy {
      result.summary.value.checked_in_at is some(at)
        and result.summary.value.expires_at == min(
          at + policy.approval_period,
          timing.first_due(result.upcoming.map(each => each.waiting())),
        )
    }
  }

  // **Never approved past a revision that it's told of.**
  claim if succeeds {
    result.summary.value.expires_at is some(end)
      and every each in result.upcoming { end <= each.effective_at }
  }

  // **No surprise.** No revision that was waiting changes the aircraft's list during the approval.
  claim if succeeds {
    every judge(state, _, _, _) returned _ {
      result.summary.value.expires_at is some(end)
        and upcoming.changes_nothing_before(end, state, sent.aircraft)
    }
  }

  period = settings.Given<Policy>.get().approval_period
  lists = request.compute(() => inventories.page_lists(sent.chapters))
  prove every id: ChapterId, issue: IssueId {
    inventories.is_in(lists, id, issue) == inventories.is_among(sent.chapters, id, issue)
  }

  arrival = Arrival { tablet: tablet.name, aircraft: sent.aircraft, lists }
  Saved { check_in, told, then } = intake.save(tablet, request, arrival, period)

  // Going through a large manual inside the change would hold up every other writer. But this goes
  // by the state that the change left, so that all of the reply is about one moment. If it fails,
  // the tablet just checks in again.
  (chapters, entries) = database.read(request, _ => {
    held = inventories.pages_of(arrival.lists)
    judged = judge(then.value, sent.aircraft, held, check_in.approval)
    (take judged.chapters, Frozen.of(take judged.upcoming))
  })

  // The change had only the outlook to go by, which isn't proved. So the reply's approval goes by
  // its own `upcoming`, and it's sent only if what was saved agrees.
  coming = entries.value.map(each => each.waiting())
  approval = Approval.grant(then.clock, period, timing.first_due(coming))
  if coming != told or approval != check_in.approval { panic("the outlook was wrong") }

  granted = CheckIn { ..check_in, approval }
  Report {
    summary: Flat(summarize(tablet.name, granted, is_retired: false, clock: then.clock)),
    chapters,
    upcoming: entries.value,
  }
}

data Judged { chapters: List<Verdict>, upcoming: List<Upcoming> }

// None of this is stored, so a revision or a modification blocks a chapter at once.
fn judge(state: State, aircraft: Name, held: PagesByChapter, approval: Approval) -> Judged {
  claim are_right(result.chapters, state, aircraft, held, approval.is_in_force(state.clock))
  claim upcoming.is_right(result.upcoming, state, aircraft)

  configuration = state.aircraft.get(aircraft) else panic("an aircraft is never removed")
  effective = effective_lists.effective_list(state, aircraft, configuration)
  Judged {
    chapters: verdicts.judge(effective.chapters, held, approval, state.clock),
    upcoming: upcoming.list_among(state, aircraft, effective.changing),
  }
}

// The rule for a tablet's verdicts, in terms of the stored revisions and the stored aircraft.
spec fn are_right(
  chapters: [Verdict],
  state: State,
  aircraft: Name,
  held: PagesByChapter,
  is_approved: Bool,
) -> Bool {
  is_each_right = every verdict in chapters {
    id = ChapterId { manual: verdict.manual, chapter: verdict.chapter }
    is_exact = every issue: IssueId {
      effective_lists.should_have(state, aircraft, id, issue) == pages.is_listed(held, id, issue)
    }

    (verdict.status is :current) == (is_approved and is_exact) and every issue: IssueId {
      (is_due, is_held) =
        (effective_lists.should_have(state, aircraft, id, issue), pages.is_listed(held, id, issue))
      verdict.add.has(issue) == (is_due and not is_held)
        and verdict.remove.has(issue) == (is_held and not is_due)
    }
  }

  is_each_right and every id: ChapterId, issue: IssueId {
    if effective_lists.should_have(state, aircraft, id, issue) or pages.is_listed(held, id, issue) {
      any verdict in chapters {
        verdict.manual == id.manual and verdict.chapter == id.chapter
      }
    }
  }
}

fn summarize(tablet: Name, last: CheckIn?, is_retired: Bool, clock: LogClock) -> Summary {
  approval: Standing = match last {
    _ if is_retired => :retired
    none => :never_checked_in
    some(check_in) => if check_in.approval.is_in_force(clock) { :in_force } else { :expired }
  }

  Summary {
    tablet,
    approval,
    aircraft: last?.aircraft,
    checked_in_at: last?.approval.granted_at,
    expires_at: last?.approval.expires_at,
  }
}

fn show(_: Staff, request: Request, name: Name) -> Report {
  state = snapshot()
  request.compute(() => report_on(state.value, name))
}

fn report_on(state: State, tablet: Name) -> Report {
  claim succeeds == state.tablets.has(tablet)

  // **Silence ends an approval.** Staff see the last check-in, judged as things stand now.
  claim if succeeds {
    if state.tablets.row(tablet) is some(:active(_)) and state.check_ins.row(tablet) is some(last) {
      is_approved = last.approval.granted_at <= state.clock.reading < last.approval.expires_at
        and state.clock.now < last.approval.log_expiry
      (result.summary.value.approval is :in_force) == is_approved
        and are_right(
          result.chapters,
          state,
          last.aircraft,
          holdings.pages_listed_in(state, last),
          is_approved,
        )
    } else {
      result.summary.value.approval is not :in_force and result.chapters.is_empty()
    }
  }

  is_retired = error.found(state.tablets.get(tablet)) is :retired
  last = state.check_ins.get(tablet)
  var report = Report {
    summary: Flat(summarize(tablet, last, is_retired, state.clock)),
    chapters: [],
    upcoming: [],
  }

  if last is some(check_in) and not is_retired {
    held = holdings.pages_listed_in(state, check_in)
    judged = judge(state, check_in.aircraft, held, check_in.approval)
    report.chapters = take judged.chapters
    report.upcoming = take judged.upcoming
  }

  report
}

fn list(_: Staff, request: Request, wanted: Wanted) -> Listing<Summary> {
  state = snapshot()
  request.compute(() => {
    paging.listing(state.tablets.all().page(wanted.from, wanted.limit, (name, enrollment) => {
      some(summarize(name, state.check_ins.get(name), enrollment is :retired, state.clock))
    }))
  })
}
