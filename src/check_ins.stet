// The route that tablets check in by, and those that show staff how each tablet stands now.
import error
import format { Flat }
import json { Json }
import settings
import server/http { Request }
import server/verbs { Verbs }
import ./access { Staff, Tablet }
import ./holdings { Inventory }
import ./library
import ./names { Name }
import ./paging { Listing, Wanted }
import ./state { CheckIn, database, snapshot, State }
import ./verdicts { Approval, Verdict }

pub data Policy { approval_period: Duration }

pub fn Policy.from_settings() -> Policy {
  approval_period = settings.duration("APPROVAL_PERIOD") else 24h
  if not (1s <= approval_period <= 24h * 365) {
    fail settings.invalid("APPROVAL_PERIOD", "must be from a second to a year")
  }

  Policy { approval_period }
}

pub fn add_routes(edit router: http.Router<Text>) {
  router.read("GET /tablets", list)
  router.with(http.Options { max_body: 16 << 20, cpu: 10s, memory: 1 << 30 }, group => {
    // allow(mass-assignment): an IssueId is only two names, which the tablet is meant to give.
    group.write("POST /check-ins", receive)
    group.read("GET /tablets/:name", show)
  })
}

type Standing = never_checked_in | in_force | expired | retired

data Summary {
  tablet: Name,
  approval: Standing,
  aircraft: Name?,
  checked_in_at: Moment?,
  expires_at: Moment?,
}

Summary is Json { writes_null = true }

data Report is Json { summary: Flat<Summary>, chapters: List<Verdict> }

// This ignores idempotency keys. Checking in twice does no harm, while repeating a stored reply
// could call a chapter current after a revision.
fn receive(tablet: Tablet, request: Request, sent: Inventory) -> Report {
  period = settings.Given<Policy>.get().approval_period
  lists = request.compute(() => holdings.page_lists(sent.chapters))
  saved = database.change(tablet.caller, (state, tx) => {
    approval = Approval { granted_at: tx.now, expires_at: tx.now + period }
    holdings.record(edit state, tablet.name, sent.aircraft, lists, approval)
  })

  // Judging a large manual inside the change would hold up every other writer. If this fails, the
  // tablet just checks in again.
  now = saved.approval.granted_at
  chapters = database.read(request, state => judge(state, saved, now))
  Report { summary: Flat(summarize(tablet.name, saved, is_retired: false, now: now)), chapters }
}

// Verdicts aren't stored, so a revision or a modification blocks a chapter at once.
fn judge(state: State, check_in: CheckIn, now: Moment) -> List<Verdict> {
  configuration = state.aircraft.get(check_in.aircraft) else panic("an aircraft is never removed")
  effective = library.effective_list(state, check_in.aircraft, configuration)
  verdicts.judge(effective, holdings.held_at(state, check_in), check_in.approval, now)
}

fn summarize(tablet: Name, last: CheckIn?, is_retired: Bool, now: Moment) -> Summary {
  approval: Standing = match last {
    _ if is_retired => :retired
    none => :never_checked_in
    some(check_in) => if check_in.approval.is_in_force(now) { :in_force } else { :expired }
  }

  Summary {
    tablet,
    approval,
    aircraft: last?.aircraft,
    checked_in_at: last?.approval.granted_at,
    expires_at: last?.approval.expires_at,
  }
}

fn show(_: Staff, request: Request, name: Name) -> Report {
  (state, now) = snapshot()
  request.compute(() => {
    is_retired = error.found(state.tablets.get(name)) is :retired
    last = state.check_ins.get(name)
    chapters = if last is some(check_in) and not is_retired {
      judge(state.value, check_in, now)
    } else {
      []
    }

    Report { summary: Flat(summarize(name, last, is_retired, now)), chapters }
  })
}

fn list(_: Staff, request: Request, wanted: Wanted) -> Listing<Summary> {
  (state, now) = snapshot()
  request.compute(() => {
    paging.listing(state.tablets.all().page(wanted.from, wanted.limit, (name, enrollment) => {
      some(summarize(name, state.check_ins.get(name), enrollment is :retired, now))
    }))
  })
}
