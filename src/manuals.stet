// The routes that record a manual's revisions, and show what they add up to.
import error
import json { Json }
import server/http { Created, Reply, Request, Response }
import server/verbs { Verbs }
import ./access { Librarian, Staff }
import ./effective_lists
import ./inventories { ChapterPages, Inventory }
import ./library
import ./names { Name }
import ./paging { Listing, Wanted }
import ./revisions
import ./state { database, Revision, RevisionKind, snapshot, State }
import ./timing { RevisionStatus }
import ./upcoming { Upcoming }

const large = http.Options { max_body: 16 << 20, cpu: 25s, memory: 1 << 30 }

pub fn add_routes(edit router: http.Router<Text>) {
  router.read("GET /manuals/:manual/revisions", list_revisions)
  router.write("PATCH /manuals/:manual/revisions/:name", reschedule)
  router.write("DELETE /manuals/:manual/revisions/:name", withdraw)
  router.with(large, group => {
    // allow(mass-assignment): an IssueId is only two names, which the librarian is meant to give.
    group.write("POST /manuals/:manual/revisions", add_regular)
    group.write("POST /manuals/:manual/temporary-revisions", add_temporary)
    group.read("GET /aircraft/:registration/pages", show_effective_list)
    group.read("GET /aircraft/:registration/upcoming", show_upcoming)
  })
}

data RevisionBody is Json {
  name: Name,
  kind: RevisionKind,
  recorded_at: Moment,
  recorded_by: Text,
  status: RevisionStatus,
  effective_at: Moment,
  rescheduled_at: Moment?,
  rescheduled_by: Text?,
  withdrawn_at: Moment?,
  withdrawn_by: Text?,
}

fn body_of(state: State, manual: Name, name: Name, revision: Revision) -> RevisionBody {
  rescheduling = state.reschedulings.get((manual, name))
  withdrawal = state.withdrawals.get((manual, name))
  RevisionBody {
    name,
    kind: revision.kind,
    recorded_at: revision.at,
    recorded_by: revision.by,
    status: timing.status_of(state, manual, name),
    effective_at: timing.date_of(state, manual, name)?.effective_at else revision.at,
    rescheduled_at: rescheduling?.at,
    rescheduled_by: rescheduling?.by,
    withdrawn_at: withdrawal?.at,
    withdrawn_by: withdrawal?.by,
  }
}

fn created(state: State, manual: Name, name: Name) -> Response {
  revision = state.revisions.get((manual, name)) else panic("the revision was just recorded")
  Created(body_of(state, manual, name, revision)).respond()
}

fn add_regular(
  librarian: Librarian,
  request: Request,
  manual: Name,
  sent: revisions.Regular,
) -> Response {
  database.write(request, librarian.caller, (state, tx) => {
    library.record_regular(edit state, tx, manual, sent)
    created(state, manual, sent.name)
  })
}

fn add_temporary(
  librarian: Librarian,
  request: Request,
  manual: Name,
  sent: revisions.Temporary,
) -> Response {
  database.write(request, librarian.caller, (state, tx) => {
    library.record_temporary(edit state, tx, manual, sent)
    created(state, manual, sent.name)
  })
}

data NewDate is Json { effective_at: Moment }

// Inputs are read in order, so `sent` comes first to put a bad body before a name that can't exist.
fn reschedule(
  librarian: Librarian,
  request: Request,
  sent: NewDate,
  manual: Name,
  name: Name,
) -> Response {
  database.write(request, librarian.caller, (state, tx) => {
    library.reschedule(edit state, tx, manual, name, sent.effective_at)
    revision = state.revisions.get((manual, name)) else panic("the revision was just moved")
    http.json_of(200, body_of(state, manual, name, revision))
  })
}

fn withdraw(librarian: Librarian, request: Request, manual: Name, name: Name) -> Response {
  database.write(request, librarian.caller, (state, tx) => {
    library.withdraw(edit state, tx, manual, name)
    http.empty(204)
  })
}

fn list_revisions(
  _: Staff,
  request: Request,
  manual: Name,
  wanted: Wanted,
) -> Listing<RevisionBody> {
  state = snapshot()
  request.compute(() => {
    if not state.manuals.has(manual) { fail error.not_found() }
    rows = state.revisions.all().under(manual)
    paging.listing(rows.page(wanted.from, wanted.limit, ((_, name), revision) => {
      some(body_of(state.value, manual, name, revision))
    }))
  })
}

fn show_effective_list(_: Staff, request: Request, registration: Name) -> Inventory {
  state = snapshot()
  request.compute(() => {
    configuration = error.found(state.aircraft.get(registration))
    chapters = effective_lists.effective_list(state.value, registration, configuration).chapters
    Inventory {
      aircraft: registration,
      chapters: chapters.map((id, issues) => ChapterPages {
        manual: id.manual,
        chapter: id.chapter,
        pages: issues,
      }),
    }
  })
}

data Preview is Json { aircraft: Name, upcoming: List<Upcoming> }

fn show_upcoming(_: Staff, request: Request, registration: Name) -> Preview {
  state = snapshot()
  if not state.aircraft.has(registration) { fail error.not_found() }
  request.compute(() => Preview {
    aircraft: registration,
    upcoming: upcoming.list(state.value, registration),
  })
}
