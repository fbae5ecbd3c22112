// The route that tells inspectors which tablets held a superseded page on a day, and for how long.
//
// Nothing is stored for it. Each answer is worked out from the logs, so a revision needn't touch
// the tablets, and a tablet that has gone silent is covered like any other.
import error
import json { Json }
import time
import server/http { Request }
import server/verbs { Verbs }
import ./access { Staff }
import ./effectivity { Aircraft }
import ./holdings
import ./library
import ./log_time { LogClock }
import ./names { Name }
import ./pages { Change, ChapterId, IssueId }
import ./paging { Limit, Listing }
import ./refusals
import ./state { Digest, snapshot, State }
import ./supersession { Reason, Spell }
import ./timeline { open_end, Period, Span }

pub fn add_routes(edit router: http.Router<Text>) {
  router.with(
    http.Options { cpu: 10s, memory: 1 << 30 },
    group => group.read("GET /superseded", list),
  )
}

// The optional names narrow the question, down to one issue of one page.
data Question is http.Query {
  day: time.Date,
  manual: Name?,
  chapter: Name?,
  page: Name?,
  revision: Name?,
  from: Text = "",
  limit: Limit = 100,
}

fn Question.is_about(self, chapter: ChapterId, issue: IssueId) -> Bool {
  allows(@manual, chapter.manual)
    and allows(@chapter, chapter.chapter)
    and allows(@page, issue.page)
    and allows(@revision, issue.revision)
}

fn allows(wanted: Name?, name: Name) -> Bool { wanted is none or wanted == name }

// `from`, `until` and `seconds` are for the whole spell, which may reach beyond the day. `until` is
// null if it hasn't ended.
data HeldPage {
  manual: Name,
  chapter: Name,
  page: Name,
  revision: Name,
  reason: Reason,
  superseded_by: Name?,
  aircraft: List<Name>,
  from: Moment,
  until: Moment?,
  seconds: Int,
  seconds_on_day: Int,
}

HeldPage is Json { writes_null = true }

// `seconds_on_day` is the time for which the tablet held at least one of the pages.
data Finding is Json {
  tablet: Name,
  last_checked_in_at: Moment,
  seconds_on_day: Int,
  pages: List<HeldPage>,
}

fn list(_: Staff, request: Request, question: Question) -> Listing<Finding> {
  (state, reading) = snapshot()
  var clock = copy state.clock
  _ = clock.advance(reading)
  start = question.day.start_of_day()
  if not clock.has_reached(start) {
    fail error.with_field(error.bad_request("that day hasn't begun", code: "future_day"), "day")
  }

  if question.manual is some(manual) and not state.manuals.has(manual) {
    fail refusals.unknown("manual", "there's no such manual")
  }

  day = clock.times_showing(Span { from: start, until: start + 24h })
  request.compute(() => {
    var search = Search { question, day }
    paging.listing(state.check_ins.all().page(question.from, question.limit, (tablet, last) => {
      found = search.spells_of(state.value, tablet)
      if found.is_empty() { return none }
      Finding {
        tablet,
        last_checked_in_at: last.approval.granted_at,
        seconds_on_day: seconds_within(day, timeline.merged(found.map(each => each.spell.span))),
        pages: found.map(each => each.describe(day, clock)),
      }
    }))
  })
}

type PageSpell { chapter: ChapterId, issue: IssueId, spell: Spell }

// One question, put to each tablet in turn. Most tablets hold the same lists of pages, so each list
// is searched only once for those that could be superseded.
type Search {
  question: Question,
  day: List<Span>,  // the log times at which the clock showed that day, in order
  suspects: Map<(ChapterId, Digest), List<IssueId>> = Map(),
}

// Returns each of the tablet's spells that reaches into the day.
fn Search.spells_of(edit self, state: State, tablet: Name) -> List<PageSpell> {
  assignments = holdings.assignments(state, tablet)
  that_day = assignments.filter(each => each.span.overlaps_any(@day))
  var found = List<PageSpell>()
  for chapter, periods in holdings.chapter_periods(state, tablet) {
    // Going through all that the tablet has ever held is slow, so first narrow the pages down.
    var issues = @suspects_held(state, chapter, periods)
    issues.retain(issue => not spells(state, chapter, issue, @day, that_day).is_empty())
    if issues.is_empty() { continue }

    for issue, held in times_held(state, periods, issues) {
      for spell in spells(state, chapter, issue, held, assignments) {
        if spell.span.overlaps_any(@day) { found.push(PageSpell { chapter, issue, spell }) }
      }
    }
  }

  found
}

// Returns the chapter's pages that were held that day, and are superseded for some aircraft.
fn Search.suspects_held(
  edit self,
  state: State,
  chapter: ChapterId,
  periods: [Period<Digest?>],
) -> Set<IssueId> {
  var issues = Set<IssueId>()
  end_of_day = @day.last()?.until else return issues
  for period in periods {
    digest = period.value else continue
    if not period.span.overlaps_any(@day) { continue }
    issues.extend(@suspects.get_or_insert_by((chapter, digest), () => {
      holdings.pages_in(state, digest).filter(issue => {
        @question.is_about(chapter, issue)
          and supersession.may_have_ended(
            history_of(state, chapter, issue),
            issue.revision,
            end_of_day,
          )
      })
    }))
  }

  issues
}

fn spells(
  state: State,
  chapter: ChapterId,
  issue: IssueId,
  held: [Span],
  assignments: [Period<Aircraft>],
) -> List<Spell> {
  supersession.spells(history_of(state, chapter, issue), issue.revision, held, assignments)
}

fn history_of(state: State, chapter: ChapterId, issue: IssueId) -> List<Change> {
  library.history(state, chapter.manual, chapter.chapter, issue.page)
}

// Returns all of the times at which each of these issues was held.
fn times_held(
  state: State,
  periods: [Period<Digest?>],
  issues: Set<IssueId>,
) -> Map<IssueId, List<Span>> {
  var times = Map<IssueId, List<Span>>()
  for period in periods {
    digest = period.value else continue
    for issue in holdings.pages_in(state, digest) {
      if issues.has(issue) { times.get_or_insert(issue, []).push(period.span) }
    }
  }

  Map.of_pairs(times.map((issue, spans) => (copy issue, timeline.merged(spans))))
}

fn PageSpell.describe(self, day: [Span], clock: LogClock) -> HeldPage {
  Spell { span, ending, aircraft } = @spell
  so_far = Span { ..span, until: min(span.until, clock.now) }
  HeldPage {
    manual: @chapter.manual,
    chapter: @chapter.chapter,
    page: @issue.page,
    revision: @issue.revision,
    reason: ending.reason,
    superseded_by: ending.by,
    aircraft,
    from: clock.reading_at(span.from),
    until: if span.until == open_end { none } else { clock.reading_at(span.until) },
    seconds: whole_seconds(so_far.length().micros()),
    seconds_on_day: seconds_within(day, [span]),
  }
}

// Neither list may have overlaps.
fn seconds_within(day: [Span], spans: [Span]) -> Int {
  whole_seconds(day.sum(part => spans.sum(span => span.clipped_to(part).length().micros())))
}

// Rounds up, so that a page that was held at all never shows as held for no time.
fn whole_seconds(micros: Int) -> Int { micros.ceil_div(1_000_000) }
