// The route that tells inspectors which tablets held a superseded page on a day, and for how long.
//
// Nothing is stored for it. Each answer is worked out from the logs, so a revision needn't touch
// the tablets, and a tablet that has gone silent is covered like any other.
part search, candidates, proofs/inspection

import error
import json { Json }
import server/http { Request }
import server/verbs { Verbs }
import ./access { Staff }
import ./effectivity { Aircraft }
import ./histories
import ./log_time { LogClock }
import ./names { Name }
import ./pages { Change, ChapterId, IssueId }
import ./paging { Listing }
import ./questions { Question }
import ./refusals
import ./state { Digest, snapshot, State }
import ./supersession { Reason, Spell }
import ./tablet_logs
import ./timeline { open_end, Period, Span }

pub fn add_routes(edit router: http.Router<Text>) {
  router.with(
    http.Options { cpu: 10s, memory: 1 << 30 },
    group => group.read("GET /superseded", list),
  )
}

// `from`, `until` and `seconds` are for the whole spell, which may reach beyond the day. `until` is
// null if it hasn't ended.
data HeldPage {
  manual: Name,
  chapter: Name,
  page: Name,
  revision: Name,
  reason: Reason,
  superseded_by: Name?,
  aircraft: List<Name>,
  from: Moment,
  until: Moment?,
  seconds: Int,
  seconds_on_day: Int,
}

HeldPage is Json { writes_null = true }

// `seconds_on_day` is the time for which the tablet held at least one of the pages.
data Finding is Json {
  tablet: Name,
  last_checked_in_at: Moment,
  seconds_on_day: Int,
  pages: List<HeldPage>,
}

fn list(_: Staff, request: Request, question: Question) -> Listing<Finding> {
  state = snapshot()
  if not state.clock.has_reached(question.day.start_of_day()) {
    fail error.with_field(error.bad_request("that day hasn't begun", code: "future_day"), "day")
  }

  if question.manual is some(manual) and not state.manuals.has(manual) {
    fail refusals.unknown("manual", "there's no such manual")
  }

  request.compute(() => answer(state, question))
}

fn answer(state: Frozen<State>, question: Question) -> Listing<Finding> {
  // **No false all-clear.** A question about a chapter, a page or a revision is answered only if
  // one page that was really issued has all of its names.
  claim if succeeds and (question.chapter else question.page else question.revision) is not none {
    question.is_about_an_issue(state.value)
  }

  start = question.day.start_of_day()
  day = state.clock.times_showing(Span { from: start, until: start + 24h })
  chapters = questions.all_chapters(state.value).filter(id => question.is_about_chapter(id))
  questions.check_names(state.value, question, chapters)
  var search = Search { state, question, day, chapters: chapters.group_by(id => id.manual) }
  paging.listing(state.check_ins.all().page(question.from, question.limit, (tablet, last) => {
    search.finding_on(tablet, last.approval.granted_at, state.clock)
  }))
}

// One question, put to each tablet in turn.
type Search {
  state: Frozen<State>,
  question: Question,
  day: List<Span>,                       // the log times at which the clock showed that day
  chapters: Map<Name, List<ChapterId>>,  // those of each manual that were asked about
  indexes: Map<ChapterId, ChapterIndex> = Map(),
}
  claim every chapter, index in @indexes { index.is_sound(@state.value, @question, @day, chapter) }

  claim every id: ChapterId, issue: IssueId {
    if @question.is_about_chapter(id) and changes_of(@state.value, id, issue).size > 0 {
      @chapters.get(id.manual) is some(listed) and listed.has(id)
    }
  }

// The rule: at that log time the tablet held the issue, and it was superseded for its aircraft.
spec fn was_stale(
  state: State,
  tablet: Name,
  chapter: ChapterId,
  issue: IssueId,
  moment: Moment,
) -> Bool {
  history = histories.history_at(state, (chapter.manual, chapter.chapter, issue.page))
  moment < open_end
    and tablet_logs.was_held(state, tablet, chapter, issue, moment)
    and tablet_logs.aircraft_at(state, tablet, moment) is some(aircraft)
    and supersession.is_superseded(history, issue.revision, aircraft, moment)
}

fn Search.finding_on(
  edit self,
  tablet: Name,
  last_checked_in_at: Moment,
  clock: LogClock,
) -> Finding? {
  // **Nobody is missed.** Each superseded page that the tablet held that day is in its finding.
  claim every chapter: ChapterId, issue: IssueId, moment: Moment {
    if timeline.covers(@day, moment)
        and @question.is_about(chapter, issue)
        and was_stale(@state.value, tablet, chapter, issue, moment) {
      result is some(finding)
        and any page in finding.pages { page.chapter_id() == chapter and page.issue_id() == issue }
    }
  }

  // **Nobody is blamed wrongly.** A finding has pages, and the tablet held each of them that day
  // when it was superseded.
  claim if result is some(finding) {
    finding.tablet == tablet and finding.pages.size > 0 and every page in finding.pages {
      @question.is_about(page.chapter_id(), page.issue_id()) and any moment: Moment {
        timeline.covers(@day, moment)
          and was_stale(@state.value, tablet, page.chapter_id(), page.issue_id(), moment)
      }
    }
  }

  // **In order** of manual, chapter, page and revision.
  claim if result is some(finding) {
    every at in 1..finding.pages.size { finding.pages[at - 1].names() <= finding.pages[at].names() }
  }

  found = @spells_of_tablet(tablet)
  if found.is_empty() { return none }

  Finding {
    tablet,
    last_checked_in_at,
    seconds_on_day: seconds_within(@day, timeline.merged(found.map(each => each.spell.span))),
    pages: found.map(each => each.describe(@day, clock)),
  }
}

fn PageSpell.describe(self, day: [Span], clock: LogClock) -> HeldPage {
  claim result.chapter_id() == @chapter and result.issue_id() == @issue

  Spell { span, ending, aircraft } = @spell
  so_far = Span { ..span, until: min(span.until, clock.now) }
  HeldPage {
    manual: @chapter.manual,
    chapter: @chapter.chapter,
    page: @issue.page,
    revision: @issue.revision,
    reason: ending.reason,
    superseded_by: ending.by,
    aircraft,
    from: clock.reading_at(span.from),
    until: if span.until == open_end { none } else { clock.reading_at(span.until) },
    seconds: whole_seconds(so_far.length().micros()),
    seconds_on_day: seconds_within(day, [span]),
  }
}

// Neither list may have overlaps.
fn seconds_within(day: [Span], spans: [Span]) -> Int {
  whole_seconds(day.sum(part => spans.sum(span => span.clipped_to(part).length().micros())))
}

// Rounds up, so that a page that was held at all never shows as held for no time.
fn whole_seconds(micros: Int) -> Int { micros.ceil_div(1_000_000) }
