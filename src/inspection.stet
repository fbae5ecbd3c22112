// The route that tells inspectors which tablets held a superseded page on a day, and for how long.
//
// Nothing is stored for it. Each answer is worked out from the logs, so a revision needn't touch
// the tablets, and a tablet that has gone silent is covered like any other.
part sieve, proofs/inspection

import error
import json { Json }
import time
import server/http { Request }
import server/verbs { Verbs }
import ./access { Staff }
import ./effectivity { Aircraft }
import ./histories
import ./log_time { LogClock }
import ./names { Name }
import ./pages { Change, ChapterId, IssueId }
import ./paging { Listing }
import ./questions { Question }
import ./refusals
import ./state { Digest, snapshot, State }
import ./supersession { Reason, Spell }
import ./tablet_logs
import ./timeline { open_end, Period, Span }

pub fn add_routes(edit router: http.Router<Text>) {
  router.with(
    http.Options { cpu: 10s, memory: 1 << 30 },
    group => group.read("GET /superseded", list),
  )
}

// `from`, `until` and `seconds` are for the whole spell, which may reach beyond the day. `until` is
// null if it hasn't ended.
data HeldPage {
  manual: Name,
  chapter: Name,
  page: Name,
  revision: Name,
  reason: Reason,
  superseded_by: Name?,
  aircraft: List<Name>,
  from: Moment,
  until: Moment?,
  seconds: Int,
  seconds_on_day: Int,
}

HeldPage is Json { writes_null = true }

// `seconds_on_day` is the time for which the tablet held at least one of the pages.
data Finding is Json {
  tablet: Name,
  last_checked_in_at: Moment,
  seconds_on_day: Int,
  pages: List<HeldPage>,
}

fn list(_: Staff, request: Request, question: Question) -> Listing<Finding> {
  state = snapshot()
  if not state.clock.has_reached(question.day.start_of_day()) {
    fail error.with_field(error.bad_request("that day hasn't begun", code: "future_day"), "day")
  }

  if question.manual is some(manual) and not state.manuals.has(manual) {
    fail refusals.unknown("manual", "there's no such manual")
  }

  request.compute(() => answer(state, question))
}

fn answer(state: Frozen<State>, question: Question) -> Listing<Finding> {
  // **No false all-clear.** A question about a chapter, a page or a revision is answered only if
  // one page that was really issued has all of its names.
  claim if succeeds and (question.chapter else question.page else question.revision) is not none {
    question.is_about_an_issue(state.value)
  }

  start = question.day.start_of_day()
  day = state.clock.times_showing(Span { from: start, until: start + 24h })
  chapters = questions.all_chapters(state.value).filter(id => question.is_about_chapter(id))
  questions.check_names(state.value, question, chapters)
  var search = Search { state, question, day, chapters: chapters.group_by(id => id.manual) }
  paging.listing(state.check_ins.all().page(question.from, question.limit, (tablet, last) => {
    search.finding_on(tablet, last.approval.granted_at, state.clock)
  }))
}

type PageSpell { chapter: ChapterId, issue: IssueId, spell: Spell }

// One question, put to each tablet in turn.
type Search {
  state: Frozen<State>,
  question: Question,
  day: List<Span>,                       // the log times at which the clock showed that day
  chapters: Map<Name, List<ChapterId>>,  // those of each manual that were asked about
  sieves: Map<ChapterId, Sieve> = Map(),
}
  claim every chapter, sieve in @sieves { sieve.is_sound(@state.value, @question, @day, chapter) }

  claim every id: ChapterId, issue: IssueId {
    if @question.is_about_chapter(id) and changes_of(@state.value, id, issue).size > 0 {
      @chapters.get(id.manual) is some(listed) and listed.has(id)
    }
  }

// The rule: at that log time the tablet held the issue, and it was superseded for its aircraft.
spec fn was_stale(
  state: State,
  tablet: Name,
  chapter: ChapterId,
  issue: IssueId,
  moment: Moment,
) -> Bool {
  history = histories.history_at(state, (chapter.manual, chapter.chapter, issue.page))
  moment < open_end
    and tablet_logs.was_held(state, tablet, chapter, issue, moment)
    and tablet_logs.aircraft_at(state, tablet, moment) is some(aircraft)
    and supersession.is_superseded(history, issue.revision, aircraft, moment)
}

fn Search.finding_on(
  edit self,
  tablet: Name,
  last_checked_in_at: Moment,
  clock: LogClock,
) -> Finding? {
  // **Nobody is missed.** Each superseded page that the tablet held that day is in its finding.
  claim every chapter: ChapterId, issue: IssueId, moment: Moment {
    if timeline.covers(@day, moment)
        and @question.is_about(chapter, issue)
        and was_stale(@state.value, tablet, chapter, issue, moment) {
      result is some(finding)
        and any page in finding.pages { page.chapter_id() == chapter and page.issue_id() == issue }
    }
  }

  // **Nobody is blamed wrongly.** A finding has pages, and the tablet held each of them that day
  // when it was superseded.
  claim if result is some(finding) {
    finding.tablet == tablet and finding.pages.size > 0 and every page in finding.pages {
      @question.is_about(page.chapter_id(), page.issue_id()) and any moment: Moment {
        timeline.covers(@day, moment)
          and was_stale(@state.value, tablet, page.chapter_id(), page.issue_id(), moment)
      }
    }
  }

  // **In order** of manual, chapter, page and revision.
  claim if result is some(finding) {
    every at in 1..finding.pages.size { finding.pages[at - 1].names() <= finding.pages[at].names() }
  }

  found = @spells_of(tablet)
  if found.is_empty() { return none }

  Finding {
    tablet,
    last_checked_in_at,
    seconds_on_day: seconds_within(@day, timeline.merged(found.map(each => each.spell.span))),
    pages: found.map(each => each.describe(@day, clock)),
  }
}

// Returns each of the tablet's spells that reaches into the day, in the order of their pages.
//
// The logs may go back for years, so this reads only a window around the day. If a chapter has a
// spell that may go on beyond the window, it's read again with a wider one.
fn Search.spells_of(edit self, tablet: Name) -> List<PageSpell> {
  claim every each in result { is_right(each, @state.value, @question, @day, tablet) }
  claim every chapter: ChapterId {
    has_all(result, @state.value, @question, @day, tablet, chapter)
  }

  claim every at in 1..result.size { result[at - 1].names() <= result[at].names() }

  whole_day = timeline.hull(@day) else return []
  var found = List<PageSpell>(), waiting = @chapters_for(tablet), margin = 1h
  while not waiting.is_empty() {
    invariant margin > 0s
    invariant every each in found { is_right(each, @state.value, @question, @day, tablet) }
    invariant every id: ChapterId {
      waiting.has(id) or has_all(found, @state.value, @question, @day, tablet, id)
    }

    window = Span { from: whole_day.from - margin, until: whole_day.until + margin }
    assignments = tablet_logs.assignments(@state.value, tablet, window)
    var cut_short = List<ChapterId>(), farthest = margin
    for done, chapter in waiting {
      invariant every id: ChapterId {
        waiting[done..].has(id)
          or cut_short.has(id)
          or has_all(found, @state.value, @question, @day, tablet, id)
      }

      spells = @spells_within(window, tablet, chapter, assignments)
      reach = spells.map(each => each.spell.span.reach_beyond(whole_day)).max() else 0s
      if reach < margin {
        found.append(spells)
      } else {
        cut_short.push(chapter)
        farthest = max(farthest, reach)
      }
    }

    waiting = cut_short
    margin = farthest * 4
  }

  found.sort_with((a, b) => if a.chapter == b.chapter {
    a.issue < b.issue
  } else {
    a.chapter < b.chapter
  })

  found
}

// Returns the chapters in which the tablet could have held a superseded page that was asked about.
// They come from the library, so those that a tablet has made up cost nothing.
fn Search.chapters_for(self, tablet: Name) -> List<ChapterId> {
  claim every chapter: ChapterId {
    result.has(chapter) or has_all([], @state.value, @question, @day, tablet, chapter)
  }

  var found = List<ChapterId>()
  for manual, chapters in @chapters {
    invariant every id: ChapterId {
      if @chapters.get(id.manual) is some(listed) and listed.has(id) and not _rest.has(id.manual) {
        found.has(id) or not tablet_logs.has_ever_held(@state.value, tablet, id.manual)
      }
    }

    if tablet_logs.has_ever_held(@state.value, tablet, manual) { found.extend(chapters) }
  }

  found
}

// Returns the chapter's spells that reach into the day. They may be cut short outside the window.
fn Search.spells_within(
  edit self,
  window: Span,
  tablet: Name,
  chapter: ChapterId,
  assignments: [Period<Aircraft>],
) -> List<PageSpell> {
  proved require tablet_logs.are_assignments(assignments, @state.value, tablet)
  proved require tablet_logs.has_assignments(assignments, @state.value, tablet, window)
  proved require timeline.are_in_order(assignments)
  proved require every moment: Moment {
    if timeline.covers(@day, moment) { window.includes(moment) }
  }

  claim every each in result { is_right(each, @state.value, @question, @day, tablet) }
  claim has_all(result, @state.value, @question, @day, tablet, chapter)

  periods = tablet_logs.chapter_periods(@state.value, tablet, chapter, window)
  prove every issue: IssueId, moment: Moment {
    if is_stale_in(@state.value, chapter, periods, assignments, issue, moment) {
      was_stale(@state.value, tablet, chapter, issue, moment)
    }
  }

  prove every issue: IssueId, moment: Moment {
    if window.includes(moment) and was_stale(@state.value, tablet, chapter, issue, moment) {
      is_stale_in(@state.value, chapter, periods, assignments, issue, moment)
    }
  }

  // Going through all of the window is slow, so first narrow the pages down.
  issues = @suspects_held(chapter, periods, assignments)
  prove every issue: IssueId, moment: Moment {
    if timeline.covers(@day, moment)
        and @question.is_about(chapter, issue)
        and is_stale_in(@state.value, chapter, periods, assignments, issue, moment) {
      issues.has(issue)
    }
  }

  if issues.is_empty() { return [] }
  spells_in(@state.value, chapter, periods, issues, @day, assignments)
}

// Returns the chapter's pages that were held that day, for an aircraft that they had ended for.
fn Search.suspects_held(
  edit self,
  chapter: ChapterId,
  periods: [Period<Digest?>],
  assignments: [Period<Aircraft>],
) -> Set<IssueId> {
  proved require timeline.are_in_order(assignments)
  claim every issue in result { @question.is_about(chapter, issue) }
  claim every issue: IssueId, moment: Moment {
    if timeline.covers(@day, moment)
        and @question.is_about(chapter, issue)
        and is_stale_in(@state.value, chapter, periods, assignments, issue, moment) {
      result.has(issue)
    }
  }

  var issues = Set<IssueId>()
  for done, period in periods {
    invariant every issue: IssueId, moment: Moment {
      if timeline.covers(@day, moment)
          and @question.is_about(chapter, issue)
          and is_stale_in(@state.value, chapter, periods[..done], assignments, issue, moment) {
        issues.has(issue)
      }
    }

    digest = period.value else continue
    if not period.span.overlaps_any(@day) { continue }
    issues.extend(@sift(chapter, digest, period.span, assignments))
  }

  issues
}

// Returns these issues' spells that reach into the day.
fn spells_in(
  state: State,
  chapter: ChapterId,
  periods: [Period<Digest?>],
  issues: Set<IssueId>,
  day: [Span],
  assignments: [Period<Aircraft>],
) -> List<PageSpell> {
  claim every each in result {
    each.chapter == chapter
      and issues.has(each.issue)
      and each.spell.span.overlaps_any(day)
      and every moment: Moment {
        if each.spell.span.includes(moment) {
          is_stale_in(state, chapter, periods, assignments, each.issue, moment)
        }
      }
  }

  claim every issue: IssueId, moment: Moment {
    if issues.has(issue)
        and timeline.covers(day, moment)
        and is_stale_in(state, chapter, periods, assignments, issue, moment) {
      reports(result, chapter, issue, moment)
    }
  }

  var found = List<PageSpell>()
  times = times_held(state, periods, issues)
  for issue, held in times {
    invariant every each in found {
      each.chapter == chapter
        and issues.has(each.issue)
        and each.spell.span.overlaps_any(day)
        and every moment: Moment {
          if each.spell.span.includes(moment) {
            is_stale_in(state, chapter, periods, assignments, each.issue, moment)
          }
        }
    }

    invariant every other: IssueId, moment: Moment {
      if issues.has(other)
          and not _rest.has(other)
          and timeline.covers(day, moment)
          and is_stale_in(state, chapter, periods, assignments, other, moment) {
        reports(found, chapter, other, moment)
      }
    }

    around_day = timeline.merged(held).filter(span => span.overlaps_any(day))
    all = spells(state, chapter, issue, around_day, assignments)
    found.append(all
      .filter(spell => spell.span.overlaps_any(day))
      .map(spell => PageSpell { chapter, issue, spell }))
  }

  found
}

fn spells(
  state: State,
  chapter: ChapterId,
  issue: IssueId,
  held: [Span],
  assignments: [Period<Aircraft>],
) -> List<Spell> {
  claim every moment: Moment {
    supersession.is_in_spell(result, moment)
      == (timeline.covers(held, moment)
        and is_superseded_in(state, chapter, assignments, issue, moment))
  }

  supersession.spells(history_of(state, chapter, issue), issue.revision, held, assignments)
}

fn history_of(state: State, chapter: ChapterId, issue: IssueId) -> List<Change> {
  histories.history(state, chapter.manual, chapter.chapter, issue.page)
}

// Returns the times in these periods at which each of these issues was held.
fn times_held(
  state: State,
  periods: [Period<Digest?>],
  issues: Set<IssueId>,
) -> Map<IssueId, List<Span>> {
  claim every issue, _ in result { issues.has(issue) }
  claim every issue: IssueId, moment: Moment {
    is_timed(result, issue, moment)
      == (issues.has(issue) and is_held_in(state, periods, issue, moment))
  }

  var times = Map<IssueId, List<Span>>()
  for done, period in periods {
    invariant every issue: IssueId, moment: Moment {
      is_timed(times, issue, moment)
        == (issues.has(issue) and is_held_in(state, periods[..done], issue, moment))
    }

    digest = period.value else continue
    held = tablet_logs.pages_where(state, digest, issue => issues.has(issue))
    for passed, issue in held {
      invariant every other: IssueId, moment: Moment {
        is_timed(times, other, moment)
          == (issues.has(other)
            and (is_held_in(state, periods[..done], other, moment)
              or (held[..passed].has(other) and period.span.includes(moment))))
      }

      times.get_or_insert(issue, []).push(period.span)
    }
  }

  times
}

fn PageSpell.describe(self, day: [Span], clock: LogClock) -> HeldPage {
  claim result.chapter_id() == @chapter and result.issue_id() == @issue

  Spell { span, ending, aircraft } = @spell
  so_far = Span { ..span, until: min(span.until, clock.now) }
  HeldPage {
    manual: @chapter.manual,
    chapter: @chapter.chapter,
    page: @issue.page,
    revision: @issue.revision,
    reason: ending.reason,
    superseded_by: ending.by,
    aircraft,
    from: clock.reading_at(span.from),
    until: if span.until == open_end { none } else { clock.reading_at(span.until) },
    seconds: whole_seconds(so_far.length().micros()),
    seconds_on_day: seconds_within(day, [span]),
  }
}

// Neither list may have overlaps.
fn seconds_within(day: [Span], spans: [Span]) -> Int {
  whole_seconds(day.sum(part => spans.sum(span => span.clipped_to(part).length().micros())))
}

// Rounds up, so that a page that was held at all never shows as held for no time.
fn whole_seconds(micros: Int) -> Int { micros.ceil_div(1_000_000) }
