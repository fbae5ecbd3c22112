// Finds a tablet's spells, which are the unbroken times for which it held a superseded page.
//
// It goes from the tablet to each of its chapters, and makes two passes over a chapter. The first,
// in candidates.stet, quickly rules out most of its issues. The second works out the exact spells
// of each that's left.
part of inspection

type PageSpell { chapter: ChapterId, issue: IssueId, spell: Spell }

// How far beyond the day the logs are read at first, and how much further than the longest spell
// they're read next. Neither changes an answer, so long as the first is over 0 and the second over
// 1. An hour adds little to reading the day. Growing by a factor keeps all the tries together in
// proportion to the last, and 4 gets to a year in seven more, without reading far past a spell.
const first_margin = 1h
const margin_growth = 4

// Returns each of the tablet's spells that reaches into the day, in the order of their pages.
//
// The logs may go back for years, so this reads only a window around the day. If a chapter has a
// spell that may go on beyond the window, it's read again with a wider one.
fn Search.spells_of_tablet(edit self, tablet: Name) -> List<PageSpell> {
  claim every each in result { is_right(each, @state.value, @question, @day, tablet) }
  claim every chapter: ChapterId {
    has_all(result, @state.value, @question, @day, tablet, chapter)
  }

  claim every at in 1..result.size { result[at - 1].names() <= result[at].names() }

  whole_day = timeline.hull(@day) else return []
  var found = List<PageSpell>(), to_read = @chapters_for(tablet), margin = first_margin
  while not to_read.is_empty() {
    invariant margin > 0s
    invariant every each in found { is_right(each, @state.value, @question, @day, tablet) }
    invariant every id: ChapterId {
      to_read.has(id) or has_all(found, @state.value, @question, @day, tablet, id)
    }

    window = Span { from: whole_day.from - margin, until: whole_day.until + margin }
    assignments = tablet_logs.assignments(@state.value, tablet, window)
    var cut_short = List<ChapterId>(), farthest = margin
    for done, chapter in to_read {
      invariant every id: ChapterId {
        to_read[done..].has(id)
          or cut_short.has(id)
          or has_all(found, @state.value, @question, @day, tablet, id)
      }

      spells = @spells_of_chapter(window, tablet, chapter, assignments)
      reach = spells.map(each => each.spell.span.reach_beyond(whole_day)).max() else 0s
      if reach < margin {
        found.append(spells)
      } else {
        cut_short.push(chapter)
        farthest = max(farthest, reach)
      }
    }

    to_read = cut_short
    margin = farthest * margin_growth
  }

  found.sort_with((a, b) => if a.chapter == b.chapter {
    a.issue < b.issue
  } else {
    a.chapter < b.chapter
  })

  found
}

// Returns the chapters in which the tablet could have held a superseded page that was asked about.
// They come from the library, so those that a tablet has made up cost nothing.
fn Search.chapters_for(self, tablet: Name) -> List<ChapterId> {
  claim every chapter: ChapterId {
    result.has(chapter) or has_all([], @state.value, @question, @day, tablet, chapter)
  }

  var found = List<ChapterId>()
  for manual, chapters in @chapters {
    invariant every id: ChapterId {
      if @chapters.get(id.manual) is some(listed) and listed.has(id) and not _rest.has(id.manual) {
        found.has(id) or not tablet_logs.has_ever_held(@state.value, tablet, id.manual)
      }
    }

    if tablet_logs.has_ever_held(@state.value, tablet, manual) { found.extend(chapters) }
  }

  found
}

// Returns the chapter's spells that reach into the day. They may be cut short outside the window.
fn Search.spells_of_chapter(
  edit self,
  window: Span,
  tablet: Name,
  chapter: ChapterId,
  assignments: [Period<Aircraft>],
) -> List<PageSpell> {
  proved require tablet_logs.are_assignments(assignments, @state.value, tablet)
  proved require tablet_logs.has_assignments(assignments, @state.value, tablet, window)
  proved require timeline.are_in_order(assignments)
  proved require every moment: Moment {
    if timeline.covers(@day, moment) { window.includes(moment) }
  }

  claim every each in result { is_right(each, @state.value, @question, @day, tablet) }
  claim has_all(result, @state.value, @question, @day, tablet, chapter)

  periods = tablet_logs.chapter_periods(@state.value, tablet, chapter, window)
  prove every issue: IssueId, moment: Moment {
    if is_stale_in(@state.value, chapter, periods, assignments, issue, moment) {
      was_stale(@state.value, tablet, chapter, issue, moment)
    }
  }

  prove every issue: IssueId, moment: Moment {
    if window.includes(moment) and was_stale(@state.value, tablet, chapter, issue, moment) {
      is_stale_in(@state.value, chapter, periods, assignments, issue, moment)
    }
  }

  candidates = @candidates_in_chapter(chapter, periods, assignments)
  prove every issue: IssueId, moment: Moment {
    if timeline.covers(@day, moment)
        and @question.is_about(chapter, issue)
        and is_stale_in(@state.value, chapter, periods, assignments, issue, moment) {
      candidates.has(issue)
    }
  }

  if candidates.is_empty() { return [] }
  spells_of_candidates(@state.value, chapter, periods, candidates, @day, assignments)
}

// Returns these candidates' spells that reach into the day.
fn spells_of_candidates(
  state: State,
  chapter: ChapterId,
  periods: [Period<Digest?>],
  candidates: Set<IssueId>,
  day: [Span],
  assignments: [Period<Aircraft>],
) -> List<PageSpell> {
  claim every each in result {
    each.chapter == chapter
      and candidates.has(each.issue)
      and each.spell.span.overlaps_any(day)
      and every moment: Moment {
        if each.spell.span.includes(moment) {
          is_stale_in(state, chapter, periods, assignments, each.issue, moment)
        }
      }
  }

  claim every issue: IssueId, moment: Moment {
    if candidates.has(issue)
        and timeline.covers(day, moment)
        and is_stale_in(state, chapter, periods, assignments, issue, moment) {
      reports(result, chapter, issue, moment)
    }
  }

  var found = List<PageSpell>()
  times = times_held(state, periods, candidates)
  for issue, held in times {
    invariant every each in found {
      each.chapter == chapter
        and candidates.has(each.issue)
        and each.spell.span.overlaps_any(day)
        and every moment: Moment {
          if each.spell.span.includes(moment) {
            is_stale_in(state, chapter, periods, assignments, each.issue, moment)
          }
        }
    }

    invariant every other: IssueId, moment: Moment {
      if candidates.has(other)
          and not _rest.has(other)
          and timeline.covers(day, moment)
          and is_stale_in(state, chapter, periods, assignments, other, moment) {
        reports(found, chapter, other, moment)
      }
    }

    around_day = timeline.merged(held).filter(span => span.overlaps_any(day))
    all = spells_of_issue(state, chapter, issue, around_day, assignments)
    found.append(all
      .filter(spell => spell.span.overlaps_any(day))
      .map(spell => PageSpell { chapter, issue, spell }))
  }

  found
}

// Reads the issue's history, and puts it to the rule.
fn spells_of_issue(
  state: State,
  chapter: ChapterId,
  issue: IssueId,
  held: [Span],
  assignments: [Period<Aircraft>],
) -> List<Spell> {
  claim every moment: Moment {
    supersession.is_in_spell(result, moment)
      == (timeline.covers(held, moment)
        and is_superseded_in(state, chapter, assignments, issue, moment))
  }

  supersession.spells_by_history(
    history_of(state, chapter, issue),
    issue.revision,
    held,
    assignments,
  )
}

fn history_of(state: State, chapter: ChapterId, issue: IssueId) -> List<Change> {
  histories.history(state, chapter.manual, chapter.chapter, issue.page)
}

// Returns the times in these periods at which each of these issues was held.
fn times_held(
  state: State,
  periods: [Period<Digest?>],
  issues: Set<IssueId>,
) -> Map<IssueId, List<Span>> {
  claim every issue, _ in result { issues.has(issue) }
  claim every issue: IssueId, moment: Moment {
    is_timed(result, issue, moment)
      == (issues.has(issue) and is_held_in(state, periods, issue, moment))
  }

  var times = Map<IssueId, List<Span>>()
  for done, period in periods {
    invariant every issue: IssueId, moment: Moment {
      is_timed(times, issue, moment)
        == (issues.has(issue) and is_held_in(state, periods[..done], issue, moment))
    }

    digest = period.value else continue
    held = tablet_logs.pages_where(state, digest, issue => issues.has(issue))
    for passed, issue in held {
      invariant every other: IssueId, moment: Moment {
        is_timed(times, other, moment)
          == (issues.has(other)
            and (is_held_in(state, periods[..done], other, moment)
              or (held[..passed].has(other) and period.span.includes(moment))))
      }

      times.get_or_insert(issue, []).push(period.span)
    }
  }

  times
}
