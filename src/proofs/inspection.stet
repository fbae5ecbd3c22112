// The terms that the proof of an inspector's answer uses on its way to `was_stale`.
part of inspection

spec fn HeldPage.chapter_id(self) -> ChapterId { ChapterId { manual: @manual, chapter: @chapter } }
spec fn HeldPage.issue_id(self) -> IssueId { IssueId { page: @page, revision: @revision } }

// These spell the order out, so that it doesn't depend on how ChapterId and IssueId are declared.
spec fn HeldPage.names(self) -> (Name, Name, Name, Name) { (@manual, @chapter, @page, @revision) }

spec fn PageSpell.names(self) -> (Name, Name, Name, Name) {
  (@chapter.manual, @chapter.chapter, @issue.page, @issue.revision)
}

spec fn changes_of(state: State, chapter: ChapterId, issue: IssueId) -> [Change] {
  histories.history_at(state, (chapter.manual, chapter.chapter, issue.page))
}

// The spell was asked about, reaches into the day, and is stale from its start to its end.
spec fn is_right(
  found: PageSpell,
  state: State,
  question: Question,
  day: [Span],
  tablet: Name,
) -> Bool {
  question.is_about(found.chapter, found.issue)
    and found.spell.span.overlaps_any(day)
    and every moment: Moment {
      if found.spell.span.includes(moment) {
        was_stale(state, tablet, found.chapter, found.issue, moment)
      }
    }
}

// Every stale moment of the day is in a spell, for each of the chapter's pages that was asked
// about.
spec fn has_all(
  found: [PageSpell],
  state: State,
  question: Question,
  day: [Span],
  tablet: Name,
  chapter: ChapterId,
) -> Bool {
  every issue: IssueId, moment: Moment {
    if timeline.covers(day, moment)
        and question.is_about(chapter, issue)
        and was_stale(state, tablet, chapter, issue, moment) {
      reports(found, chapter, issue, moment)
    }
  }
}

spec fn reports(found: [PageSpell], chapter: ChapterId, issue: IssueId, moment: Moment) -> Bool {
  any each in found {
    each.chapter == chapter and each.issue == issue and each.spell.span.includes(moment)
  }
}

// The issue was asked about, and was superseded for that aircraft at a moment of the day.
spec fn is_wanted(
  state: State,
  question: Question,
  day: [Span],
  chapter: ChapterId,
  issue: IssueId,
  aircraft: Aircraft,
  moment: Moment,
) -> Bool {
  question.is_about(chapter, issue)
    and timeline.covers(day, moment)
    and supersession.is_superseded(
      changes_of(state, chapter, issue),
      issue.revision,
      aircraft,
      moment,
    )
}

// It has only issues that were asked about, and misses none of its lists' wanted ones.
spec fn ChapterIndex.is_sound(
  self,
  state: State,
  question: Question,
  day: [Span],
  chapter: ChapterId,
) -> Bool {
  @groups.are_sound(state, question, day, chapter) and every digest, numbers in @lists {
    every issue: IssueId, aircraft: Aircraft, moment: Moment {
      if tablet_logs.has_issue(state, digest, issue)
          and is_wanted(state, question, day, chapter, issue, aircraft, moment) {
        @groups.numbers.get(issue) is some(number) and numbers.has(number)
      }
    }
  }
}

spec fn IssueGroups.are_sound(
  self,
  state: State,
  question: Question,
  day: [Span],
  chapter: ChapterId,
) -> Bool {
  every issue, number in @numbers {
    question.is_about(chapter, issue)
      and 0 <= number < @cutoffs.size
      and every aircraft: Aircraft, moment: Moment {
        if is_wanted(state, question, day, chapter, issue, aircraft, moment) {
          supersession.is_cut_off(@cutoffs.key_at(number), aircraft, moment)
        }
      }
  }
}

// These three are `was_stale` and its halves, in terms of the periods that were read from the logs.
spec fn is_stale_in(
  state: State,
  chapter: ChapterId,
  periods: [Period<Digest?>],
  assignments: [Period<Aircraft>],
  issue: IssueId,
  moment: Moment,
) -> Bool {
  is_held_in(state, periods, issue, moment)
    and is_superseded_in(state, chapter, assignments, issue, moment)
}

spec fn is_held_in(
  state: State,
  periods: [Period<Digest?>],
  issue: IssueId,
  moment: Moment,
) -> Bool {
  any period in periods {
    period.span.includes(moment)
      and period.value is some(digest)
      and tablet_logs.has_issue(state, digest, issue)
  }
}

spec fn is_superseded_in(
  state: State,
  chapter: ChapterId,
  assignments: [Period<Aircraft>],
  issue: IssueId,
  moment: Moment,
) -> Bool {
  supersession.is_superseded_for_tablet(
    changes_of(state, chapter, issue),
    issue.revision,
    assignments,
    moment,
  )
}

spec fn is_timed(times: Map<IssueId, List<Span>>, issue: IssueId, moment: Moment) -> Bool {
  times.get(issue) is some(spans) and timeline.covers(spans, moment)
}
