// The first pass of a search, which finds the candidates: the issues that a tablet may have held
// while they were superseded. It mustn't miss one, but it may let others through.
//
// Tablets share their lists, lists share their issues, and many issues have the same cutoffs, and
// so form a group. An issue's history is read once, a list is gone through once, and a tablet is
// tested against only a few groups.
part of inspection

// What one question has learned about one chapter.
type ChapterIndex {
  groups: IssueGroups = IssueGroups {},
  lists: Map<Digest, List<Int>> = Map(),  // the numbers of the groups in each
}

// `numbers` has each issue's group, which is a position in `cutoffs`.
type IssueGroups { cutoffs: Set<supersession.Cutoffs> = Set(), numbers: Map<IssueId, Int> = Map() }

// Returns the candidates in each of the chapter's lists that the tablet held that day.
fn Search.candidates_in_chapter(
  edit self,
  chapter: ChapterId,
  periods: [Period<Digest?>],
  assignments: [Period<Aircraft>],
) -> Set<IssueId> {
  proved require timeline.are_in_order(assignments)
  claim every issue in result { @question.is_about(chapter, issue) }
  claim every issue: IssueId, moment: Moment {
    if timeline.covers(@day, moment)
        and @question.is_about(chapter, issue)
        and is_stale_in(@state.value, chapter, periods, assignments, issue, moment) {
      result.has(issue)
    }
  }

  var issues = Set<IssueId>()
  for done, period in periods {
    invariant every issue: IssueId, moment: Moment {
      if timeline.covers(@day, moment)
          and @question.is_about(chapter, issue)
          and is_stale_in(@state.value, chapter, periods[..done], assignments, issue, moment) {
        issues.has(issue)
      }
    }

    digest = period.value else continue
    if not period.span.overlaps_any(@day) { continue }
    issues.extend(@candidates_in_list(chapter, digest, period.span, assignments))
  }

  issues
}

// Returns the list's issues that were cut off for the aircraft being served, at some time that's in
// both the day and `held`.
fn Search.candidates_in_list(
  edit self,
  chapter: ChapterId,
  digest: Digest,
  held: Span,
  assignments: [Period<Aircraft>],
) -> List<IssueId> {
  proved require timeline.are_in_order(assignments)
  claim every issue in result { @question.is_about(chapter, issue) }
  claim every issue: IssueId, moment: Moment {
    every assigned in assignments {
      if tablet_logs.has_issue(@state.value, digest, issue)
          and held.includes(moment)
          and assigned.span.includes(moment)
          and is_wanted(@state.value, @question, @day, chapter, issue, assigned.value, moment) {
        result.has(issue)
      }
    }
  }

  edit index = @indexes.get_or_insert(chapter, ChapterIndex {})
  index.add_list(@state.value, @question, @day, chapter, digest)

  times = @day.map(part => part.clipped_to(held))
  prove every moment: Moment {
    if timeline.covers(@day, moment) and held.includes(moment) { timeline.covers(times, moment) }
  }

  served = timeline.during(assignments, held)
  cut_off = Set.of(index.lists[digest].filter(number => {
    supersession.is_cut_off_during(index.groups.cutoffs.key_at(number), times, served)
  }))

  prove every number: Int, moment: Moment {
    every assigned in assignments {
      if index.lists[digest].has(number)
          and 0 <= number < index.groups.cutoffs.size
          and timeline.covers(@day, moment)
          and held.includes(moment)
          and assigned.span.includes(moment)
          and supersession.is_cut_off(index.groups.cutoffs.key_at(number), assigned.value, moment) {
        cut_off.has(number)
      }
    }
  }

  if cut_off.is_empty() { return [] }
  tablet_logs.pages_where(@state.value, digest, issue => {
    index.groups.numbers.get(issue) is some(number) and cut_off.has(number)
  })
}

fn ChapterIndex.add_list(
  edit self,
  state: State,
  question: Question,
  day: [Span],
  chapter: ChapterId,
  digest: Digest,
) {
  proved require @is_sound(state, question, day, chapter)
  claim @is_sound(state, question, day, chapter) and @lists.has(digest)

  if @lists.has(digest) { return }
  numbers = state.page_lists.read(
    digest,
    issues => @groups.numbers_of(state, question, day, chapter, issues),
  ) else panic("a page list is never removed")
  @lists[digest] = numbers
}

fn IssueGroups.numbers_of(
  edit self,
  state: State,
  question: Question,
  day: [Span],
  chapter: ChapterId,
  issues: [IssueId],
) -> List<Int> {
  proved require @are_sound(state, question, day, chapter)
  claim @are_sound(state, question, day, chapter)
  claim every issue, number in old @numbers { @numbers.get(issue) == number }
  claim every issue: IssueId, aircraft: Aircraft, moment: Moment {
    if issues.has(issue) and is_wanted(state, question, day, chapter, issue, aircraft, moment) {
      @numbers.get(issue) is some(number) and result.has(number)
    }
  }

  end_of_day = day.map(part => part.until).max() else return []
  var found = Set<Int>()
  for done, issue in issues {
    invariant every other: IssueId, aircraft: Aircraft, moment: Moment {
      if issues[..done].has(other)
          and is_wanted(state, question, day, chapter, other, aircraft, moment) {
        @numbers.get(other) is some(number) and found.has(number)
      }
    }

    if not question.is_about(chapter, issue) { continue }
    if @numbers.get(issue) is some(number) {
      found.add(number)
      continue
    }

    // A page that a tablet has made up isn't kept, as there may be any number of those.
    cutoffs = supersession.cutoffs_of(history_of(state, chapter, issue), issue.revision, end_of_day)
      else continue
    found.add(@add(issue, cutoffs))
  }

  found.keys()
}

fn IssueGroups.add(edit self, issue: IssueId, cutoffs: supersession.Cutoffs) -> Int {
  @cutoffs.add(cutoffs)
  number = @cutoffs.position(cutoffs) else panic("it was just added")
  @numbers[issue] = number
  number
}
