// Finds the superseded pages in tablets' lists, without going through each page for each tablet.
//
// Tablets share their lists, lists share their issues, and issues share their fates. So an issue's
// history is read once, a list is gone through once, and a tablet is tested against a few fates.
part of inspection

// What one question has learned about one chapter.
type Sieve {
  fates: Fates = Fates {},
  lists: Map<Digest, List<Int>> = Map(),  // the numbers of the fates in each
}

// A fate's number is its position in `distinct`.
type Fates { distinct: Set<supersession.Fate> = Set(), numbers: Map<IssueId, Int> = Map() }

// Returns the list's issues that had ended for the aircraft being served, at some time that's in
// both the day and `held`.
fn Search.sift(
  edit self,
  chapter: ChapterId,
  digest: Digest,
  held: Span,
  assignments: [Period<Aircraft>],
) -> List<IssueId> {
  proved require timeline.are_in_order(assignments)
  claim every issue in result { @question.is_about(chapter, issue) }
  claim every issue: IssueId, moment: Moment {
    every assigned in assignments {
      if tablet_logs.has_issue(@state.value, digest, issue)
          and held.includes(moment)
          and assigned.span.includes(moment)
          and is_wanted(@state.value, @question, @day, chapter, issue, assigned.value, moment) {
        result.has(issue)
      }
    }
  }

  edit sieve = @sieves.get_or_insert(chapter, Sieve {})
  sieve.add_list(@state.value, @question, @day, chapter, digest)

  times = @day.map(part => part.clipped_to(held))
  prove every moment: Moment {
    if timeline.covers(@day, moment) and held.includes(moment) { timeline.covers(times, moment) }
  }

  served = timeline.during(assignments, held)
  met = Set.of(sieve.lists[digest].filter(number => {
    supersession.befalls(sieve.fates.distinct.key_at(number), times, served)
  }))

  prove every number: Int, moment: Moment {
    every assigned in assignments {
      if sieve.lists[digest].has(number)
          and 0 <= number < sieve.fates.distinct.size
          and timeline.covers(@day, moment)
          and held.includes(moment)
          and assigned.span.includes(moment)
          and supersession.is_cut_off(sieve.fates.distinct.key_at(number), assigned.value, moment) {
        met.has(number)
      }
    }
  }

  if met.is_empty() { return [] }
  tablet_logs.pages_where(@state.value, digest, issue => {
    sieve.fates.numbers.get(issue) is some(number) and met.has(number)
  })
}

fn Sieve.add_list(
  edit self,
  state: State,
  question: Question,
  day: [Span],
  chapter: ChapterId,
  digest: Digest,
) {
  proved require @is_sound(state, question, day, chapter)
  claim @is_sound(state, question, day, chapter) and @lists.has(digest)

  if @lists.has(digest) { return }
  numbers = state.page_lists.read(
    digest,
    issues => @fates.numbers_of(state, question, day, chapter, issues),
  ) else panic("a page list is never removed")
  @lists[digest] = numbers
}

fn Fates.numbers_of(
  edit self,
  state: State,
  question: Question,
  day: [Span],
  chapter: ChapterId,
  issues: [IssueId],
) -> List<Int> {
  proved require @are_sound(state, question, day, chapter)
  claim @are_sound(state, question, day, chapter)
  claim every issue, number in old @numbers { @numbers.get(issue) == number }
  claim every issue: IssueId, aircraft: Aircraft, moment: Moment {
    if issues.has(issue) and is_wanted(state, question, day, chapter, issue, aircraft, moment) {
      @numbers.get(issue) is some(number) and result.has(number)
    }
  }

  end_of_day = day.map(part => part.until).max() else return []
  var found = Set<Int>()
  for done, issue in issues {
    invariant every other: IssueId, aircraft: Aircraft, moment: Moment {
      if issues[..done].has(other)
          and is_wanted(state, question, day, chapter, other, aircraft, moment) {
        @numbers.get(other) is some(number) and found.has(number)
      }
    }

    if not question.is_about(chapter, issue) { continue }
    if @numbers.get(issue) is some(number) {
      found.add(number)
      continue
    }

    // A page that a tablet has made up isn't kept, as there may be any number of those.
    fate = supersession.fate_of(history_of(state, chapter, issue), issue.revision, end_of_day)
      else continue
    found.add(@add(issue, fate))
  }

  found.keys()
}

fn Fates.add(edit self, issue: IssueId, fate: supersession.Fate) -> Int {
  @distinct.add(fate)
  number = @distinct.position(fate) else panic("it was just added")
  @numbers[issue] = number
  number
}
