import error
import ./by_hand { at }
import ./inventories { ChapterPages }
import ./pages { IssueId }
import ./tablet_logs { assignments, chapter_periods }
import ./timeline { open_end, Period, Span }

const all_time = Span { from: at(0), until: open_end }

// The tablet lists these pages of chapter 32, all from R1.
fn report(edit state: State, tablet: Name, hour: Int, aircraft: Name, numbers: [Name]) {
  issues = numbers.map(page => IssueId { page, revision: "R1" })
  chapter = ChapterPages { manual: "AMM", chapter: "32", pages: issues }
  _ = by_hand.check_in(edit state, at(hour), tablet, aircraft, [chapter])
}

test "only changes are logged, and tablets share their page lists" {
  var state = by_hand.new_state()
  report(edit state, "t1", 1, "G-A", ["1", "2"])
  report(edit state, "t2", 1, "G-A", ["2", "1"])
  report(edit state, "t1", 2, "G-A", ["2", "1", "2"])
  report(edit state, "t1", 3, "G-A", [])
  expect state.page_lists.size() == 1 and state.assignment_log.count_under("t1") == 1

  periods = chapter_periods(state, "t1", ChapterId { manual: "AMM", chapter: "32" }, all_time)
  expect periods.map(period => (period.span.from, period.value is none))
    == [(at(1), false), (at(3), true)]
}

test "assignments follow the tablet's aircraft and its modifications, until it's retired" {
  var state = by_hand.new_state()
  report(edit state, "t1", 1, "G-B", [])
  report(edit state, "t1", 3, "G-A", [])
  by_hand.configure(edit state, at(5), "G-A", ["AMM"], ["SB-1"])
  holdings.record_retirement(edit state, "t1", at(8))
  expect assignments(state, "t1", all_time).map(Period { span, value } => {
    (span.from, span.until, "{value.registration} {value.modifications.size}")
  }) == [(at(1), at(3), "G-B 0"), (at(3), at(5), "G-A 0"), (at(5), at(8), "G-A 1")]
}

test "a tablet over its quota can still confirm its pages, and can change them the next day" {
  var state = by_hand.new_state()
  report(edit state, "t1", 1, "G-A", ["1", "2"])  // two log entries and two pages
  report(edit state, "t1", 2, "G-A", ["3"])       // one of each
  last = state.check_ins.get("t1") else panic("it has checked in")
  expect last.added_today == 6

  // Leave room for just one more of each.
  state.check_ins.put("t1", CheckIn { ..last, added_today: 2_000_000 - 2 })
  report(edit state, "t1", 2, "G-A", ["5"])

  // The store discards the edits of a change that fails.
  var discarded = copy state
  expect report(edit discarded, "t1", 3, "G-B", ["5"]) fails error.Error { status: 429, .. }

  report(edit state, "t1", 3, "G-A", ["5"])
  report(edit state, "t2", 3, "G-A", ["4"])
  report(edit state, "t1", 24, "G-B", ["5"])
}
