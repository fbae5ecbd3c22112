// These tests break each rule in `State.rules` on purpose. The routes never do, so nothing else
// would notice if a rule were weakened or removed.
import ./effectivity { Effectivity }
import ./schedule

const start = Moment.epoch()
const digest: Digest = [0; 32]
const other_digest: Digest = [1; 32]
const unstored_digest: Digest = [2; 32]
const bare = Configuration { manuals: Set(), modifications: Set() }

fn issue(revision: Name) -> Change {
  Change { revision, at: start, action: :issue, applies_to: Effectivity {} }
}

fn regular(effective_at: Moment?) -> Revision {
  ahead = effective_at.map(time => schedule.DatedAhead { effective_at: time, since: start })
  Revision { kind: :regular, at: start, by: "lena", ahead }
}

fn moved_to(effective_at: Moment, since: Moment) -> Rescheduling {
  Rescheduling { ahead: schedule.DatedAhead { effective_at, since }, at: since, by: "lena" }
}

fn using(manual: Name) -> Configuration { Configuration { ..bare, manuals: Set.of([manual]) } }

// A check-in with that list of pages for chapter 32, or with no chapters.
fn check_in(aircraft: Name, held: Digest?) -> CheckIn {
  var chapters = Map<ChapterId, Digest>()
  if held is some(list) { chapters[ChapterId { manual: "AMM", chapter: "32" }] = list }
  CheckIn {
    aircraft,
    chapters,
    approval: Approval { granted_at: start, expires_at: start + 1h },
    added_today: 0,
  }
}

type Author = librarian | inspector | own_tablet | other_tablet

table Table         | is_history: Bool | writer: Author {
  manuals           | false            | :librarian
  modifications     | false            | :librarian
  revisions         | true             | :librarian
  withdrawals       | true             | :librarian
  reschedulings     | false            | :librarian
  pages             | true             | :librarian
  page_log          | true             | :librarian
  aircraft          | false            | :librarian
  configuration_log | true             | :librarian
  tablets           | false            | :librarian
  check_ins         | false            | :own_tablet
  assignment_log    | true             | :own_tablet
  holding_log       | true             | :own_tablet
}

// Writes one row of the table. The value depends on `version`, and the key doesn't.
fn State.write(edit self, which: Table, version: Int) {
  (name, at): (Name, Moment) = ("v{version}", start + 1s * version)
  @clock.now = at
  match which {
    :manuals => @manuals.put("AMM", Manual { title: name })
    :modifications => @modifications.put("SB-1", Modification { title: name })
    :revisions => @revisions.put(("AMM", "R1"), Revision { kind: :regular, at, by: "lena" })
    :withdrawals => @withdrawals.put(("AMM", "R1"), Withdrawal { at, by: "lena" })
    :reschedulings => @reschedulings.put(("AMM", "R1"), moved_to(start + 2h, since: at))
    :pages => @pages.put(("AMM", "32", "1"), [Change { ..issue(name), at }])
    :page_log => @page_log.put(("AMM", "32", "1", 0), [Change { ..issue(name), at }])
    :aircraft => @aircraft.put("G-A", using(name))
    :configuration_log => @configuration_log.put(("G-A", 0), Dated { at, value: bare })
    :tablets => @tablets.put("t1", :active(name))
    :check_ins => {
      approval = Approval { granted_at: start, expires_at: at }
      @check_ins.put("t1", CheckIn { ..check_in("G-A", none), approval })
    }
    :assignment_log => @assignment_log.put(("t1", 0), Dated { at, value: "G-A" })
    :holding_log => @holding_log.put(("t1", "AMM", "32", 0), Dated { at, value: digest })
  }
}

// Has the rows that this version of the table's row has to agree with, so it can be written alone.
fn ready_for(which: Table, version: Int) -> State {
  var state = State {}
  match which {
    :withdrawals | :reschedulings => state.revisions.put(("AMM", "R1"), regular(start + 1h))
    :page_log => state.pages.put(("AMM", "32", "1"), [issue("R1")])
    :aircraft =>
      state.configuration_log.put(("G-A", 0), Dated { at: start, value: using("v{version}") })
    :configuration_log => state.aircraft.put("G-A", bare)
    :check_ins => state.assignment_log.put(("t1", 0), Dated { at: start, value: "G-A" })
    :assignment_log | :holding_log => {
      state.check_ins.put("t1", check_in("G-A", digest))
      state.page_lists.put(digest, [])
    }
    :manuals | :modifications | :revisions | :pages | :tablets => {}
  }

  state
}

fn is_allowed(before: State, by: Author, make_edit: fn(edit State)) -> Bool {
  var after = copy before
  var tx = match by {
    :librarian => saved_state.fake_tx("lena", start, access.librarian_role)
    :inspector => saved_state.fake_tx("ivan", start, 1)
    :own_tablet => saved_state.fake_tx("tablet:t1", start, access.tablet_role)
    :other_tablet => saved_state.fake_tx("tablet:t2", start, access.tablet_role)
  }

  make_edit(edit after)
  saved_state.run_rules(before, after, edit tx)
  tx.broken_rule is none
}

test "each table has one kind of writer" {
  (which, by) = (each(Table.all), each(Author.all))
  expect is_allowed(ready_for(which, 1), by, state => state.write(which, 1)) == (by == which.writer)
}

test "not even its writer can rewrite history" {
  which = each(Table.all)
  var before = ready_for(which, 2)
  before.write(which, 1)
  expect is_allowed(before, which.writer, state => state.write(which, 2)) == not which.is_history
}

test "a page's row is never written again, even to add to it, and a page list stays" {
  key: (Name, Name, Name) = ("AMM", "32", "1")
  var before = State {}
  before.pages.put(key, [issue("R1")])
  before.page_lists.put(digest, [])
  for is_at_end in [true, false] {
    expect not is_allowed(before, :librarian, state => {
      added = Change { ..issue("R2"), at: state.clock.advance(start) }
      state.pages.put(key, if is_at_end { [issue("R1"), added] } else { [added, issue("R1")] })
    })
  }

  expect not is_allowed(before, :librarian, state => state.pages.remove(key))
  expect not is_allowed(before, :own_tablet, state => state.page_lists.remove(digest))
}

test "a page's history grows only at its end" {
  (page, position) = (each<Name>("1", "2"), each(-1, 0, 1, 2))
  var before = ready_for(:page_log, 1)
  before.write(:page_log, 1)
  expect (page == "1" and position == 1) == is_allowed(before, :librarian, state => {
    added = Change { ..issue("R2"), at: state.clock.advance(start + 1h) }
    state.page_log.put(("AMM", "32", page, position), [added])
  })
}

test "history can't be dated earlier or later than its change" {
  (which, shift) = (
    each(Table.reschedulings, :pages, :page_log, :configuration_log, :assignment_log, :holding_log),
    each(-1ms, 1ms),
  )
  expect not is_allowed(ready_for(which, 1), which.writer, state => {
    state.write(which, 1)
    state.clock.now += shift
  })
}

test "log time can't go back, and a setback of the clock can't be forgotten" {
  var before = State {}
  for reading in [start + 2h, start + 1h] { _ = before.clock.advance(reading) }
  expect is_allowed(before, :librarian, state => { _ = state.clock.advance(start) })
  expect not is_allowed(before, :librarian, state => state.clock.now -= 1ms)
  expect not is_allowed(before, :librarian, state => state.clock.setbacks.clear())
}

test "a revision is withdrawn only before its time" {
  (name, due) = (each<Name>("R1", "R2"), each<Moment?>(none, start + 1h, start + 2h, start + 3h))
  var before = State {}
  before.revisions.put(("AMM", "R1"), regular(due))
  expect (name == "R1" and due == start + 3h) == is_allowed(before, :librarian, state => {
    state.withdrawals.put(("AMM", name), Withdrawal {
      at: state.clock.advance(start + 2h),
      by: "lena",
    })
  })
}

// Whether R1 may be moved at the second hour.
fn may_move(before: State, to: Moment) -> Bool {
  is_allowed(before, :librarian, state => {
    entry = moved_to(to, since: state.clock.advance(start + 2h))
    state.reschedulings.put(("AMM", "R1"), entry)
  })
}

test "a revision is moved only while it waits, and only to a time that's still to come" {
  (due, is_withdrawn, to) =
    (each<Moment?>(none, start + 2h, start + 3h), each(true, false), start + each(2h, 4h))
  var before = State {}
  before.revisions.put(("AMM", "R1"), regular(due))
  if is_withdrawn { before.write(:withdrawals, 1) }
  expect may_move(before, to) == (due == start + 3h and not is_withdrawn and to == start + 4h)
}

test "a second move goes by the time that the first gave, and a move is never removed" {
  due = start + each(1h, 3h)
  var before = State {}
  before.revisions.put(("AMM", "R1"), regular(start + each(1h, 3h)))
  before.reschedulings.put(("AMM", "R1"), moved_to(due, since: start))
  expect may_move(before, start + 4h) == (due == start + 3h)
  expect not is_allowed(before, :librarian, state => state.reschedulings.remove(("AMM", "R1")))
}

// G-A is bare, and t1 has checked in for it with `digest`.
fn in_step() -> State {
  var state = State {}
  state.aircraft.put("G-A", bare)
  state.configuration_log.put(("G-A", 0), Dated { at: start, value: bare })
  state.tablets.put("t1", :active("key"))
  state.check_ins.put("t1", check_in("G-A", digest))
  state.assignment_log.put(("t1", 0), Dated { at: start, value: "G-A" })
  state.holding_log.put(("t1", "AMM", "32", 0), Dated { at: start, value: digest })
  for list in [digest, other_digest] { state.page_lists.put(list, []) }
  state
}

// Where an entry is put in a log that has one, if anywhere. Only position 1 follows on.
fn each_position() -> Int? { each<Int?>(none, -1, 1, 2) }

test "an aircraft and its log change together" {
  (row, logged, position) = (each(bare, using("AMM")), each(bare, using("AMM")), each_position())
  is_in_step = if position is none { row == bare } else { position == 1 and logged == row }
  expect is_in_step == is_allowed(in_step(), :librarian, state => {
    entry = Dated { at: state.clock.advance(start), value: logged }
    state.aircraft.put("G-A", row)
    if position is some(at) { state.configuration_log.put(("G-A", at), entry) }
  })

  expect not is_allowed(in_step(), :librarian, state => state.aircraft.remove("G-A"))
}

test "a tablet's aircraft and its log change together" {
  (row, logged, position) =
    (each<Name>("G-A", "G-B"), each<Name?>("G-A", "G-B", none), each_position())
  is_in_step = if position is none { row == "G-A" } else { position == 1 and logged == row }
  expect is_in_step == is_allowed(in_step(), :own_tablet, state => {
    entry = Dated { at: state.clock.advance(start), value: logged }
    state.check_ins.put("t1", check_in(row, digest))
    if position is some(at) { state.assignment_log.put(("t1", at), entry) }
  })
}

test "a tablet's pages and its log change together, and name a list that's stored" {
  lists: List<Digest?> = [digest, other_digest, unstored_digest, none]
  (row, logged, position) = (each(lists), each(lists), each_position())
  is_in_step = if position is none { row == digest } else { position == 1 and logged == row }
  expect (is_in_step and row != unstored_digest) == is_allowed(in_step(), :own_tablet, state => {
    entry = Dated { at: state.clock.advance(start), value: logged }
    state.check_ins.put("t1", check_in("G-A", row))
    if position is some(at) { state.holding_log.put(("t1", "AMM", "32", at), entry) }
  })
}

test "retiring a tablet ends its assignment, for good" {
  is_logged = each(true, false)
  expect is_logged == is_allowed(in_step(), :librarian, state => {
    entry: Dated<Name?> = Dated { at: state.clock.advance(start), value: none }
    state.tablets.put("t1", :retired)
    if is_logged { state.assignment_log.put(("t1", 1), entry) }
  })

  var retired = State {}
  retired.tablets.put("t1", :retired)
  expect not is_allowed(retired, :librarian, state => state.tablets.put("t1", :active("key")))
  expect not is_allowed(retired, :librarian, state => state.tablets.remove("t1"))
}

test "an approval is granted at the time of its check-in, which is never removed" {
  shift = each(-1ms, 0ms, 1ms)
  expect (shift == 0ms) == is_allowed(in_step(), :own_tablet, state => {
    approval = Approval { granted_at: start + shift, expires_at: start + 2h }
    state.check_ins.put("t1", CheckIn { ..check_in("G-A", digest), approval })
  })

  var before = State {}
  before.tablets.put("t1", :retired)
  before.check_ins.put("t1", check_in("G-A", none))
  expect not is_allowed(before, :own_tablet, state => state.check_ins.remove("t1"))
}
