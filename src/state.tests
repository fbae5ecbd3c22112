// These tests break each rule in `State.rules` on purpose. The routes never do, so nothing else
// would notice if a rule were weakened or removed.
import ./effectivity { Effectivity }

const start = Moment.epoch()
const digest: Digest = [0; 32]
const bare = Configuration { manuals: Set(), modifications: Set() }

fn issue(revision: Name) -> Change {
  Change { revision, at: start, action: :issue, applies_to: Effectivity {} }
}

type Author = librarian | inspector | own_tablet | other_tablet

table Table         | is_history: Bool | writer: Author {
  manuals           | false            | :librarian
  modifications     | false            | :librarian
  revisions         | true             | :librarian
  pages             | true             | :librarian
  aircraft          | false            | :librarian
  configuration_log | true             | :librarian
  tablets           | false            | :librarian
  check_ins         | false            | :own_tablet
  assignment_log    | true             | :own_tablet
  holding_log       | true             | :own_tablet
}

// Writes one row of the table. The value depends on `version`, and the key doesn't.
fn State.write(edit self, which: Table, version: Int) {
  (name, at): (Name, Moment) = ("v{version}", start + 1s * version)
  @clock.now = at
  match which {
    :manuals => @manuals.put("AMM", Manual { title: name })
    :modifications => @modifications.put("SB-1", Modification { title: name })
    :revisions => @revisions.put(("AMM", "R1"), Revision { kind: :regular, at, by: "lena" })
    :pages => @pages.put(("AMM", "32", "1"), [Change { ..issue(name), at }])
    :aircraft => @aircraft.put("G-A", Configuration { ..bare, manuals: Set.of([name]) })
    :configuration_log => @configuration_log.put(("G-A", 0), Dated { at, value: bare })
    :tablets => @tablets.put("t1", :active(name))
    :check_ins => {
      approval = Approval { granted_at: at, expires_at: at }
      @check_ins.put("t1", CheckIn { aircraft: "G-A", chapters: Map(), approval, added_today: 0 })
    }
    :assignment_log => @assignment_log.put(("t1", 0), Dated { at, value: "G-A" })
    :holding_log => @holding_log.put(("t1", "AMM", "32", 0), Dated { at, value: digest })
  }
}

fn is_allowed(before: State, by: Author, make_edit: fn(edit State)) -> Bool {
  var after = copy before
  var tx = match by {
    :librarian => saved_state.fake_tx("lena", start, access.librarian_role)
    :inspector => saved_state.fake_tx("ivan", start, 1)
    :own_tablet => saved_state.fake_tx("tablet:t1", start, access.tablet_role)
    :other_tablet => saved_state.fake_tx("tablet:t2", start, access.tablet_role)
  }

  make_edit(edit after)
  saved_state.run_rules(before, after, edit tx)
  tx.broken_rule is none
}

test "each table has one kind of writer" {
  (which, by) = (each(Table.all), each(Author.all))
  expect is_allowed(State {}, by, state => state.write(which, 1)) == (by == which.writer)
}

test "not even its writer can rewrite history" {
  which = each(Table.all)
  var before = State {}
  before.write(which, 1)
  expect is_allowed(before, which.writer, state => state.write(which, 2)) == not which.is_history
}

test "a page's history can only grow, and a page list stays" {
  key: (Name, Name, Name) = ("AMM", "32", "1")
  var before = State {}
  before.pages.put(key, [issue("R1")])
  before.page_lists.put(digest, [])
  for is_at_end in [true, false] {
    expect is_at_end == is_allowed(before, :librarian, state => {
      added = Change { ..issue("R2"), at: state.clock.advance(start) }
      state.pages.put(key, if is_at_end { [issue("R1"), added] } else { [added, issue("R1")] })
    })
  }

  expect not is_allowed(before, :librarian, state => state.pages.remove(key))
  expect not is_allowed(before, :own_tablet, state => state.page_lists.remove(digest))
}

test "history can't be dated earlier or later than its change" {
  (which, shift) =
    (each(Table.pages, :configuration_log, :assignment_log, :holding_log), each(-1ms, 1ms))
  expect not is_allowed(State {}, which.writer, state => {
    state.write(which, 1)
    state.clock.now += shift
  })
}

test "log time can't go back, and a setback of the clock can't be forgotten" {
  var before = State {}
  for reading in [start + 2h, start + 1h] { _ = before.clock.advance(reading) }
  expect is_allowed(before, :librarian, state => { _ = state.clock.advance(start) })
  expect not is_allowed(before, :librarian, state => state.clock.now -= 1ms)
  expect not is_allowed(before, :librarian, state => state.clock.setbacks.clear())
}
