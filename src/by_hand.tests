// Helpers for the tests that build a state directly, with no server. Each change is given what the
// clock shows.
import server/saved_state { Tx }
import ./access
import ./fleet
import ./intake
import ./inventories { Arrival, ChapterPages }
import ./library
import ./names { Name }
import ./revisions { Regular }
import ./state { CheckIn, Configuration, Manual, Modification, State }
import ./timing

pub fn at(hour: Int) -> Moment { Moment.epoch() + 1h * hour }

// Has the manual AMM, with no pages, and the modification SB-1. G-A and G-B use AMM, and have no
// modifications.
pub fn new_state() -> State {
  var state = State {}
  state.manuals.insert("AMM", Manual { title: "Maintenance manual" })
  state.modifications.insert("SB-1", Modification { title: "Carbon brakes" })
  for aircraft in ["G-A", "G-B"] { configure(edit state, at(0), aircraft, ["AMM"], []) }
  state
}

pub fn configure(
  edit state: State,
  reading: Moment,
  aircraft: Name,
  manuals: [Name],
  modifications: [Name],
) {
  configuration = Configuration { manuals: Set.of(manuals), modifications: Set.of(modifications) }
  fleet.save(edit state, aircraft, configuration, reading)
}

pub fn as_librarian(reading: Moment) -> Tx {
  saved_state.fake_tx("lena", reading, access.librarian_role)
}

// Records a revision of AMM, as following the latest.
pub fn revise(edit state: State, reading: Moment, take sent: Regular) {
  manual = state.manuals.get("AMM") else panic("it was added")
  _ = state.clock.advance(reading)
  sent.follows = timing.latest_regular(state, "AMM", manual)
  library.record_regular(edit state, as_librarian(reading), "AMM", sent)
}

// The tablet is told of no revision, and is approved for a day.
pub fn check_in(
  edit state: State,
  reading: Moment,
  tablet: Name,
  aircraft: Name,
  chapters: [ChapterPages],
) -> CheckIn {
  arrival = Arrival { tablet, aircraft, lists: inventories.page_lists(chapters) }
  intake.record(edit state, arrival, [], 24h, reading)
}
