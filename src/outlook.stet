// Which waiting revisions a check-in is told of.
//
// Its approval depends on that, so it's decided in the change, which other writers wait for. But
// finding out may take all of a manual's pages. So that's done beforehand, and leaves evidence
// that's quick to check, and that few changes can spoil.
//
// This is only tested. The reply's `upcoming` is worked out afterward by proved code, and
// `check_ins.receive` checks that the two agree.
import ./effective_lists
import ./effectivity { Aircraft }
import ./histories { PageKey }
import ./names { Name }
import ./pages { Change }
import ./state { RevisionKey, State }
import ./timing { Waiting }

// Why a waiting revision does, or doesn't, change the aircraft's list.
//
// If it doesn't, it issues nothing for the aircraft, and all that it removes has gone. While it
// waits, only the aircraft's modifications can alter that, since no revision brings an issue back.
type Evidence = changes(PageKey) | changes_nothing_with(Set<Name>)

// What's been found out about one aircraft.
pub type Outlook { registration: Name, evidence: Map<RevisionKey, List<Evidence>> = Map() }

pub fn Outlook.new(registration: Name) -> Outlook { Outlook { registration } }

// Returns the revisions that `upcoming.list` would, in its order, or none if the evidence doesn't
// settle that. This reads only the pages in the evidence.
pub fn Outlook.told_in(self, state: State) -> List<Waiting>? {
  (aircraft, all) = @waiting_in(state) else return []
  var told = List<Waiting>()
  for waiting in all {
    if try @is_told(state, waiting, aircraft) { told.push(waiting) }
  }

  told.sorted_by(each => (each.effective_at, each.manual[..]))
}

// Finds the evidence that `told_in` lacks for this state, which may be slow.
pub fn Outlook.brought_up_to(take self, state: State) -> Outlook {
  (aircraft, all) = @waiting_in(state) else return self
  for waiting in all {
    if @is_told(state, waiting, aircraft) is not none { continue }
    @evidence.get_or_insert((waiting.manual, waiting.revision), [])
      .push(find_evidence(state, waiting, aircraft))
  }

  self
}

// Returns the aircraft, if it has been added, and the revisions that wait in its manuals.
fn Outlook.waiting_in(self, state: State) -> (Aircraft, List<Waiting>)? {
  configuration = try state.aircraft.get(@registration)
  all = configuration.manuals.filter_map(manual => timing.waiting_in(state, manual))
  (Aircraft { registration: @registration, modifications: configuration.modifications }, all)
}

fn Outlook.is_told(self, state: State, waiting: Waiting, aircraft: Aircraft) -> Bool? {
  for evidence in try @evidence.get((waiting.manual, waiting.revision)) {
    match evidence {
      :changes(page) => if will_change(state, page, aircraft) { return true }
      :changes_nothing_with(modifications) => if modifications == aircraft.modifications {
        return false
      }
    }
  }

  none
}

fn find_evidence(state: State, waiting: Waiting, aircraft: Aircraft) -> Evidence {
  page =
    find_page(state, waiting, aircraft) else return :changes_nothing_with(aircraft.modifications)
  :changes(page)
}

// Returns a page that the revision will change for the aircraft.
fn find_page(state: State, waiting: Waiting, aircraft: Aircraft) -> PageKey? {
  Waiting { manual, revision, .. } = waiting
  for row in state.page_log.all().under(manual) {
    if not row.read(changes => has_entry_for(changes, revision, aircraft)) { continue }
    (_, chapter, page, _) = row.key()
    if will_change(state, (manual, chapter, page), aircraft) { return (manual, chapter, page) }
  }

  for row in state.pages.all().under(manual) {
    if row.read(changes => has_entry_for(changes, revision, aircraft))
        and will_change(state, row.key(), aircraft) {
      return row.key()
    }
  }

  none
}

fn has_entry_for(changes: [Change], revision: Name, aircraft: Aircraft) -> Bool {
  changes.any(change => change.revision == revision and change.applies_to.covers(aircraft))
}

fn will_change(state: State, page: PageKey, aircraft: Aircraft) -> Bool {
  effective_lists.effective_page(state, page, aircraft).will_change
}
