import json
import ./by_hand { at }
import ./library
import ./revisions { Regular, Temporary }
import ./upcoming

// What may happen between a check-in's first look at the state and its change.
type Meanwhile = date_ahead | put_off | withdraw | cancel | modify | change_manuals | wait

const dated_entries: List<Text> = [
  `"pages":[{"chapter":"1","page":"1","incorporates":[{"page":"1","revision":"TR-1"}],"applies_to":{"without_modifications":["SB-1"]}}]`,
  `"pages":[{"chapter":"1","page":"2","applies_to":{"with_modifications":["SB-1"]}}]`,
  `"cancels":[{"chapter":"1","page":"1","revision":"TR-1"}]`,
  `"cancels":[{"chapter":"1","page":"1","revision":"TR-1"}],"pages":[{"chapter":"1","page":"2"}]`,
]

fn State.undergo(edit self, step: Meanwhile, name: Name, entries: Str) {
  now = @clock.reading + if step is :wait { 1h } else { 0s }
  tx = by_hand.as_librarian(now)
  _ = @clock.advance(now)
  var aircraft = @aircraft.get("G-A") else panic("it was added")
  match step {
    :date_ahead => if timing.waiting_in(self, "AMM") is none {
      sent = json.decode<Regular>(`{"name":"R",` + entries + "}")
      by_hand.revise(edit self, now, Regular { ..sent, name, effective_at: now + 1h })
    }
    :put_off => if timing.waiting_in(self, "AMM") is some(waiting) {
      library.reschedule(edit self, tx, "AMM", waiting.revision, waiting.effective_at + 1h)
    }
    :withdraw => if timing.waiting_in(self, "AMM") is some(waiting) {
      library.withdraw(edit self, tx, "AMM", waiting.revision)
    }
    :cancel => {
      sent = json.decode<Temporary>(
        `{"name":"T","cancels":[{"chapter":"1","page":"1","revision":"TR-1"}]}`
      )
      library.record_temporary(edit self, tx, "AMM", Temporary { ..sent, name })
    }
    :modify => aircraft.modifications = toggled(aircraft.modifications, "SB-1")
    :change_manuals => aircraft.manuals = toggled(aircraft.manuals, "AMM")
    :wait => {}
  }

  @aircraft.put("G-A", aircraft)
}

fn toggled(names: Set<Name>, name: Name) -> Set<Name> {
  if names.is_empty() { Set.of([name]) } else { Set() }
}

fn told_by_list(state: State) -> List<Waiting> {
  upcoming.list(state, "G-A").map(entry => entry.waiting())
}

test "whatever happens meanwhile, an outlook tells of just what's upcoming, or says that it can't" {
  var state = by_hand.new_state()
  first = json.decode<Temporary>(`{"name":"TR-1","pages":[{"chapter":"1","page":"1"}]}`)
  library.record_temporary(edit state, by_hand.as_librarian(at(0)), "AMM", first)
  entries = each(dated_entries)
  state.undergo(each(Meanwhile.all), "S1", entries)

  outlook = Outlook("G-A").brought_up_to(state)
  expect outlook.told_in(state.at(state.clock.reading + 1m)) == told_by_list(state)
  steps = [each(Meanwhile.all), each(Meanwhile.all)]
  for done, step in steps { state.undergo(step, "S{done + 2}", entries) }
  expect outlook.brought_up_to(state).told_in(state) == told_by_list(state)
  configuration = state.aircraft.get("G-A") else panic("it was added")
  expect effective_lists.effective_list(state, "G-A", configuration).changing.keys()
    == told_by_list(state).map(each => each.manual)
  if outlook.told_in(state) is some(told) {
    expect told == told_by_list(state)
  } else {
    expect steps.any(step => step is :date_ahead | :modify)
      or (steps.has(:cancel) and entries.contains("cancels"))
  }
}
