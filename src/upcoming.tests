import sim
import server/scenarios { move_clock }
import ./by_hand { at }
import ./hangar {
  chapters_in, check_in, effective, inspector, librarian, new_tablet, preview, reissue_at, revise,
  revise_temporarily, set_up_manual, with_server, withdraw_revision,
}
import ./library
import ./revisions { Regular }

with scenarios

test "a preview has just what would change for the aircraft, until the revision stops waiting" {
  with_server(() => {
    set_up_manual()
    expect inspector().get("/aircraft/G-PRE/upcoming").body == `{"aircraft":"G-PRE","upcoming":[]}`
    expect inspector().get("/aircraft/G-NONE/upcoming").status() == 404
    _ = revise(
      `{"name":"R2","follows":"R1","effective_at":"2027-03-01T12:00:00Z","pages":[{"chapter":"33","page":"1","applies_to":{"with_modifications":["SB-1"]}}],"deletes":[{"chapter":"05","page":"1","applies_to":{"with_modifications":["SB-1"]}}]}`
    )
    expect preview("G-POST") == ["AMM R2 03-01T12:00: 05 -1@R1, 33 +1@R2"]
    expect preview("G-PRE").is_empty()

    _ = librarian().patch("/aircraft/G-PRE", `{"add_modifications":["SB-1"]}`)
    _ = librarian().patch("/aircraft/G-POST", `{"remove_manuals":["AMM"]}`)
    expect preview("G-PRE").size == 1 and preview("G-POST").is_empty()

    if each(true, false) { _ = withdraw_revision("R2") } else { move_clock(3h) }
    expect preview("G-PRE").is_empty()
  })
}

test "a revision isn't upcoming if all that it removes has gone already" {
  with_server(() => {
    set_up_manual()
    cancels = `"cancels":[{"chapter":"32","page":"1","revision":"TR-1"}]}`
    _ = revise_temporarily(`{"name":"TR-1","pages":[{"chapter":"32","page":"1"}]}`)
    _ = revise(`{"name":"R2","follows":"R1","effective_at":"2027-03-01T12:00:00Z",` + cancels)
    expect preview("G-PRE") == ["AMM R2 03-01T12:00: 32 -1@TR-1"]
    _ = revise_temporarily(`{"name":"TR-2",` + cancels)
    expect preview("G-PRE").is_empty()
  })
}

test "revisions are listed by their time, and then by manual" {
  with_server(() => {
    set_up_manual()
    _ = revise(reissue_at("2027-03-01T12:00:00Z"))
    for (manual, hour) in [("WDM", 11), ("IPC", 12), ("AFM", 12)] {
      _ = librarian().post("/manuals", `{"title":"Another","name":"` + manual + `"}`)
      _ = librarian().patch("/aircraft/G-PRE", `{"add_manuals":["` + manual + `"]}`)
      opening = `{"name":"R1","pages":[{"chapter":"1","page":"1"}],"effective_at":"2027-03-01T`
      _ = librarian().post("/manuals/{manual}/revisions", opening + "{hour}:00:00Z\"}")
    }

    expect preview("G-PRE") == [
      "WDM R1 03-01T11:00: 1 +1@R1",
      "AFM R1 03-01T12:00: 1 +1@R1",
      "AMM R2 03-01T12:00: 32 +1@R2 -1@R1",
      "IPC R1 03-01T12:00: 1 +1@R1",
    ]
  })
}

test "a preview's pages are in the order of the verdict that follows" {
  with_server(() => {
    set_up_manual()
    _ = revise_temporarily(`{"name":"A-1","pages":[{"chapter":"32","page":"2"}]}`)
    _ = revise(
      `{"name":"R2","follows":"R1","effective_at":"2027-03-01T12:00:00Z","pages":[{"chapter":"32","page":"2","incorporates":[{"page":"2","revision":"A-1"}]},{"chapter":"32","page":"10"}]}`
    )
    held = effective("G-PRE")
    changes = "+10@R2 +2@R2 -2@A-1 -2@R1"
    expect preview("G-PRE") == ["AMM R2 03-01T12:00: 32 {changes}"]
    move_clock(3h)
    expect chapters_in(check_in(new_tablet("bay-1"), "G-PRE", held))
      == "05 current, 32 blocked {changes}"
  })
}

// Returns the bytes that a check-in allocates to read the library after this many revisions. That
// stands for time too, since reading a row allocates its names.
fn cost_after(count: Int, is_dated_ahead: Bool, is_moved: Bool = false) -> Int {
  var state = by_hand.new_state()
  var sent = json.decode<Regular>(`{"name":"R","pages":[{"chapter":"1","page":"1"}]}`)
  for number in 0..count {
    now = at(2 * number)
    sent.name = "R{number}"
    if is_dated_ahead { sent.effective_at = now + 1h }
    by_hand.revise(edit state, now, sent)
    if is_moved {
      library.reschedule(edit state, by_hand.as_librarian(now), "AMM", sent.name, now + 90m)
    }
  }

  later = state.at(at(2 * count))
  configuration = later.aircraft.get("G-A") else panic("it was added")
  sim.bytes_allocated(() => {
    expect effective_lists.effective_list(later, "G-A", configuration).chapters.size == 1
    expect list(later, "G-A").is_empty()
  })
}

test "revisions that were dated ahead cost about as much as others, once they're in effect" {
  (count, is_moved) = (each(10, 500), each(false, true))
  expect cost_after(count, is_dated_ahead: true, is_moved: is_moved)
    < cost_after(count, is_dated_ahead: false) * 3 / 2
}
