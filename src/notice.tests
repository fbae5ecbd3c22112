import json
import time
import server/scenarios { kill, move_clock, start }
import ./by_hand { at }
import ./hangar {
  check_in, error_in, first_edition, in_full, inspector, librarian, listed, move_revision,
  new_tablet, reissue_at, revise, set_up_fleet, set_up_manual, set_up_one_page, shown, time_at,
  upcoming_in, WallClock, with_server, withdraw_revision,
}
import ./revisions { Regular }

with scenarios

const next_week = "2027-03-09T06:00:00Z"
const noon = "2027-03-01T12:00:00Z"

test "a revision comes forward only as far as the last approval that was granted with notice of it" {
  with_server(() => {
    set_up_manual()
    added = revise(reissue_at(next_week))
    _ = check_in(new_tablet(each("bay-1", "bay-3")), "G-PRE", first_edition)
    move_clock(1h)
    end = check_in(new_tablet("bay-2"), "G-PRE", first_edition).text_at("expires_at")
    kill()
    start([])

    for due in [noon, "2027-03-02T09:30:00Z"] {
      refused = move_revision("R2", due)
      expect error_in(refused) == "409 approval_outstanding" and refused.contains(end)
    }

    expect listed("AMM").json_at("items.1") == added.body
    expect move_revision("R2", end).status() == 200
    expect shown("bay-2").text_at("expires_at") == end
  })
}

test "a revision that was put off can come back, unless a tablet has been approved by its new time" {
  with_server(() => {
    set_up_manual()
    tablet = new_tablet("bay-1")
    _ = revise(reissue_at(noon))
    _ = check_in(tablet, "G-PRE", first_edition)
    _ = move_revision("R2", next_week)
    is_renewed = each(false, true)
    if is_renewed { _ = check_in(tablet, "G-PRE", first_edition) }
    expect move_revision("R2", noon).status() == if is_renewed { 409 } else { 200 }
  })
}

test "what counts is what a tablet was told, and not what's upcoming for it now" {
  with_server(() => {
    set_up_manual()
    _ = revise(
      `{"name":"R2","follows":"R1","effective_at":"2027-03-09T06:00:00Z","pages":[{"chapter":"33","page":"1","applies_to":{"with_modifications":["SB-1"]}}]}`
    )
    (aircraft, status) = each(("G-PRE", 200), ("G-POST", 409))
    _ = check_in(new_tablet("bay-1"), aircraft, first_edition)
    _ = librarian().patch("/aircraft/G-PRE", `{"add_modifications":["SB-1"]}`)
    _ = librarian().patch("/aircraft/G-POST", `{"remove_manuals":["AMM"]}`)
    expect move_revision("R2", noon).status() == status
  })
}

test "a tablet that's retired, or was told only of another revision, holds nothing back" {
  with_server(() => {
    set_up_manual()
    _ = revise(reissue_at(next_week))
    _ = check_in(new_tablet("bay-1"), "G-PRE", first_edition)
    _ = withdraw_revision("R2")
    _ = revise(reissue_at(next_week).replace("R2", "R3"))
    _ = check_in(new_tablet("bay-2"), "G-PRE", first_edition)
    expect move_revision("R3", noon).status() == 409
    _ = librarian().delete("/tablets/bay-2")
    expect move_revision("R3", noon).status() == 200
  })
}

test "setting the clock back doesn't drop the notice that's owed, even if the approval had run out" {
  hours = each(1, 25)
  with_server(() => {
    set_up_manual()
    _ = revise(reissue_at(next_week))
    _ = check_in(new_tablet("bay-1"), "G-PRE", first_edition)
    move_clock(1h * hours)
    _ = new_tablet("bay-2")
    move_clock(-1h * (hours + 1))
    expect move_revision("R2", noon).status() == 409
  })
}

// At 10:00, bay-1 is told of R2, which is for G-PRE alone. Returns it and its `expires_at`.
fn tell_bay_1(edit clock: WallClock) -> (scenarios.TestClient, Text) {
  set_up_fleet()
  _ = revise(`{"name":"R1","pages":[{"chapter":"32","page":"1"}]}`)
  _ = revise(
    reissue_at(next_week).replace(`"page":"1"`, `"page":"1","applies_to":{"aircraft":["G-PRE"]}`)
  )
  tablet = new_tablet("bay-1")
  clock.set("01T10:00")
  told = check_in(tablet, "G-PRE", "32/1@R1")
  expect upcoming_in(told) == ["AMM R2 03-09T06:00: 32 +1@R2 -1@R1"]
  expect time_at(told, "expires_at") == "02T10:00"
  (tablet, told.text_at("expires_at"))
}

test "notice is still owed after the tablet has checked in for another aircraft" {
  with_server(() => {
    var clock = WallClock {}
    (tablet, end) = tell_bay_1(edit clock)
    clock.set("01T11:00")
    other = check_in(tablet, "G-POST", "32/1@R1")
    expect upcoming_in(other).is_empty() and time_at(other, "expires_at") == "02T11:00"
    kill()
    start([])

    clock.set("01T12:00")
    refused = move_revision("R2", in_full("01T13:00"))
    expect refused.status() == 409
    expect refused.text_at("error") == "approval_outstanding" and refused.contains(end)
    expect move_revision("R2", end).status() == 200
    _ = librarian().delete("/tablets/bay-1")
    expect move_revision("R2", in_full("01T13:00")).status() == 200
  })
}

test "notice is still owed after the clock has been ahead for a write" {
  with_server(() => {
    var clock = WallClock {}
    _ = tell_bay_1(edit clock)
    clock.set("03T10:00")
    _ = new_tablet("bay-2")
    clock.set("01T10:00")

    refused = move_revision("R2", in_full("01T13:00"))
    expect refused.status() == 409 and refused.text_at("error") == "approval_outstanding"
    expect time_at(listed("AMM"), "items.1.effective_at") == "09T06:00"
    expect move_revision("R2", in_full("02T11:00")).status() == 200
  })
}

test "replacing a tablet's key changes neither its approval nor the notice that it's owed" {
  with_server(() => {
    tablet = set_up_one_page()
    _ = revise(reissue_at(in_full("08T09:00")))
    first = check_in(tablet, "G-A", "32/1@R1")
    expect librarian().post("/tablets/bay-1/key", "").status() == 200

    expect check_in(tablet, "G-A", "32/1@R1").status() == 401
    seen = shown("bay-1")
    expect seen.body == first.body and seen.text_at("approval") == "in_force"
    expect error_in(move_revision("R2", in_full("01T10:00"))) == "409 approval_outstanding"
  })
}

fn move_in_ipc(time: Str) -> scenarios.Reply {
  librarian().patch("/manuals/IPC/revisions/R2", json.object().put("effective_at", time).finish())
}

test "notice is owed for each manual apart, even if their revisions have one name" {
  with_server(() => {
    tablet = set_up_one_page()
    _ = librarian().post("/manuals", `{"name":"IPC","title":"Parts catalog"}`)
    _ = librarian().patch("/aircraft/G-B", `{"add_manuals":["IPC"],"remove_manuals":["AMM"]}`)
    r2 = reissue_at(in_full("08T09:00"))
    _ = revise(r2)
    for body in [`{"name":"R1","pages":[{"chapter":"10","page":"1"}]}`, r2.replace("32", "10")] {
      expect librarian().post("/manuals/IPC/revisions", body).status() == 201
    }

    move_clock(1h)
    first = check_in(tablet, "G-A", "32/1@R1").text_at("expires_at")
    move_clock(1h)
    second = check_in(tablet, "G-B", "").text_at("expires_at")

    (amm, ipc) = (move_revision("R2", noon), move_in_ipc(noon))
    expect error_in(amm) == "409 approval_outstanding" and amm.contains(first)
    expect error_in(ipc) == "409 approval_outstanding" and ipc.contains(second)
    expect move_revision("R2", first).status() == 200
    expect error_in(move_in_ipc(first)) == "409 approval_outstanding"
    expect move_in_ipc(second).status() == 200
  })
}

type Bay = north | south
type Hours = Int where -48 <= it <= 48
type Event = told(Bay) | not_told(Bay) | retire(Bay) | change_clock(Hours) | shorten_period

test "whatever follows, a move is refused just if it's before an expiry that was given with notice" (
  events: [Event; 10],
) {
  with_server(() => {
    far_off = "2027-09-01T00:00:00Z"
    set_up_manual()
    _ = librarian().patch("/aircraft/G-POST", `{"remove_manuals":["AMM"]}`)
    _ = revise(reissue_at(far_off))
    var tablets = Map.of(Bay.all, bay => (bay, new_tablet(bay.name)))
    var given = List<(Bay, Moment)>()
    var soon = time.parse(in_full("01T09:30")) else panic("it's a time")
    for event in events {
      match event {
        :told(bay) => {
          reply = check_in(tablets.get(bay) else continue, "G-PRE", first_edition)
          given.push((bay, json.decode<Moment>(reply.json_at("expires_at"))))
        }
        :not_told(bay) => _ = check_in(tablets.get(bay) else continue, "G-POST", "")
        :retire(bay) => {
          _ = librarian().delete("/tablets/{bay.name}")
          tablets.swap_remove(bay)
          given.retain(each => each.0 != bay)
        }
        :change_clock(hours) => {
          move_clock(1h * hours)
          soon += 1h * hours
        }
        :shorten_period => {
          kill()
          start(["APPROVAL_PERIOD=2h"])
        }
      }

      earliest = max(given.map(each => each.1).max() else soon, soon)
      if earliest > soon {
        refused = move_revision("R2", "{earliest - 1ms}")
        expect refused.status() == 409 and refused.contains("{earliest}")
      }

      for due in ["{earliest}", far_off] { expect move_revision("R2", due).status() == 200 }
    }
  })
}

fn State.date_ahead(edit self, hour: Int, due: Int) {
  by_hand.revise(edit self, at(hour), Regular { name: "R1", effective_at: at(due) })
}

fn State.check_in(edit self, hour: Int) -> CheckIn {
  by_hand.check_in(edit self, at(hour), "bay-1", "G-A", [])
}

// Saves it as a build from before saved/0006 did.
fn State.check_in_as_of_old(edit self, hour: Int) {
  saved = @check_in(hour)
  @check_ins.put("bay-1", CheckIn { ..saved, told_of: none })
}

test "a check-in with no told_of counts if it could have been told, whatever the clock did" {
  (manual, hour, due) = (each<Name>("AMM", "IPC"), each(4, 5, 6), each(20, 40))
  var state = by_hand.new_state()
  by_hand.configure(edit state, at(0), "G-A", [manual], [])
  state.date_ahead(5, due)
  state.check_in_as_of_old(hour)
  expect owed_until(state, "AMM", "R1")
    == if manual == "AMM" and due == 40 { some(at(hour + 24)) } else { none }
}

test "a check-in with no told_of doesn't count if it came before the revision" {
  var state = by_hand.new_state()
  state.check_in_as_of_old(4)
  state.date_ahead(5, 40)
  expect owed_until(state, "AMM", "R1") is none
}

test "a check-in with no told_of goes on counting after the tablet's next ones, while it matters" {
  manual = each<Name>("AMM", "IPC")
  var state = by_hand.new_state()
  by_hand.configure(edit state, at(0), "G-A", [manual], [])
  state.date_ahead(5, 40)
  state.check_in_as_of_old(6)
  for hour in [7, 8] {
    _ = state.check_in(hour)
    expect owed_until(state, "AMM", "R1") == if manual == "AMM" { some(at(30)) } else { none }
  }

  expect state.check_in(40).still_owed.is_empty()
}
