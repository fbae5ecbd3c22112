// Two days in a hangar whose revisions are dated ahead, from first to last on one server.
import server/scenarios { kill, Reply, start }
import ./hangar {
  chapters_in, check_in, effective, error_in, first_edition, Hangar, in_full, inspector, librarian,
  listed, preview, refusal, revise, revise_temporarily, set_up_manual, shown, spells_on, time_at,
  upcoming_in, with_server, withdraw_revision,
}

fn revision(name: Str, follows: Str, effective_at: Str?, entries: Str = "") -> Text {
  dated = if effective_at is some(at) { `,"effective_at":"` + at + `"` } else { "" }
  `{"name":"` + name + `","follows":"` + follows + `"` + dated + entries + "}"
}

fn revise_ipc(body: Str) -> Reply { librarian().post("/manuals/IPC/revisions", body) }

fn effective_inventory(aircraft: Str) -> Text { inspector().get("/aircraft/{aircraft}/pages").body }

fn ask_about(name: Str) -> Reply {
  inspector().get("/superseded?day=2027-03-01&revision={name}")
}

fn set_up() -> Hangar {
  set_up_manual()
  _ = librarian().post("/manuals", `{"name":"IPC","title":"Parts catalog"}`)
  _ = librarian().patch("/aircraft/G-POST", `{"add_manuals":["IPC"]}`)
  _ = revise_temporarily(`{"name":"TR-1","pages":[{"chapter":"32","page":"1"}]}`)
  _ = revise_ipc(`{"name":"I1","pages":[{"chapter":"10","page":"1"}]}`)
  Hangar()
}

const r2_for_pre = "AMM R2 03-02T06:00: 32 +1@R2 -1@R1 -1@TR-1"

fn Hangar.date_r2_ahead(edit self) {
  first = check_in(@bay_1, "G-PRE", "{first_edition} 32/1@TR-1")
  expect upcoming_in(first).is_empty() and time_at(first, "expires_at") == "02T09:00"

  @clock.set("01T10:00")
  entries = """
    ,"pages":[\{"chapter":"32","page":"1","incorporates":[\{"page":"1","revision":"TR-1"}]},
      \{"chapter":"32","page":"3","applies_to":\{"with_modifications":["SB-1"]}}],
    "deletes":[\{"chapter":"32","page":"2","applies_to":\{"with_modifications":["SB-1"]}}]
    """
  added = revise(revision("R2", "R1", in_full("02T06:00"), entries))
  expect added.status() == 201 and added.text_at("status") == "waiting"
  expect effective("G-PRE") == "05/1@R1 32/1@R1 32/1@TR-1 32/2@R1"
  expect effective("G-POST") == "05/1@R1 32/1@R1 32/1@TR-1 32/2@R1 10/1@I1"

  seen = shown("bay-1")
  expect chapters_in(seen) == "05 current, 32 current"
  expect seen.text_at("expires_at") == first.text_at("expires_at")
  expect upcoming_in(seen) == [r2_for_pre] and preview("G-PRE") == [r2_for_pre]
}

fn refuse_others() {
  for follows in ["R1", "R2"] {
    expect error_in(revise(revision("R3", follows, none))) == "409 revision_waiting"
    expect error_in(revise(revision("R3", follows, in_full("03T06:00")))) == "409 revision_waiting"
  }

  for at in ["2027-03-01T09:00:00Z", "2028-03-01T12:00:00Z"] {
    expect refusal(revise_ipc(revision("I2", "I1", at))) == "400 effective_at"
  }

  expect refusal(revise_temporarily(`{"name":"TR-2","effective_at":"2027-03-02T06:00:00Z"}`))
    == "400 effective_at"
  expect refusal(ask_about("R2")) == "422 revision"
}

fn Hangar.tell_tablets(edit self) {
  @clock.set("01T11:00")
  second = @bay_2.post("/check-ins", effective_inventory("G-POST"))
  expect chapters_in(second) == "05 current, 32 current, 10 current"
  expect time_at(second, "expires_at") == "02T06:00"
  expect upcoming_in(second) == ["AMM R2 03-02T06:00: 32 +1@R2 +3@R2 -1@R1 -1@TR-1 -2@R1"]

  early = check_in(@bay_3, "G-PRE", "05/1@R1 32/1@R2 32/2@R1")
  expect chapters_in(early) == "05 current, 32 blocked +1@R1 +1@TR-1 -1@R2"
  expect upcoming_in(early) == [r2_for_pre] and time_at(early, "expires_at") == "02T06:00"
  expect spells_on(1).is_empty()
}

fn Hangar.revise_meanwhile(edit self) {
  @clock.set("01T12:00")
  added = revise_temporarily(
    `{"name":"TR-2","pages":[{"chapter":"32","page":"1"}],"cancels":[{"chapter":"32","page":"1","revision":"TR-1"}]}`
  )
  expect added.text_at("status") == "in_effect"
  expect preview("G-PRE") == ["AMM R2 03-02T06:00: 32 +1@R2 -1@R1"]
}

fn Hangar.be_down_at_its_time(edit self) {
  @clock.set("02T05:00")
  kill()
  @clock.set("02T08:00")
  start([])
  expect effective("G-PRE") == "05/1@R1 32/1@TR-2 32/1@R2 32/2@R1" and preview("G-PRE").is_empty()
  expect listed("AMM").text_at("items.1.status") == "in_effect"
  expect time_at(listed("AMM"), "items.1.recorded_at") == "01T10:00"
  expect ["bay-1", "bay-2", "bay-3"].map(name => shown(name).text_at("approval"))
    == ["in_force", "expired", "expired"]
  expect chapters_in(shown("bay-1")) == "05 current, 32 blocked +1@TR-2 +1@R2 -1@R1 -1@TR-1"

  replaced = "32/1@R1 replaced by R2 from 02T06:00"
  canceled = "32/1@TR-1 canceled by TR-2 from 01T12:00"
  expect spells_on(2) == [
    "bay-1 {replaced}",
    "bay-1 {canceled}",
    "bay-2 {replaced}",
    "bay-2 {canceled}",
    "bay-2 32/2@R1 deleted by R2 from 02T06:00",
  ]
  expect spells_on(1) == ["bay-1 {canceled}", "bay-2 {canceled}"]
  for name in ["R2", "TR-2"] { expect error_in(withdraw_revision(name)) == "409 in_effect" }
}

// Returns what bay-2 checked in with.
fn Hangar.date_two_manuals_ahead(edit self) -> Text {
  @clock.set("02T09:00")
  for_sb_1 = `,"pages":[{"chapter":"05","page":"1","applies_to":{"with_modifications":["SB-1"]}}]`
  _ = revise(revision("R3", "R2", in_full("02T20:00"), for_sb_1))
  _ = revise_ipc(
    revision("I2", "I1", in_full("02T18:00"), `,"pages":[{"chapter":"10","page":"1"}]`)
  )
  first = @bay_1.post("/check-ins", effective_inventory("G-PRE"))
  expect upcoming_in(first).is_empty() and time_at(first, "expires_at") == "03T09:00"

  held = effective_inventory("G-POST")
  second = @bay_2.post("/check-ins", held)
  r3 = "AMM R3 03-02T20:00: 05 +1@R3 -1@R1"
  expect upcoming_in(second) == ["IPC I2 03-02T18:00: 10 +1@I2 -1@I1", r3]
  expect time_at(second, "expires_at") == "02T18:00"

  _ = librarian().patch("/aircraft/G-PRE", `{"add_modifications":["SB-1"]}`)
  expect preview("G-PRE") == [r3]
  held
}

fn Hangar.withdraw_r3(edit self) {
  @clock.set("02T10:00")
  expect inspector().delete("/manuals/AMM/revisions/R3").status() == 403
  expect withdraw_revision("R3").status() == 204
  @clock.set("02T11:00")
  expect withdraw_revision("R3").status() == 204
  all = listed("AMM")
  expect all.text_at("items.2.status") == "withdrawn"
    and all.text_at("items.2.withdrawn_by") == "lena"
  expect time_at(all, "items.2.withdrawn_at") == "02T10:00"
  expect withdraw_revision("R9").status() == 404

  @clock.set("02T21:00")
  expect effective("G-POST") == "05/1@R1 32/1@TR-2 32/1@R2 32/3@R2 10/1@I2"
  expect refusal(ask_about("R3")) == "422 revision"
  expect error_in(revise(revision("R3", "R2", none))) == "409 name_taken"
  expect error_in(revise(revision("R4", "R3", none))) == "409 out_of_order"
  added = revise(revision("R4", "R2", none, `,"pages":[{"chapter":"32","page":"2"}]`))
  expect added.status() == 201 and added.text_at("status") == "in_effect"
}

fn Hangar.set_clock_back(edit self, held: Str) {
  @clock.set("02T17:00")
  expect listed("IPC").text_at("items.1.status") == "in_effect"
  expect error_in(librarian().delete("/manuals/IPC/revisions/I2")) == "409 in_effect"
  reply = @bay_2.post("/check-ins", held)
  expect chapters_in(reply) == "05 current, 32 blocked +2@R4, 10 blocked +1@I2 -1@I1"
  expect upcoming_in(reply).is_empty() and time_at(reply, "expires_at") == "03T17:00"
}

test "revisions are dated ahead, loaded beforehand, take effect and are withdrawn" with scenarios {
  with_server(() => {
    var scene = set_up()
    scene.date_r2_ahead()
    refuse_others()
    scene.tell_tablets()
    scene.revise_meanwhile()
    scene.be_down_at_its_time()
    held = scene.date_two_manuals_ahead()
    scene.withdraw_r3()
    scene.set_clock_back(held)
  })
}

test "a pre-modification page that's listed early isn't reported until it's issued" with scenarios {
  with_server(() => {
    var scene = set_up()
    entries =
      `,"pages":[{"chapter":"33","page":"1","applies_to":{"without_modifications":["SB-1"]}}]`
    _ = revise(revision("R2", "R1", in_full("01T12:00"), entries))
    _ = check_in(scene.bay_1, "G-POST", "33/1@R2")
    scene.clock.set("01T11:00")
    expect spells_on(1).is_empty()
    scene.clock.set("01T13:00")
    expect time_at(ask_about("R2"), "items.0.pages.0.from") == "01T12:00"
  })
}
