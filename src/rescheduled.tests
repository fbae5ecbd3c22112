// Eleven days in a hangar whose revisions are moved, from first to last on one server.
import server/scenarios { kill, Reply, start }
import ./hangar {
  chapters_in, check_in, effective, error_in, Hangar, in_full, inspector, librarian, listed,
  move_revision, preview, refusal, reissue_at, revise, revise_temporarily, shown, spells_on,
  time_at, upcoming_in, with_server, withdraw_revision,
}

fn move_to(name: Str, short: Str) -> Reply { move_revision(name, in_full(short)) }

const first_pages = "05/1@R1 32/1@R1"
const last_pages = "05/1@R1 32/1@TR-1 32/1@R2"
const spell = "bay-1 32/1@R1 replaced by R2 from 05T06:00"

fn set_up() -> Hangar {
  _ = librarian().post("/manuals", `{"name":"AMM","title":"Maintenance manual"}`)
  _ = librarian().post("/aircraft", `{"registration":"G-A","manuals":["AMM"],"modifications":[]}`)
  _ = revise(`{"name":"R1","pages":[{"chapter":"05","page":"1"},{"chapter":"32","page":"1"}]}`)
  Hangar()
}

// Returns R2 as it's then listed.
fn Hangar.put_r2_off(edit self) -> Text {
  @clock.set("01T10:00")
  _ = revise(reissue_at(in_full("02T06:00")))
  @clock.set("01T11:00")
  expect time_at(check_in(@bay_1, "G-A", first_pages), "expires_at") == "02T06:00"

  @clock.set("01T12:00")
  moved = move_to("R2", "09T06:00")
  expect moved.status() == 200 and moved.text_at("status") == "waiting"
  expect ["effective_at", "recorded_at", "rescheduled_at"].map(field => time_at(moved, field))
    == ["09T06:00", "01T10:00", "01T12:00"]
  expect moved.text_at("rescheduled_by") == "lena"
  expect listed("AMM").json_at("items.1") == moved.body
  expect not listed("AMM").json_at("items.0").contains("rescheduled")

  coming = "AMM R2 03-09T06:00: 32 +1@R2 -1@R1"
  expect preview("G-A") == [coming] and upcoming_in(shown("bay-1")) == [coming]
  expect time_at(shown("bay-1"), "expires_at") == "02T06:00"
  moved.body
}

fn Hangar.refuse_others(edit self, r2: Str) {
  @clock.set("01T13:00")
  again = move_to("R2", "09T06:00")
  expect again.status() == 200 and again.body == r2

  path = "/manuals/AMM/revisions/R2"
  expect inspector().patch(path, `{"effective_at":"2027-03-09T06:00:00Z"}`).status() == 403
  expect move_to("R9", "09T06:00").status() == 404
  for at in ["2027-03-01T12:00:00Z", "2028-03-01T12:00:00Z"] {
    expect refusal(move_revision("R2", at)) == "400 effective_at"
  }

  expect refusal(librarian().patch(path, `{}`)) == "400 effective_at"
  expect error_in(move_to("R1", "09T06:00")) == "409 in_effect"
  expect listed("AMM").json_at("items.1") == r2
}

fn Hangar.be_down_at_its_old_time(edit self) {
  @clock.set("02T05:00")
  kill()
  @clock.set("02T08:00")
  start([])
  expect listed("AMM").text_at("items.1.status") == "waiting" and effective("G-A") == first_pages
  expect spells_on(2).is_empty()
  expect refusal(inspector().get("/superseded?day=2027-03-02&revision=R2")) == "422 revision"
  expect error_in(revise(`{"name":"R3","follows":"R2"}`)) == "409 revision_waiting"
  expect shown("bay-1").text_at("approval") == "expired"

  reply = check_in(@bay_1, "G-A", first_pages)
  expect chapters_in(reply) == "05 current, 32 current"
  expect time_at(reply, "expires_at") == "03T08:00"
}

fn Hangar.bring_r2_forward(edit self) {
  @clock.set("03T09:00")
  _ = revise_temporarily(`{"name":"TR-1","pages":[{"chapter":"32","page":"1"}]}`)
  @clock.set("03T10:00")
  moved = move_to("R2", "05T06:00")
  expect moved.status() == 200 and time_at(moved, "rescheduled_at") == "03T10:00"

  @clock.set("04T12:00")
  reply = check_in(@bay_1, "G-A", "{first_pages} 32/1@TR-1")
  expect chapters_in(reply) == "05 current, 32 current"
  expect time_at(reply, "expires_at") == "05T06:00"
}

fn Hangar.see_r2_in_effect(edit self) {
  @clock.set("05T07:00")
  expect listed("AMM").text_at("items.1.status") == "in_effect"
  expect time_at(listed("AMM"), "items.1.effective_at") == "05T06:00"
  expect effective("G-A") == last_pages
  expect spells_on(5) == [spell] and [2, 3, 4].all(day => spells_on(day).is_empty())
  for name in ["R2", "TR-1"] {
    expect error_in(move_to(name, "09T06:00")) == "409 in_effect"
  }
}

fn Hangar.move_and_withdraw_r3(edit self) {
  @clock.set("05T08:00")
  _ = revise(
    `{"name":"R3","follows":"R2","effective_at":"2027-03-07T06:00:00Z","pages":[{"chapter":"05","page":"1"}]}`
  )
  @clock.set("05T09:00")
  expect move_to("R3", "08T06:00").status() == 200
  @clock.set("07T12:00")
  expect withdraw_revision("R3").status() == 204
  all = listed("AMM")
  expect all.text_at("items.2.status") == "withdrawn"
  expect time_at(all, "items.2.effective_at") == "08T06:00"
  expect time_at(all, "items.2.rescheduled_at") == "05T09:00"
  expect error_in(move_to("R3", "10T06:00")) == "409 withdrawn"

  @clock.set("11T12:00")
  expect effective("G-A") == last_pages and spells_on(11) == [spell]
}

test "revisions are put off, brought forward, take effect and are withdrawn" with scenarios {
  with_server(() => {
    var scene = set_up()
    r2 = scene.put_r2_off()
    scene.refuse_others(r2)
    scene.be_down_at_its_old_time()
    scene.bring_r2_forward()
    scene.see_r2_in_effect()
    scene.move_and_withdraw_r3()
  })
}
