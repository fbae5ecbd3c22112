import tasks
import server/scenarios { kill, move_clock, set_disk_fault, start }
import ./hangar {
  effective, error_in, in_full, inspector, librarian, listed, move_revision, new_tablet, preview,
  refusal, reissue, reissue_at, revise, revise_temporarily, set_up_fleet, set_up_manual,
  set_up_one_page, with_server, withdraw_revision,
}

with scenarios

test "a regular revision replaces, adds and deletes pages" {
  with_server(() => {
    set_up_manual()
    expect effective("G-PRE") == "05/1@R1 32/1@R1 32/2@R1"
    added = revise(
      `{"name":"R2","follows":"R1","pages":[{"chapter":"32","page":"1"},{"chapter":"32","page":"3"}],"deletes":[{"chapter":"05","page":"1"}]}`
    )
    expect added.status() == 201 and added.text_at("recorded_by") == "lena"
    expect effective("G-PRE") == "32/1@R2 32/2@R1 32/3@R2"
    expect inspector().get("/manuals").text_at("items.0.latest_regular_revision") == "R2"
    expect listed("AMM").int_at("items.size") == 2
  })
}

test "the effective list follows an aircraft's modifications and manuals" {
  with_server(() => {
    set_up_manual()
    expect revise(
      `{"name":"R2","follows":"R1","pages":[{"chapter":"32","page":"1","applies_to":{"with_modifications":["SB-1"]}}]}`
    ).status() == 201
    expect effective("G-POST") == "05/1@R1 32/1@R2 32/2@R1"
    expect effective("G-PRE") == "05/1@R1 32/1@R1 32/2@R1"

    _ = librarian().patch("/aircraft/G-PRE", `{"add_modifications":["SB-1"]}`)
    expect effective("G-PRE") == "05/1@R1 32/1@R2 32/2@R1"
    _ = librarian().patch("/aircraft/G-PRE", `{"remove_manuals":["AMM"]}`)
    expect effective("G-PRE") == ""
  })
}

test "one revision can narrow a page to fewer aircraft" {
  with_server(() => {
    set_up_manual()
    expect revise(
      `{"name":"R2","follows":"R1","pages":[{"chapter":"32","page":"2","applies_to":{"aircraft":["G-PRE"]}}],"deletes":[{"chapter":"32","page":"2"}]}`
    ).status() == 201
    expect effective("G-PRE") == "05/1@R1 32/1@R1 32/2@R2"
    expect effective("G-POST") == "05/1@R1 32/1@R1"
  })
}

test "a revision with a mistake is refused whole" {
  with_server(() => {
    set_up_manual()
    for (second_page, expected) in [
      (`"page":"1"`, "400 pages[1]"),
      (`"page":"2","applies_to":{"aircraft":[]}`, "400 pages[1].applies_to.aircraft"),
      (`"page":"2","applies_to":{"aircraft":["g-pre"]}`, "422 pages[1].applies_to.aircraft[0]"),
      (
        `"page":"2","applies_to":{"with_modifications":["SB1"]}`,
        "422 pages[1].applies_to.with_modifications[0]",
      ),
      (
        `"page":"2","applies_to":{"without_modifications":["SB1"]}`,
        "422 pages[1].applies_to.without_modifications[0]",
      ),
      (
        `"page":"2","applies_to":{"with_modifications":["SB-1"],"without_modifications":["SB-1"]}`,
        "400 pages[1].applies_to",
      ),
    ] {
      opening = `{"name":"R2","follows":"R1","pages":[{"chapter":"32","page":"1"},{"chapter":"32",`
      expect refusal(revise(opening + second_page + "}]}")) == expected
    }

    expect refusal(revise(`{"name":"R2","follows":"R1","deletes":[{"chapter":"32","page":"9"}]}`))
      == "422 deletes[0]"
    expect refusal(revise(`{"name":"R2"}`)) == "409 follows"
    expect refusal(revise(`{"name":"R3","follows":"R2"}`)) == "409 follows"
    expect revise(`{"name":"R1","follows":"R1"}`).text_at("error") == "name_taken"
    expect librarian().post("/manuals/IPC/revisions", `{"name":"R1"}`).status() == 404
    expect effective("G-PRE") == "05/1@R1 32/1@R1 32/2@R1"
  })
}

test "when two revisions follow the same one at once, only one is recorded" {
  with_server(() => {
    set_up_manual()
    statuses = simulate(only: [], () => tasks.map_index(2, i => {
      revise(json.object().put("name", "R2-{i}").put("follows", "R1").finish()).status()
    }))

    expect statuses.sorted() == [201, 409]
  })
}

// Adds temporary pages beside pages 1 and 2 of chapter 32.
fn set_up_temporary_pages() {
  set_up_manual()
  expect revise_temporarily(
    `{"name":"TR-1","pages":[{"chapter":"32","page":"1"},{"chapter":"32","page":"2"}]}`
  ).status() == 201
}

test "a regular revision that doesn't name a temporary page leaves it" {
  with_server(() => {
    set_up_temporary_pages()
    expect effective("G-PRE") == "05/1@R1 32/1@R1 32/1@TR-1 32/2@R1 32/2@TR-1"
    expect revise(
      `{"name":"R2","follows":"R1","pages":[{"chapter":"32","page":"1"}],"deletes":[{"chapter":"32","page":"2"}]}`
    ).status() == 201
    expect effective("G-PRE") == "05/1@R1 32/1@TR-1 32/1@R2 32/2@TR-1"
  })
}

test "only the aircraft that get the incorporating page lose the temporary one" {
  with_server(() => {
    set_up_temporary_pages()
    expect revise(
      `{"name":"R2","follows":"R1","pages":[{"chapter":"32","page":"1","applies_to":{"aircraft":["G-PRE"]},"incorporates":[{"page":"2","revision":"TR-1"}]}]}`
    ).status() == 201
    expect effective("G-PRE") == "05/1@R1 32/1@TR-1 32/1@R2 32/2@R1"
    expect effective("G-POST") == "05/1@R1 32/1@R1 32/1@TR-1 32/2@R1 32/2@TR-1"
  })
}

test "either kind of revision can cancel a temporary page" {
  with_server(() => {
    set_up_temporary_pages()
    expect revise(
      `{"name":"R2","follows":"R1","cancels":[{"chapter":"32","page":"1","revision":"TR-1"}]}`
    ).status() == 201
    expect revise_temporarily(
      `{"name":"TR-2","pages":[{"chapter":"32","page":"2"}],"cancels":[{"chapter":"32","page":"2","revision":"TR-1"}]}`
    ).status() == 201
    expect effective("G-PRE") == "05/1@R1 32/1@R1 32/2@R1 32/2@TR-2"
  })
}

test "only a temporary page that was issued can be incorporated or canceled" {
  with_server(() => {
    set_up_temporary_pages()
    expect refusal(
      revise(
        `{"name":"R2","follows":"R1","pages":[{"chapter":"05","page":"1","incorporates":[{"page":"1","revision":"TR-1"}]}]}`
      )
    ) == "422 pages[0].incorporates[0]"
    expect refusal(
      revise_temporarily(`{"name":"TR-2","cancels":[{"chapter":"32","page":"1","revision":"R1"}]}`)
    ) == "422 cancels[0]"
    expect revise_temporarily(`{"name":"R1"}`).text_at("error") == "name_taken"
    expect librarian().post("/manuals/IPC/temporary-revisions", `{"name":"TR-1"}`).status() == 404
  })
}

// Writes AMM's revisions as in "R1 in_effect, R2 waiting".
fn statuses() -> Text {
  json.decode<List<RevisionBody>>(listed("AMM").json_at("items"))
    .map(each => "{each.name} {each.status.name}")
    .join(", ")
}

fn latest_regular() -> Text {
  inspector().get("/manuals").text_at("items.0.latest_regular_revision")
}

test "a revision that's dated ahead waits, and takes effect even if the server is down" {
  with_server(() => {
    set_up_manual()
    added = revise(reissue_at("2027-03-01T13:00:00+01:00"))
    expect added.status() == 201 and added.text_at("status") == "waiting"
    expect added.text_at("effective_at") == "2027-03-01T12:00:00.000Z"
    move_clock(3h - 1m)
    expect effective("G-PRE") == "05/1@R1 32/1@R1 32/2@R1"
    expect statuses() == "R1 in_effect, R2 waiting" and latest_regular() == "R1"

    kill()
    move_clock(1m)
    start([])
    expect effective("G-PRE") == "05/1@R1 32/1@R2 32/2@R1"
    expect statuses() == "R1 in_effect, R2 in_effect" and latest_regular() == "R2"
    expect refusal(revise(`{"name":"R3","follows":"R1"}`)) == "409 follows"

    next = revise(`{"name":"R3","follows":"R2"}`)
    expect next.text_at("status") == "in_effect" and latest_regular() == "R3"
    expect next.text_at("effective_at") == next.text_at("recorded_at")
  })
}

test "a revision takes effect even if the disk is full" {
  with_server(() => {
    set_up_manual()
    _ = revise(reissue_at("2027-03-01T12:00:00Z"))
    set_disk_fault(:full)
    move_clock(3h)
    expect revise_temporarily(`{"name":"TR-1"}`).status() == 507
    expect effective("G-PRE") == "05/1@R1 32/1@R2 32/2@R1"
  })
}

test "only a regular revision can be dated ahead, and by 365 days at most" {
  with_server(() => {
    set_up_manual()
    for time in ["2027-03-01T09:00:00Z", "2028-02-29T09:01:00Z", "2027-03-02", "soon"] {
      expect refusal(revise(reissue_at(time))) == "400 effective_at"
    }

    expect refusal(revise_temporarily(`{"name":"TR-1","effective_at":"2027-03-02T06:00:00Z"}`))
      == "400 effective_at"
    expect refusal(revise(`{"name":"R2","effective_at":"2027-03-02T06:00:00Z"}`)) == "409 follows"
    expect revise(reissue_at("2028-02-29T09:00:00Z")).status() == 201
  })
}

test "while a revision waits only temporary ones are taken, and it comes after them" {
  with_server(() => {
    set_up_manual()
    _ = revise(reissue_at("2027-03-01T12:00:00Z"))
    for follows in ["R1", "R2"] {
      expect revise(`{"name":"R3","follows":"` + follows + `"}`).text_at("error")
        == "revision_waiting"
    }

    expect revise(reissue_at("2027-03-01T12:00:00Z")).text_at("error") == "name_taken"
    expect revise_temporarily(`{"name":"R2"}`).text_at("error") == "name_taken"
    _ = revise_temporarily(`{"name":"TR-1","pages":[{"chapter":"32","page":"1"}]}`)
    expect effective("G-PRE") == "05/1@R1 32/1@R1 32/1@TR-1 32/2@R1"

    move_clock(3h)
    _ = revise_temporarily(`{"name":"TR-2","pages":[{"chapter":"32","page":"1"}]}`)
    expect effective("G-PRE") == "05/1@R1 32/1@TR-1 32/1@R2 32/1@TR-2 32/2@R1"
  })
}

test "once anything has been saved since a revision's time, setting the clock back doesn't undo it" {
  (method, path, body) = each<(Str, Str, Str)>(
    ("POST", "/manuals", `{"name":"IPC","title":"Parts catalog"}`),
    ("POST", "/modifications", `{"name":"SB-2","title":"Winglets"}`),
    ("POST", "/tablets", `{"name":"bay-2"}`),
    ("POST", "/tablets/bay-1/key", "\{}"),
    ("PATCH", "/aircraft/G-PRE", "\{}"),
  )
  with_server(() => {
    set_up_manual()
    _ = new_tablet("bay-1")
    _ = revise(reissue_at("2027-03-01T12:00:00Z"))
    move_clock(4h)
    expect librarian().call(method, path, body).status() is 200 | 201
    kill()
    move_clock(-2h)
    start([])
    expect effective("G-PRE") == "05/1@R1 32/1@R2 32/2@R1"
    expect statuses() == "R1 in_effect, R2 in_effect"
  })
}

test "a waiting revision goes by the clock, even if that's set back or has been ahead before" {
  with_server(() => {
    set_up_manual()
    move_clock(-3h)
    _ = revise(reissue_at("2027-03-01T08:00:00Z"))
    move_clock(-3h)
    _ = new_tablet("bay-1")
    move_clock(5h - 1m)
    expect statuses() == "R1 in_effect, R2 waiting"
    expect effective("G-PRE") == "05/1@R1 32/1@R1 32/2@R1"
    move_clock(1m)
    expect statuses() == "R1 in_effect, R2 in_effect"
    expect effective("G-PRE") == "05/1@R1 32/1@R2 32/2@R1"
  })
}

test "a revision that's repeated with its idempotency key gets the first reply, even after a crash" {
  with_server(() => {
    _ = set_up_one_page()
    keyed = librarian().with_header("idempotency-key", "k")
    first = keyed.post("/manuals/AMM/revisions", reissue)
    expect first.status() == 201
    kill()
    start([])

    again = keyed.post("/manuals/AMM/revisions", reissue)
    expect again.status() == 201 and again.body == first.body
    expect error_in(revise(reissue)) == "409 name_taken"
    expect statuses() == "R1 in_effect, R2 in_effect"
  })
}

test "a revision with many mistakes is refused for them in a fixed order" {
  with_server(() => {
    _ = set_up_one_page()
    _ = revise(reissue_at(in_full("08T09:00")))
    var body: Text = `{"name":"R1","follows":"R9","effective_at":"2027-03-01T08:00:00Z","deletes":[{"chapter":"32","page":"9"}]}`
    expect librarian().post("/manuals/IPC/revisions", body).status() == 404
    expect refusal(revise(body)) == "400 effective_at"
    body = body.replace("03-01", "03-02")
    expect error_in(revise(body)) == "409 name_taken"
    body = body.replace("R1", "R3")
    expect error_in(revise(body)) == "409 revision_waiting"
    _ = withdraw_revision("R2")
    expect error_in(revise(body)) == "409 out_of_order"
    expect refusal(revise(body.replace("R9", "R1"))) == "422 deletes[0]"
    expect statuses() == "R1 in_effect, R2 withdrawn"
  })
}

test "a withdrawn revision never takes effect, and keeps its name" {
  with_server(() => {
    set_up_manual()
    expect not revise(reissue_at("2027-03-01T12:00:00Z")).contains("withdrawn")
    expect withdraw_revision("R2").status() == 204
    move_clock(4h)
    expect withdraw_revision("R2").status() == 204
    expect effective("G-PRE") == "05/1@R1 32/1@R1 32/2@R1" and latest_regular() == "R1"

    all = listed("AMM")
    expect all.text_at("items.1.withdrawn_at").starts_with("2027-03-01T09:00")
    expect all.text_at("items.1.withdrawn_by") == "lena"
    expect revise(`{"name":"R2","follows":"R1"}`).text_at("error") == "name_taken"
    expect revise(`{"name":"R3","follows":"R2"}`).text_at("error") == "out_of_order"
    expect revise(`{"name":"R3","follows":"R1"}`).status() == 201
    expect statuses() == "R1 in_effect, R2 withdrawn, R3 in_effect"
  })
}

test "the pages of a withdrawn revision were never issued" {
  with_server(() => {
    set_up_manual()
    _ = revise(
      `{"name":"R2","follows":"R1","effective_at":"2027-03-01T12:00:00Z","pages":[{"chapter":"33","page":"1"}]}`
    )
    _ = withdraw_revision("R2")
    move_clock(4h)
    expect refusal(revise(`{"name":"R3","follows":"R1","deletes":[{"chapter":"33","page":"1"}]}`))
      == "422 deletes[0]"
    expect refusal(inspector().get("/superseded?day=2027-03-01&chapter=33")) == "422 chapter"
  })
}

test "only a waiting revision can be withdrawn" {
  with_server(() => {
    set_up_manual()
    _ = revise_temporarily(`{"name":"TR-1"}`)
    _ = revise(reissue_at("2027-03-01T12:00:00Z"))
    move_clock(3h)
    for name in ["R1", "TR-1", "R2"] {
      refused = withdraw_revision(name)
      expect refused.status() == 409 and refused.text_at("error") == "in_effect"
    }

    expect withdraw_revision("R9").status() == 404
    expect librarian().delete("/manuals/IPC/revisions/R2").status() == 404
  })
}

test "a moved revision takes effect at just the last time that it was given" {
  hours = each<List<Int>>([15], [10], [10, 15], [15, 10], [15, 12])
  with_server(() => {
    set_up_manual()
    _ = revise(reissue_at("2027-03-01T12:00:00Z"))
    for hour in hours {
      moved = move_revision("R2", "2027-03-01T{hour}:00:00Z")
      expect moved.status() == 200
      expect moved.body == listed("AMM").json_at("items.1")
    }

    last = hours[hours.size - 1]
    move_clock(1h * (last - 9) - 1m)
    _ = revise_temporarily(`{"name":"TR-1","pages":[{"chapter":"32","page":"1"}]}`)
    expect effective("G-PRE") == "05/1@R1 32/1@R1 32/1@TR-1 32/2@R1" and latest_regular() == "R1"
    expect preview("G-PRE") == ["AMM R2 03-01T{last}:00: 32 +1@R2 -1@R1"]

    kill()
    move_clock(1m)
    start([])
    expect effective("G-PRE") == "05/1@R1 32/1@TR-1 32/1@R2 32/2@R1" and latest_regular() == "R2"
    expect preview("G-PRE").is_empty()
    expect error_in(withdraw_revision("R2")) == "409 in_effect"
  })
}

test "asking for the time that a revision already has isn't a move" {
  with_server(() => {
    set_up_manual()
    added = revise(reissue_at("2027-03-01T12:00:00Z"))
    same = move_revision("R2", "2027-03-01T13:00:00+01:00")
    expect same.status() == 200 and same.body == added.body and not same.contains("rescheduled")
  })
}

test "a move is refused for its body, its name, its time and then its status, and changes nothing" {
  with_server(() => {
    set_up_manual()
    _ = revise_temporarily(`{"name":"TR-1"}`)
    _ = revise(reissue_at("2027-03-01T12:00:00Z"))
    _ = withdraw_revision("R2")
    _ = revise(`{"name":"R3","follows":"R1","effective_at":"2027-03-09T12:00:00Z"}`)
    before = listed("AMM").body

    for (body, field) in [
      (`{}`, "effective_at"),
      (`{"effective_at":null}`, "effective_at"),
      (`{"effective_at":"2027-03-02"}`, "effective_at"),
      (`{"effective_at":"2027-03-02T06:00:00Z","name":"R4"}`, "name"),
    ] {
      for name in ["R3", "R9", ".R9"] {
        expect refusal(librarian().patch("/manuals/AMM/revisions/{name}", body)) == "400 {field}"
      }
    }

    past = `{"effective_at":"2027-03-01T09:00:00Z"}`
    for path in ["AMM/revisions/R9", "AMM/revisions/.R9", "IPC/revisions/R3"] {
      expect librarian().patch("/manuals/{path}", past).status() == 404
    }

    for name in ["R1", "TR-1", "R2", "R3"] {
      for time in ["2027-03-01T09:00:00Z", "2028-02-29T09:01:00Z", "9999-12-31T23:59:59Z"] {
        expect refusal(move_revision(name, time)) == "400 effective_at"
      }
    }

    expect ["R1", "TR-1", "R2"].map(name => error_in(move_revision(name, "2027-03-01T12:00:00Z")))
      == ["409 in_effect", "409 in_effect", "409 withdrawn"]
    set_disk_fault(:full)
    expect move_revision("R3", "2027-03-02T06:00:00Z").status() == 507
    expect listed("AMM").body == before
  })
}

test "a move's 365 days count from the move" {
  with_server(() => {
    set_up_manual()
    _ = revise(reissue_at("2027-03-09T12:00:00Z"))
    move_clock(24h)
    expect move_revision("R2", "2028-03-01T09:00:00Z").status() == 200
  })
}

test "a revision that's moved to a time which the clock has shown before waits for it again" {
  with_server(() => {
    set_up_manual()
    _ = revise(reissue_at("2027-03-09T12:00:00Z"))
    move_clock(5h)
    _ = new_tablet("bay-1")
    move_clock(-4h)
    expect move_revision("R2", "2027-03-01T12:00:00Z").text_at("status") == "waiting"
    move_clock(2h - 1m)
    expect effective("G-PRE") == "05/1@R1 32/1@R1 32/2@R1"
    expect preview("G-PRE") == ["AMM R2 03-01T12:00: 32 +1@R2 -1@R1"]
    move_clock(1m)
    expect effective("G-PRE") == "05/1@R1 32/1@R2 32/2@R1"
    expect statuses() == "R1 in_effect, R2 in_effect"
  })
}

// Issues 32/1 as R1 and as TR-1, and records R2 with these entries. Returns G-PRE's list before and
// after it gets SB-1.
fn lists_around_modification(entries: Str) -> (Text, Text) {
  set_up_fleet()
  _ = revise(`{"name":"R1","pages":[{"chapter":"32","page":"1"}]}`)
  _ = revise_temporarily(`{"name":"TR-1","pages":[{"chapter":"32","page":"1"}]}`)
  expect revise(`{"name":"R2","follows":"R1",` + entries + "}").status() == 201
  before = effective("G-PRE")
  _ = librarian().patch("/aircraft/G-PRE", `{"add_modifications":["SB-1"]}`)
  (before, effective("G-PRE"))
}

test "a modification brings back the pages that were ended only for aircraft without it" {
  with_server(() => {
    entries = """
      "pages":[\{"chapter":"32","page":"1","applies_to":\{"without_modifications":["SB-1"]},
        "incorporates":[\{"page":"1","revision":"TR-1"}]}]
      """
    expect lists_around_modification(entries) == ("32/1@R2", "32/1@R1 32/1@TR-1")
  })
}

test "one revision can issue both variants of a page, and then no old page comes back" {
  with_server(() => {
    entries = """
      "deletes":[\{"chapter":"32","page":"1"}],
      "pages":[
        \{"chapter":"32","page":"1-pre","applies_to":\{"without_modifications":["SB-1"]},
          "incorporates":[\{"page":"1","revision":"TR-1"}]},
        \{"chapter":"32","page":"1-post","applies_to":\{"with_modifications":["SB-1"]},
          "incorporates":[\{"page":"1","revision":"TR-1"}]}]
      """
    expect lists_around_modification(entries) == ("32/1-pre@R2", "32/1-post@R2")
  })
}
