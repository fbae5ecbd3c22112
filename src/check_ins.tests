import server/scenarios { kill, move_clock, start, wait }
import ./hangar {
  chapters_in, check_in, first_edition, in_full, inspector, librarian, new_tablet, preview, refusal,
  reissue, reissue_at, revise, revise_temporarily, second_edition, set_up_manual, set_up_one_page,
  shown, time_at, upcoming_in, with_server, withdraw_revision,
}

with scenarios

test "a new tablet is told what to add, and is current once it has" {
  with_server(() => {
    set_up_manual()
    tablet = new_tablet("bay-1")
    expect shown("bay-1").text_at("approval") == "never_checked_in"
    expect chapters_in(check_in(tablet, "G-PRE", "")) == "05 blocked +1@R1, 32 blocked +1@R1 +2@R1"
    expect chapters_in(check_in(tablet, "G-PRE", first_edition)) == "05 current, 32 current"
  })
}

test "a page that was never issued blocks its chapter, and a repeated one doesn't" {
  with_server(() => {
    set_up_manual()
    reply = check_in(new_tablet("bay-1"), "G-PRE", "{first_edition} 05/1@R1 32/1@R9 99/1@R1")
    expect chapters_in(reply) == "05 current, 32 blocked -1@R9, 99 blocked -1@R1"
  })
}

test "a chapter that's listed with no pages gets a verdict only if it should have some" {
  with_server(() => {
    reply = set_up_one_page().post(
      "/check-ins",
      `{"aircraft":"G-A","chapters":[{"manual":"AMM","chapter":"32","pages":[]},{"manual":"AMM","chapter":"99","pages":[]}]}`,
    )
    expect chapters_in(reply) == "32 blocked +1@R1"
  })
}

test "a revision blocks a chapter at once, even for a repeated idempotency key" {
  with_server(() => {
    set_up_manual()
    tablet = new_tablet("bay-1").with_header("idempotency-key", "k")
    expect chapters_in(check_in(tablet, "G-PRE", first_edition)) == "05 current, 32 current"
    expect revise(reissue).status() == 201
    expect chapters_in(shown("bay-1")) == "05 current, 32 blocked +1@R2 -1@R1"
    expect chapters_in(check_in(tablet, "G-PRE", first_edition))
      == "05 current, 32 blocked +1@R2 -1@R1"
  })
}

test "the same pages are current for one aircraft and not for another" {
  with_server(() => {
    set_up_manual()
    expect revise_temporarily(
      `{"name":"TR-1","pages":[{"chapter":"32","page":"1","applies_to":{"with_modifications":["SB-1"]}}]}`
    ).status() == 201
    tablet = new_tablet("bay-1")
    expect chapters_in(check_in(tablet, "G-POST", first_edition))
      == "05 current, 32 blocked +1@TR-1"
    expect chapters_in(check_in(tablet, "G-PRE", first_edition)) == "05 current, 32 current"

    _ = librarian().patch("/aircraft/G-PRE", `{"add_modifications":["SB-1"]}`)
    expect chapters_in(shown("bay-1")) == "05 current, 32 blocked +1@TR-1"
  })
}

test "an approval expires after a day of silence, and a check-in renews it" {
  with_server(() => {
    set_up_manual()
    tablet = new_tablet("bay-1")
    _ = check_in(tablet, "G-PRE", first_edition)
    wait(24h - 1m)
    expect chapters_in(shown("bay-1")) == "05 current, 32 current"

    // A check-in that's refused renews nothing.
    expect refusal(check_in(tablet, "G-NONE", first_edition)) == "422 aircraft"
    wait(1m)
    expect chapters_in(shown("bay-1")) == "05 blocked, 32 blocked"
    expect inspector().get("/tablets").text_at("items.0.approval") == "expired"

    expect check_in(tablet, "G-PRE", first_edition).text_at("approval") == "in_force"
    expect chapters_in(shown("bay-1")) == "05 current, 32 current"
  })
}

test "an approval doesn't count while the clock is set back to before its check-in" {
  with_server(() => {
    set_up_manual()
    tablet = new_tablet("bay-1")
    _ = check_in(tablet, "G-PRE", first_edition)
    move_clock(-1h)
    expect chapters_in(shown("bay-1")) == "05 blocked, 32 blocked"
    _ = check_in(tablet, "G-PRE", first_edition)
    expect chapters_in(shown("bay-1")) == "05 current, 32 current"
  })
}

test "setting the clock back doesn't bring back an approval that has expired" {
  with_server(() => {
    set_up_manual()
    (silent, other) = (new_tablet("bay-1"), new_tablet("bay-2"))
    _ = check_in(silent, "G-PRE", first_edition)
    move_clock(25h)
    _ = check_in(other, "G-PRE", first_edition)
    expect shown("bay-1").text_at("approval") == "expired"

    move_clock(-2h)
    expect chapters_in(shown("bay-1")) == "05 blocked, 32 blocked"
    expect inspector().get("/tablets").text_at("items.0.approval") == "expired"
  })
}

test "nor does it if all that was saved since is a change that dates nothing" {
  with_server(() => {
    set_up_manual()
    _ = check_in(new_tablet("bay-1"), "G-PRE", first_edition)
    move_clock(25h)
    _ = new_tablet("bay-2")
    move_clock(-2h)
    expect shown("bay-1").text_at("approval") == "expired"
  })
}

test "the operator sets how long an approval lasts" {
  with_server(() => {
    set_up_manual()
    tablet = new_tablet("bay-1")
    kill()
    start(["APPROVAL_PERIOD=5m"])
    _ = check_in(tablet, "G-PRE", first_edition)
    wait(4m)
    expect shown("bay-1").text_at("approval") == "in_force"
    wait(1m)
    expect shown("bay-1").text_at("approval") == "expired"
  })
}

test "a retired tablet has no current chapters, and can't check in" {
  with_server(() => {
    set_up_manual()
    tablet = new_tablet("bay-1")
    _ = check_in(tablet, "G-PRE", first_edition)
    _ = librarian().delete("/tablets/bay-1")
    expect chapters_in(shown("bay-1")) == ""
    expect check_in(tablet, "G-PRE", first_edition).status() == 401
  })
}

test "staff can't check in, and a tablet can't list a chapter twice" {
  with_server(() => {
    set_up_manual()
    expect check_in(librarian(), "G-PRE", first_edition).status() == 403
    chapter = `{"manual":"AMM","chapter":"32","pages":[]}`
    twice = `{"aircraft":"G-PRE","chapters":[` + "{chapter},{chapter}]}"
    expect refusal(new_tablet("bay-1").post("/check-ins", twice)) == "400 chapters[1]"
  })
}

test "an approval ends at the first upcoming revision, if that's within the period" {
  (due, end) = each(("03-01T12:00", "03-01T12:00"), ("03-02T12:00", "03-02T09:00"))
  with_server(() => {
    set_up_manual()
    _ = revise(reissue_at("2027-{due}:00Z"))
    reply = check_in(new_tablet("bay-1"), "G-PRE", first_edition)
    expect chapters_in(reply) == "05 current, 32 current"
    expect upcoming_in(reply) == ["AMM R2 {due}: 32 +1@R2 -1@R1"]
    expect reply.text_at("expires_at").starts_with("2027-{end}")
    expect shown("bay-1").body == reply.body
  })
}

test "a tablet and staff are told of revisions by their time, and then by manual" {
  with_server(() => {
    tablet = set_up_one_page()
    _ = revise(reissue_at(in_full("01T12:00")))
    for (manual, due) in [("WDM", "01T11:00"), ("IPC", "01T12:00"), ("AFM", "01T12:00")] {
      _ = librarian().post("/manuals", `{"title":"Another","name":"` + manual + `"}`)
      _ = librarian().patch("/aircraft/G-A", `{"add_manuals":["` + manual + `"]}`)
      opening = `{"name":"R1","pages":[{"chapter":"1","page":"1"}],"effective_at":"`
      _ = librarian().post("/manuals/{manual}/revisions", opening + in_full(due) + `"}`)
    }

    reply = check_in(tablet, "G-A", "32/1@R1")
    told = upcoming_in(reply)
    expect told.map(entry => copy entry[..3]) == ["WDM", "AFM", "AMM", "IPC"]
    expect time_at(reply, "expires_at") == "01T11:00"
    expect upcoming_in(shown("bay-1")) == told and preview("G-A") == told
  })
}

test "a page that's listed before its time is wrong, and doesn't change what's upcoming" {
  with_server(() => {
    set_up_manual()
    _ = revise(reissue_at("2027-03-01T12:00:00Z"))
    reply = check_in(new_tablet("bay-1"), "G-PRE", second_edition)
    expect chapters_in(reply) == "05 current, 32 blocked +1@R1 -1@R2"
    expect upcoming_in(reply) == ["AMM R2 03-01T12:00: 32 +1@R2 -1@R1"]
  })
}

test "recording or withdrawing a revision changes no approval that has been granted" {
  with_server(() => {
    set_up_manual()
    _ = check_in(new_tablet("before"), "G-PRE", first_edition)
    _ = revise(reissue_at("2027-03-01T12:00:00Z"))
    _ = check_in(new_tablet("after"), "G-PRE", first_edition)
    _ = withdraw_revision("R2")
    move_clock(3h)
    expect shown("before").text_at("approval") == "in_force"
    expect shown("after").text_at("approval") == "expired"
  })
}

test "setting the clock back doesn't approve a tablet past a revision that it was told of" {
  with_server(() => {
    set_up_manual()
    _ = revise(reissue_at("2027-03-01T12:00:00Z"))
    _ = check_in(new_tablet("bay-1"), "G-PRE", first_edition)
    move_clock(3h)
    _ = new_tablet("bay-2")
    move_clock(-1h)
    expect shown("bay-1").text_at("approval") == "expired"
  })
}

test "nothing is upcoming for a tablet that's retired or has never checked in" {
  with_server(() => {
    set_up_manual()
    tablet = new_tablet("bay-1")
    _ = revise(reissue_at("2027-03-09T12:00:00Z"))
    expect shown("bay-1").json_at("upcoming") == "[]"
    _ = check_in(tablet, "G-PRE", first_edition)
    move_clock(25h)
    expect shown("bay-1").int_at("upcoming.size") == 1
    _ = librarian().delete("/tablets/bay-1")
    expect shown("bay-1").json_at("upcoming") == "[]"
  })
}
