// Tests of the whole server: who may call what, races, faults and generated requests.
import tasks
import server/access_test { Customer }
import server/request_search
import server/scenarios { anonymous, move_clock }
import ./hangar {
  chapters_in, check_in, effective, first_edition, inspector, librarian, listed, move_revision,
  new_tablet, reissue, reissue_at, revise, revise_temporarily, second_edition, set_up_manual, shown,
  time_at, upcoming_in, with_server, with_token, withdraw_revision,
}

with scenarios

test "each route admits just its own callers" {
  with_server(() => {
    set_up_manual()
    tablet = new_tablet("bay-1")
    for path in [
      "/manuals", "/manuals/AMM/revisions", "/modifications", "/aircraft", "/aircraft/G-PRE",
      "/aircraft/G-PRE/pages", "/aircraft/G-PRE/upcoming", "/tablets", "/tablets/bay-1",
      "/superseded?day=2027-03-01",
    ] {
      statuses =
        [anonymous(), tablet, inspector(), librarian()].map(client => client.get(path).status())
      expect statuses == [401, 403, 200, 200]
    }

    for (method, path) in [
      ("POST", "/manuals"),
      ("POST", "/manuals/AMM/revisions"),
      ("POST", "/manuals/AMM/temporary-revisions"),
      ("PATCH", "/manuals/AMM/revisions/R1"),
      ("DELETE", "/manuals/AMM/revisions/R1"),
      ("POST", "/modifications"),
      ("POST", "/aircraft"),
      ("PATCH", "/aircraft/G-PRE"),
      ("POST", "/tablets"),
      ("POST", "/tablets/bay-1/key"),
      ("DELETE", "/tablets/bay-1"),
    ] {
      statuses =
        [anonymous(), tablet, inspector()].map(client => client.call(method, path, "\{}").status())
      expect statuses == [401, 403, 403]
    }

    statuses =
      [anonymous(), inspector(), librarian()].map(client => check_in(client, "G-PRE", "").status())
    expect statuses == [401, 403, 403]
  })
}

test "a token that's in both lists is only an inspector's" {
  settings: List<Text> = [
    "LIBRARIAN_TOKENS=lena:token-that-is-in-both", "INSPECTOR_TOKENS=ivan:token-that-is-in-both",
  ]
  scenarios.run(main, settings: settings, () => {
    client = with_token("both", "token-that-is-in-both")
    expect client.get("/manuals").status() == 200
    expect client.post("/manuals", `{"name":"AMM","title":"Maintenance manual"}`).status() == 403
  })
}

test "check-ins that race a revision and each other are judged on their own pages" {
  with_server(() => {
    set_up_manual()
    tablet = new_tablet("bay-1")
    (_, full, empty) = simulate(
      only: [],
      () => tasks.all(
        () => revise(reissue),
        () => check_in(tablet, "G-PRE", first_edition),
        () => check_in(tablet, "G-PRE", ""),
      ),
    )

    expect chapters_in(full) is "05 current, 32 current" | "05 current, 32 blocked +1@R2 -1@R1"
    expect not chapters_in(empty).contains("current")
    expect not chapters_in(shown("bay-1")).contains("32 current")
  })
}

test "however tablets race a revision, an inspector is told of each that kept the old page" {
  with_server(() => {
    set_up_manual()
    (early, late, idle) = (new_tablet("early"), new_tablet("late"), new_tablet("idle"))
    _ = check_in(idle, "G-PRE", first_edition)
    _ = simulate(
      only: [],
      () => tasks.all(
        () => revise(reissue),
        () => check_in(early, "G-PRE", second_edition),
        () => check_in(late, "G-POST", first_edition),
        () => librarian().patch("/aircraft/G-POST", `{"remove_modifications":["SB-1"]}`),
      ),
    )

    found = inspector().get("/superseded?day=2027-03-01")
    expect found.int_at("items.size") == 2
    for at, name in ["idle", "late"] {
      expect found.text_at("items.{at}.tablet") == name
        and found.int_at("items.{at}.pages.size") == 1
    }
  })
}

test "a check-in that races its tablet's retirement can't bring the tablet back" {
  with_server(() => {
    set_up_manual()
    _ = revise(reissue)
    tablet = new_tablet("bay-1")
    _ = simulate(
      only: [],
      () => tasks.all(
        () => librarian().delete("/tablets/bay-1"),
        () => check_in(tablet, "G-PRE", first_edition),
      ),
    )

    move_clock(24h)
    expect inspector().get("/superseded?day=2027-03-02").int_at("items.size") == 0
  })
}

test "a check-in that races librarians gets a reply that's all about one moment" {
  with_server(() => {
    set_up_manual()
    tablet = new_tablet("bay-1")
    _ = revise_temporarily(`{"name":"TR-1","pages":[{"chapter":"32","page":"1"}]}`)
    cancels = `"cancels":[{"chapter":"32","page":"1","revision":"TR-1"}]}`
    _ = revise(`{"name":"R2","follows":"R1","effective_at":"2027-03-01T12:00:00Z",` + cancels)
    (_, reply) = simulate(
      only: [],
      () => tasks.all(
        () => revise_temporarily(`{"name":"TR-2",` + cancels),
        () => check_in(tablet, "G-PRE", "{first_edition} 32/1@TR-1"),
      ),
    )

    told = (chapters_in(reply), upcoming_in(reply).join(""), reply.text_at("expires_at")[5..13])
    expect told is ("05 current, 32 current", "AMM R2 03-01T12:00: 32 -1@TR-1", "03-01T12")
      | ("05 current, 32 blocked -1@TR-1", "", "03-02T09")
  })
}

test "check-ins that race a new revision and a modification all succeed, each about one moment" {
  with_server(() => {
    set_up_manual()
    tablets = [new_tablet("bay-1"), new_tablet("bay-2")]
    pages = `"pages":[{"chapter":"32","page":"3","applies_to":{"with_modifications":["SB-1"]}}]}`
    _ = revise_temporarily(`{"name":"TR-1",` + pages)
    (replies, _, _) = simulate(
      only: [],
      () => tasks.all(
        () => tasks.map(tablets, tablet => check_in(tablet, "G-PRE", first_edition)),
        () => revise(`{"name":"R2","follows":"R1","effective_at":"2027-03-01T12:00:00Z",` + pages),
        () => librarian().patch("/aircraft/G-PRE", `{"add_modifications":["SB-1"]}`),
      ),
    )

    for reply in replies {
      told = (chapters_in(reply), upcoming_in(reply).join(""), time_at(reply, "expires_at"))
      expect told is ("05 current, 32 current" | "05 current, 32 blocked +3@TR-1", "", "02T09:00")
        | ("05 current, 32 blocked +3@TR-1", "AMM R2 03-01T12:00: 32 +3@R2", "01T12:00")
    }
  })
}

test "a revision whose withdrawal races its time and a check-in is either whole or nothing" {
  with_server(() => {
    set_up_manual()
    tablet = new_tablet("bay-1")
    _ = revise(reissue_at("2027-03-01T12:00:00Z"))
    (withdrawn, reply, _) = simulate(
      only: [],
      () => tasks.all(
        () => withdraw_revision("R2"),
        () => check_in(tablet, "G-PRE", first_edition),
        () => move_clock(3h),
      ),
    )

    (unchanged, changed) = ("05 current, 32 current", "05 current, 32 blocked +1@R2 -1@R1")
    is_told = not upcoming_in(reply).is_empty()
    expect is_told == (reply.text_at("expires_at") == "2027-03-01T12:00:00.000Z")
    final = chapters_in(check_in(tablet, "G-PRE", first_edition))
    expect (withdrawn.status(), final) == (204, unchanged)
      or (withdrawn.status(), final) == (409, changed)
    expect chapters_in(reply) == if is_told { unchanged } else { final }
  })
}

test "a revision whose postponement races its time and a check-in is either whole or waiting" {
  with_server(() => {
    set_up_manual()
    tablet = new_tablet("bay-1")
    _ = revise(reissue_at("2027-03-01T12:00:00Z"))
    (moved, reply, _) = simulate(
      only: [],
      () => tasks.all(
        () => move_revision("R2", "2027-03-01T15:00:00Z"),
        () => check_in(tablet, "G-PRE", first_edition),
        () => move_clock(3h),
      ),
    )

    told = upcoming_in(reply).map(entry => copy entry[10..18]).join("")
    is_current = chapters_in(reply) == "05 current, 32 current"
    expect (moved.status(), is_current, told, time_at(reply, "expires_at")) is (
      200,
      true,
      "01T15:00",
      "01T15:00",
    )
      | (200 | 409, true, "01T12:00", "01T12:00")
      | (409, false, "", "02T12:00")
    expect effective("G-PRE") == if moved.status() == 200 { first_edition } else { second_edition }
  })
}

test "however moves race a check-in, the tablet isn't approved past the revision" {
  with_server(() => {
    set_up_manual()
    tablet = new_tablet("bay-1")
    _ = revise(reissue_at("2027-03-09T12:00:00Z"))
    (sooner, later, reply) = simulate(
      only: [],
      () => tasks.all(
        () => move_revision("R2", "2027-03-01T12:00:00Z"),
        () => move_revision("R2", "2027-03-01T15:00:00Z"),
        () => check_in(tablet, "G-PRE", first_edition),
      ),
    )

    due = time_at(listed("AMM"), "items.1.effective_at")
    expect (sooner.status(), later.status(), time_at(reply, "expires_at"), due) is (
      409,
      409,
      "02T09:00",
      "09T12:00",
    )
      | (200 | 409, 200, "01T15:00", "01T15:00")
      | (200, 200, "01T12:00", "01T12:00" | "01T15:00")
  })
}

test "whatever fails, what was acknowledged is kept, and a revision is whole or absent" {
  with_server(() => {
    set_up_manual()
    tablet = new_tablet("bay-1")
    both = `{"name":"R2","follows":"R1","pages":[{"chapter":"32","page":"1"},{"chapter":"05","page":"1"}]}`
    (revised, checked_in) =
      simulate(() => tasks.all(() => revise(both), () => check_in(tablet, "G-PRE", first_edition)))

    if checked_in.end is :status(200) {
      kept = shown("bay-1")
      for field in ["aircraft", "checked_in_at", "expires_at"] {
        expect kept.text_at(field) == checked_in.text_at(field)
      }
    }

    is_saved = listed("AMM").int_at("items.size") == 2
    expect is_saved or revised.end is not :status(201)
    again = check_in(tablet, "G-PRE", first_edition)
    expect chapters_in(again)
      == if is_saved {
        "05 blocked +1@R2 -1@R1, 32 blocked +1@R2 -1@R1"
      } else {
        "05 current, 32 current"
      }

    // The faults may have moved the clock either way, and inspectors still hear the same.
    found = inspector().get("/superseded?day={again.text_at("checked_in_at")[..10]}")
    expect found.int_at("items.size") == if is_saved { 1 } else { 0 }
  })
}

test "whatever fails, a withdrawal that was acknowledged is kept, and all see the same of it" {
  with_server(() => {
    set_up_manual()
    tablet = new_tablet("bay-1")
    _ = revise(reissue_at("2027-03-20T12:00:00Z"))
    (withdrawn, _) = simulate(
      () => tasks.all(() => withdraw_revision("R2"), () => check_in(tablet, "G-PRE", first_edition))
    )

    move_clock(24h * 400)
    status = listed("AMM").text_at("items.1.status")
    expect status == "withdrawn" or (status == "in_effect" and withdrawn.end is not :status(204))
    again = check_in(tablet, "G-PRE", first_edition)
    expect chapters_in(again).contains("32 current") == (status == "withdrawn")
    found = inspector().get("/superseded?day={again.text_at("checked_in_at")[..10]}")
    expect found.int_at("items.size") == if status == "withdrawn" { 0 } else { 1 }
  })
}

test "whatever fails, a move that was acknowledged is kept, and all see the same of it" {
  with_server(() => {
    set_up_manual()
    tablet = new_tablet("bay-1")
    _ = check_in(tablet, "G-PRE", first_edition)
    (first, second) = ("2027-09-01T12:00:00.000Z", "2027-10-01T12:00:00.000Z")
    _ = revise(reissue_at(first))
    (moved, _) = simulate(
      () => tasks.all(
        () => move_revision("R2", second),
        () => check_in(tablet, "G-PRE", first_edition),
      )
    )

    due = listed("AMM").text_at("items.1.effective_at")
    expect due == second or (due == first and moved.end is not :status(200))
    expect check_in(tablet, "G-PRE", first_edition).text_at("upcoming.0.effective_at") == due
    move_clock(24h * 400)
    expect inspector().get("/superseded?day=2027-11-01").text_at("items.0.pages.0.from") == due
  })
}

// Enrolls a tablet, and takes it through both editions.
fn set_up_tablet(name: Str) -> Customer {
  tablet = new_tablet(name)
  _ = check_in(tablet, "G-PRE", first_edition)
  _ = check_in(tablet, "G-POST", second_edition)
  Customer { people: [librarian(), inspector(), tablet] }
}

fn with_manual(scene: fn()) {
  with_server(() => {
    set_up_manual()
    _ = revise(reissue)
    _ = revise_temporarily(`{"name":"TR-1","pages":[{"chapter":"32","page":"1"}]}`)
    dated =
      `"follows":"R2","effective_at":"2027-03-01T12:00:00Z","pages":[{"chapter":"05","page":"1"}]}`
    _ = revise(`{"name":"R3",` + dated)
    _ = withdraw_revision("R3")
    _ = revise(`{"name":"R4",` + dated)
    _ = move_revision("R4", "2027-03-01T11:00:00Z")
    scene()
  })
}

// This fails if a generated request breaks a rule in state.stet, causes a panic or gets a 500.
test "no sequence of requests breaks a rule" (seed: request_search.Seed) {
  set_time_limit(5m)
  request_search.run(with_manual, seed, set_up_tablet)
}
