// What inspectors are told. search.tests has what it costs.
import server/scenarios { kill, move_clock, start }
import ./hangar {
  chapters_in, check_in, first_edition, inspector, inventory, librarian, new_tablet, refusal,
  reissue, revise, revise_temporarily, second_edition, set_up_fleet, set_up_manual, with_server,
}
import ./inventories { ChapterPages }
import ./revisions { Regular, RegularPage }

with scenarios

// Returns who held what on that day of March 2027, as "TABLET TIME: PAGE TIME of TOTAL". A scene
// begins on March 1 at 09:00.
fn durations_on(day: Int, filters: Str = "") -> List<Text> {
  reply = inspector().get("/superseded?day=2027-03-{day.zero_pad(2)}{filters}")
  json.decode<List<Finding>>(reply.json_at("items")).map(finding => {
    held = finding.pages.map(each => {
      "{each.chapter}/{each.page}@{each.revision} {minutes(each.seconds_on_day)} of {minutes(each.seconds)}"
    })

    "{finding.tablet} {minutes(finding.seconds_on_day)}: {held.join(", ")}"
  })
}

// Requests take a little time, so this rounds to the nearest minute.
fn minutes(seconds: Int) -> Text {
  total = (seconds + 30) / 60
  if total % 60 == 0 { "{total / 60}h" } else { "{total}m" }
}

test "each tablet is reported for the time between the revision and its update" {
  with_server(() => {
    set_up_manual()
    (prompt, slow, late) = (new_tablet("prompt"), new_tablet("slow"), new_tablet("late"))
    for tablet in [prompt, slow] { _ = check_in(tablet, "G-PRE", first_edition) }
    move_clock(1h)
    expect durations_on(1).is_empty()

    _ = revise(reissue)
    _ = check_in(late, "G-PRE", second_edition)
    move_clock(2h)
    _ = check_in(prompt, "G-PRE", second_edition)
    move_clock(15h)
    _ = check_in(slow, "G-PRE", second_edition)
    move_clock(48h)

    expect durations_on(1) == ["prompt 2h: 32/1@R1 2h of 2h", "slow 14h: 32/1@R1 14h of 17h"]
    expect durations_on(2) == ["slow 3h: 32/1@R1 3h of 17h"]
    expect durations_on(3).is_empty()

    first = inspector().get("/superseded?day=2027-03-01&limit=1")
    expect first.text_at("items.0.pages.0.superseded_by") == "R2"
    expect first.text_at("items.0.pages.0.until").starts_with("2027-03-01T12:00")
    second = inspector().get("/superseded?day=2027-03-01&from={first.text_at("next")}")
    expect second.int_at("items.size") == 1 and second.text_at("items.0.tablet") == "slow"
  })
}

test "a silent tablet holds its pages until it's retired" {
  with_server(() => {
    set_up_manual()
    _ = check_in(new_tablet("lost"), "G-PRE", first_edition)
    _ = revise(reissue)
    move_clock(48h)
    expect durations_on(2) == ["lost 24h: 32/1@R1 24h of 48h"]
    expect durations_on(3) == ["lost 9h: 32/1@R1 9h of 48h"]
    expect inspector().get("/superseded?day=2027-03-03").json_at("items.0.pages.0.until") == "null"

    _ = librarian().delete("/tablets/lost")
    move_clock(24h)
    expect durations_on(3) == ["lost 9h: 32/1@R1 9h of 48h"] and durations_on(4).is_empty()
  })
}

test "a delayed check-in counts from when it's saved, until the tablet's next" {
  with_server(() => {
    set_up_manual()
    _ = revise(reissue)
    tablet = new_tablet("bay-1")
    for held in [second_edition, first_edition, second_edition] {
      expect check_in(tablet, "G-PRE", held).status() == 200
      move_clock(1h)
    }

    expect durations_on(1) == ["bay-1 1h: 32/1@R1 1h of 1h"]
  })
}

test "time with two superseded pages counts once for the tablet" {
  with_server(() => {
    set_up_manual()
    _ = check_in(new_tablet("bay-1"), "G-PRE", first_edition)
    _ = revise(reissue)
    move_clock(1h)
    _ = revise(`{"name":"R3","follows":"R2","deletes":[{"chapter":"05","page":"1"}]}`)
    move_clock(2h)
    expect durations_on(1) == ["bay-1 3h: 05/1@R1 2h of 2h, 32/1@R1 3h of 3h"]
  })
}

test "the question can be narrowed to one page" {
  with_server(() => {
    set_up_manual()
    _ = check_in(new_tablet("bay-1"), "G-PRE", first_edition)
    _ = revise(reissue)
    move_clock(1h)
    _ = revise(`{"name":"R3","follows":"R2","deletes":[{"chapter":"05","page":"1"}]}`)
    move_clock(2h)
    expect durations_on(1, "&manual=AMM&chapter=05&page=1&revision=R1")
      == ["bay-1 2h: 05/1@R1 2h of 2h"]
    expect durations_on(1, "&page=2").is_empty() and durations_on(1, "&revision=R2").is_empty()
    expect refusal(inspector().get("/superseded?day=2027-03-01&manual=IPC")) == "422 manual"
    _ = librarian().post("/manuals", `{"name":"IPC","title":"Parts catalog"}`)
    expect durations_on(1, "&manual=IPC").is_empty()
  })
}

const variants = "05/201A@R1 32/1@R1 32/2@R1 32/3@R1"

// Adds the manual IPC, which has no pages, and G-NEW, which has no modifications. Returns a tablet
// that checked in for G-POST with R1's four pages, before R2 reissued two of them.
fn set_up_variants() -> scenarios.TestClient {
  set_up_fleet()
  expect librarian().post("/manuals", `{"name":"IPC","title":"Parts catalog"}`).status() == 201
  aircraft = `{"registration":"G-NEW","manuals":["AMM"],"modifications":[]}`
  expect librarian().post("/aircraft", aircraft).status() == 201

  first = """
    \{"name":"R1","pages":[
      \{"chapter":"05","page":"201A"},
      \{"chapter":"32","page":"1"},
      \{"chapter":"32","page":"2","applies_to":\{"with_modifications":["SB-1"]}},
      \{"chapter":"32","page":"3","applies_to":\{"aircraft":["G-POST","G-NEW"]}}]}
    """
  second = """
    \{"name":"R2","follows":"R1","pages":[
      \{"chapter":"05","page":"201A"},
      \{"chapter":"32","page":"2","applies_to":\{"with_modifications":["SB-1"]}}]}
    """

  expect revise(first).status() == 201
  tablet = new_tablet("bay-1")
  expect check_in(tablet, "G-POST", variants).status() == 200
  expect revise(second).status() == 201
  tablet
}

// Returns the field that's refused in a question about March 1.
fn unknown_in(filters: Str) -> Text {
  reply = inspector().get("/superseded?day=2027-03-01&{filters}")
  expect reply.status() == 422 and reply.text_at("error") == "unknown_name"
  reply.text_at("field")
}

test "a mistyped name is refused, and doesn't get an all-clear" {
  with_server(() => {
    _ = set_up_variants()
    move_clock(1h)
    expect durations_on(1, "&chapter=05") == ["bay-1 1h: 05/201A@R1 1h of 1h"]
    expect unknown_in("chapter=5") == "chapter"
    expect unknown_in("page=201a") == "page"
    expect unknown_in("revision=r1") == "revision"
    expect unknown_in("chapter=5&page=201a") == "chapter"

    // Each of these names was issued, but not together with the ones before it.
    expect unknown_in("manual=IPC&chapter=05") == "chapter"
    expect unknown_in("chapter=32&page=201A") == "page"
    expect unknown_in("chapter=32&page=1&revision=R2") == "revision"

    expect durations_on(1, "&manual=IPC").is_empty()
    expect durations_on(1, "&chapter=32&page=1&revision=R1").is_empty()
    expect inspector().get("/superseded?day=2027-02-28&chapter=05").int_at("items.size") == 0
    expect refusal(inspector().get("/superseded?day=2027-03-02&chapter=5")) == "400 day"
    expect unknown_in("manual=amm&chapter=5") == "manual"
  })
}

test "a temporary or deleted page was issued, but a made-up one wasn't, and a deletion is no issue" {
  with_server(() => {
    set_up_manual()
    _ = revise(`{"name":"R2","follows":"R1","deletes":[{"chapter":"05","page":"1"}]}`)
    _ = revise_temporarily(`{"name":"TR-1","pages":[{"chapter":"33","page":"4"}]}`)
    expect check_in(new_tablet("bay-1"), "G-PRE", "99/1@R1 32/9@R1 32/1@R9").status() == 200

    expect durations_on(1, "&chapter=05&page=1&revision=R1").is_empty()
    expect durations_on(1, "&chapter=33&page=4&revision=TR-1").is_empty()
    expect ["chapter=99", "page=9", "revision=R9", "revision=R2"].map(each => unknown_in(each))
      == ["chapter", "page", "revision", "revision"]
  })
}

// Returns each page that's reported for March 1, as "TABLET PAGE REASON by REVISION on AIRCRAFT".
fn reasons(filters: Str = "") -> List<Text> {
  reply = inspector().get("/superseded?day=2027-03-01{filters}")
  json.decode<List<Finding>>(reply.json_at("items")).flat_map(finding => finding.pages.map(each => {
    page = "{each.chapter}/{each.page}@{each.revision}"
    cause = "{each.reason.name} by {each.superseded_by else "nothing"}"
    "{finding.tablet} {page} {cause} on {each.aircraft.join(" ")}"
  }))
}

// Records the revision of that number, which deletes 32/3 for these aircraft in one entry.
fn delete_third_page(number: Int, aircraft: List<Text>) {
  body = """
    \{"name":"R{number}","follows":"R{number - 1}","deletes":[
      \{"chapter":"32","page":"3","applies_to":\{"aircraft":{json.encode(aircraft)}}}]}
    """
  expect revise(body).status() == 201
}

fn issue_fourth_page() {
  body = """
    \{"name":"TR-1","pages":[
      \{"chapter":"32","page":"4","applies_to":\{"with_modifications":["SB-1"]}}]}
    """
  expect revise_temporarily(body).status() == 201
}

fn incorporate_fourth_page() {
  body = """
    \{"name":"R6","follows":"R5","pages":[
      \{"chapter":"32","page":"2","applies_to":\{"with_modifications":["SB-1"]},
        "incorporates":[\{"page":"4","revision":"TR-1"}]}]}
    """
  expect revise(body).status() == 201
}

test "a page that one entry has ended for everyone is reported on any aircraft" {
  with_server(() => {
    first = set_up_variants()
    move_clock(1h)
    _ = check_in(first, "G-PRE", variants)
    move_clock(2h)
    _ = check_in(first, "G-PRE", "05/201A@R2 32/1@R1")
    expect durations_on(1, "&chapter=32") == ["bay-1 3h: 32/2@R1 3h of 3h"]
    expect reasons("&chapter=32") == ["bay-1 32/2@R1 replaced by R2 on G-POST G-PRE"]

    // Two narrower entries don't add up to one that's for everyone.
    second = new_tablet("bay-2")
    _ = check_in(second, "G-PRE", "32/3@R1")
    delete_third_page(3, ["G-POST"])
    delete_third_page(4, ["G-NEW"])
    move_clock(2h)
    expect durations_on(1, "&page=3").is_empty()
    delete_third_page(5, ["G-POST", "G-NEW"])
    move_clock(1h)
    expect durations_on(1, "&page=3") == ["bay-2 1h: 32/3@R1 1h of 1h"]
    expect reasons("&page=3") == ["bay-2 32/3@R1 deleted by R5 on G-PRE"]

    issue_fourth_page()
    expect chapters_in(check_in(second, "G-PRE", "32/4@TR-1 99/1@R1"))
      == "05 blocked +201A@R2, 32 blocked +1@R1 -4@TR-1, 99 blocked -1@R1"
    move_clock(2h)
    expect durations_on(1)[1] == "bay-2 1h: 32/3@R1 1h of 1h"
    expect unknown_in("chapter=99") == "chapter" and durations_on(1, "&revision=TR-1").is_empty()

    incorporate_fourth_page()
    move_clock(1h)
    expect durations_on(1, "&revision=TR-1") == ["bay-2 1h: 32/4@TR-1 1h of 1h"]
    expect reasons("&revision=TR-1") == ["bay-2 32/4@TR-1 incorporated by R6 on G-PRE"]
    expect json.decode<inventories.Inventory>(inspector().get("/aircraft/G-PRE/pages").body)
      == json.decode<inventories.Inventory>(inventory("G-PRE", "05/201A@R2 32/1@R1"))
  })
}

test "a tablet that had an ended page only on an aircraft that it wasn't for is reported" {
  with_server(() => {
    _ = set_up_variants()
    _ = check_in(new_tablet("bay-2"), "G-PRE", "32/2@R1 32/2@R2")
    move_clock(1h)
    expect reasons("&page=2")
      == ["bay-1 32/2@R1 replaced by R2 on G-POST", "bay-2 32/2@R1 replaced by R2 on G-PRE"]
  })
}

test "a finding's pages are in order, however the tablet listed them" {
  with_server(() => {
    _ = set_up_variants()
    delete_third_page(3, ["G-POST"])
    delete_third_page(4, ["G-NEW"])
    delete_third_page(5, ["G-POST", "G-NEW"])
    issue_fourth_page()
    incorporate_fourth_page()
    _ = check_in(new_tablet("bay-3"), "G-POST", "32/3@R1 32/2@R2 32/2@R1 05/201A@R1")
    move_clock(1h)
    expect reasons().filter(line => line.starts_with("bay-3")) == [
      "bay-3 05/201A@R1 replaced by R2 on G-POST",
      "bay-3 32/2@R1 replaced by R2 on G-POST",
      "bay-3 32/2@R2 replaced by R6 on G-POST",
      "bay-3 32/3@R1 deleted by R3 on G-POST",
    ]
  })
}

test "pages go by manual, chapter, page and revision as text, and a page's spells by time" {
  with_server(() => {
    set_up_fleet()
    _ = librarian().post("/manuals", `{"name":"IPC","title":"Parts catalog"}`)

    // Each pair is issued in the opposite order to the one that it sorts in.
    (manuals, numbers): ([Name; 2], [Name; 2]) = (["IPC", "AMM"], ["9", "10"])
    var held = List<ChapterPages>(), pages = List<RegularPage>(), expected = List<Text>()
    for chapter in numbers {
      pages.append(numbers.map(page => RegularPage { chapter, page }))
    }

    for manual in manuals {
      var follows: Name? = none
      for name in ["9", "10", "11"] {
        body = json.encode(Regular { name, follows, pages })
        expect librarian().post("/manuals/{manual}/revisions", body).status() == 201
        follows = name
      }

      for chapter in numbers {
        issues = numbers.flat_map(page => numbers.map(revision => IssueId { page, revision }))
        held.push(ChapterPages { manual, chapter, pages: issues })
        for issue in issues {
          for hour in [11, 9] {
            expected.push("{manual}/{chapter}/{issue.page}@{issue.revision} {hour}")
          }
        }
      }
    }

    tablet = new_tablet("bay-1")
    for chapters in [held, [], held] {
      _ = tablet.post("/check-ins", json.encode(inventories.Inventory {
        aircraft: "G-PRE",
        chapters,
      }))

      move_clock(1h)
    }

    found = inspector().get("/superseded?day=2027-03-01").json_at("items.0.pages")
    expect json.decode<List<HeldPage>>(found).map(each => {
      hour = each.from.seconds() / 3600 % 24
      "{each.manual}/{each.chapter}/{each.page}@{each.revision} {hour}"
    }) == expected.reversed()
  })
}

test "a page that was never issued, or is only for other aircraft, isn't reported" {
  with_server(() => {
    set_up_manual()
    _ = revise(
      `{"name":"R2","follows":"R1","pages":[{"chapter":"32","page":"3","applies_to":{"aircraft":["G-POST"]}}]}`
    )
    expect check_in(new_tablet("bay-1"), "G-PRE", "32/1@R9 32/3@R2 99/1@R1").status() == 200
    move_clock(1h)
    expect durations_on(1).is_empty()
  })
}

test "a revision that's dated ahead issues and supersedes nothing until its time" {
  with_server(() => {
    set_up_manual()
    _ = check_in(new_tablet("slow"), "G-PRE", first_edition)
    _ = revise(
      `{"name":"R2","follows":"R1","effective_at":"2027-03-01T12:00:00Z","pages":[{"chapter":"32","page":"1"},{"chapter":"33","page":"3","applies_to":{"without_modifications":["SB-1"]}}]}`
    )
    _ = check_in(new_tablet("early"), "G-POST", "33/3@R2")
    move_clock(2h)
    expect durations_on(1).is_empty()
    for (field, name) in [("chapter", "33"), ("page", "3"), ("revision", "R2")] {
      expect refusal(inspector().get("/superseded?day=2027-03-01&{field}={name}")) == "422 {field}"
    }

    move_clock(3h)
    expect durations_on(1) == ["early 2h: 33/3@R2 2h of 2h", "slow 2h: 32/1@R1 2h of 2h"]
    expect durations_on(1, "&revision=R2") == ["early 2h: 33/3@R2 2h of 2h"]
    expect inspector().get("/superseded?day=2027-03-01").text_at("items.1.pages.0.from")
      == "2027-03-01T12:00:00.000Z"
  })
}

test "a day in the future is refused, and one before the records is empty" {
  with_server(() => {
    expect refusal(inspector().get("/superseded?day=2027-03-02")) == "400 day"
    expect refusal(inspector().get("/superseded?day=9999-12-31")) == "400 day"
    expect inspector().get("/superseded?day=0000-01-01").int_at("items.size") == 0
  })
}

test "a tablet is reported if the clock is set back between a revision and its check-in" {
  with_server(() => {
    set_up_manual()
    tablet = new_tablet("bay-1")
    move_clock(3h)
    _ = revise(reissue)
    move_clock(-2h)
    _ = check_in(tablet, "G-PRE", first_edition)
    move_clock(1h)
    expect durations_on(1) == ["bay-1 1h: 32/1@R1 1h of 1h"]

    _ = check_in(tablet, "G-PRE", second_edition)
    move_clock(5h)
    reply = inspector().get("/superseded?day=2027-03-01")
    expect durations_on(1) == ["bay-1 1h: 32/1@R1 1h of 1h"]
    expect reply.text_at("items.0.pages.0.from").starts_with("2027-03-01T10:00")
    expect reply.text_at("items.0.pages.0.until").starts_with("2027-03-01T11:00")
  })
}

test "a tablet is reported if the clock is set back between its check-in and a revision" {
  with_server(() => {
    set_up_manual()
    tablet = new_tablet("bay-1")
    move_clock(3h)
    _ = check_in(tablet, "G-PRE", first_edition)
    move_clock(-2h)
    _ = revise(reissue)
    move_clock(1h)
    _ = check_in(tablet, "G-PRE", second_edition)
    expect durations_on(1) == ["bay-1 1h: 32/1@R1 1h of 1h"]
  })
}

test "setting the clock back doesn't blame a tablet that dropped a page before its revision" {
  with_server(() => {
    set_up_manual()
    tablet = new_tablet("bay-1")
    _ = check_in(tablet, "G-PRE", first_edition)
    move_clock(3h)
    _ = check_in(tablet, "G-PRE", "")
    move_clock(-2h)
    _ = revise(reissue)
    move_clock(5h)
    expect durations_on(1).is_empty()
  })
}

test "setting the clock back erases no finding, and the time that's repeated counts again" {
  with_server(() => {
    set_up_manual()
    tablet = new_tablet("bay-1")
    _ = revise(reissue)
    _ = check_in(tablet, "G-PRE", first_edition)
    move_clock(17h)
    _ = check_in(tablet, "G-PRE", first_edition)
    move_clock(-20h)  // from 02:00 on March 2 to 06:00 on March 1
    _ = check_in(tablet, "G-PRE", first_edition)
    move_clock(1h)
    _ = check_in(tablet, "G-PRE", second_edition)
    expect durations_on(1) == ["bay-1 16h: 32/1@R1 16h of 18h"]
    expect durations_on(2) == ["bay-1 2h: 32/1@R1 2h of 18h"]
    expect refusal(inspector().get("/superseded?day=2027-03-03")) == "400 day"
  })
}

// The store gives all of these changes one time, since it waits out a step of up to a minute.
test "a tablet is reported even if the clock shows no time between its check-ins" {
  with_server(() => {
    set_up_manual()
    tablet = new_tablet("bay-1")
    _ = revise(reissue)
    move_clock(-50s)
    _ = check_in(tablet, "G-PRE", first_edition)
    move_clock(30s)
    _ = check_in(tablet, "G-PRE", second_edition)
    kill()
    start([])
    expect inspector().get("/superseded?day=2027-03-01").int_at("items.0.seconds_on_day") == 1
  })
}
