// Helpers for the tests that run the real server on a simulated network, disk and clock.
import json { Json }
import time
import server/scenarios { Reply, TestClient, as_user, move_clock }
import ./inventories { Inventory }
import ./main
import ./pages { IssueId }
import ./upcoming { Upcoming }
import ./verdicts { Verdict }

pub fn with_server(scene: fn()) {
  scenarios.run(
    main.main,
    settings: [
      "LIBRARIAN_TOKENS=lena:token-of-lena-for-tests",
      "INSPECTOR_TOKENS=ivan:token-of-ivan-for-tests",
    ],
    scene,
  )
}

pub fn with_token(name: Str, token: Str) -> TestClient {
  as_user(name).with_header("authorization", "Bearer {token}")
}

pub fn librarian() -> TestClient { with_token("lena", "token-of-lena-for-tests") }
pub fn inspector() -> TestClient { with_token("ivan", "token-of-ivan-for-tests") }

// Adds the manual AMM, the modification SB-1, and two aircraft, of which only G-POST has SB-1.
pub fn set_up_fleet() {
  for (path, body) in [
    ("/manuals", `{"name":"AMM","title":"Maintenance manual"}`),
    ("/modifications", `{"name":"SB-1","title":"Carbon brakes"}`),
    ("/aircraft", `{"registration":"G-PRE","manuals":["AMM"],"modifications":[]}`),
    ("/aircraft", `{"registration":"G-POST","manuals":["AMM"],"modifications":["SB-1"]}`),
  ] {
    expect librarian().post(path, body).status() == 201
  }
}

// Returns a refusal's status and the field that it names.
pub fn refusal(reply: Reply) -> Text { "{reply.status()} {reply.text_at("field")}" }

// Returns a refusal's status and its error's code.
pub fn error_in(reply: Reply) -> Text { "{reply.status()} {reply.text_at("error")}" }

pub fn revise(body: Str) -> Reply { librarian().post("/manuals/AMM/revisions", body) }

pub fn revise_temporarily(body: Str) -> Reply {
  librarian().post("/manuals/AMM/temporary-revisions", body)
}

pub fn withdraw_revision(name: Str) -> Reply { librarian().delete("/manuals/AMM/revisions/{name}") }

pub fn move_revision(name: Str, time: Str) -> Reply {
  librarian()
    .patch("/manuals/AMM/revisions/{name}", json.object().put("effective_at", time).finish())
}

// What staff see of a manual's revisions, and of a tablet.
pub fn listed(manual: Str) -> Reply { inspector().get("/manuals/{manual}/revisions") }
pub fn shown(tablet: Str) -> Reply { inspector().get("/tablets/{tablet}") }

// Sets up the fleet, and issues pages 1 and 2 of chapter 32 and page 1 of chapter 05, as R1.
pub fn set_up_manual() {
  set_up_fleet()
  expect revise("""
    \{"name":"R1","pages":[
      \{"chapter":"32","page":"1"},\{"chapter":"32","page":"2"},\{"chapter":"05","page":"1"}]}
    """)
      .status()
    == 201
}

// A smaller hangar, in which G-A and G-B use AMM, and R1 has issued just 32/1. Returns the tablet
// bay-1.
pub fn set_up_one_page() -> TestClient {
  for (path, body) in [
    ("/manuals", `{"name":"AMM","title":"Maintenance manual"}`),
    ("/aircraft", `{"registration":"G-A","manuals":["AMM"],"modifications":[]}`),
    ("/aircraft", `{"registration":"G-B","manuals":["AMM"],"modifications":[]}`),
    ("/manuals/AMM/revisions", `{"name":"R1","pages":[{"chapter":"32","page":"1"}]}`),
  ] {
    expect librarian().post(path, body).status() == 201
  }

  new_tablet("bay-1")
}

// Returns a client that has the new tablet's key.
pub fn new_tablet(name: Str) -> TestClient {
  with_token(
    name,
    librarian().post("/tablets", json.object().put("name", name).finish()).text_at("key"),
  )
}

// Builds a check-in from pages of AMM, each written as CHAPTER/PAGE@REVISION.
pub fn inventory(aircraft: Str, held: Str) -> Text {
  var chapters = Map<Text, List<Text>>()
  for word in held.words() {
    [chapter, page, revision] = word.replace("@", "/").split('/').list() else panic("a bad page")
    chapters.get_or_insert(chapter, [])
      .push(json.object().put("page", page).put("revision", revision).finish())
  }

  entries = chapters.map((chapter, pages) => {
    `{"manual":"AMM","chapter":"` + chapter + `","pages":[` + pages.join(",") + "]}"
  })

  `{"aircraft":"` + aircraft + `","chapters":[` + entries.join(",") + "]}"
}

pub fn check_in(tablet: TestClient, aircraft: Str, held: Str) -> Reply {
  tablet.post("/check-ins", inventory(aircraft, held))
}

// What `set_up_manual` issues.
pub const first_edition = "05/1@R1 32/1@R1 32/2@R1"

// A revision of that, and what a tablet should hold afterward.
pub const reissue = `{"name":"R2","follows":"R1","pages":[{"chapter":"32","page":"1"}]}`
pub const second_edition = "05/1@R1 32/1@R2 32/2@R1"

// The same revision, dated ahead.
pub fn reissue_at(time: Str) -> Text {
  `{"name":"R2","follows":"R1","pages":[{"chapter":"32","page":"1"}],"effective_at":"` + time + `"}`
}

// Returns the aircraft's effective list, with each page as CHAPTER/PAGE@REVISION.
pub fn effective(registration: Str) -> Text {
  list = json.decode<Inventory>(inspector().get("/aircraft/{registration}/pages").body)
  list.chapters
    .flat_map(each => each.pages.map(issue => "{each.chapter}/{issue.page}@{issue.revision}"))
    .join(" ")
}

// Writes a reply's chapters as in "05 current, 32 blocked +1@R2 -1@R1".
pub fn chapters_in(reply: Reply) -> Text {
  json.decode<List<Verdict>>(reply.json_at("chapters"))
    .map(each => "{each.chapter} {each.status.name}{signed(each.add, each.remove)}")
    .join(", ")
}

fn signed(add: [IssueId], remove: [IssueId]) -> Text {
  added = add.map(issue => " +{issue.page}@{issue.revision}")
  removed = remove.map(issue => " -{issue.page}@{issue.revision}")
  (added + removed).join("")
}

// Writes each of a reply's upcoming revisions as in "AMM R2 03-02T06:00: 05 -1@R1, 32 +3@R2".
pub fn upcoming_in(reply: Reply) -> List<Text> {
  json.decode<List<Upcoming>>(reply.json_at("upcoming")).map(entry => {
    time = "{entry.effective_at}"
    chapters = entry.chapters.map(each => "{each.chapter}{signed(each.add, each.remove)}")
    "{entry.manual} {entry.revision} {time[5..16]}: {chapters.join(", ")}"
  })
}

pub fn preview(registration: Str) -> List<Text> {
  upcoming_in(inspector().get("/aircraft/{registration}/upcoming"))
}

// Times are written as "02T06:00", for a day of March 2027.
pub fn in_full(short: Str) -> Text { "2027-03-{short}:00Z" }

pub fn time_at(reply: Reply, field: Str) -> Text {
  reply.text_at(field).trim_prefix("2027-03-")[..8]
}

pub data WallClock { now: Text = "01T09:00" }

pub fn WallClock.set(edit self, to: Str) {
  (was, next) = (time.parse(in_full(@now)), time.parse(in_full(to)))
  move_clock((next else panic("a bad time")) - (was else panic("a bad time")))
  @now = to
}

// What a test that runs over several days keeps from one step to the next.
pub data Hangar {
  bay_1: TestClient,
  bay_2: TestClient,
  bay_3: TestClient,
  clock: WallClock = WallClock {},
}

pub fn Hangar.new() -> Hangar {
  Hangar { bay_1: new_tablet("bay-1"), bay_2: new_tablet("bay-2"), bay_3: new_tablet("bay-3") }
}

data Held is Json {
  chapter: Text,
  page: Text,
  revision: Text,
  reason: Text,
  superseded_by: Text,
  from: Text,
}

data Finding is Json { tablet: Text, pages: List<Held> }

// Writes each spell of that day as in "bay-1 32/1@R1 replaced by R2 from 02T06:00".
pub fn spells_on(day: Int) -> List<Text> {
  reply = inspector().get("/superseded?day=2027-03-{day.zero_pad(2)}")
  json.decode<List<Finding>>(reply.json_at("items")).flat_map(finding => finding.pages.map(each => {
    issue = "{each.chapter}/{each.page}@{each.revision}"
    "{finding.tablet} {issue} {each.reason} by {each.superseded_by} from {each.from[8..16]}"
  }))
}
