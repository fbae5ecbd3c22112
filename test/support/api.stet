// The calls that the scripts make to the built server, and the JSON that they send and get back.
import json { Json }
import settings
import time
import web
import ./running { librarian_token }

pub data AppliesTo is Json {
  aircraft: List<Text>? = none,
  without_modifications: List<Text>? = none,
}

pub data Page is Json { chapter: Text, page: Text, applies_to: AppliesTo? = none }

pub data Revision is Json {
  name: Text,
  follows: Text? = none,
  effective_at: Moment? = none,
  pages: List<Page>,
}

pub data Issue is Json { page: Text, revision: Text }
pub data Chapter is Json { manual: Text, chapter: Text, pages: List<Issue> }
pub data Inventory is Json { aircraft: Text, chapters: List<Chapter> }

pub data Verdict is Json { chapter: Text, status: Text, add: List<Issue>, remove: List<Issue> }
pub data Difference is Json { add: List<Issue>, remove: List<Issue> }
pub data Upcoming is Json { revision: Text, effective_at: Moment, chapters: List<Difference> }
pub data Report is Json { expires_at: Moment, chapters: List<Verdict>, upcoming: List<Upcoming> }

pub data Held is Json {
  chapter: Text,
  page: Text,
  revision: Text,
  reason: Text,
  superseded_by: Text?,
}

pub data Finding is Json { tablet: Text, pages: List<Held> }

data Enrolled is Json { key: Text }
data Preview is Json { upcoming: List<Upcoming> }
data Findings is Json { items: List<Finding> }

const largest_reply = 128 << 20

fn client(token: Text) -> web.Client {
  url = settings.url("URL") else panic("URL isn't set")
  web.Client { site: web.site(url), auth: web.bearer_from_secret(copy token, url), timeout: 60s }
}

pub fn librarian() -> web.Client { client("{librarian_token}") }

// Returns the reply's body, and fails unless its status is 2xx.
pub fn call(caller: web.Client, method: Literal, path: Url, sent: Str) -> List<u8> {
  body: web.Body = :bytes("application/json", sent.bytes)
  caller.request(path, web.Request { method, body, max_body: largest_reply }).full_body()
}

// This is for a call that may be refused.
pub fn status_of(caller: web.Client, method: Literal, path: Url, sent: Str) -> u16? {
  body: web.Body = :bytes("application/json", sent.bytes)
  caller.send(path, web.Request { method, body }).status()
}

// These four call as the librarian.
pub fn get(path: Url) -> List<u8> {
  librarian().request(path, web.Request { max_body: largest_reply }).full_body()
}

pub fn post(path: Url, sent: Str) { _ = call(librarian(), "POST", path, sent) }
pub fn patch(path: Url, sent: Str) { _ = call(librarian(), "PATCH", path, sent) }

pub fn delete(path: Url) {
  _ = librarian().request(path, web.Request { method: "DELETE" })
}

// Adds the manuals AMM and IPC, the modification SB, and these aircraft, which use AMM.
pub fn set_up_fleet(registrations: [Text]) {
  post("/manuals", `{"name":"AMM","title":"Maintenance manual"}`)
  post("/manuals", `{"name":"IPC","title":"Parts catalog"}`)
  post("/modifications", `{"name":"SB","title":"Carbon brakes"}`)
  for name in registrations {
    post("/aircraft", `{"manuals":["AMM"],"modifications":[],"registration":"` + name + `"}`)
  }
}

pub fn new_tablet(name: Str) -> web.Client {
  client(librarian().post_json<Enrolled>("/tablets", json.object().put("name", name).finish()).key)
}

pub fn effective_list(registration: Str) -> Text {
  get("/aircraft/{registration}/pages").utf8_lossy()
}

pub fn check_in(tablet: web.Client, inventory: Str) -> Report {
  json.decode<Report>(call(tablet, "POST", "/check-ins", inventory))
}

// Moves a revision of AMM, and returns the reply's status.
pub fn move_revision(name: Str, effective_at: Moment) -> u16? {
  sent = json.object().put("effective_at", "{effective_at}").finish()
  status_of(librarian(), "PATCH", "/manuals/AMM/revisions/{name}", sent)
}

pub fn upcoming_for(registration: Str) -> List<Upcoming> {
  json.decode<Preview>(get("/aircraft/{registration}/upcoming")).upcoming
}

pub fn findings_today() -> List<Finding> {
  json.decode<Findings>(get("/superseded?day={time.date(Clock.now())}")).items
}
