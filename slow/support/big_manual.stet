// A built server whose manual AMM has 50 chapters of 1,000 pages.
import exec
import io
import json { Json }
import web
import /test/support/running { client, librarian_token }

pub const chapter_count = 50
const pages_per_chapter = 1_000
const largest_reply = 128 << 20

pub fn with_new_server<E>(scene: fn() fails E) {
  io.with_temp_folder(folder => with_server(folder, scene))
}

pub fn with_server<E>(folder: Path, scene: fn() fails E) {
  server = running.start(folder: folder)
  scene()
  if exec.stop(server, :term, 30s) is not :exited(0) { panic("the server didn't stop cleanly") }
}

pub fn librarian() -> web.Client { client("{librarian_token}") }

// Returns the reply's body, and fails unless its status is 2xx.
pub fn call(caller: web.Client, method: Literal, path: Url, sent: Str = "") -> List<u8> {
  body: web.Body = :bytes("application/json", sent.bytes)
  caller.request(path, web.Request { method, body, max_body: largest_reply }).full_body()
}

pub fn get(path: Url) -> List<u8> {
  librarian().request(path, web.Request { max_body: largest_reply }).full_body()
}

pub fn post(path: Url, sent: Str) { _ = call(librarian(), "POST", path, sent) }

// Adds the manuals AMM and IPC, the modification SB, and these aircraft, which use AMM.
pub fn set_up_fleet(registrations: [Text]) {
  post("/manuals", `{"name":"AMM","title":"Maintenance manual"}`)
  post("/manuals", `{"name":"IPC","title":"Parts catalog"}`)
  post("/modifications", `{"name":"SB","title":"Carbon brakes"}`)
  for name in registrations {
    post("/aircraft", `{"manuals":["AMM"],"modifications":[],"registration":"` + name + `"}`)
  }
}

pub data AppliesTo is Json { aircraft: List<Text>? = none, without_modifications: List<Text> = [] }
pub data Page is Json { chapter: Text, page: Text, applies_to: AppliesTo? }

pub data Revision is Json {
  name: Text,
  follows: Text? = none,
  effective_at: Moment? = none,
  pages: List<Page>,
}

// Issues every page, for the aircraft that `applies_to` gives for its number.
pub fn revise(number: Int, applies_to: fn(Int) -> AppliesTo?, effective_at: Moment? = none) {
  pages = List.filled_by(chapter_count * pages_per_chapter, i => {
    page = i % pages_per_chapter
    Page { chapter: "{i / pages_per_chapter}", page: "{page}", applies_to: applies_to(page) }
  })

  follows = if number == 1 { none } else { some("R{number - 1}") }
  post("/manuals/AMM/revisions", json.encode(Revision {
    name: "R{number}",
    follows,
    effective_at,
    pages,
  }))
}

data Enrolled is Json { key: Text }

pub fn new_tablet(name: Str) -> web.Client {
  client(librarian().post_json<Enrolled>("/tablets", json.object().put("name", name).finish()).key)
}

pub fn effective_list(registration: Str) -> Text {
  get("/aircraft/{registration}/pages").utf8_lossy()
}
