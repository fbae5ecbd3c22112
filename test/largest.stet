// Runs the built server with bodies close to their limit of 16 MiB, and kills it along the way.
import exec
import json { Json }
import time
import web
import ./support/running { client, librarian_token, start }

// With names of 40 bytes, this many pages make a body of almost 16 MB.
const page_count = 150_000
const chapter_count = 100

// So does this many pages, if each lists 350 aircraft.
const wide_page_count = 1_000
const reissue_count = 6

const largest_reply = 128 << 20

data Aircraft is Json { registration: Text, manuals: List<Text>, modifications: List<Text> }
data AppliesTo is Json { aircraft: List<Text> }
data Page is Json { chapter: Text, page: Text, applies_to: AppliesTo? = none }

data Revision is Json {
  name: Text,
  follows: Text?,
  pages: List<Page>,
  effective_at: Moment? = none,
}

data Enrolled is Json { key: Text }
data Issue is Json { page: Text }
data Verdict is Json { status: Text, add: List<Issue>, remove: List<Issue> }
data Difference is Json { add: List<Issue>, remove: List<Issue> }
data Upcoming is Json { effective_at: Moment, chapters: List<Difference> }
data Preview is Json { upcoming: List<Upcoming> }
data Report is Json { expires_at: Moment, chapters: List<Verdict>, upcoming: List<Upcoming> }
data Finding is Json { tablet: Text, pages: List<Issue> }
data Findings is Json { items: List<Finding> }

// Issues every page.
fn revise(librarian: web.Client, number: Int, effective_at: Moment? = none) {
  pages = List.filled_by(page_count, i => Page {
    chapter: (i % chapter_count).zero_pad(40),
    page: i.zero_pad(40),
  })

  follows = if number == 1 { none } else { some((number - 1).zero_pad(40)) }
  revision = Revision { name: number.zero_pad(40), follows, pages, effective_at }
  _ = librarian.post_json<json.RawJson>("/manuals/AMM/revisions", json.encode(revision))
}

fn revise_widely(librarian: web.Client, number: Int, registration: Text) {
  applies_to = AppliesTo { aircraft: List.filled(350, registration) }
  pages = List.filled_by(wide_page_count, i => Page { chapter: "1", page: "{i}", applies_to })
  follows = if number == 1 { none } else { some("R{number - 1}") }
  revision = Revision { name: "R{number}", follows, pages }
  _ = librarian.post_json<json.RawJson>("/manuals/IPC/revisions", json.encode(revision))
}

fn check_in(tablet: web.Client, inventory: Str) -> Report {
  body: web.Body = :bytes("application/json", copy inventory.bytes)
  reply =
    tablet.request("/check-ins", web.Request { method: "POST", body, max_body: largest_reply })
  json.decode<Report>(reply.full_body())
}

fn move(librarian: web.Client, number: Int, effective_at: Moment) -> u16? {
  sent = json.object().put("effective_at", "{effective_at}").finish()
  body: web.Body = :bytes("application/json", copy sent.bytes)
  librarian.send("/manuals/AMM/revisions/{number.zero_pad(40)}", web.Request {
    method: "PATCH",
    body,
  }).status()
}

// Dates a third revision ahead, moves it and withdraws it. The tablet has the first.
fn date_ahead(librarian: web.Client, tablet: web.Client, inventory: Str) {
  due = Clock.now().round_down(1s) + 1h
  revise(librarian, 3, due + 1h)
  if move(librarian, 3, due) != 200 { panic("the revision wasn't moved") }
  told = check_in(tablet, inventory)
  [entry] = told.upcoming else panic("there should be one upcoming revision")
  if entry.chapters.sum(each => each.add.size + each.remove.size) != 2 * page_count {
    panic("the tablet wasn't told of every page to come")
  }

  if entry.effective_at != due { panic("the tablet wasn't told of the new time") }
  if move(librarian, 3, due - 1m) != 409 { panic("the revision was moved into an approval") }
  if told.expires_at != entry.effective_at { panic("the approval doesn't end with the revision") }
  reply = librarian.request("/aircraft/G-ABCD/upcoming", web.Request { max_body: largest_reply })
  if json.decode<Preview>(reply.full_body()).upcoming != told.upcoming {
    panic("staff and the tablet weren't told the same")
  }

  _ = librarian.request("/manuals/AMM/revisions/{3.zero_pad(40)}", web.Request { method: "DELETE" })
  if not librarian.get_json<Preview>("/aircraft/G-ABCD/upcoming").upcoming.is_empty() {
    panic("a withdrawn revision is still upcoming")
  }
}

fn main() {
  var server = start()
  librarian = client("{librarian_token}")
  _ = librarian.post_json<json.RawJson>("/manuals", `{"name":"AMM","title":"Maintenance manual"}`)
  aircraft = `{"registration":"G-ABCD","manuals":["AMM"],"modifications":[]}`
  _ = librarian.post_json<json.RawJson>("/aircraft", aircraft)

  revise(librarian, 1)
  tablet = client(librarian.post_json<Enrolled>("/tablets", `{"name":"bay-1"}`).key)
  inventory = librarian.get_json<json.RawJson>("/aircraft/G-ABCD/pages").text()
  first = check_in(tablet, inventory)
  if first.chapters.count(each => each.status == "current") != chapter_count {
    panic("the effective list isn't current")
  }

  revise(librarian, 2)
  _ = exec.stop(server, :kill, 0s)
  server = start()

  second = check_in(tablet, inventory)
  if second.chapters.sum(each => each.add.size + each.remove.size) != 2 * page_count {
    panic("the tablet wasn't told to replace every page")
  }

  today = time.date(Clock.now())
  reply = librarian.request("/superseded?day={today}", web.Request { max_body: largest_reply })
  [finding] =
    json.decode<Findings>(reply.full_body()).items else panic("there should be one tablet")
  if finding.pages.size != page_count { panic("some superseded pages are missing") }

  // It takes every page's history to find that this revision issued nothing.
  _ = librarian.post_json<json.RawJson>("/manuals/AMM/temporary-revisions", `{"name":"TR-1"}`)
  if librarian.send("/superseded?day={today}&revision=TR-1", web.Request {}).status() != 422 {
    panic("a revision with no pages got an all-clear")
  }

  date_ahead(librarian, tablet, inventory)

  // These pages' histories come to more than the store lets one change write.
  registration = 0.zero_pad(40)
  _ = librarian.post_json<json.RawJson>("/manuals", `{"name":"IPC","title":"Parts catalog"}`)
  other = Aircraft { registration, manuals: ["IPC"], modifications: [] }
  _ = librarian.post_json<json.RawJson>("/aircraft", json.encode(other))
  for number in 1..=reissue_count { revise_widely(librarian, number, registration) }
  effective = librarian.get_json<json.RawJson>("/aircraft/{registration}/pages").text()
  if effective.count("\"R{reissue_count}\"") != wide_page_count {
    panic("some pages aren't in their latest issue")
  }

  if exec.stop(server, :term, 30s) is not :exited(0) { panic("the server didn't stop cleanly") }
}
