// Has a faulty tablet fill the built server's memory. Librarians have to be able to go on, or the
// other tablets would still be told that their pages are current. Then this does what README.md
// tells an operator to.
import exec
import json { Json }
import web
import ./support/running { client, librarian_token, start }

data Issue is Json { page: Text, revision: Text }
data Chapter is Json { manual: Text, chapter: Text, pages: List<Issue> }
data Inventory is Json { aircraft: Text, chapters: List<Chapter> }
data Enrolled is Json { key: Text }
data Verdict is Json { status: Text, add: List<Issue> }
data Report is Json { chapters: List<Verdict> }

fn inventory(pages: List<Issue>) -> Text {
  json.encode(Inventory {
    aircraft: "G-ABCD",
    chapters: [Chapter { manual: "AMM", chapter: "32", pages }],
  })
}

fn made_up_inventory(round: Int) -> Text {
  inventory(List.filled_by(5_000, i => Issue {
    page: i.zero_pad(40),
    revision: round.zero_pad(40),
  }))
}

// Lists new pages each time, until that's refused for want of room.
fn fill_memory(tablet: web.Client) {
  for round in 0..400 {
    body: web.Body = :bytes("application/json", copy made_up_inventory(round).bytes)
    sent = tablet.send("/check-ins", web.Request { method: "POST", body })
    if sent.status() == 507 { return }
  }

  panic("the memory never filled up")
}

fn main() {
  var server = start([exec.EnvVar { name: "STET_MEMORY", value: "200M" }])
  librarian = client("{librarian_token}")
  _ = librarian.post_json<json.RawJson>("/manuals", `{"name":"AMM","title":"Maintenance manual"}`)
  aircraft = `{"registration":"G-ABCD","manuals":["AMM"],"modifications":[]}`
  _ = librarian.post_json<json.RawJson>("/aircraft", aircraft)
  first = `{"name":"R1","pages":[{"chapter":"32","page":"1"}]}`
  _ = librarian.post_json<json.RawJson>("/manuals/AMM/revisions", first)

  held = inventory([Issue { page: "1", revision: "R1" }])
  sound = client(librarian.post_json<Enrolled>("/tablets", `{"name":"sound"}`).key)
  _ = sound.post_json<Report>("/check-ins", held)
  fill_memory(client(librarian.post_json<Enrolled>("/tablets", `{"name":"faulty"}`).key))

  temporary = `{"name":"TR-1","pages":[{"chapter":"32","page":"1"}]}`
  _ = librarian.post_json<json.RawJson>("/manuals/AMM/temporary-revisions", temporary)
  second = `{"name":"R2","follows":"R1","pages":[{"chapter":"32","page":"1"}]}`
  _ = librarian.post_json<json.RawJson>("/manuals/AMM/revisions", second)
  _ = librarian.post_json<json.RawJson>("/modifications", `{"name":"SB-1","title":"Carbon brakes"}`)

  [verdict] = sound.post_json<Report>("/check-ins", held).chapters else panic("there's one chapter")
  if verdict.status != "blocked" or verdict.add.size != 2 { panic("the revisions had no effect") }

  _ = librarian.request("/tablets/faulty", web.Request { method: "DELETE" })
  if exec.stop(server, :term, 30s) is not :exited(0) { panic("the server didn't stop cleanly") }
  server = start([exec.EnvVar { name: "STET_MEMORY", value: "600M" }])

  // These are more than the old limit had room for, even after a restart.
  for round in 400..460 {
    _ = sound.post_json<Report>("/check-ins", made_up_inventory(round))
  }

  [updated] = sound.post_json<Report>("/check-ins", inventory(verdict.add)).chapters
    else panic("there's one chapter")
  if updated.status != "current" { panic("the revisions were lost") }
  if exec.stop(server, :term, 30s) is not :exited(0) { panic("the server didn't stop cleanly") }
}
