// Sends the built server a check-in with as many chapters as fit in 16 MiB, and then drops them.
// The store's rules look at each chapter that a check-in adds or drops.
import exec
import json { Json }
import web
import ./support/running { client, librarian_token, start }

// This many chapters of one page each make a body of almost 16 MB.
const thin_chapter_count = 210_000
const chapter_count = 100

data Page is Json { chapter: Text, page: Text }
data Revision is Json { name: Text, pages: List<Page> }
data Enrolled is Json { key: Text }
data Verdict is Json { status: Text }
data Report is Json { chapters: List<Verdict> }

fn count_verdicts(tablet: web.Client, inventory: Str) -> Int {
  body: web.Body = :bytes("application/json", copy inventory.bytes)
  reply = tablet.request("/check-ins", web.Request { method: "POST", body, max_body: 128 << 20 })
  json.decode<Report>(reply.full_body()).chapters.size
}

fn thin_chapters() -> Text {
  chapters = List.filled_by(thin_chapter_count, i => {
    `{"manual":"AMM","chapter":"` + "{i}" + `","pages":[{"page":"1","revision":"R1"}]}`
  })

  `{"aircraft":"G-ABCD","chapters":[` + chapters.join(",") + "]}"
}

fn main() {
  server = start()
  librarian = client("{librarian_token}")
  _ = librarian.post_json<json.RawJson>("/manuals", `{"name":"AMM","title":"Maintenance manual"}`)
  aircraft = `{"registration":"G-ABCD","manuals":["AMM"],"modifications":[]}`
  _ = librarian.post_json<json.RawJson>("/aircraft", aircraft)

  pages = List.filled_by(150_000, i => Page {
    chapter: (i % chapter_count).zero_pad(40),
    page: i.zero_pad(40),
  })

  _ = librarian.post_json<json.RawJson>("/manuals/AMM/revisions", json.encode(Revision {
    name: 1.zero_pad(40),
    pages,
  }))

  tablet = client(librarian.post_json<Enrolled>("/tablets", `{"name":"bay-1"}`).key)
  inventory = librarian.get_json<json.RawJson>("/aircraft/G-ABCD/pages").text()
  _ = count_verdicts(tablet, inventory)

  if count_verdicts(tablet, thin_chapters()) != thin_chapter_count + chapter_count {
    panic("some chapters have no verdict")
  }

  if count_verdicts(tablet, inventory) != chapter_count { panic("some chapters weren't dropped") }
  if exec.stop(server, :term, 30s) is not :exited(0) { panic("the server didn't stop cleanly") }
}
