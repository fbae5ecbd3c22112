// Has librarians make changes while a large revision waits and many tablets check in at once.
import json
import tasks
import web
import /test/support/api {
  call, delete, effective_list, get, Issue, move_revision, new_tablet, patch, post, Report,
  set_up_fleet, Verdict,
}
import /test/support/running { with_new_server }
import ./support/big_manual { chapter_count, revise }

type Change = temporary_page | modification | postponement

const one_page = `{"name":"TR-1","pages":[{"chapter":"3","page":"1"}]}`

// Records R1 to R4, and returns this many tablets.
fn set_up(count: Size) -> List<web.Client> {
  set_up_fleet(["G-A"])
  for number in 1..=4 { revise(number, _ => none) }
  List.filled_by(count, i => new_tablet("t-{i}"))
}

fn rush(tablets: [web.Client], inventory: Text) -> List<List<u8>> {
  started = Clock.monotonic()
  replies = tasks.map(tablets, tablet => call(tablet, "POST", "/check-ins", inventory))
  Console.print("{tablets.size} check-ins took {Clock.monotonic() - started}")
  replies
}

fn promptly<E>(write: fn() fails E) {
  started = Clock.monotonic()
  write()
  took = Clock.monotonic() - started
  Console.print("a librarian waited {took}")
  if took > 1s { panic("a librarian was held up") }
}

fn Change.make(self, due: Moment) {
  match self {
    :temporary_page => post("/manuals/AMM/temporary-revisions", one_page)
    :modification => patch("/aircraft/G-A", `{"add_modifications":["SB"]}`)
    :postponement => if move_revision("R5", due + 24h) != 200 { panic("R5 wasn't moved") }
  }
}

fn Change.check(self, report: Report) {
  if report.upcoming.map(entry => entry.revision) != ["R5"] { panic("a tablet wasn't told of R5") }
  lacks_it = Verdict {
    chapter: "3",
    status: "blocked",
    add: [Issue { page: "1", revision: "TR-1" }],
    remove: [],
  }

  right = report.chapters.count(
    each => each.status == "current" or (self is :temporary_page and each == lacks_it)
  )
  if right != chapter_count { panic("a verdict is wrong") }
}

fn change_during_rush(change: Change) {
  tablets = set_up(100)
  inventory = effective_list("G-A")
  due = Clock.now() + 24h * 7
  revise(5, _ => none, due)
  (replies, _) = tasks.all(
    () => rush(tablets, inventory),
    () => {
      _ = tasks.sleep(1s)
      promptly(() => change.make(due))
      _ = tasks.sleep(4s)
      promptly(() => post("/manuals/IPC/temporary-revisions", one_page))
    },
  )

  for reply in replies { change.check(json.decode<Report>(reply)) }
}

fn withdraw_during_rush() {
  tablets = set_up(200)
  inventory = effective_list("G-A")
  due = Clock.now() + 18s
  revise(5, _ => none, due)
  _ = tasks.sleep(due - 15s - Clock.now())
  _ = tasks.all(
    () => rush(tablets, inventory),
    () => {
      _ = tasks.sleep(1s)
      promptly(() => post("/manuals/AMM/temporary-revisions", one_page))
      _ = tasks.sleep(due - 8s - Clock.now())
      promptly(() => delete("/manuals/AMM/revisions/R5"))
      _ = tasks.sleep(9s)
    },
  )

  listed = json.parse(get("/manuals/AMM/revisions"))
  if listed.at("items").item(4).at("status").text() != "withdrawn" { panic("R5 wasn't withdrawn") }
  now = effective_list("G-A")
  if now == inventory or now.replace(`{"page":"1","revision":"TR-1"},`, "") != inventory {
    panic("the list should have just R4's pages and TR-1's")
  }
}

fn main() {
  for change in Change.all { with_new_server(() => change_during_rush(change)) }
  with_new_server(withdraw_during_rush)
}
