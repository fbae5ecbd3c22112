// Has a faulty tablet fill the built server's memory. Librarians have to be able to go on, or the
// other tablets would still be told that their pages are current. Then this does what README.md
// tells an operator to.
import exec
import json
import web
import ./support/api {
  Chapter, check_in, delete, Inventory, Issue, new_tablet, post, set_up_fleet, status_of,
}
import ./support/running { start, stop }

fn inventory(pages: List<Issue>) -> Text {
  json.encode(Inventory {
    aircraft: "G-ABCD",
    chapters: [Chapter { manual: "AMM", chapter: "32", pages }],
  })
}

fn made_up_inventory(round: Int) -> Text {
  inventory(List.filled_by(5_000, i => Issue {
    page: i.zero_pad(40),
    revision: round.zero_pad(40),
  }))
}

// Lists new pages each time, until that's refused for want of room.
fn fill_memory(tablet: web.Client) {
  for round in 0..400 {
    if status_of(tablet, "POST", "/check-ins", made_up_inventory(round)) == 507 { return }
  }

  panic("the memory never filled up")
}

fn main() {
  var server = start([exec.EnvVar { name: "STET_MEMORY", value: "200M" }])
  set_up_fleet(["G-ABCD"])
  first = `{"name":"R1","pages":[{"chapter":"32","page":"1"}]}`
  post("/manuals/AMM/revisions", first)

  held = inventory([Issue { page: "1", revision: "R1" }])
  sound = new_tablet("sound")
  _ = check_in(sound, held)
  fill_memory(new_tablet("faulty"))

  temporary = `{"name":"TR-1","pages":[{"chapter":"32","page":"1"}]}`
  post("/manuals/AMM/temporary-revisions", temporary)
  second = `{"name":"R2","follows":"R1","pages":[{"chapter":"32","page":"1"}]}`
  post("/manuals/AMM/revisions", second)
  post("/modifications", `{"name":"SB-1","title":"Carbon brakes"}`)

  [verdict] = check_in(sound, held).chapters else panic("there's one chapter")
  if verdict.status != "blocked" or verdict.add.size != 2 { panic("the revisions had no effect") }

  delete("/tablets/faulty")
  stop(server)
  server = start([exec.EnvVar { name: "STET_MEMORY", value: "600M" }])

  // These are more than the old limit had room for, even after a restart.
  for round in 400..460 { _ = check_in(sound, made_up_inventory(round)) }

  [updated] = check_in(sound, inventory(verdict.add)).chapters else panic("there's one chapter")
  if updated.status != "current" { panic("the revisions were lost") }
  stop(server)
}
