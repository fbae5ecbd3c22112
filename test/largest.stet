// Runs the built server with bodies close to their limit of 16 MiB, and kills it along the way.
import exec
import json { Json }
import time
import web
import ./support/api {
  AppliesTo, check_in, delete, effective_list, findings_today, librarian, move_revision, new_tablet,
  Page, post, Revision, set_up_fleet, upcoming_for,
}
import ./support/largest_manual { chapter_count, page_count, revise }
import ./support/running { start, stop }

// This many pages make a body of almost 16 MB, if each lists 350 aircraft.
const wide_page_count = 1_000
const reissue_count = 6

data Aircraft is Json { registration: Text, manuals: List<Text>, modifications: List<Text> }

fn revise_widely(number: Int, registration: Text) {
  applies_to = AppliesTo { aircraft: List.filled(350, registration) }
  pages = List.filled_by(wide_page_count, i => Page { chapter: "1", page: "{i}", applies_to })
  follows = if number == 1 { none } else { some("R{number - 1}") }
  revision = Revision { name: "R{number}", follows, pages }
  post("/manuals/IPC/revisions", json.encode(revision))
}

// Dates a third revision ahead, moves it and withdraws it. The tablet has the first.
fn date_ahead(tablet: web.Client, inventory: Str) {
  due = Clock.now().round_down(1s) + 1h
  revise(3, due + 1h)
  name = 3.zero_pad(40)
  if move_revision(name, due) != 200 { panic("the revision wasn't moved") }
  told = check_in(tablet, inventory)
  [entry] = told.upcoming else panic("there should be one upcoming revision")
  if entry.chapters.sum(each => each.add.size + each.remove.size) != 2 * page_count {
    panic("the tablet wasn't told of every page to come")
  }

  if entry.effective_at != due { panic("the tablet wasn't told of the new time") }
  if move_revision(name, due - 1m) != 409 { panic("the revision was moved into an approval") }
  if told.expires_at != entry.effective_at { panic("the approval doesn't end with the revision") }
  if upcoming_for("G-ABCD") != told.upcoming { panic("staff and the tablet weren't told the same") }

  delete("/manuals/AMM/revisions/{name}")
  if not upcoming_for("G-ABCD").is_empty() { panic("a withdrawn revision is still upcoming") }
}

fn main() {
  var server = start()
  set_up_fleet(["G-ABCD"])

  revise(1)
  tablet = new_tablet("bay-1")
  inventory = effective_list("G-ABCD")
  first = check_in(tablet, inventory)
  if first.chapters.count(each => each.status == "current") != chapter_count {
    panic("the effective list isn't current")
  }

  revise(2)
  _ = exec.stop(server, :kill, 0s)
  server = start()

  second = check_in(tablet, inventory)
  if second.chapters.sum(each => each.add.size + each.remove.size) != 2 * page_count {
    panic("the tablet wasn't told to replace every page")
  }

  [finding] = findings_today() else panic("there should be one tablet")
  if finding.pages.size != page_count { panic("some superseded pages are missing") }

  // It takes every page's history to find that this revision issued nothing.
  post("/manuals/AMM/temporary-revisions", `{"name":"TR-1"}`)
  today = time.date(Clock.now())
  if librarian().send("/superseded?day={today}&revision=TR-1", web.Request {}).status() != 422 {
    panic("a revision with no pages got an all-clear")
  }

  date_ahead(tablet, inventory)

  // These pages' histories come to more than the store lets one change write.
  registration = 0.zero_pad(40)
  other = Aircraft { registration, manuals: ["IPC"], modifications: [] }
  post("/aircraft", json.encode(other))
  for number in 1..=reissue_count { revise_widely(number, registration) }
  effective = effective_list(registration)
  if effective.count("\"R{reissue_count}\"") != wide_page_count {
    panic("some pages aren't in their latest issue")
  }

  stop(server)
}
