// Asks the built server about a day in three large fleets whose pages differ by aircraft.
import io
import json
import tasks
import /test/support/api {
  AppliesTo, check_in, effective_list, findings_today, new_tablet, Page, patch, post, Revision,
  set_up_fleet,
}
import /test/support/running { with_new_server, with_server }
import ./support/big_manual { chapter_count, revise }

fn expect_findings(expected: [Text]) {
  started = Clock.monotonic()
  findings = findings_today()
  took = Clock.monotonic() - started
  Console.print("the inspector waited {took}")
  if took > 10s { panic("the inspector waited too long") }

  found = findings.flat_map(finding => finding.pages.map(each => {
    cause = "{each.reason} by {each.superseded_by else "nothing"}"
    "{finding.tablet} {each.chapter}/{each.page}@{each.revision} {cause}"
  }))

  if found.sorted() != expected.sorted() { panic("the findings are wrong") }
}

fn check_in_many(count: Size, inventory: Text) {
  _ = tasks.map(
    List.filled_by(count, i => "t-{i}"),
    max_tasks: 4,
    name => check_in(new_tablet(name), inventory),
  )
}

fn hold_old_page(aircraft: Str) {
  chapters = `[{"manual":"AMM","chapter":"3","pages":[{"page":"1","revision":"R1"}]}]`
  _ = check_in(new_tablet("bay-1"), `{"aircraft":"` + aircraft + `","chapters":` + chapters + "}")
}

const old_page: List<Text> = ["bay-1 3/1@R1 replaced by R2"]

fn with_pages_of_their_own() {
  fleet = List.filled_by(300, i => "G-{i.zero_pad(3)}")
  set_up_fleet(fleet)
  for number in 1..=8 { revise(number, _ => none) }
  hold_old_page("G-000")
  pages = fleet.flat_map(name => List.filled_by(chapter_count, chapter => Page {
    chapter: "{chapter}",
    page: "S{name}",
    applies_to: AppliesTo { aircraft: [name] },
  }))

  post("/manuals/AMM/temporary-revisions", json.encode(Revision { name: "TR-1", pages }))
  _ = tasks.map(fleet, max_tasks: 4, name => check_in(new_tablet("t-{name}"), effective_list(name)))
  expect_findings(old_page)
}

fn with_pages_reissued_for_another() {
  set_up_fleet(["G-A", "G-B"])
  revise(1, _ => none)
  check_in_many(1_000, effective_list("G-A"))
  hold_old_page("G-B")
  revise(2, _ => AppliesTo { aircraft: ["G-B"] })
  expect_findings(old_page)
}

fn with_pre_modification_pages() {
  set_up_fleet(["G-A", "G-B"])
  for number in 1..=4 {
    revise(number, page => if page % 4 == 0 {
      AppliesTo { without_modifications: ["SB"] }
    } else {
      none
    })
  }

  check_in_many(1_500, effective_list("G-A"))
  _ = check_in(new_tablet("bay-1"), effective_list("G-B"))
  expect_findings([])

  patch("/aircraft/G-B", `{"add_modifications":["SB"]}`)
  expect_findings(
    List.filled_by(12_500, i => "bay-1 {i / 250}/{i % 250 * 4}@R4 modification by nothing")
  )
}

fn main() {
  io.with_temp_folder(folder => {
    with_server(folder, with_pages_of_their_own)
    with_server(folder, () => expect_findings(old_page))
  })

  with_new_server(with_pages_reissued_for_another)
  with_new_server(with_pre_modification_pages)
}
