// What an inspector's question costs, as logs and fleets grow. inspection.tests has its answers.
import sim
import time
import ./by_hand
import ./effective_lists
import ./effectivity { Effectivity }
import ./inventories { ChapterPages }
import ./revisions { Regular, RegularPage }

// Builds years of history for one tablet, which would take too long through the server. Each change
// comes an hour after the last. R2 has replaced R1's page 1 in chapters 05 and 32.
type Years { state: State, now: Moment = Moment.epoch() }

fn Years.new() -> Years {
  var years = Years { state: by_hand.new_state() }
  for aircraft in ["G-A", "G-B"] { years.modify(aircraft, "SB-1") }
  for name in ["R1", "R2"] {
    pages = [RegularPage { chapter: "05", page: "1" }, RegularPage { chapter: "32", page: "1" }]
    years.now += 1h
    years.issue(name, pages)
  }

  years
}

// Gives the aircraft this modification, and fifty that never change.
fn Years.modify(edit self, aircraft: Name, modification: Name) {
  modifications = List.filled_by<Name>(50, i => "AD-{i}") + [modification]
  @now += 1h
  by_hand.configure(edit @state, @now, aircraft, ["AMM"], modifications)
}

fn Years.issue(edit self, name: Name, take pages: List<RegularPage>) {
  by_hand.revise(edit @state, @now, Regular { name, pages })
}

// Page 1 of the chapter, in that revision's issue.
fn first_page(chapter: Name, revision: Name) -> ChapterPages {
  ChapterPages { manual: "AMM", chapter, pages: [IssueId { page: "1", revision }] }
}

fn Years.check_in(edit self, aircraft: Name, held: [ChapterPages]) {
  @now += 1h
  _ = by_hand.check_in(edit @state, @now, "bay-1", aircraft, held)
}

// Begins a new day, on which the tablet holds R1's page of chapter 32 for an hour. It has that
// revision's page of chapter 05 throughout.
fn Years.slip(edit self, chapter_05: Name) -> time.Date {
  @check_in("G-A", [first_page("05", chapter_05), first_page("32", "R2")])
  day = time.date(@now + 24h)
  @now = day.start_of_day()
  for revision in ["R1", "R2"] {
    @check_in("G-A", [first_page("05", chapter_05), first_page("32", revision)])
  }

  @now += 24h
  day
}

// Each spell is "CHAPTER HOURS_ON_DAY of HOURS". `cost` is the bytes that were allocated, which
// stands for both memory and time, since reading a row's names allocates them.
data Asked { spells: List<Text>, cost: Int }

fn Years.ask(self, day: time.Date) -> Asked {
  state = Frozen.of(copy @state)
  question = Question { day, manual: none, chapter: none, page: none, revision: none }
  var pages = List<HeldPage>()
  cost = sim.bytes_allocated(() => {
    pages = answer(state, question).items.flat_map(finding => finding.pages)
  })

  Asked {
    spells: pages.map(
      page => "{page.chapter} {page.seconds_on_day / 3600} of {page.seconds / 3600}"
    ),
    cost,
  }
}

test "a tablet that has often switched between modified aircraft doesn't hold up an inspector" {
  var years = Years()
  for i in 0..100 {
    for aircraft in ["G-A", "G-B"] {
      years.modify(aircraft, "SB-{i}")
      years.check_in(aircraft, [first_page("32", "R2")])
    }
  }

  day = years.slip("R2")
  asked = years.ask(day)
  expect asked.spells == ["32 1 of 1"] and asked.cost < 200_000
}

test "a faulty tablet that has made up chapters doesn't hold up an inspector" {
  var years = Years()
  for i in 0..10 {
    years.check_in("G-A", List.filled_by(1_000, j => first_page("{i}-{j}", "R1")))
  }

  day = years.slip("R2")
  asked = years.ask(day)
  expect asked.spells == ["32 1 of 1"] and asked.cost < 200_000
}

// Each way in which the logs that an inspector's answer comes from can grow.
type Growth = reassign | modify | swap_page | make_up_page | make_up_chapter

fn Years.grow(edit self, kinds: [Growth], rounds: Int, chapter_05: Name) {
  var aircraft: Name = "G-A"
  for round in 0..rounds {
    var held: List<ChapterPages> = [first_page("05", chapter_05), first_page("32", "R2")]
    for kind in kinds {
      match kind {
        :reassign => aircraft = if round % 2 == 0 { "G-B" } else { "G-A" }
        :modify => @modify(aircraft, "SB-{round}")
        :swap_page => held[1].pages[0].revision = if round % 2 == 0 { "R1" } else { "R2" }
        :make_up_page => held[1].pages[0].revision = "X{round}"
        :make_up_chapter => held.push(first_page("X{round}", "R1"))
      }
    }

    @check_in(aircraft, held)
  }
}

fn each_growth() -> List<Growth> { Set.of([each(Growth.all), each(Growth.all)]).keys() }

test "what happened long before a day adds nothing to the cost of asking about it" {
  kinds = each_growth()
  costs = [50, 500].map(rounds => {
    var years = Years()
    years.grow(kinds, rounds, "R2")
    day = years.slip("R2")
    asked = years.ask(day)
    expect asked.spells == ["32 1 of 1"]
    asked.cost
  })

  expect costs[1] < costs[0] * 3 / 2
}

test "what happened after a day, or during a long spell, costs no more than in proportion" {
  (kinds, chapter_05) = (each_growth(), each<Name>("R1", "R2"))
  costs = [20, 200].map(rounds => {
    var years = Years()
    years.check_in("G-A", [first_page("05", chapter_05)])
    first_held = years.now
    years.grow(kinds, rounds, chapter_05)
    day = years.slip(chapter_05)
    years.grow(kinds, rounds, chapter_05)

    asked = years.ask(day)
    throughout = "05 24 of {(years.now - first_held).seconds() / 3600}"
    expect asked.spells
      == if chapter_05 == "R1" { [throughout, "32 1 of 1"] } else { ["32 1 of 1"] }
    asked.cost
  })

  // The window widens in jumps, so the cost of a round varies by a factor of a little over two.
  expect costs[1] < costs[0] * 25
}

// Who an issue of a page is for. G-X has no tablet.
type Audience = all | g_x | some_of_the_fleet | modified | unmodified

fn Audience.applies_to(self) -> Effectivity {
  match self {
    :all => Effectivity {}
    :g_x => Effectivity { aircraft: ["G-X"] }
    :some_of_the_fleet => Effectivity { aircraft: ["G-0", "G-1"] }
    :modified => Effectivity { with_modifications: ["SB-1"] }
    :unmodified => Effectivity { without_modifications: ["SB-1"] }
  }
}

// Each edition has an audience for its even pages, and one for its odd ones.
data Mix { editions: [[Audience; 2]; 3], has_own_pages: Bool, begins_on_a_spare: Bool }

// On one day, each aircraft gets a tablet with its effective list. Every other aircraft has SB-1.
// A tablet may come from a spare that's like its aircraft. The pages are then reissued for the
// spares.
fn Mix.fleet(self, tablets: Size, page_count: Size) -> Years {
  var years = Years()
  years.modify("G-X", "SB-0")
  fleet = List.filled_by<Name>(tablets, i => "G-{i}")
  spares: List<Name> = ["S-0", "S-1"]
  for i, aircraft in spares + fleet { years.modify(aircraft, "SB-{i % 2}") }
  for number, edition in @editions {
    years.issue("E{number}", every_page(page_count, edition.map(each => each.applies_to())))
  }

  if @has_own_pages {
    years.issue("OWN", fleet.map(aircraft => {
      RegularPage {
        chapter: "33",
        page: aircraft,
        applies_to: Effectivity { aircraft: [aircraft] },
      }
    }))
  }

  for i, aircraft in fleet {
    configuration = years.state.aircraft.get(aircraft) else panic("it was added")
    due = effective_lists.effective_list(years.state, aircraft, configuration).chapters
    held = due.map((id, pages) => ChapterPages { manual: id.manual, chapter: id.chapter, pages })
    if @begins_on_a_spare {
      _ = by_hand.check_in(edit years.state, years.now, aircraft, spares[i % 2], held)
    }

    _ = by_hand.check_in(edit years.state, years.now, aircraft, aircraft, held)
  }

  years.issue("LAST", every_page(page_count, [Effectivity { aircraft: spares }]))
  _ = years.state.clock.advance(years.now + 1m)
  years
}

fn every_page(count: Size, audiences: [Effectivity]) -> List<RegularPage> {
  List.filled_by(count, i => RegularPage {
    chapter: "33",
    page: "{i}",
    applies_to: audiences[i % audiences.size],
  })
}

test "however a fleet is mixed, a current tablet costs no more in a larger manual" (mix: Mix) {
  per_tablet = [10, 100].map(page_count => {
    costs = [4, 16].map(tablets => {
      years = mix.fleet(tablets, page_count)
      asked = years.ask(time.date(years.now))
      expect asked.spells.is_empty()
      asked.cost
    })

    (costs[1] - costs[0]) / 12
  })

  expect per_tablet[1] < per_tablet[0] * 3 / 2
}
