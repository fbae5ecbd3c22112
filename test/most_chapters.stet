// Sends the built server a check-in with as many chapters as fit in 16 MiB, and then drops them.
// The store's rules look at each chapter that a check-in adds or drops.
import json
import ./support/api {
  Chapter, check_in, effective_list, Inventory, Issue, new_tablet, set_up_fleet,
}
import ./support/largest_manual { chapter_count, revise }
import ./support/running { start, stop }

// This many chapters of one page each make a body of almost 16 MB.
const thin_chapter_count = 210_000

fn thin_chapters() -> Text {
  chapters = List.filled_by(thin_chapter_count, i => {
    Chapter { manual: "AMM", chapter: "{i}", pages: [Issue { page: "1", revision: "R1" }] }
  })

  json.encode(Inventory { aircraft: "G-ABCD", chapters })
}

fn main() {
  server = start()
  set_up_fleet(["G-ABCD"])
  revise(1)

  tablet = new_tablet("bay-1")
  inventory = effective_list("G-ABCD")
  _ = check_in(tablet, inventory)

  if check_in(tablet, thin_chapters()).chapters.size != thin_chapter_count + chapter_count {
    panic("some chapters have no verdict")
  }

  if check_in(tablet, inventory).chapters.size != chapter_count {
    panic("some chapters weren't dropped")
  }

  stop(server)
}
