// Gives the manual AMM 50 chapters of 1,000 pages.
import json
import /test/support/api { AppliesTo, Page, post, Revision }

pub const chapter_count = 50
const pages_per_chapter = 1_000

// Issues every page, for the aircraft that `applies_to` gives for its number.
pub fn revise(number: Int, applies_to: fn(Int) -> AppliesTo?, effective_at: Moment? = none) {
  pages = List.filled_by(chapter_count * pages_per_chapter, i => {
    page = i % pages_per_chapter
    Page { chapter: "{i / pages_per_chapter}", page: "{page}", applies_to: applies_to(page) }
  })

  follows = if number == 1 { none } else { some("R{number - 1}") }
  post("/manuals/AMM/revisions", json.encode(Revision {
    name: "R{number}",
    follows,
    effective_at,
    pages,
  }))
}
