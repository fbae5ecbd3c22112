// Gives the manual AMM as many pages as fit in one revision, with the longest names.
import json
import ./api { Page, post, Revision }

// With names of 40 bytes, this many pages make a body of almost 16 MB.
pub const page_count = 150_000
pub const chapter_count = 100

// Issues every page.
pub fn revise(number: Int, effective_at: Moment? = none) {
  pages = List.filled_by(page_count, i => Page {
    chapter: (i % chapter_count).zero_pad(40),
    page: i.zero_pad(40),
  })

  follows = if number == 1 { none } else { some((number - 1).zero_pad(40)) }
  revision = Revision { name: number.zero_pad(40), follows, pages, effective_at }
  post("/manuals/AMM/revisions", json.encode(revision))
}
