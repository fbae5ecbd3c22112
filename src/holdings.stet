// Records what each tablet says that it holds, and reads that back.
import json { Json }
import sha256
import ./names { Name }
import ./pages { ChapterId, IssueId, PagesByChapter }
import ./refusals
import ./state { CheckIn, Digest, State }
import ./verdicts { Approval }

pub data ChapterPages is Json { manual: Name, chapter: Name, pages: List<IssueId> }

// An aircraft's effective list and a tablet's check-in both have this shape.
pub data Inventory is Json { aircraft: Name, chapters: List<ChapterPages> }

// The pages that a tablet holds in one chapter, in order and without repeats.
pub type PageList { digest: Digest, pages: List<IssueId> }

// Sorts and hashes each chapter's pages. That's done ahead of the change, which other writers wait
// for. A chapter with no pages is left out.
pub fn page_lists(chapters: [ChapterPages]) -> Map<ChapterId, PageList> {
  var lists = Map<ChapterId, PageList>(), seen = Set<ChapterId>()
  for at, each in chapters {
    id = ChapterId { manual: each.manual, chapter: each.chapter }
    if not seen.add(id) {
      fail refusals.inconsistent("chapters[{at}]", "that chapter is listed twice")
    }

    if each.pages.is_empty() { continue }

    var pages = each.pages.sorted()
    pages.dedup()
    lists[id] = PageList { digest: sha256.sha256(json.encode(pages)), pages }
  }

  lists
}

pub fn record(
  edit state: State,
  tablet: Name,
  aircraft: Name,
  lists: Map<ChapterId, PageList>,
  approval: Approval,
) -> CheckIn {
  if not state.aircraft.has(aircraft) {
    fail refusals.unknown("aircraft", "there's no such aircraft")
  }

  var chapters = Map<ChapterId, Digest>()
  for id, list in lists {
    if not state.page_lists.has(list.digest) { state.page_lists.insert(list.digest, list.pages) }
    chapters[id] = list.digest
  }

  check_in = CheckIn { aircraft, chapters, approval }
  state.check_ins.put(tablet, check_in)
  check_in
}

pub fn pages_in(state: State, digest: Digest) -> List<IssueId> {
  state.page_lists.get(digest) else panic("a page list is never removed")
}

pub fn held_at(state: State, check_in: CheckIn) -> PagesByChapter {
  Map.of_pairs(check_in.chapters.map((id, digest) => (copy id, pages_in(state, digest))))
}
