// The body of a check-in, and the sorted lists of pages that are made from it.
import json { Json }
import sha256
import ./names { Name }
import ./pages { ChapterId, IssueId, PagesByChapter }
import ./refusals
import ./state { Digest }

pub data ChapterPages is Json { manual: Name, chapter: Name, pages: List<IssueId> }

// An aircraft's effective list and a tablet's check-in both have this shape.
pub data Inventory is Json { aircraft: Name, chapters: List<ChapterPages> }

pub spec fn is_among(chapters: [ChapterPages], id: ChapterId, issue: IssueId) -> Bool {
  any each in chapters {
    each.manual == id.manual and each.chapter == id.chapter and each.pages.has(issue)
  }
}

pub spec fn Inventory.has_just(self, held: PagesByChapter) -> Bool {
  every id: ChapterId, issue: IssueId {
    pages.is_listed(held, id, issue) == is_among(@chapters, id, issue)
  }
}

// The pages that a tablet holds in one chapter, in order and without repeats.
pub type PageList { pub readonly digest: Digest, pub readonly pages: List<IssueId> }

// A check-in that has been read, and is ready to be saved.
pub data Arrival { tablet: Name, aircraft: Name, lists: Map<ChapterId, PageList> }

// Sorts and hashes each chapter's pages. That's done ahead of the change, which other writers wait
// for. A chapter with no pages is left out.
pub fn page_lists(chapters: [ChapterPages]) -> Map<ChapterId, PageList> {
  claim if succeeds {
    every id: ChapterId, issue: IssueId {
      is_in(result, id, issue) == is_among(chapters, id, issue)
    }
  }

  var lists = Map<ChapterId, PageList>(), seen = Set<ChapterId>()
  for at, each in chapters {
    invariant every id: ChapterId {
      if lists.has(id) { seen.has(id) }
    }

    invariant every id: ChapterId, issue: IssueId {
      is_in(lists, id, issue) == is_among(chapters[..at], id, issue)
    }

    id = ChapterId { manual: each.manual, chapter: each.chapter }
    if not seen.add(id) {
      fail refusals.inconsistent("chapters[{at}]", "that chapter is listed twice")
    }

    if each.pages.is_empty() { continue }

    var issues = each.pages.sorted()
    issues.dedup()
    lists[id] = PageList { digest: sha256.sha256(json.encode(issues)), pages: issues }
  }

  lists
}

pub spec fn is_in(lists: Map<ChapterId, PageList>, id: ChapterId, issue: IssueId) -> Bool {
  lists.get(id) is some(list) and list.pages.has(issue)
}

pub fn pages_of(lists: Map<ChapterId, PageList>) -> PagesByChapter {
  claim every id: ChapterId, issue: IssueId {
    pages.is_listed(result, id, issue) == is_in(lists, id, issue)
  }

  var chapters = PagesByChapter()
  for id, list in lists { chapters[id] = list.pages }
  chapters
}
