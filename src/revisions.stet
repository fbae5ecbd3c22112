// What a librarian's revision says, and the changes that it makes to each page's history.
import json { Json }
import ./effectivity { Effectivity }
import ./names { Name }
import ./pages { Change }

pub data Page is Json { chapter: Name, page: Name, applies_to: Effectivity = Effectivity {} }

// `follows` is the manual's latest regular revision, if it has one. Without it, a revision that was
// recorded out of order would replace newer pages with older ones.
pub data Regular is Json {
  name: Name,
  follows: Name? = none,
  pages: List<Page> = [],
  deletes: List<Page> = [],
}

pub data PageChange { chapter: Name, page: Name, change: Change }

// Deletions come first, so that one revision can delete a page and issue it for fewer aircraft.
pub fn Regular.changes(self, now: Moment) -> List<PageChange> {
  @deletes.map(page => page.change(@name, now, :delete))
    + @pages.map(page => page.change(@name, now, :issue))
}

fn Page.change(self, revision: Name, at: Moment, action: pages.Action) -> PageChange {
  PageChange {
    chapter: @chapter,
    page: @page,
    change: Change { revision, at, action, applies_to: @applies_to },
  }
}
