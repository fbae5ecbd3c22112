// What a librarian's revision says, and the changes that it makes to each page's history.
import json { Json }
import ./effectivity { Effectivity }
import ./names { Name }
import ./pages { Change, IssueId }

pub data Page is Json { chapter: Name, page: Name, applies_to: Effectivity = Effectivity {} }

// `incorporates` lists the chapter's temporary pages whose text has gone into this one. Only the
// aircraft that get this page lose those.
pub data RegularPage is Json {
  chapter: Name,
  page: Name,
  applies_to: Effectivity = Effectivity {},
  incorporates: List<IssueId> = [],
}

// Names a temporary page, by the temporary revision that brought it.
pub data Cancellation is Json {
  chapter: Name,
  page: Name,
  revision: Name,
  applies_to: Effectivity = Effectivity {},
}

// `follows` is the manual's latest regular revision, if it has one. Without it, a revision that was
// recorded out of order would replace newer pages with older ones.
pub data Regular is Json {
  name: Name,
  follows: Name? = none,
  pages: List<RegularPage> = [],
  deletes: List<Page> = [],
  cancels: List<Cancellation> = [],
}

pub data Temporary is Json { name: Name, pages: List<Page> = [], cancels: List<Cancellation> = [] }

pub data PageChange { chapter: Name, page: Name, change: Change }

fn Cancellation.change(self, by: Name, now: Moment) -> PageChange {
  change = Change { revision: by, at: now, action: :cancel(@revision), applies_to: @applies_to }
  PageChange { chapter: @chapter, page: @page, change }
}

pub fn Regular.changes(self, now: Moment) -> List<PageChange> {
  // **Only explicitly.** A change that removes a temporary page is one that the librarian listed.
  claim every made in result { is_asked_for(self, made) }

  var changes = @cancels.map(canceled => canceled.change(@name, now))

  // Deletions come before issues, so that a revision can narrow a page to fewer aircraft.
  for Page { chapter, page, applies_to } in @deletes {
    change = Change { revision: @name, at: now, action: :delete, applies_to }
    changes.push(PageChange { chapter, page, change })
  }

  for RegularPage { chapter, page, applies_to, incorporates } in @pages {
    issue = Change { revision: @name, at: now, action: :issue, applies_to }
    changes.push(PageChange { chapter, page, change: issue })
    for temporary in incorporates {
      change = Change { ..issue, action: :incorporate(temporary.revision) }
      changes.push(PageChange { chapter, page: temporary.page, change })
    }
  }

  changes
}

spec fn is_asked_for(sent: Regular, made: PageChange) -> Bool {
  match made.change.action {
    :cancel(revision) => any listed in sent.cancels {
      listed.chapter == made.chapter
        and listed.page == made.page
        and listed.revision == revision
        and listed.applies_to == made.change.applies_to
    }
    :incorporate(revision) => any listed in sent.pages {
      listed.chapter == made.chapter
        and listed.applies_to == made.change.applies_to
        and any temporary in listed.incorporates {
          temporary.page == made.page and temporary.revision == revision
        }
    }
    :issue | :delete => true
    :issue_temporary => false
  }
}

pub fn Temporary.changes(self, now: Moment) -> List<PageChange> {
  var changes = @cancels.map(canceled => canceled.change(@name, now))
  for Page { chapter, page, applies_to } in @pages {
    change = Change { revision: @name, at: now, action: :issue_temporary, applies_to }
    changes.push(PageChange { chapter, page, change })
  }

  changes
}
