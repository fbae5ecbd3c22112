// What a librarian's revision says, and the changes that it makes to each page's history.
part proofs/revisions

import json { Json }
import ./effectivity { Aircraft, Effectivity }
import ./names { Name }
import ./pages { Action, Change, IssueId }

pub data Page is Json { chapter: Name, page: Name, applies_to: Effectivity = Effectivity {} }

// `incorporates` lists the chapter's temporary pages whose text has gone into this one. Only the
// aircraft that get this page lose those.
pub data RegularPage is Json {
  chapter: Name,
  page: Name,
  applies_to: Effectivity = Effectivity {},
  incorporates: List<IssueId> = [],
}

// Names a temporary page, by the temporary revision that brought it.
pub data Cancellation is Json {
  chapter: Name,
  page: Name,
  revision: Name,
  applies_to: Effectivity = Effectivity {},
}

// `follows` is the manual's latest regular revision, if it has one. Without it, a revision that was
// recorded out of order would replace newer pages with older ones.
pub data Regular is Json {
  name: Name,
  follows: Name? = none,
  effective_at: Moment? = none,
  pages: List<RegularPage> = [],
  deletes: List<Page> = [],
  cancels: List<Cancellation> = [],
}

pub data Temporary is Json { name: Name, pages: List<Page> = [], cancels: List<Cancellation> = [] }

pub data PageChange { chapter: Name, page: Name, change: Change }

fn Page.change(self, action: Action, by: Name, now: Moment, effective_at: Moment?) -> PageChange {
  change = Change { revision: by, at: now, action, applies_to: @applies_to, effective_at }
  PageChange { chapter: @chapter, page: @page, change }
}

fn Cancellation.change(self, by: Name, now: Moment, effective_at: Moment?) -> PageChange {
  action = Action.cancel(@revision)
  change = Change { revision: by, at: now, action, applies_to: @applies_to, effective_at }
  PageChange { chapter: @chapter, page: @page, change }
}

pub fn Regular.changes(self, now: Moment) -> List<PageChange> {
  // **Only explicitly.** Each change is one that the librarian listed.
  claim every made in result { made.is_by(@name, now, @effective_at) and @asks_for(made) }

  // **Nothing is lost.** Each change that the librarian listed is made.
  claim every made: PageChange {
    if made.is_by(@name, now, @effective_at) and @asks_for(made) { result.has(made) }
  }

  claim has_issues_last(result.map(each => each.change))

  var changes = @cancels.map(canceled => canceled.change(@name, now, @effective_at))

  // Deletions come before issues, so that a revision can narrow a page to fewer aircraft.
  changes.append(@deletes.map(deleted => deleted.change(:delete, @name, now, @effective_at)))

  for done, RegularPage { chapter, page, applies_to, incorporates } in @pages {
    invariant every made: PageChange {
      if made.is_by(@name, now, @effective_at) and @asks_for(made) {
        changes.has(made) or any at in done..@pages.size { @pages[at].asks_for(made) }
      }
    }

    issue = Change {
      revision: @name,
      at: now,
      action: :issue,
      applies_to,
      effective_at: @effective_at,
    }

    changes.push(PageChange { chapter, page, change: issue })
    for temporary in incorporates {
      change = Change { ..issue, action: :incorporate(temporary.revision) }
      changes.push(PageChange { chapter, page: temporary.page, change })
    }
  }

  changes
}

pub fn Temporary.changes(self, now: Moment) -> List<PageChange> {
  // **Just what was listed,** with nothing lost.
  claim every made in result { made.is_by(@name, now, none) and @asks_for(made) }
  claim every made: PageChange {
    if made.is_by(@name, now, none) and @asks_for(made) { result.has(made) }
  }

  claim has_issues_last(result.map(each => each.change))

  @cancels.map(canceled => canceled.change(@name, now, none))
    + @pages.map(page => page.change(:issue_temporary, @name, now, none))
}

pub spec fn PageChange.is_by(self, revision: Name, at: Moment, effective_at: Moment?) -> Bool {
  @change.revision == revision and @change.at == at and @change.effective_at == effective_at
}

spec fn PageChange.is_for(self, chapter: Name, page: Name, applies_to: Effectivity) -> Bool {
  @chapter == chapter and @page == page and @change.applies_to == applies_to
}

spec fn lists(pages: [Page], made: PageChange) -> Bool {
  any listed in pages { made.is_for(listed.chapter, listed.page, listed.applies_to) }
}

spec fn lists_canceled(cancels: [Cancellation], revision: Name, made: PageChange) -> Bool {
  any listed in cancels {
    listed.revision == revision and made.is_for(listed.chapter, listed.page, listed.applies_to)
  }
}

spec fn RegularPage.asks_for(self, made: PageChange) -> Bool {
  match made.change.action {
    :issue => made.is_for(@chapter, @page, @applies_to)
    :incorporate(revision) => any temporary in @incorporates {
      temporary.revision == revision and made.is_for(@chapter, temporary.page, @applies_to)
    }
    else => false
  }
}

pub spec fn Regular.asks_for(self, made: PageChange) -> Bool {
  match made.change.action {
    :issue | :incorporate(_) => any listed in @pages { listed.asks_for(made) }
    :delete => lists(@deletes, made)
    :cancel(revision) => lists_canceled(@cancels, revision, made)
    :issue_temporary => false
  }
}

pub spec fn Temporary.asks_for(self, made: PageChange) -> Bool {
  match made.change.action {
    :issue_temporary => lists(@pages, made)
    :cancel(revision) => lists_canceled(@cancels, revision, made)
    :issue | :delete | :incorporate(_) => false
  }
}

pub spec fn changes_to(changes: [PageChange], chapter: Name, page: Name) -> [Change] {
  changes.filter(each => (each.chapter, each.page) == (chapter, page)).map(each => each.change)
}

// A revision never deletes or cancels a page that it has just issued.
spec fn has_issues_last(changes: [Change]) -> Bool {
  every later in 0..changes.size {
    every earlier in 0..later {
      not (changes[earlier].is_issue() and changes[later].action is :delete | :cancel(_))
    }
  }
}
