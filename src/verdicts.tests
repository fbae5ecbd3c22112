const approval = Approval { granted_at: Moment.epoch() + 1h, expires_at: Moment.epoch() + 25h }

// Page 1 of chapter 32, in the issues of these revisions.
fn chapter_with(revisions: [Name]) -> PagesByChapter {
  var chapters = PagesByChapter()
  for revision in revisions {
    chapters.get_or_insert(ChapterId { manual: "AMM", chapter: "32" }, [])
      .push(IssueId { page: "1", revision })
  }

  chapters
}

fn verdict_on(effective: [Name], held: [Name], now: Moment = approval.granted_at) -> Text {
  clock = LogClock { now, reading: now }
  [verdict] = judge(chapter_with(effective), chapter_with(held), approval, clock)
    else panic("there's one chapter")
  added = verdict.add.map(issue => " +{issue.revision}")
  removed = verdict.remove.map(issue => " -{issue.revision}")
  "{verdict.status.name}{(added + removed).join("")}"
}

test "a chapter is current only on an exact match, in any order" {
  expect verdict_on(["R2", "TR-1"], ["TR-1", "R2"]) == "current"
  expect verdict_on(["R2", "TR-1"], ["R2"]) == "blocked +TR-1"
  expect verdict_on(["R2"], ["R2", "TR-1"]) == "blocked -TR-1"
  expect verdict_on(["R2"], ["R1"]) == "blocked +R2 -R1"
}

test "a chapter that only one side has is blocked" {
  expect verdict_on(["R1"], []) == "blocked +R1"
  expect verdict_on([], ["R1"]) == "blocked -R1"
}

test "an approval lasts from the check-in until just before it expires" {
  expect verdict_on(["R1"], ["R1"], approval.expires_at - 1ms) == "current"
  expect verdict_on(["R1"], ["R1"], approval.expires_at) == "blocked"
  expect verdict_on(["R1"], ["R1"], approval.granted_at - 1ms) == "blocked"
}
