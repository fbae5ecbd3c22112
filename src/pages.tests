const unmodified = Aircraft { registration: "G-PRE", modifications: Set() }
const modified = Aircraft { registration: "G-POST", modifications: Set.of<Name>(["SB-1"]) }

const post_modification = Effectivity { with_modifications: ["SB-1"] }

fn change(revision: Name, action: Action, applies_to: Effectivity = Effectivity {}) -> Change {
  Change { revision, at: Moment.epoch(), action, applies_to }
}

test "a reissue replaces the page only for the aircraft that it applies to" {
  history = [change("R1", :issue), change("R2", :issue, post_modification)]
  expect effective_issues(history, unmodified) == ["R1"]
  expect effective_issues(history, modified) == ["R2"]
}

test "a deleted page doesn't fall back to an older issue" {
  history = [change("R1", :issue), change("R2", :issue), change("R3", :delete, post_modification)]
  expect effective_issues(history, unmodified) == ["R2"]
  expect effective_issues(history, modified).is_empty()
}

test "a temporary page outlasts a reissue or a deletion of its page" {
  (regular, temporary) = (change("R1", :issue), change("TR-1", :issue_temporary))
  expect effective_issues([regular, temporary], modified) == ["R1", "TR-1"]
  expect effective_issues([regular, temporary, change("R2", :issue)], modified) == ["TR-1", "R2"]
  expect effective_issues([regular, temporary, change("R2", :delete)], modified) == ["TR-1"]
}

test "incorporating or canceling removes just the temporary page that's named" {
  action = each(Action.incorporate("TR-1"), Action.cancel("TR-1"))
  history = [
    change("TR-1", :issue_temporary),
    change("TR-2", :issue_temporary),
    change("R2", action, post_modification),
  ]
  expect effective_issues(history, modified) == ["TR-2"]
  expect effective_issues(history, unmodified) == ["TR-1", "TR-2"]
}

test "an aircraft has to meet every condition" {
  both = Effectivity { aircraft: ["G-PRE"], with_modifications: ["SB-1"] }
  expect not both.covers(unmodified) and not both.covers(modified)
  pre_modification = Effectivity { without_modifications: ["SB-1"] }
  expect pre_modification.covers(unmodified) and not pre_modification.covers(modified)
}
