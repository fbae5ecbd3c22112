import ./by_hand { at }
import ./effectivity { Effectivity }

fn hours(from: Int, until: Int) -> Span { Span { from: at(from), until: at(until) } }

fn change(
  n: Int,
  revision: Name,
  action: Action,
  applies_to: Effectivity = Effectivity {},
) -> Change {
  Change { revision, at: at(n), action, applies_to }
}

fn serving(span: Span, registration: Name, modifications: [Name] = []) -> Period<Aircraft> {
  Period { span, value: Aircraft { registration, modifications: Set.of(modifications) } }
}

test "a spell runs from the first revision that ended the page until the tablet dropped it" {
  history = [change(0, "R1", :issue), change(3, "R2", :issue), change(5, "R3", :delete)]
  assignments = [serving(hours(0, 99), "G-A")]
  ended = Ending { at: at(3), reason: :replaced, by: "R2" }
  expect spells_by_history(history, "R1", [hours(1, 7)], assignments)
    == [Spell { span: hours(3, 7), ending: ended, aircraft: ["G-A"] }]
  expect spells_by_history(history, "R1", [hours(1, 3)], assignments).is_empty()
  expect spells_by_history(history, "R1", [hours(4, 5), hours(8, 9)], assignments)
      .map(spell => spell.span)
    == [hours(4, 5), hours(8, 9)]
  expect spells_by_history(history, "R2", [hours(4, 9)], assignments)[0].ending.reason is :deleted
  expect spells_by_history(history, "R9", [hours(1, 9)], assignments).is_empty()
}

test "a page is superseded only while the tablet serves an aircraft that it has ended for" {
  history = [
    change(0, "R1", :issue),
    change(1, "R2", :issue, Effectivity { aircraft: ["G-A", "G-B"] }),
  ]
  assignments = [
    serving(hours(2, 3), "G-A"),
    serving(hours(3, 4), "G-B"),
    serving(hours(4, 5), "G-C"),
    serving(hours(5, 6), "G-A"),
  ]
  found = spells_by_history(history, "R1", [hours(2, 6)], assignments)
  expect found.map(spell => (spell.span, spell.aircraft.join(" ")))
    == [(hours(2, 4), "G-A G-B"), (hours(5, 6), "G-A")]
}

test "a modification supersedes a page that's for aircraft without it" {
  history = [change(0, "R1", :issue, Effectivity { without_modifications: ["SB-1"] })]
  assignments = [serving(hours(0, 4), "G-A"), serving(hours(4, 9), "G-A", ["SB-1"])]
  expect spells_by_history(history, "R1", [hours(1, 6)], assignments)
      .map(spell => (spell.span, spell.ending.reason))
    == [(hours(4, 6), Reason.modification)]
}

test "a temporary page is superseded when it's named, and not when its page is reissued" {
  (action, reason) = each(
    (Action.incorporate("TR-1"), Reason.incorporated),
    (Action.cancel("TR-1"), Reason.canceled),
  )
  history = [change(0, "TR-1", :issue_temporary), change(2, "R2", :issue), change(4, "R3", action)]
  expect spells_by_history(history, "TR-1", [hours(1, 6)], [serving(hours(0, 9), "G-A")])[0].ending
    == Ending { at: at(4), reason, by: "R3" }
}

test "an entry ends a page for other aircraft only if it's no narrower than the issue" {
  (a, ab) = (Effectivity { aircraft: ["G-A"] }, Effectivity { aircraft: ["G-A", "G-B"] })
  one = Effectivity { with_modifications: ["SB-1"] }
  two = Effectivity { with_modifications: ["SB-2", "SB-1"] }
  without = Effectivity { ..one, without_modifications: ["SB-2"] }
  for (issue, entry, is_for_all) in [
    (ab, Effectivity { aircraft: ["G-B", "G-C", "G-A", "G-A"] }, true),
    (ab, a, false),
    (one, ab, false),
    (Effectivity { ..one, aircraft: ["G-A"] }, ab, true),
    (two, one, true),
    (one, two, false),
    (without, one, true),
    (without, without, true),
    (one, without, false),
    (without, two, false),
  ] {
    history = [change(0, "R1", :issue, issue), change(2, "R2", :delete, entry)]
    found = spells_by_history(history, "R1", [hours(1, 6)], [serving(hours(0, 9), "G-Z")])
    expect found.map(spell => spell.span) == if is_for_all { [hours(2, 6)] } else { [] }
  }
}

test "the reason is the first entry that ended the page, for everyone or for the aircraft" {
  issue =
    change(0, "R1", :issue, Effectivity { aircraft: ["G-A"], without_modifications: ["SB-1"] })
  (everyone, own) = (issue.applies_to, Effectivity { aircraft: ["G-B"] })
  (first, second) = each((everyone, own), (own, everyone))
  history = [issue, change(2, "R2", :delete, first), change(2, "R2", :issue, second)]
  expect spells_by_history(history, "R1", [hours(1, 6)], [serving(hours(0, 9), "G-B")])[0].ending
    == Ending { at: at(2), reason: :deleted, by: "R2" }
  expect spells_by_history(
    history,
    "R1",
    [hours(3, 6)],
    [serving(hours(0, 9), "G-B", ["SB-1"])],
  )[0].ending.reason is :modification
}

test "an end for all doesn't shorten a spell in an old history whose dates are out of order" {
  only_a = Effectivity { aircraft: ["G-A"] }
  history = [
    change(0, "R1", :issue, only_a),
    change(5, "R2", :issue, only_a),
    change(3, "R3", :issue, Effectivity { aircraft: ["G-B"] }),
  ]
  expect spells_by_history(history, "R1", [hours(1, 4)], [serving(hours(0, 9), "G-B")])
      .map(spell => spell.span)
    == [hours(3, 4)]
}
