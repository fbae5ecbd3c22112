import ./by_hand { at }
import ./effectivity { Effectivity }
import ./names { Name }

fn issue(revision: Name, recorded: Int, due: Int? = none) -> Change {
  Change {
    revision,
    at: at(recorded),
    action: :issue,
    applies_to: Effectivity {},
    effective_at: due.map(at),
  }
}

// Writes each change of the history at that hour as REVISION@HOUR.
fn history_at(hour: Int, saved: List<Change>) -> Text {
  history(saved, LogClock { now: at(hour), reading: at(hour) })
    .map(change => "{change.revision}@{change.at.seconds() / 3600}")
    .join(" ")
}

test "a change that's dated ahead comes after those made while it waited, and before the rest" {
  saved: List<Change> = [issue("R1", 1), issue("R2", 2, due: 5), issue("T1", 3)]
  expect history_at(4, saved) == "R1@1 T1@3"
  expect history_at(5, saved) == "R1@1 T1@3 R2@5"
  expect history_at(9, saved + [issue("T2", 5), issue("R3", 6, due: 8), issue("T3", 7)])
    == "R1@1 T1@3 R2@5 T2@5 T3@7 R3@8"
}

test "a history from before log time (saved/0002) keeps its order" {
  saved: List<Change> = [issue("R1", 9), issue("R2", 1), issue("R3", 2, due: 5)]
  expect history_at(4, saved) == "R1@9 R2@1"
  expect history_at(5, saved) == "R1@9 R2@1 R3@5"
}
