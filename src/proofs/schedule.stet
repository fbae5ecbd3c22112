// What dating a revision ahead does to a page's history, and what it doesn't.
part of schedule

// **Nothing before its time.** The history is as if the waiting changes had never been saved.
pub proof fn waiting_does_nothing(saved: [Change], clock: LogClock) {
  claim history_by(saved, clock)
    == history_by(saved.filter(change => not is_ahead(change, clock)), clock)

  if saved.size > 0 { waiting_does_nothing(saved[..saved.size - 1], clock) }
}

// **As if recorded at that moment.** From its time on, all of a revision's changes are there, dated
// then, and after those that were made while it waited.
pub proof fn takes_effect_whole(
  earlier: [Change],
  dated: [Change],
  meanwhile: [Change],
  clock: LogClock,
  time: Moment,
) {
  require every change in dated {
    change.effective_at is some(due) and clock.first_reaching(due, change.at) == time
  }

  require time <= clock.now
  require every change in meanwhile { change.effective_at is none and change.at < time }

  claim history_by(earlier + dated + meanwhile, clock)
    == history_by(earlier + meanwhile, clock) + dated.map(change => Change { ..change, at: time })

  if meanwhile.size > 0 {
    takes_effect_whole(earlier, dated, meanwhile[..meanwhile.size - 1], clock, time)
  } else if dated.size > 0 {
    takes_effect_whole(earlier, dated[..dated.size - 1], meanwhile, clock, time)
  }
}

pub spec fn made_by(changes: [Change], revision: Name) -> [Change] {
  changes.filter(change => change.revision == revision)
}

// Whatever else is saved, a history has each of a revision's changes once from its time on, and
// none before.
pub proof fn takes_effect_once(saved: [Change], revision: Name, clock: LogClock, time: Moment) {
  require every change in made_by(saved, revision) {
    change.effective_at is some(due) and clock.first_reaching(due, change.at) == time
  }

  claim made_by(history_by(saved, clock), revision)
    == if time <= clock.now {
      made_by(saved, revision).map(change => Change { ..change, at: time })
    } else {
      []
    }

  if saved.size > 0 {
    takes_effect_once(saved[..saved.size - 1], revision, clock, time)
  }
}

// Changes that aren't dated ahead go at the end.
pub proof fn others_go_last(saved: [Change], added: [Change], clock: LogClock) {
  require every change in added { change.effective_at is none and change.at == clock.now }

  claim history_by(saved + added, clock) == history_by(saved, clock) + added

  if added.size > 0 { others_go_last(saved, added[..added.size - 1], clock) }
}

// **Never undone.** Once none of its changes is waiting, nothing that the clock does alters a
// history.
pub proof fn time_undoes_nothing(saved: [Change], clock: LogClock, later: LogClock) {
  require later.follows(clock) and every change in saved { not is_ahead(change, clock) }

  claim history_by(saved, later) == history_by(saved, clock)

  last = saved.last() else return
  time_undoes_nothing(saved[..saved.size - 1], clock, later)
  if last.effective_at is some(due) { log_time.stays_reached(clock, later, due, last.at) }
}
