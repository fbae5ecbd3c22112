// What dating a revision ahead does to a page's history, and what it doesn't.
part of schedule

// **Nothing before its time.** The history is as if the waiting changes had never been saved.
pub proof fn waiting_does_nothing(saved: [Change], clock: LogClock) {
  claim history_by(saved, clock)
    == history_by(saved.filter(change => not is_ahead(change, clock)), clock)

  if saved.size > 0 { waiting_does_nothing(saved[..saved.size - 1], clock) }
}

// **As if recorded at that moment.** From its time on, all of a revision's changes are there, dated
// then, and after those that were made while it waited.
pub proof fn takes_effect_whole(
  earlier: [Change],
  dated: [Change],
  meanwhile: [Change],
  clock: LogClock,
  time: Moment,
) {
  require every change in dated {
    change.effective_at is some(due) and clock.first_reaching(due, change.at) == time
  }

  require time <= clock.now
  require every change in meanwhile { change.effective_at is none and change.at < time }

  claim history_by(earlier + dated + meanwhile, clock)
    == history_by(earlier + meanwhile, clock) + dated.map(change => Change { ..change, at: time })

  if meanwhile.size > 0 {
    takes_effect_whole(earlier, dated, meanwhile[..meanwhile.size - 1], clock, time)
  } else if dated.size > 0 {
    takes_effect_whole(earlier, dated[..dated.size - 1], meanwhile, clock, time)
  }
}

pub spec fn made_by(changes: [Change], revision: Name) -> [Change] {
  changes.filter(change => change.revision == revision)
}

// Whatever else is saved, a history has each of a revision's changes once from its time on, and
// none before.
pub proof fn takes_effect_once(saved: [Change], revision: Name, clock: LogClock, time: Moment) {
  require every change in made_by(saved, revision) {
    change.effective_at is some(due) and clock.first_reaching(due, change.at) == time
  }

  claim made_by(history_by(saved, clock), revision)
    == if time <= clock.now {
      made_by(saved, revision).map(change => Change { ..change, at: time })
    } else {
      []
    }

  if saved.size > 0 {
    takes_effect_once(saved[..saved.size - 1], revision, clock, time)
  }
}

// Changes that aren't dated ahead go at the end.
pub proof fn others_go_last(saved: [Change], added: [Change], clock: LogClock) {
  require every change in added { change.effective_at is none and change.at == clock.now }

  claim history_by(saved + added, clock) == history_by(saved, clock) + added

  if added.size > 0 { others_go_last(saved, added[..added.size - 1], clock) }
}

// **Never undone.** Once none of its changes is waiting, nothing that the clock does alters a
// history.
pub proof fn time_undoes_nothing(saved: [Change], clock: LogClock, later: LogClock) {
  require later.follows(clock) and every change in saved { not is_ahead(change, clock) }

  claim history_by(saved, later) == history_by(saved, clock)

  last = saved.last() else return
  time_undoes_nothing(saved[..saved.size - 1], clock, later)
  if last.effective_at is some(due) { log_time.stays_reached(clock, later, due, last.at) }
}

// Whether a change in a history was still waiting at that log time.
pub spec fn came_after(change: Change, time: Moment) -> Bool {
  change.effective_at is not none and time < change.at
}

pub spec fn as_of(changes: [Change], time: Moment) -> [Change] {
  changes.filter(change => not came_after(change, time))
}

// As time passes, a history keeps what it had, in the same order.
pub proof fn time_only_adds(saved: [Change], clock: LogClock, later: LogClock) {
  require later.follows(clock)
  claim as_of(history_by(saved, later), clock.now) == history_by(saved, clock)

  last = saved.last() else return
  time_only_adds(saved[..saved.size - 1], clock, later)
  if last.effective_at is some(due) {
    log_time.reached_alike(clock, later, due, last.at)
  } else {
    has_same_place(history_by(saved[..saved.size - 1], later), last, clock.now)
  }
}

proof fn has_same_place(changes: [Change], added: Change, time: Moment) {
  require added.effective_at is none
  claim as_of(placed(changes, added), time) == placed(as_of(changes, time), added)

  spec before =
    changes.find_last_where(each => each.effective_at is none or each.at <= added.at) else -1
  spec front = as_of(changes[..before + 1], time)
  spec back = as_of(changes[before + 1..], time)
  goes_between(front, added, back)
}

proof fn goes_between(front: [Change], added: Change, back: [Change]) {
  require if front.last() is some(last) { not came_after(last, added.at) }
  require every change in back { came_after(change, added.at) }
  claim placed(front + back, added) == front + [added] + back
}

// All that a history gains as time passes is changes that were waiting.
pub proof fn added_ones_waited(saved: [Change], clock: LogClock, later: LogClock) {
  require later.follows(clock)
  claim every change in history_by(saved, later) {
    if came_after(change, clock.now) {
      any was in saved {
        is_ahead(was, clock) and was.action == change.action and was.applies_to == change.applies_to
      }
    }
  }

  last = saved.last() else return
  added_ones_waited(saved[..saved.size - 1], clock, later)
  if last.effective_at is some(due) { log_time.reached_alike(clock, later, due, last.at) }
}
