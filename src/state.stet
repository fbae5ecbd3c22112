// The stored data, and the rules that every change to it has to pass.
//
// saved/ has a numbered file for each change to these types. Data from "before saved/0006" was
// written by a build without that file's change, and still has to open.
import error
import server/saved_state { Tx }
import server/store
import ./access
import ./log_time { LogClock }
import ./names { Name }
import ./pages { Change, ChapterId, IssueId }
import ./timeline { Dated }
import ./timing
import ./verdicts { Approval }
import ./schedule

pub type Title = Text where 1 <= it.char_count() <= 200

// If the last regular revision to be recorded was dated ahead, it's `dated_ahead`, even once it's
// in effect, and `latest_regular` is the one that it follows.
pub data Manual { title: Title, latest_regular: Name? = none, dated_ahead: Name? = none }

pub data Modification { title: Title }

pub type RevisionKey = (Name, Name)  // a manual and a revision

pub type RevisionKind = regular | temporary
pub data Revision { kind: RevisionKind, at: Moment, by: Text, ahead: schedule.DatedAhead? = none }

// A move of a waiting revision to another time.
pub data Rescheduling { ahead: schedule.DatedAhead, at: Moment, by: Text }

// A librarian's taking back of a waiting revision.
pub data Withdrawal { at: Moment, by: Text }

// The manuals that an aircraft is maintained by, and the modifications that it has.
pub data Configuration { manuals: Set<Name>, modifications: Set<Name> }

pub type Enrollment = active(key_hash: Text) | retired

pub data TabletIndexes { key_hash: store.Index<Text> }

TabletIndexes is store.Indexes<Name, Enrollment> {
  fn add_keys(edit self, _name: Name, enrollment: Enrollment) {
    if enrollment is :active(hash) { @key_hash.add_unique(hash) }
  }
}

// The hash of a list of pages. Most tablets hold the same lists, so each is stored only once.
pub type Digest = [u8; 32]

pub data CheckIn {
  aircraft: Name,
  chapters: Map<ChapterId, Digest>,
  approval: Approval,
  added_today: Int,  // what the tablet has added to the history on the day of this check-in

  // Each manual's revision in the reply's `upcoming`. It's none only in a check-in from before
  // revisions could be moved (saved/0006).
  told_of: Map<Name, Name>? = none,

  // The latest `expires_at` of the tablet's earlier check-ins that were told of each waiting
  // revision, unless this one was told too and lasts as long. It's empty before saved/0007.
  still_owed: Map<RevisionKey, Moment> = Map(),
}

// A log's key ends with the entry's position, from 0. Its entries, and the changes to a page, are
// dated in log time. Revisions, their moves and withdrawals, and approvals have the clock's time.
pub type State {
  pub clock: LogClock = LogClock {},

  pub manuals: store.Table<Name, Manual> = store.Table(),
  pub modifications: store.Table<Name, Modification> = store.Table(),

  pub revisions: store.Table<RevisionKey, Revision> = store.Table(),
  pub withdrawals: store.Table<RevisionKey, Withdrawal> = store.Table(),
  pub reschedulings: store.Table<RevisionKey, Rescheduling> = store.Table(),  // the latest of each

  // These are by manual, chapter and page. A page's history begins with its row in `pages`, and
  // goes on with an entry in `page_log` for each later revision that has changed it. Revisions that
  // aren't in effect have rows too, so read a history with `histories.history`.
  pub pages: store.Table<(Name, Name, Name), List<Change>> = store.Table(),
  pub page_log: store.Table<(Name, Name, Name, Int), List<Change>> = store.Table(),

  // These are by registration.
  pub aircraft: store.Table<Name, Configuration> = store.Table(),
  pub configuration_log: store.Table<(Name, Int), Dated<Configuration>> = store.Table(),

  // These are by the tablet's name.
  pub tablets: store.Table<Name, Enrollment, store.InMemory, TabletIndexes> = store.Table(),
  pub check_ins: store.Table<Name, CheckIn> = store.Table(),  // the latest of each
  pub assignment_log: store.Table<(Name, Int), Dated<Name?>> = store.Table(),

  // This is by tablet, manual and chapter. An entry has none if the tablet dropped the chapter.
  pub holding_log: store.Table<(Name, Name, Name, Int), Dated<Digest?>> = store.Table(),
  pub page_lists: store.Table<Digest, List<IssueId>> = store.Table(),
}

pub State is store.Tables

pub const database = saved_state.Database<State>.new()

// Returns the saved state, with its clock brought up to now. The time is read second, so that
// nothing in the state is later than that.
pub fn snapshot() -> Frozen<State> {
  saved = database.state()
  Frozen.of(saved.at(Clock.now()))
}

// Returns the state as it stands when the clock next shows this. The two share their rows.
pub fn State.at(self, reading: Moment) -> State {
  claim result.is_later_than(self) and result.clock.reading == reading

  var state = copy self
  _ = state.clock.advance(reading)
  state
}

// Whether only time has passed.
pub spec fn State.is_later_than(self, earlier: State) -> Bool {
  @clock.follows(earlier.clock) and identical(self, State { ..earlier, clock: @clock })
}

pub fn State.tablet_with_key(self, hash: Str) -> Name? {
  (name, _) = try @tablets.find(it => it.key_hash, hash)
  name
}

pub State is saved_state.Stored {
  // A tablet's key may be replaced or retired while its request is on the way.
  fn check_caller(self, user: saved_state.AppUser, _now: Moment) {
    hash = user.key_hash else return
    if @tablet_with_key(hash) is none { fail error.new(401, code: "key_revoked") }
  }

  // Every change saves the time, even if it dates nothing, so that setting the clock back can't
  // undo what had happened by then.
  fn add_to_change(before: State, edit after: State, edit tx: Tx) {
    if after.clock.now == before.clock.now { _ = after.clock.advance(tx.now) }
  }

  fn rules(before: State, after: State, edit tx: Tx) {
    // A new table won't compile until it's listed here.
    State {
      clock: _,  // `is_dated_now` covers it
      manuals,
      modifications,
      revisions,
      withdrawals,
      reschedulings,
      pages,
      page_log,
      aircraft,
      configuration_log,
      tablets,
      check_ins,
      assignment_log,
      holding_log,
      page_lists,
    } = after

    is_library_unchanged = manuals.all_changes(before.manuals, (_, _, _) => false)
      and modifications.all_changes(before.modifications, (_, _, _) => false)
      and revisions.all_changes(before.revisions, (_, _, _) => false)
      and withdrawals.all_changes(before.withdrawals, (_, _, _) => false)
      and reschedulings.all_changes(before.reschedulings, (_, _, _) => false)
      and pages.all_changes(before.pages, (_, _, _) => false)
      and page_log.all_changes(before.page_log, (_, _, _) => false)
      and aircraft.all_changes(before.aircraft, (_, _, _) => false)
      and configuration_log.all_changes(before.configuration_log, (_, _, _) => false)
      and tablets.all_changes(before.tablets, (_, _, _) => false)
    tx.guard_rule(
      "only librarians change the manuals and the fleet",
      tx.role == access.librarian_role or is_library_unchanged,
    )

    is_own_report = check_ins.all_changes(before.check_ins, (name, _, _) => is_by(tx, name))
      and holding_log.all_changes(before.holding_log, ((name, _, _, _), _, _) => is_by(tx, name))
      and assignment_log.all_changes(before.assignment_log, ((name, _), _, _) => {
        is_by(tx, name) or tablets.get(name) is some(:retired)
      })

    tx.guard_rule("a tablet checks in only as itself", is_own_report)

    // A change writes the whole of each row that it touches, so a row of history can't even grow.
    // If one could, a request would cost more each time, until the store refused it.
    is_history_kept = configuration_log.all_old_rows(before.configuration_log, _ => false)
      and assignment_log.all_old_rows(before.assignment_log, _ => false)
      and holding_log.all_old_rows(before.holding_log, _ => false)
      and page_lists.all_old_rows(before.page_lists, _ => false)
      and revisions.all_old_rows(before.revisions, _ => false)
      and withdrawals.all_old_rows(before.withdrawals, _ => false)
      and pages.all_old_rows(before.pages, _ => false)
      and page_log.all_old_rows(before.page_log, _ => false)
      and page_log.all_changes(before.page_log, (key, _, _) => after.ends_page_history(key))
    kept_history = tx.keeps_rule("history is never rewritten", is_history_kept)
    proved require kept_history

    kept_dates = tx.keeps_rule("history is never backdated", is_dated_now(before, after))
    proved require kept_dates

    kept_revisions =
      tx.keeps_rule("only a waiting revision is withdrawn", is_withdrawn_in_time(before, after))
    proved require kept_revisions

    kept_schedule = tx.keeps_rule(
      "only a waiting revision is moved, and only to a time that's still to come",
      is_rescheduled_in_time(before, after),
    )
    proved require kept_schedule

    kept_configurations =
      tx.keeps_rule("an aircraft agrees with its log", are_configurations_logged(before, after))
    proved require kept_configurations

    kept_assignments = tx.keeps_rule(
      "a tablet's aircraft agrees with its log",
      are_assignments_logged(before, after),
    )
    proved require kept_assignments

    kept_holdings =
      tx.keeps_rule("a tablet's pages agree with its log", are_holdings_logged(before, after))
    proved require kept_holdings

    // Inspectors find tablets by their check-ins, so one is never removed.
    is_approved_now =
      check_ins.all_changes(before.check_ins, (_, _, now) => now?.approval.granted_at == tx.now)
    kept_approvals = tx.keeps_rule("an approval runs from its check-in", is_approved_now)
    proved require kept_approvals

    is_retirement_final = tablets.all_old_rows(before.tablets, was => was is :active(_))
    kept_retirements = tx.keeps_rule("a retired tablet stays retired", is_retirement_final)
    proved require kept_retirements

    if not tx.skips_proof {
      proved require if before.clock.is_in_order() { after.clock.is_in_order() }
      proved require if before.are_aircraft_in_step() { after.are_aircraft_in_step() }
      proved require if before.are_assignments_in_step() { after.are_assignments_in_step() }
      proved require if before.are_holdings_in_step() { after.are_holdings_in_step() }
    }
  }
}

fn is_by(tx: Tx, tablet: Name) -> Bool { tx.user_id == access.tablet_id(tablet) }

fn State.ends_page_history(self, key: (Name, Name, Name, Int)) -> Bool {
  (manual, chapter, page, position) = key
  @pages.has((manual, chapter, page))
    and position == @page_log.count_under((manual, chapter, page)) - 1
}

fn is_withdrawn_in_time(before: State, after: State) -> Bool {
  after.withdrawals.all_changes(before.withdrawals, ((manual, name), _, _) => {
    timing.date_of(after, manual, name) is some(date) and date.is_ahead(after.clock)
  })
}

// Any other move would change what has been in effect.
fn is_rescheduled_in_time(before: State, after: State) -> Bool {
  after.reschedulings.all_changes(before.reschedulings, ((manual, name), _, entry) => {
    was = timing.date_of(before, manual, name) else return false
    now = entry?.ahead else return false
    not after.withdrawals.has((manual, name))
      and was.is_ahead(after.clock)
      and is_new(now.since, before, after)
      and after.clock.reading < now.effective_at
  })
}

// An entry with an earlier date would change what inspectors are told about the past.
fn is_dated_now(before: State, after: State) -> Bool {
  State { clock, pages, page_log, configuration_log, assignment_log, holding_log, .. } = after
  clock.now >= before.clock.now
    and clock.setbacks.first_items(before.clock.setbacks.size) == before.clock.setbacks
    and configuration_log.all_new_values(
      before.configuration_log,
      it => it.at,
      at => is_new(at, before, after),
    )
    and assignment_log.all_new_values(
      before.assignment_log,
      it => it.at,
      at => is_new(at, before, after),
    )
    and holding_log.all_new_values(before.holding_log, it => it.at, at => is_new(at, before, after))
    and pages.all_changes(before.pages, (_, _, now) => are_new(now else [], before, after))
    and page_log.all_changes(before.page_log, (_, _, now) => are_new(now else [], before, after))
}

fn are_new(changes: [Change], before: State, after: State) -> Bool {
  changes.all(change => is_new(change.at, before, after))
}

// Whether this is the log time that the change advanced the clock to.
fn is_new(time: Moment, before: State, after: State) -> Bool {
  before.clock.now < time and time == after.clock.now
}

// Tablets are judged from the latest rows, and inspectors are answered from the logs. These three
// rules keep the two in step: a row's new value is logged, and a new entry goes at the end of its
// log and has the row's value.
fn are_configurations_logged(before: State, after: State) -> Bool {
  after.aircraft.all_changes(before.aircraft, (name, _, _) => after.is_configuration_logged(name))
    and after.configuration_log.all_changes(before.configuration_log, ((name, position), _, _) => {
      position == after.configuration_log.count_under(name) - 1
        and after.is_configuration_logged(name)
    })
}

fn State.is_configuration_logged(self, registration: Name) -> Bool {
  last = @configuration_log.get((registration, @configuration_log.count_under(registration) - 1))
  last?.value == @aircraft.get(registration)
}

fn are_assignments_logged(before: State, after: State) -> Bool {
  after.check_ins.all_changes(
    before.check_ins,
    (name, _, _) => is_reassignment_logged(before, after, name),
  )
    and after.tablets.all_changes(
      before.tablets,
      (name, _, _) => is_reassignment_logged(before, after, name),
    )
    and after.assignment_log.all_changes(before.assignment_log, ((name, position), _, _) => {
      position == after.assignment_log.count_under(name) - 1 and after.is_assignment_logged(name)
    })
}

fn is_reassignment_logged(before: State, after: State, tablet: Name) -> Bool {
  after.aircraft_of(tablet) == before.aircraft_of(tablet) or after.is_assignment_logged(tablet)
}

fn State.aircraft_of(self, tablet: Name) -> Name? {
  if @tablets.get(tablet) is some(:retired) { none } else { @check_ins.get(tablet)?.aircraft }
}

fn State.is_assignment_logged(self, tablet: Name) -> Bool {
  last = @assignment_log.get((tablet, @assignment_log.count_under(tablet) - 1))
  last?.value == @aircraft_of(tablet)
}

fn are_holdings_logged(before: State, after: State) -> Bool {
  are_changes_logged = after.check_ins.all_changes(before.check_ins, (tablet, was, now) => {
    (held_before, held) = (was?.chapters else Map(), now?.chapters else Map())
    held.all(
      (id, digest) => held_before.get(id) == digest or after.last_logged(tablet, id) == digest
    ) and held_before.all((id, _) => held.has(id) or after.last_logged(tablet, id) is none)
  })

  are_changes_logged and after.holding_log.all_changes(before.holding_log, (key, _, now) => {
    (tablet, manual, chapter, position) = key
    position == after.holding_log.count_under((tablet, manual, chapter)) - 1
      and now?.value == after.digest_of(tablet, ChapterId { manual, chapter })
      and if now?.value is some(digest) { after.page_lists.has(digest) } else { true }
  })
}

// This doesn't copy the check-in, which may have very many chapters.
fn State.digest_of(self, tablet: Name, id: ChapterId) -> Digest? {
  try @check_ins.read(tablet, check_in => check_in.chapters.get(id))
}

fn State.last_logged(self, tablet: Name, id: ChapterId) -> Digest? {
  count = @holding_log.count_under((tablet, id.manual, id.chapter))
  @holding_log.get((tablet, id.manual, id.chapter, count - 1))?.value
}

// What those rules add up to, for all rows and not just the changed ones.
spec fn State.are_aircraft_in_step(self) -> Bool {
  every name: Name {
    count = @configuration_log.count_in(:under(name))
    count <= Int.max_value()
      and @configuration_log.row((name, count - 1))?.value == @aircraft.row(name)
  }
}

pub spec fn State.are_assignments_in_step(self) -> Bool {
  every name: Name {
    count = @assignment_log.count_in(:under(name))
    aircraft = if @tablets.row(name) is some(:retired) {
      none
    } else {
      @check_ins.row(name)?.aircraft
    }

    count <= Int.max_value() and @assignment_log.row((name, count - 1))?.value == aircraft
  }
}

pub spec fn State.are_holdings_in_step(self) -> Bool {
  every name: Name, id: ChapterId {
    @last_holding(name, id)?.value == @check_ins.row(name)?.chapters.get(id)
  }
}

pub spec fn State.last_holding(self, tablet: Name, id: ChapterId) -> Dated<Digest?>? {
  @holding(tablet, id, @holding_count(tablet, id) - 1)
}

pub spec fn State.holding(self, tablet: Name, id: ChapterId, position: Int) -> Dated<Digest?>? {
  if not (Int.min_value() <= position <= Int.max_value()) { return none }
  @holding_log.row((tablet, id.manual, id.chapter, position))
}

pub spec fn State.holding_count(self, tablet: Name, id: ChapterId) -> Int {
  @holding_log.count_in(:under((tablet, id.manual, id.chapter)))
}

pub proof fn new_state_is_in_step() {
  claim State {}.are_aircraft_in_step()
    and State {}.are_assignments_in_step()
    and State {}.are_holdings_in_step()
}
