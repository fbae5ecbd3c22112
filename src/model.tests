// Runs generated actions on the real server and on a plain model, and compares them. The model is
// written from SPEC.md and NOTES.md, and calls none of the server's code. It keeps a binder for
// each kind of aircraft, files each revision in it as a librarian would, and looks in at every
// step.
import json { Json }
import time
import server/scenarios { kill, move_clock, start }
import ./hangar { error_in, inspector, librarian, new_tablet, refusal, set_up_manual, with_server }

table Tail | registration: Str {
  pre      | "G-PRE"
  post     | "G-POST"
}

table Book | title: Str {
  amm      | "AMM"
  ipc      | "IPC"
}

table Bulletin | title: Str {
  brakes       | "SB-1"
  winglets     | "SB-2"
}

// Both manuals have these, and use the same names for their revisions, so that a mix-up shows.
table Slot | chapter: Str | page: Str {
  first    | "32"         | "1"
  second   | "32"         | "2"
  other    | "05"         | "1"
}

type Fitted = either | yes | no

type Listed = one(Tail) | both

fn Listed.tails(self) -> List<Tail> {
  if self is :one(tail) { [tail] } else { [:post, :pre] }
}

// Which aircraft an entry is for. Where it's optional, none is all of them.
data Scope { only: Listed?, brakes: Fitted, winglets: Fitted }

fn Scope.asks(self, bulletin: Bulletin) -> Fitted {
  if bulletin is :brakes { @brakes } else { @winglets }
}

fn is_no_narrower(entry: Scope?, issue: Scope?) -> Bool {
  wanted = entry else return true
  own = issue else Scope { only: none, brakes: :either, winglets: :either }
  if wanted.only is some(listed) {
    issued_for = own.only else return false
    if issued_for.tails().any(tail => not listed.tails().has(tail)) { return false }
  }

  Bulletin.all.all(each => wanted.asks(each) is :either or wanted.asks(each) == own.asks(each))
}

type Device = a | b
type Hours = Int where 1 <= it <= 36

// A u8 picks one of the pages that have been issued: here, a temporary one to incorporate or
// cancel.
type Entry = page(Slot, Scope?, [u8?; 2]) | delete(Slot, Scope?) | cancel(u8, Scope?)

type Action =
  | revise(Book, [Entry?; 4])
  | revise_temporarily(Book, [Entry?; 4])
  | revise_ahead(Book, [Entry?; 4], Hours)
  | reschedule_last_dated(Book, Hours)
  | withdraw_last_dated(Book)
  | toggle_modification(Tail, Bulletin)
  | toggle_manual(Tail, Book)
  | update(Device, Tail)
  | reassign(Device, Tail)
  | toggle_page(Device, Tail, u8)
  | retire_b
  | set_clock_back(Hours)
  | crash

// Most mistakes take several steps to show, and a generated list is usually short.
type Actions = [Action; 40]

data Sheet { book: Book, slot: Slot, revision: Text, is_temporary: Bool, scope: Scope? }

fn Sheet.chapter(self) -> Text { "{@book.title}/{@slot.chapter}" }
fn Sheet.label(self) -> Text { "{@chapter()}/{@slot.page}@{@revision}" }

fn Sheet.is_regular_in(self, book: Book, slot: Slot) -> Bool {
  @book == book and @slot == slot and not @is_temporary
}

// The names that narrow an inspector's question. No revision issues chapter 5 or page 3.
table AskedChapter | name_sent: Str {
  gear             | "32"
  limits           | "05"
  mistyped         | "5"
}

type AskedPage = Int where 1 <= it <= 3
type AskedRevision = Int where 0 <= it <= 6  // R1, and then S1 and so on

data Filter {
  book: Book? = none,
  chapter: AskedChapter? = none,
  page: AskedPage? = none,
  revision: AskedRevision? = none,
}

// Returns each field that's given, with its name, in the order that they're taken.
fn Filter.names(self) -> List<(Text, Text)> {
  var names = List<(Text, Text)>()
  if @book is some(book) { names.push(("manual", book.title)) }
  if @chapter is some(chapter) { names.push(("chapter", chapter.name_sent)) }
  if @page is some(page) { names.push(("page", "{page}")) }
  if @revision is some(n) {
    names.push(("revision", if n == 0 { "R1" } else { "S{n}" }))
  }

  names
}

fn Sheet.has_names(self, names: [(Text, Text)]) -> Bool {
  own: List<(Text, Text)> = [
    ("manual", @book.title),
    ("chapter", @slot.chapter),
    ("page", @slot.page),
    ("revision", @revision),
  ]

  names.all(name => own.has(name))
}

// `removed` also has the sheets that were never filed in this binder, but would have been
// removed, or were removed from every binder that they were meant for by one entry.
data Binder {
  tail: Tail,
  bulletins: Set<Bulletin>,
  filed: List<Sheet> = [],
  removed: List<Removal> = [],
}

fn Binder.is_in(self, scope: Scope?) -> Bool {
  wanted = scope else return true
  if wanted.only is some(listed) and not listed.tails().has(@tail) { return false }
  Bulletin.all.all(bulletin => match wanted.asks(bulletin) {
    :either => true
    :yes => @bulletins.has(bulletin)
    :no => not @bulletins.has(bulletin)
  })
}

// A revision, once its entries have picked their pages.
data Draft {
  book: Book,
  name: Text,
  pages: List<(Sheet, List<Sheet>)> = [],  // each with those that it incorporates
  deletes: List<(Slot, Scope?)> = [],
  cancels: List<(Sheet, Scope?)> = [],
}

// A revision that was dated ahead. It's kept aside, and filed like any other when it's due.
data Postdated { draft: Draft, due: Int, status: Status = :waiting }
type Status = waiting | in_effect | withdrawn

// `by` is the revision.
data Removal { sheet: Sheet, reason: Text, by: Text? }

// Times are in minutes since March 1 began, by the server's clock. `silent_for` is the minutes that
// have really passed since the check-in.
data Holder {
  tail: Tail,
  sheets: List<Sheet>,
  checked_in_at: Int,
  approved_for: Int,
  told: List<Notice>,
  silent_for: Int = 0,
}

fn Holder.was_told_of(self, draft: Draft) -> Bool {
  @told.any(notice => notice.manual == draft.book.title and notice.revision == draft.name)
}

data Stale { device: Device, tail: Tail, removal: Removal }

// The superseded sheets that were held from one step, or one revision's time, until the next.
data Look { minute: Int, length: Int, stale: List<Stale> }

type Model {
  binders: List<Binder>,
  issued: List<Sheet> = [],
  latest: Map<Book, Text> = Map.of(Book.all, book => (book, "R1")),
  postdated: List<Postdated> = [],
  fitted: List<(Tail, Bulletin)> = [(:post, :brakes)],
  used: List<(Tail, Book)> = [(:pre, :amm), (:pre, :ipc), (:post, :amm)],
  holders: Map<Device, Holder> = Map(),
  check_ins: List<(Device, Holder)> = [],  // all that there have been
  retired: List<Device> = [],
  minute: Int = 570,  // 09:30
  looks: List<Look> = [],
}

fn Model.new() -> Model {
  var model = Model { binders: [] }
  kinds: List<List<Bulletin>> = [[], [:brakes], [:winglets], [:brakes, :winglets]]
  for tail in Tail.all {
    for kind in kinds { model.binders.push(Binder { tail, bulletins: Set.of(kind) }) }
  }

  for slot in Slot.all {
    for book in Book.all {
      model.file(Sheet { book, slot, revision: "R1", is_temporary: false, scope: none })
    }
  }

  model
}

fn Model.remove(edit self, scope: Scope?, reason: Str, by: Str, is_meant: fn(Sheet) -> Bool) {
  for edit binder in @binders {
    if binder.is_in(scope) { binder.filed.retain(sheet => not is_meant(sheet)) }
    for sheet in @issued {
      if is_meant(sheet) and (binder.is_in(scope) or is_no_narrower(scope, sheet.scope)) {
        binder.removed.push(Removal { sheet, reason, by: copy by })
      }
    }
  }
}

fn Model.file(edit self, sheet: Sheet) {
  Sheet { book, slot, revision, is_temporary, scope } = sheet
  if not is_temporary {
    @remove(scope, "replaced", revision, each => each.is_regular_in(book, slot))
  }

  @issued.push(sheet)
  for edit binder in @binders {
    if binder.is_in(scope) { binder.filed.push(sheet) }
  }
}

// Leaves out the entries that a librarian may not make.
fn Model.draft(self, book: Book, name: Str, is_temporary: Bool, entries: [Entry?]) -> Draft {
  var draft = Draft { book, name }
  temporary = @issued.filter(sheet => sheet.book == book and sheet.is_temporary)
  for entry in entries {
    match entry else continue {
      :page(slot, scope, picks) => {
        if draft.pages.any(((sheet, _)) => sheet.slot == slot) { continue }
        nearby = temporary.filter(sheet => sheet.slot.chapter == slot.chapter and not is_temporary)
        sheet = Sheet { book, slot, revision: name, is_temporary, scope }
        draft.pages.push((sheet, picks.filter_map(n => pick(nearby, try n))))
      }
      :delete(slot, scope) => {
        if is_temporary or not @issued.any(sheet => sheet.is_regular_in(book, slot)) { continue }
        draft.deletes.push((slot, scope))
      }
      :cancel(n, scope) => draft.cancels.push((pick(temporary, n) else continue, scope))
    }
  }

  draft
}

fn Model.revise(edit self, draft: Draft) {
  for (named, scope) in draft.cancels {
    @remove(scope, "canceled", draft.name, each => each == named)
  }

  for (slot, scope) in draft.deletes {
    @remove(scope, "deleted", draft.name, each => each.is_regular_in(draft.book, slot))
  }

  for (sheet, incorporated) in draft.pages {
    @remove(sheet.scope, "incorporated", draft.name, each => incorporated.has(each))
    @file(sheet)
  }
}

fn Model.binder(self, tail: Tail) -> Binder {
  bulletins = Set.of(Bulletin.all.filter(bulletin => @fitted.has((tail, bulletin))))
  @binders.first_where(each => each.tail == tail and each.bulletins == bulletins)
    else panic("there's a binder for each")
}

fn Model.due(self, tail: Tail) -> List<Sheet> {
  @binder(tail).filed.filter(sheet => @used.has((tail, sheet.book)))
}

fn Binder.removal_of(self, sheet: Sheet) -> Removal? {
  if sheet.scope is some(scope) and @bulletins.any(bulletin => scope.asks(bulletin) is :no) {
    return Removal { sheet, reason: "modification", by: none }
  }

  @removed.first_where(each => each.sheet == sheet)
}

fn Model.waiting(self) -> List<Postdated> {
  @postdated
    .filter(each => each.status is :waiting)
    .sorted_by(each => (each.due, each.draft.book.title))
}

// Files each waiting revision at its time, and looks in before and after.
fn Model.pass_time(edit self, minutes: Int) {
  end = @minute + minutes
  while @minute < end {
    until = min(@waiting().first()?.due else end, end)
    @look_in(until - @minute)
    @minute = until
    for at in 0..@postdated.size {
      Postdated { draft, due, status } = copy @postdated[at]
      if status is not :waiting or due != until { continue }
      @revise(draft)
      @latest[draft.book] = draft.name
      @postdated[at].status = :in_effect
    }
  }

  for _, edit holder in @holders { holder.silent_for += minutes }
}

// A revision that a tablet is told of, with each page to add or remove.
data Notice { manual: Text, revision: Text, due: Int, lines: Set<Text> }

fn Model.notices(self, tail: Tail) -> List<Notice> {
  @waiting().filter_map(Postdated { draft, due, .. } => {
    var later = copy self
    later.revise(draft)
    (before, after) = (@due(tail), later.due(tail))
    added = after.filter(sheet => not before.has(sheet)).map(sheet => "+{sheet.label()}")
    removed = before.filter(sheet => not after.has(sheet)).map(sheet => "-{sheet.label()}")
    if added.is_empty() and removed.is_empty() { return none }
    Notice { manual: draft.book.title, revision: draft.name, due, lines: Set.of(added + removed) }
  })
}

fn Model.look_in(edit self, length: Int) {
  var stale = List<Stale>()
  for device, holder in @holders {
    if @retired.has(device) { continue }
    for sheet in holder.sheets {
      if not @issued.has(sheet) { continue }
      removal = @binder(holder.tail).removal_of(sheet) else continue
      stale.push(Stale { device, tail: holder.tail, removal })
    }
  }

  @looks.push(Look { minute: @minute, length, stale })
}

// Every step is at half past an hour, so none is at midnight. A revision is dated for a quarter
// past, so it doesn't race a step.
const step_minutes = 300
const day_minutes = 1440

// Each chapter's status, and then each page to add or remove, in no particular order.
fn Model.verdicts(self, holder: Holder) -> Set<Text> {
  var lines = Set<Text>()
  filed = @due(holder.tail)
  for sheet in filed + holder.sheets {
    if not holder.sheets.has(sheet) { lines.add("+{sheet.label()}") }
    if not filed.has(sheet) { lines.add("-{sheet.label()}") }
    chapter = sheet.chapter()
    is_exact = (filed + holder.sheets).all(each => {
      each.chapter() != chapter or filed.has(each) == holder.sheets.has(each)
    })

    is_fresh = holder.checked_in_at <= @minute and holder.silent_for < holder.approved_for
    lines.add("{chapter} {if is_exact and is_fresh { "current" } else { "blocked" }}")
  }

  lines
}

// How many minutes of that step fall on the day, where March 1 is day 0.
fn Look.minutes_on(self, day: Int) -> Int {
  max(min(@minute + @length, (day + 1) * day_minutes) - max(@minute, day * day_minutes), 0)
}

fn Look.find(self, device: Device, sheet: Sheet) -> Stale? {
  @stale.first_where(each => each.device == device and each.removal.sheet == sheet)
}

// What an inspector is told, with its times in minutes.
data TabletTotal { tablet: Text, checked_in_at: Int, on_day: Int }

data Spell {
  tablet: Text,
  sheet: Text,
  reason: Text,
  by: Text?,
  aircraft: List<Text>,
  from: Int,
  until: Int?,
  length: Int,
  on_day: Int,
}

data Answer { totals: List<TabletTotal> = [], spells: List<Spell> = [] }

// Follows a sheet from the step at which it became stale.
fn Model.spell(self, first: Stale, step: Int, day: Int) -> Spell {
  Removal { sheet, reason, by } = first.removal
  var end = step, length = 0, on_day = 0, aircraft = List<Text>()
  while @looks.get(end) is some(look) and look.find(first.device, sheet) is some(stale) {
    aircraft.push_unique(copy stale.tail.registration)
    on_day += look.minutes_on(day)
    length += look.length
    end += 1
  }

  Spell {
    tablet: first.device.name,
    sheet: sheet.label(),
    reason,
    by,
    aircraft,
    from: @looks[step].minute,
    until: @looks.get(end)?.minute,
    length,
    on_day,
  }
}

// Returns the field that an inspector is refused for, if there is one.
fn Model.unknown_field(self, filter: Filter) -> Text? {
  names = filter.names()
  for at, (field, _) in names {
    if not @issued.any(sheet => sheet.has_names(names[..at + 1])) { return field }
  }

  none
}

fn Model.answer(self, day: Int, filter: Filter) -> Answer {
  var answer = Answer {}
  names = filter.names()
  for device in Device.all {
    var on_day = 0, spells = List<(Sheet, Spell)>()
    for step, look in @looks {
      held =
        look.stale.filter(each => each.device == device and each.removal.sheet.has_names(names))
      if not held.is_empty() { on_day += look.minutes_on(day) }
      for stale in held {
        if step > 0 and @looks[step - 1].find(device, stale.removal.sheet) is not none { continue }

        spell = @spell(stale, step, day)
        if spell.on_day > 0 { spells.push((stale.removal.sheet, spell)) }
      }
    }

    if on_day == 0 { continue }
    spells.sort_by(
      ((sheet, _)) => (sheet.book.title, sheet.slot.chapter, sheet.slot.page, sheet.revision[..])
    )
    answer.spells.append(spells.map(((_, spell)) => spell))
    checked_in_at = @holders[device].checked_in_at
    answer.totals.push(TabletTotal { tablet: device.name, checked_in_at, on_day })
  }

  answer
}

data SentPage is Json { page: Text, revision: Text }

data SentVerdict is Json {
  manual: Text,
  chapter: Text,
  status: Text,
  add: List<SentPage>,
  remove: List<SentPage>,
}

data SentDifference is Json { chapter: Text, add: List<SentPage>, remove: List<SentPage> }

data SentNotice is Json {
  manual: Text,
  revision: Text,
  effective_at: Moment,
  chapters: List<SentDifference>,
}

data SentSpell is Json {
  manual: Text,
  chapter: Text,
  page: Text,
  revision: Text,
  reason: Text,
  superseded_by: Text?,
  aircraft: List<Text>,
  from: Moment,
  until: Moment?,
  seconds: Int,
  seconds_on_day: Int,
}

data SentFinding is Json {
  tablet: Text,
  last_checked_in_at: Moment,
  seconds_on_day: Int,
  pages: List<SentSpell>,
}

fn verdicts_in(reply: scenarios.Reply) -> Set<Text> {
  var lines = Set<Text>()
  for verdict in json.decode<List<SentVerdict>>(reply.json_at("chapters")) {
    chapter = "{verdict.manual}/{verdict.chapter}"
    lines.add("{chapter} {verdict.status}")
    for each in verdict.add { lines.add("+{chapter}/{each.page}@{each.revision}") }
    for each in verdict.remove { lines.add("-{chapter}/{each.page}@{each.revision}") }
  }

  lines
}

fn notices_in(reply: scenarios.Reply) -> List<Notice> {
  json.decode<List<SentNotice>>(reply.json_at("upcoming")).map(sent => {
    var lines = Set<Text>()
    for SentDifference { chapter, add, remove } in sent.chapters {
      expect not (add + remove).is_empty()
      for each in add {
        lines.add("+{sent.manual}/{chapter}/{each.page}@{each.revision}")
      }

      for each in remove {
        lines.add("-{sent.manual}/{chapter}/{each.page}@{each.revision}")
      }
    }

    Notice {
      manual: sent.manual,
      revision: sent.revision,
      due: minute_of(sent.effective_at),
      lines,
    }
  })
}

// Requests take a little time, so this rounds to the nearest minute.
fn minutes(seconds: Int) -> Int { (seconds + 30).floor_div(60) }

const march_first = Moment.from_seconds(1_803_859_200)

fn minute_of(moment: Moment) -> Int { minutes(moment.seconds() - march_first.seconds()) }

fn ask(day: Int, filter: Filter) -> scenarios.Reply {
  query = filter.names().map(((field, name)) => "&{field}={name}").join("")
  inspector().get("/superseded?day={time.date(march_first + 24h * day)}{query}")
}

fn answer_in(reply: scenarios.Reply) -> Answer {
  var answer = Answer {}
  for finding in json.decode<List<SentFinding>>(reply.json_at("items")) {
    answer.totals.push(TabletTotal {
      tablet: finding.tablet,
      checked_in_at: minute_of(finding.last_checked_in_at),
      on_day: minutes(finding.seconds_on_day),
    })

    for each in finding.pages {
      answer.spells.push(Spell {
        tablet: finding.tablet,
        sheet: "{each.manual}/{each.chapter}/{each.page}@{each.revision}",
        reason: each.reason,
        by: each.superseded_by,
        aircraft: each.aircraft,
        from: minute_of(each.from),
        until: each.until.map(minute_of),
        length: minutes(each.seconds),
        on_day: minutes(each.seconds_on_day),
      })
    }
  }

  answer
}

data SentScope is Json {
  aircraft: List<Text>?,
  with_modifications: List<Text>,
  without_modifications: List<Text>,
}

data SentEntry is Json {
  chapter: Text,
  page: Text,
  applies_to: SentScope?,
  revision: Text? = none,
  incorporates: List<SentPage>? = none,
}

data SentRevision is Json {
  name: Text,
  follows: Text?,
  effective_at: Moment? = none,
  pages: List<SentEntry>,
  deletes: List<SentEntry>?,
  cancels: List<SentEntry>,
}

data SentChapter is Json { manual: Text, chapter: Text, pages: List<SentPage> }
data SentInventory is Json { aircraft: Text, chapters: List<SentChapter> }

fn Scope.titles(self, fitted: Fitted) -> List<Text> {
  Bulletin.all.filter(each => @asks(each) == fitted).map(each => copy each.title)
}

fn entry_for(slot: Slot, scope: Scope?) -> SentEntry {
  applies_to = scope.map(wanted => SentScope {
    aircraft: wanted.only.map(listed => listed.tails().map(tail => copy tail.registration)),
    with_modifications: wanted.titles(:yes),
    without_modifications: wanted.titles(:no),
  })

  SentEntry { chapter: slot.chapter, page: slot.page, applies_to }
}

fn Sheet.id(self) -> SentPage { SentPage { page: @slot.page, revision: @revision } }

// A temporary revision has no field for deleting or incorporating, so those are sent only if used.
fn Draft.body(self, follows: Text?, due: Int?) -> Text {
  json.encode(SentRevision {
    name: @name,
    follows,
    effective_at: due.map(minute => march_first + 1m * minute),
    pages: @pages.map(((sheet, incorporated)) => SentEntry {
      ..entry_for(sheet.slot, sheet.scope),
      incorporates: unless_empty(incorporated.map(each => each.id())),
    }),
    deletes: unless_empty(@deletes.map(((slot, scope)) => entry_for(slot, scope))),
    cancels: @cancels.map(((sheet, scope)) => SentEntry {
      ..entry_for(sheet.slot, scope),
      revision: sheet.revision,
    }),
  })
}

fn unless_empty<T>(take items: List<T>) -> List<T>? {
  if items.is_empty() { none } else { items }
}

fn inventory(tail: Tail, sheets: [Sheet]) -> Text {
  chapters = sheets.group_by(sheet => sheet.chapter()).map((_, group) => SentChapter {
    manual: group[0].book.title,
    chapter: group[0].slot.chapter,
    pages: group.map(each => each.id()),
  })

  json.encode(SentInventory { aircraft: tail.registration, chapters })
}

fn effective_list(tail: Tail) -> List<Text> {
  json.decode<SentInventory>(inspector().get("/aircraft/{tail.registration}/pages").body).chapters
    .flat_map(each => each.pages.map(id => "{each.manual}/{each.chapter}/{id.page}@{id.revision}"))
    .sorted()
}

fn pick(sheets: [Sheet], n: u8) -> Sheet? {
  if sheets.is_empty() { none } else { sheets[Int(n) % sheets.size] }
}

type Run {
  model: Model,
  tablets: Map<Device, scenarios.TestClient>,
  revision_counts: Map<Book, Int> = Map(),
}

fn Run.revise(edit self, book: Book, is_temporary: Bool, entries: [Entry?], due: Int? = none) {
  @revision_counts.increment(book)
  draft = @model.draft(book, "S{@revision_counts[book]}", is_temporary, entries)
  reply = if is_temporary {
    librarian().post("/manuals/{book.title}/temporary-revisions", draft.body(none, none))
  } else {
    librarian().post("/manuals/{book.title}/revisions", draft.body(@model.latest[book], due))
  }

  if not is_temporary and @model.waiting().any(each => each.draft.book == book) {
    expect reply.text_at("error") == "revision_waiting"
    return
  }

  expect reply.status() == 201
  if due is some(minute) {
    return @model.postdated.push(Postdated { draft, due: minute })
  }

  @model.revise(draft)
  if not is_temporary { @model.latest[book] = draft.name }
}

fn Run.reschedule_last_dated(edit self, book: Book, due: Int) {
  edit last = @model.postdated.last_where(each => each.draft.book == book) else return
  body = json.object().put("effective_at", "{march_first + 1m * due}").finish()
  reply = librarian().patch("/manuals/{book.title}/revisions/{last.draft.name}", body)
  is_too_soon = @model.check_ins.any(((device, holder)) => {
    holder.was_told_of(last.draft)
      and not @model.retired.has(device)
      and due < holder.checked_in_at + holder.approved_for
  })

  if last.status is not :waiting {
    expect error_in(reply) == "409 {last.status.name}"
  } else if is_too_soon {
    expect error_in(reply) == "409 approval_outstanding"
  } else {
    expect reply.status() == 200
    last.due = due
  }
}

fn Run.withdraw_last_dated(edit self, book: Book) {
  edit last = @model.postdated.last_where(each => each.draft.book == book) else return
  reply = librarian().delete("/manuals/{book.title}/revisions/{last.draft.name}")
  expect reply.status() == if last.status is :in_effect { 409 } else { 204 }
  if last.status is :waiting { last.status = :withdrawn }
}

fn reconfigure(tail: Tail, list: Str, name: Str, is_there: Bool) {
  field = "{if is_there { "remove" } else { "add" }}_{list}"
  body = "\{\"{field}\":[\"{name}\"]}"
  expect librarian().patch("/aircraft/{tail.registration}", body).status() == 200
}

fn Run.check_in(edit self, device: Device, tail: Tail, sheets: List<Sheet>) {
  reply = @tablets[device].post("/check-ins", inventory(tail, sheets))
  if @model.retired.has(device) {
    expect reply.status() == 401
    return
  }

  told = @model.notices(tail)
  waits = told.map(notice => notice.due - @model.minute)
  approved_for = min(waits.min() else day_minutes, day_minutes)
  @model.holders[device] = Holder { tail, sheets, checked_in_at: @model.minute, approved_for, told }
  @model.check_ins.push((device, @model.holders[device]))
  @expect_report(reply, device)
}

fn Run.expect_report(self, reply: scenarios.Reply, device: Device) {
  holder = @model.holders[device]
  expect verdicts_in(reply) == @model.verdicts(holder)
  expect reply.text_at("aircraft") == holder.tail.registration
  expect minute_of(json.decode<Moment>(reply.json_at("expires_at")))
    == holder.checked_in_at + holder.approved_for
  expect notices_in(reply) == @model.notices(holder.tail)
  if @model.postdated.any(each => each.status is :in_effect and holder.was_told_of(each.draft)) {
    expect reply.text_at("approval") == "expired"
  }
}

fn Run.expect_answer(self, day: Int, filter: Filter) {
  reply = ask(day, filter)
  if @model.unknown_field(filter) is some(field) {
    expect refusal(reply) == "422 {field}"
  } else {
    expect answer_in(reply) == @model.answer(day, filter)
  }
}

fn Run.act(edit self, action: Action) {
  match action {
    :revise(book, entries) => @revise(book, is_temporary: false, entries: entries)
    :revise_temporarily(book, entries) => @revise(book, is_temporary: true, entries: entries)
    :revise_ahead(book, entries, hours) =>
      @revise(book, is_temporary: false, entries: entries, due: @model.minute + 60 * hours - 15)
    :reschedule_last_dated(book, hours) =>
      @reschedule_last_dated(book, @model.minute + 60 * hours - 15)
    :withdraw_last_dated(book) => @withdraw_last_dated(book)
    :toggle_modification(tail, bulletin) => {
      reconfigure(tail, "modifications", bulletin.title, @model.fitted.has((tail, bulletin)))
      @model.fitted = toggled(@model.fitted, (tail, bulletin))
    }
    :toggle_manual(tail, book) => {
      reconfigure(tail, "manuals", book.title, @model.used.has((tail, book)))
      @model.used = toggled(@model.used, (tail, book))
    }
    :update(device, tail) => @check_in(device, tail, @model.due(tail))
    :reassign(device, tail) => @check_in(device, tail, @model.holders[device].sheets)
    :toggle_page(device, tail, n) => {
      loaded = @model.postdated
        .filter(each => each.status is not :in_effect)
        .flat_map(each => each.draft.pages.map(page => page.0))
      sheet = pick(loaded + @model.issued, n) else return
      @check_in(device, tail, toggled(@model.holders[device].sheets, sheet))
    }
    :retire_b => {
      expect librarian().delete("/tablets/b").status() == 204
      @model.retired.push_unique(:b)
    }
    :set_clock_back(hours) => {
      // The server reads its clock only for a change, so an empty revision marks each side.
      @revise(:amm, is_temporary: true, entries: [])
      move_clock(-1h * hours)
      @model.minute -= 60 * hours
      @revise(:amm, is_temporary: true, entries: [])
    }
    :crash => {
      kill()
      start([])
    }
  }
}

fn toggled<T: Equal + Copy + Owned>(items: [T], item: T) -> List<T> {
  if items.has(item) { items.filter(each => each != item) } else { copy items + [item] }
}

// Adds a second manual with the same pages, which G-PRE uses, and a second modification.
fn set_up_library() {
  set_up_manual()
  pages = Slot.all.map(slot => entry_for(slot, none))
  first = SentRevision { name: "R1", follows: none, pages, deletes: none, cancels: [] }
  expect librarian().post("/manuals", `{"name":"IPC","title":"Parts catalog"}`).status() == 201
  expect librarian().post("/manuals/IPC/revisions", json.encode(first)).status() == 201
  expect librarian().post("/modifications", `{"name":"SB-2","title":"Winglets"}`).status() == 201
  reconfigure(:pre, "manuals", "IPC", is_there: false)
}

test "the server agrees with a shelf of binders" (actions: Actions, filters: [Filter; 16])
    with scenarios {
  set_time_limit(5m)
  with_server(() => {
    set_up_library()
    var run = Run {
      model: Model(),
      tablets: Map.of(Device.all, each => (each, new_tablet(each.name))),
    }

    move_clock(30m)
    opening: List<Action> = [:update(:a, :pre), :update(:b, :post)]
    for action in opening + actions[..] {
      run.act(action)
      for device, _ in run.model.holders {
        if run.model.retired.has(device) { continue }
        run.expect_report(inspector().get("/tablets/{device.name}"), device)
      }

      for tail in Tail.all {
        expect effective_list(tail) == run.model.due(tail).map(sheet => sheet.label()).sorted()
        expect notices_in(inspector().get("/aircraft/{tail.registration}/upcoming"))
          == run.model.notices(tail)
      }

      move_clock(1m * step_minutes)
      run.model.pass_time(step_minutes)
    }

    days = run.model.looks
      .flat_map(look => [look.minute, look.minute + look.length])
      .map(minute => minute.floor_div(day_minutes))
    for day in Set.of(days) { run.expect_answer(day, Filter {}) }
    for at, filter in filters {
      run.expect_answer(days[at * days.size / filters.size], filter)
    }
  })
}
