// Runs generated actions on the real server and on a plain model, and compares them. The model is
// written from SPEC.md and NOTES.md, and calls none of the server's code. It keeps a binder for
// each kind of aircraft, files each revision in it as a librarian would, and looks in at every
// step.
import json { Json }
import time
import server/scenarios { kill, move_clock, start }
import ./hangar {
  check_in, inspector, librarian, new_tablet, revise, revise_temporarily, set_up_manual,
  with_server,
}

table Tail | registration: Str {
  pre      | "G-PRE"
  post     | "G-POST"
}

table Slot | chapter: Str | page: Str {
  first    | "32"         | "1"
  second   | "32"         | "2"
  other    | "05"         | "1"
}

table Scope  | json: Str {
  all        | `{}`
  one_tail   | `{"aircraft":["G-PRE"]}`
  modified   | `{"with_modifications":["SB-1"]}`
  unmodified | `{"without_modifications":["SB-1"]}`
}

table reaches(scope: Scope, tail: Tail, is_modified: Bool) -> Bool {
  :all        | _    | _     => true
  :one_tail   | :pre | _     => true
  :modified   | _    | true  => true
  :unmodified | _    | false => true
  _           | _    | _     => false
}

type Device = a | b
type Hours = Int where 1 <= it <= 36

// A u8 picks one of the pages that have been issued.
type Action =
  | reissue(Slot, Scope)
  | incorporate(Slot, Scope, u8)
  | delete(Slot, Scope)
  | add_temporary(Slot, Scope)
  | cancel(Scope, u8)
  | toggle_modification(Tail)
  | update(Device, Tail)
  | move(Device, Tail)
  | toggle_page(Device, Tail, u8)
  | retire_b
  | set_clock_back(Hours)
  | crash

// Most mistakes take several steps to show, and a generated list is usually short.
type Actions = [Action; 30]

data Sheet { slot: Slot, revision: Text, is_temporary: Bool, scope: Scope }

fn Sheet.label(self) -> Text { "{@slot.chapter}/{@slot.page}@{@revision}" }

fn Sheet.is_regular_in(self, slot: Slot) -> Bool { @slot == slot and not @is_temporary }

// `withdrawn` also has the sheets that were never filed in this binder, but would have been
// removed.
data Binder {
  tail: Tail,
  is_modified: Bool,
  filed: List<Sheet> = [],
  withdrawn: List<Withdrawal> = [],
}

// `by` is the revision.
data Withdrawal { sheet: Sheet, reason: Text, by: Text? }

// Times are in minutes since March 1 began, by the server's clock.
data Holder { tail: Tail, sheets: List<Sheet>, checked_in_at: Int }

data Stale { device: Device, tail: Tail, withdrawal: Withdrawal }

// The superseded sheets that were held from one step until the next.
data Look { minute: Int, stale: List<Stale> }

type Model {
  binders: List<Binder>,
  issued: List<Sheet> = [],
  modified: List<Tail> = [:post],
  holders: Map<Device, Holder> = Map(),
  retired: List<Device> = [],
  minute: Int = 570,  // 09:30
  looks: List<Look> = [],
}

fn Model.new() -> Model {
  var model = Model {
    binders: Tail.all.flat_map(tail => [
      Binder { tail, is_modified: false },
      Binder { tail, is_modified: true },
    ]),
  }

  for slot in Slot.all {
    model.file(Sheet { slot, revision: "R1", is_temporary: false, scope: :all })
  }

  model
}

fn Model.withdraw(edit self, scope: Scope, reason: Str, by: Str, is_meant: fn(Sheet) -> Bool) {
  for edit binder in @binders {
    if not reaches(scope, binder.tail, binder.is_modified) { continue }
    binder.filed.retain(sheet => not is_meant(sheet))
    for sheet in @issued {
      if is_meant(sheet) {
        binder.withdrawn.push(Withdrawal { sheet, reason, by: copy by })
      }
    }
  }
}

fn Model.file(edit self, sheet: Sheet) {
  if not sheet.is_temporary {
    @withdraw(sheet.scope, "replaced", sheet.revision, each => each.is_regular_in(sheet.slot))
  }

  @issued.push(sheet)
  for edit binder in @binders {
    if reaches(sheet.scope, binder.tail, binder.is_modified) { binder.filed.push(sheet) }
  }
}

fn Model.binder(self, tail: Tail) -> Binder {
  @binders.first_where(each => each.tail == tail and each.is_modified == @modified.has(tail))
    else panic("there's a binder for each")
}

fn Binder.withdrawal_of(self, sheet: Sheet) -> Withdrawal? {
  if @is_modified and sheet.scope is :unmodified {
    return Withdrawal { sheet, reason: "modification", by: none }
  }

  @withdrawn.first_where(each => each.sheet == sheet)
}

fn Model.look_in(edit self) {
  var stale = List<Stale>()
  for device, holder in @holders {
    if @retired.has(device) { continue }
    for sheet in holder.sheets {
      withdrawal = @binder(holder.tail).withdrawal_of(sheet) else continue
      stale.push(Stale { device, tail: holder.tail, withdrawal })
    }
  }

  @looks.push(Look { minute: @minute, stale })
}

// Every step is at half past an hour, so none is at midnight.
const step_minutes = 300
const day_minutes = 1440

// Each chapter's status, and then each page to add or remove, in no particular order.
fn Model.verdicts(self, holder: Holder) -> Set<Text> {
  var lines = Set<Text>()
  filed = @binder(holder.tail).filed
  for sheet in filed + holder.sheets {
    if not holder.sheets.has(sheet) { lines.add("+{sheet.label()}") }
    if not filed.has(sheet) { lines.add("-{sheet.label()}") }
    chapter = sheet.slot.chapter
    is_exact = (filed + holder.sheets).all(each => {
      each.slot.chapter != chapter or filed.has(each) == holder.sheets.has(each)
    })

    is_fresh = 0 <= @minute - holder.checked_in_at < day_minutes
    lines.add("{chapter} {if is_exact and is_fresh { "current" } else { "blocked" }}")
  }

  lines
}

// How many minutes of that step fall on the day, where March 1 is day 0.
fn Look.minutes_on(self, day: Int) -> Int {
  max(min(@minute + step_minutes, (day + 1) * day_minutes) - max(@minute, day * day_minutes), 0)
}

fn Look.find(self, device: Device, sheet: Sheet) -> Stale? {
  @stale.first_where(each => each.device == device and each.withdrawal.sheet == sheet)
}

// What an inspector is told, with its times in minutes.
data TabletTotal { tablet: Text, checked_in_at: Int, on_day: Int }

data Spell {
  tablet: Text,
  sheet: Text,
  reason: Text,
  by: Text?,
  aircraft: List<Text>,
  from: Int,
  until: Int?,
  length: Int,
  on_day: Int,
}

data Answer { totals: List<TabletTotal> = [], spells: Set<Spell> = Set() }

// Follows a sheet from the step at which it became stale.
fn Model.spell(self, first: Stale, step: Int, day: Int) -> Spell {
  Withdrawal { sheet, reason, by } = first.withdrawal
  var end = step, on_day = 0, aircraft = List<Text>()
  while @looks.get(end) is some(look) and look.find(first.device, sheet) is some(stale) {
    aircraft.push_unique(copy stale.tail.registration)
    on_day += look.minutes_on(day)
    end += 1
  }

  Spell {
    tablet: first.device.name,
    sheet: sheet.label(),
    reason,
    by,
    aircraft,
    from: @looks[step].minute,
    until: @looks.get(end)?.minute,
    length: (end - step) * step_minutes,
    on_day,
  }
}

fn Model.answer(self, day: Int) -> Answer {
  var answer = Answer {}
  for device in Device.all {
    var on_day = 0
    for step, look in @looks {
      held = look.stale.filter(each => each.device == device)
      if not held.is_empty() { on_day += look.minutes_on(day) }
      for stale in held {
        if step > 0 and @looks[step - 1].find(device, stale.withdrawal.sheet) is not none {
          continue
        }

        spell = @spell(stale, step, day)
        if spell.on_day > 0 { answer.spells.add(spell) }
      }
    }

    if on_day == 0 { continue }
    checked_in_at = @holders[device].checked_in_at
    answer.totals.push(TabletTotal { tablet: device.name, checked_in_at, on_day })
  }

  answer
}

data SentPage is Json { page: Text, revision: Text }

data SentVerdict is Json {
  chapter: Text,
  status: Text,
  add: List<SentPage>,
  remove: List<SentPage>,
}

data SentSpell is Json {
  chapter: Text,
  page: Text,
  revision: Text,
  reason: Text,
  superseded_by: Text?,
  aircraft: List<Text>,
  from: Moment,
  until: Moment?,
  seconds: Int,
  seconds_on_day: Int,
}

data SentFinding is Json {
  tablet: Text,
  last_checked_in_at: Moment,
  seconds_on_day: Int,
  pages: List<SentSpell>,
}

fn verdicts_in(reply: scenarios.Reply) -> Set<Text> {
  var lines = Set<Text>()
  for verdict in json.decode<List<SentVerdict>>(reply.json_at("chapters")) {
    lines.add("{verdict.chapter} {verdict.status}")
    for each in verdict.add { lines.add("+{verdict.chapter}/{each.page}@{each.revision}") }
    for each in verdict.remove { lines.add("-{verdict.chapter}/{each.page}@{each.revision}") }
  }

  lines
}

// Requests take a little time, so this rounds to the nearest minute.
fn minutes(seconds: Int) -> Int { (seconds + 30).floor_div(60) }

const march_first = Moment.from_seconds(1_803_859_200)

fn minute_of(moment: Moment) -> Int { minutes(moment.seconds() - march_first.seconds()) }

fn answer_on(day: Int) -> Answer {
  reply = inspector().get("/superseded?day={time.date(march_first + 24h * day)}")
  var answer = Answer {}
  for finding in json.decode<List<SentFinding>>(reply.json_at("items")) {
    answer.totals.push(TabletTotal {
      tablet: finding.tablet,
      checked_in_at: minute_of(finding.last_checked_in_at),
      on_day: minutes(finding.seconds_on_day),
    })

    for each in finding.pages {
      is_new = answer.spells.add(Spell {
        tablet: finding.tablet,
        sheet: "{each.chapter}/{each.page}@{each.revision}",
        reason: each.reason,
        by: each.superseded_by,
        aircraft: each.aircraft,
        from: minute_of(each.from),
        until: each.until.map(minute_of),
        length: minutes(each.seconds),
        on_day: minutes(each.seconds_on_day),
      })

      expect is_new
    }
  }

  answer
}

fn page_json(slot: Slot, scope: Scope, more: Str = "") -> Text {
  "[\{\"chapter\":\"{slot.chapter}\",\"page\":\"{slot.page}\",\"applies_to\":{scope.json}{more}}]"
}

fn pick(sheets: [Sheet], n: u8) -> Sheet? {
  if sheets.is_empty() { none } else { sheets[Int(n) % sheets.size] }
}

type Run { model: Model, tablets: Map<Device, scenarios.TestClient>, latest: Text = "R1" }

fn Run.revise(edit self, name: Str, changes: Str) {
  expect revise("\{\"name\":\"{name}\",\"follows\":\"{@latest}\",{changes}}").status() == 201
  @latest = name
}

fn Run.check_in(edit self, device: Device, tail: Tail, sheets: List<Sheet>) {
  reply = check_in(@tablets[device], tail.registration, sheets.map(each => each.label()).join(" "))
  if @model.retired.has(device) {
    expect reply.status() == 401
    return
  }

  @model.holders[device] = Holder { tail, sheets, checked_in_at: @model.minute }
  @expect_report(reply, device)
}

fn Run.expect_report(self, reply: scenarios.Reply, device: Device) {
  holder = @model.holders[device]
  expect verdicts_in(reply) == @model.verdicts(holder)
  expect reply.text_at("aircraft") == holder.tail.registration
  expect minute_of(json.decode<Moment>(reply.json_at("expires_at")))
    == holder.checked_in_at + day_minutes
}

fn Run.move_clock(edit self, by_minutes: Int) {
  move_clock(1m * by_minutes)
  @model.minute += by_minutes
}

fn Run.act(edit self, action: Action, step: Int) {
  name = "S{step}"
  temporary = @model.issued.filter(sheet => sheet.is_temporary)
  match action {
    :reissue(slot, scope) => {
      @revise(name, `"pages":` + page_json(slot, scope))
      @model.file(Sheet { slot, revision: name, is_temporary: false, scope })
    }
    :incorporate(slot, scope, n) => {
      named = pick(temporary.filter(each => each.slot.chapter == slot.chapter), n) else return
      id = json.encode(SentPage { page: named.slot.page, revision: named.revision })
      @revise(name, `"pages":` + page_json(slot, scope, ",\"incorporates\":[{id}]"))
      @model.withdraw(scope, "incorporated", name, each => each == named)
      @model.file(Sheet { slot, revision: name, is_temporary: false, scope })
    }
    :delete(slot, scope) => {
      @revise(name, `"deletes":` + page_json(slot, scope))
      @model.withdraw(scope, "deleted", name, each => each.is_regular_in(slot))
    }
    :add_temporary(slot, scope) => {
      expect revise_temporarily("\{\"name\":\"{name}\",\"pages\":{page_json(slot, scope)}}")
          .status()
        == 201
      @model.file(Sheet { slot, revision: name, is_temporary: true, scope })
    }
    :cancel(scope, n) => {
      named = pick(temporary, n) else return
      @revise(
        name,
        `"cancels":` + page_json(named.slot, scope, ",\"revision\":\"{named.revision}\""),
      )
      @model.withdraw(scope, "canceled", name, each => each == named)
    }
    :toggle_modification(tail) => {
      verb = if @model.modified.has(tail) { "remove" } else { "add" }
      body = "\{\"{verb}_modifications\":[\"SB-1\"]}"
      expect librarian().patch("/aircraft/{tail.registration}", body).status() == 200
      @model.modified = toggled(@model.modified, tail)
    }
    :update(device, tail) => @check_in(device, tail, @model.binder(tail).filed)
    :move(device, tail) => @check_in(device, tail, @model.holders[device].sheets)
    :toggle_page(device, tail, n) => {
      sheet = pick(@model.issued, n) else return
      @check_in(device, tail, toggled(@model.holders[device].sheets, sheet))
    }
    :retire_b => {
      expect librarian().delete("/tablets/b").status() == 204
      @model.retired.push_unique(:b)
    }
    :set_clock_back(hours) => {
      // The server reads its clock only for a change, so an empty revision marks each side.
      expect revise_temporarily("\{\"name\":\"{name}-before\"}").status() == 201
      @move_clock(-60 * hours)
      expect revise_temporarily("\{\"name\":\"{name}-after\"}").status() == 201
    }
    :crash => {
      kill()
      start([])
    }
  }
}

fn toggled<T: Equal + Copy + Owned>(items: [T], item: T) -> List<T> {
  if items.has(item) { items.filter(each => each != item) } else { copy items + [item] }
}

test "the server agrees with a shelf of binders" (actions: Actions) with scenarios {
  set_time_limit(5m)
  with_server(() => {
    set_up_manual()
    var run = Run {
      model: Model(),
      tablets: Map.of(Device.all, each => (each, new_tablet(each.name))),
    }

    move_clock(30m)
    opening: List<Action> = [:update(:a, :pre), :update(:b, :post)]
    for step, action in opening + actions[..] {
      run.act(action, step)
      run.model.look_in()
      for device, _ in run.model.holders {
        if run.model.retired.has(device) { continue }
        run.expect_report(inspector().get("/tablets/{device.name}"), device)
      }

      run.move_clock(step_minutes)
    }

    days = run.model.looks
      .flat_map(look => [look.minute, look.minute + step_minutes])
      .map(minute => minute.floor_div(day_minutes))
    for day in Set.of(days) { expect answer_on(day) == run.model.answer(day) }
  })
}
