// Runs generated actions on the real server and on a plain model, and compares them. The model is
// written from SPEC.md and NOTES.md, and calls none of the server's code. It keeps a binder for
// each kind of aircraft, files each revision in it as a librarian would, and looks in at every
// step.
import json { Json }
import server/scenarios { kill, move_clock, start }
import ./hangar {
  check_in, inspector, librarian, new_tablet, revise, revise_temporarily, set_up_manual,
  with_server,
}

table Tail | registration: Str {
  pre      | "G-PRE"
  post     | "G-POST"
}

table Slot | chapter: Str | page: Str {
  first    | "32"         | "1"
  second   | "32"         | "2"
  other    | "05"         | "1"
}

table Scope  | json: Str {
  all        | `{}`
  one_tail   | `{"aircraft":["G-PRE"]}`
  modified   | `{"with_modifications":["SB-1"]}`
  unmodified | `{"without_modifications":["SB-1"]}`
}

table reaches(scope: Scope, tail: Tail, is_modified: Bool) -> Bool {
  :all        | _    | _     => true
  :one_tail   | :pre | _     => true
  :modified   | _    | true  => true
  :unmodified | _    | false => true
  _           | _    | _     => false
}

type Device = a | b

// A u8 picks one of the pages that have been issued.
type Action =
  | reissue(Slot, Scope)
  | incorporate(Slot, Scope, u8)
  | delete(Slot, Scope)
  | add_temporary(Slot, Scope)
  | cancel(Scope, u8)
  | toggle_modification(Tail)
  | update(Device, Tail)
  | move(Device, Tail)
  | toggle_page(Device, Tail, u8)
  | retire_b
  | crash

// Most mistakes take several steps to show, and a generated list is usually short.
type Actions = [Action; 30]

data Sheet { slot: Slot, revision: Text, is_temporary: Bool, scope: Scope }

fn Sheet.label(self) -> Text { "{@slot.chapter}/{@slot.page}@{@revision}" }

// `withdrawn` also has the sheets that were never filed in this binder, but would have been
// removed.
data Binder { tail: Tail, is_modified: Bool, filed: List<Sheet> = [], withdrawn: List<Sheet> = [] }

data Holder { tail: Tail, sheets: List<Sheet>, last_step: Int }

type Model {
  binders: List<Binder>,
  issued: List<Sheet> = [],
  modified: List<Tail> = [:post],
  holders: Map<Device, Holder> = Map(),
  // For each step, the superseded sheets that were held until the next one.
  seen: List<List<(Device, Text)>> = [],
}

fn Model.new() -> Model {
  var model = Model {
    binders: Tail.all.flat_map(tail => [
      Binder { tail, is_modified: false },
      Binder { tail, is_modified: true },
    ]),
  }

  for slot in Slot.all {
    model.file(Sheet { slot, revision: "R1", is_temporary: false, scope: :all })
  }

  model
}

fn Model.withdraw(edit self, scope: Scope, is_meant: fn(Sheet) -> Bool) {
  for edit binder in @binders {
    if not reaches(scope, binder.tail, binder.is_modified) { continue }
    binder.filed.retain(sheet => not is_meant(sheet))
    binder.withdrawn += @issued.filter(sheet => is_meant(sheet))
  }
}

fn Model.file(edit self, sheet: Sheet) {
  if not sheet.is_temporary {
    @withdraw(sheet.scope, each => each.slot == sheet.slot and not each.is_temporary)
  }

  @issued.push(sheet)
  for edit binder in @binders {
    if reaches(sheet.scope, binder.tail, binder.is_modified) { binder.filed.push(sheet) }
  }
}

fn Model.binder(self, tail: Tail) -> Binder {
  @binders.first_where(each => each.tail == tail and each.is_modified == @modified.has(tail))
    else panic("there's a binder for each")
}

fn Model.look_in(edit self) {
  var stale = List<(Device, Text)>()
  for device, holder in @holders {
    binder = @binder(holder.tail)
    for sheet in holder.sheets {
      if binder.withdrawn.has(sheet) or (binder.is_modified and sheet.scope is :unmodified) {
        stale.push((device, sheet.label()))
      }
    }
  }

  @seen.push(stale)
}

// Steps are five hours apart, so none comes exactly a day after another. The first is at 09:30.
const step_minutes = 300
const first_minute = 570

// Each chapter's status, and then each page to add or remove, in no particular order.
fn Model.verdicts(self, holder: Holder, step: Int) -> Set<Text> {
  var lines = Set<Text>()
  filed = @binder(holder.tail).filed
  for sheet in filed + holder.sheets {
    if not holder.sheets.has(sheet) { lines.add("+{sheet.label()}") }
    if not filed.has(sheet) { lines.add("-{sheet.label()}") }
    chapter = sheet.slot.chapter
    is_exact = (filed + holder.sheets).all(each => {
      each.slot.chapter != chapter or filed.has(each) == holder.sheets.has(each)
    })

    is_fresh = (step - holder.last_step) * step_minutes < 24 * 60
    lines.add("{chapter} {if is_exact and is_fresh { "current" } else { "blocked" }}")
  }

  lines
}

// How many minutes of that step fall on the day, where March 1 is day 0.
fn minutes_on(day: Int, step: Int) -> Int {
  begins = first_minute + step * step_minutes
  max(min(begins + step_minutes, (day + 1) * 1440) - max(begins, day * 1440), 0)
}

// Each tablet's minutes on that day, and each of its spells with its minutes that day and in all.
fn Model.findings(self, day: Int) -> List<Text> {
  var lines = List<Text>()
  for device in Device.all {
    var total = 0
    for step, stale in @seen {
      if stale.any(each => each.0 == device) { total += minutes_on(day, step) }
      for held in stale {
        if held.0 != device or (step > 0 and @seen[step - 1].has(held)) { continue }
        var end = step, on_day = 0
        while end < @seen.size and @seen[end].has(held) {
          on_day += minutes_on(day, end)
          end += 1
        }

        if on_day > 0 {
          lines.push("{device.name} {held.1} {on_day} of {(end - step) * step_minutes}")
        }
      }
    }

    if total > 0 { lines.push("{device.name} {total}") }
  }

  lines.sorted()
}

data SentPage is Json { page: Text, revision: Text }

data SentVerdict is Json {
  chapter: Text,
  status: Text,
  add: List<SentPage>,
  remove: List<SentPage>,
}

data SentSpell is Json {
  chapter: Text,
  page: Text,
  revision: Text,
  seconds: Int,
  seconds_on_day: Int,
}

data SentFinding is Json { tablet: Text, seconds_on_day: Int, pages: List<SentSpell> }

fn verdicts_in(reply: scenarios.Reply) -> Set<Text> {
  var lines = Set<Text>()
  for verdict in json.decode<List<SentVerdict>>(reply.json_at("chapters")) {
    lines.add("{verdict.chapter} {verdict.status}")
    for each in verdict.add { lines.add("+{verdict.chapter}/{each.page}@{each.revision}") }
    for each in verdict.remove { lines.add("-{verdict.chapter}/{each.page}@{each.revision}") }
  }

  lines
}

// Requests take a little time, so this rounds to the nearest minute.
fn minutes(seconds: Int) -> Int { (seconds + 30) / 60 }

fn findings_on(day: Int) -> List<Text> {
  reply = inspector().get("/superseded?day=2027-03-0{day + 1}")
  var lines = List<Text>()
  for SentFinding { tablet, seconds_on_day, pages } in json.decode<List<SentFinding>>(
    reply.json_at("items")
  ) {
    lines.push("{tablet} {minutes(seconds_on_day)}")
    for each in pages {
      times = "{minutes(each.seconds_on_day)} of {minutes(each.seconds)}"
      lines.push("{tablet} {each.chapter}/{each.page}@{each.revision} {times}")
    }
  }

  lines.sorted()
}

fn page_json(slot: Slot, scope: Scope, more: Str = "") -> Text {
  "[\{\"chapter\":\"{slot.chapter}\",\"page\":\"{slot.page}\",\"applies_to\":{scope.json}{more}}]"
}

fn pick(sheets: [Sheet], n: u8) -> Sheet? {
  if sheets.is_empty() { none } else { sheets[Int(n) % sheets.size] }
}

type Run { model: Model, tablets: Map<Device, scenarios.TestClient>, latest: Text = "R1" }

fn Run.revise(edit self, name: Str, changes: Str) {
  expect revise("\{\"name\":\"{name}\",\"follows\":\"{@latest}\",{changes}}").status() == 201
  @latest = name
}

fn Run.check_in(edit self, device: Device, holder: Holder) {
  tablet = @tablets.get(device) else return
  reply =
    check_in(tablet, holder.tail.registration, holder.sheets.map(each => each.label()).join(" "))
  @model.holders[device] = holder
  expect verdicts_in(reply) == @model.verdicts(holder, holder.last_step)
}

fn Run.act(edit self, action: Action, step: Int) {
  name = "S{step}"
  temporary = @model.issued.filter(sheet => sheet.is_temporary)
  match action {
    :reissue(slot, scope) => {
      @revise(name, `"pages":` + page_json(slot, scope))
      @model.file(Sheet { slot, revision: name, is_temporary: false, scope })
    }
    :incorporate(slot, scope, n) => {
      named = pick(temporary.filter(each => each.slot.chapter == slot.chapter), n) else return
      id = json.encode(SentPage { page: named.slot.page, revision: named.revision })
      @revise(name, `"pages":` + page_json(slot, scope, ",\"incorporates\":[{id}]"))
      @model.withdraw(scope, each => each == named)
      @model.file(Sheet { slot, revision: name, is_temporary: false, scope })
    }
    :delete(slot, scope) => {
      @revise(name, `"deletes":` + page_json(slot, scope))
      @model.withdraw(scope, each => each.slot == slot and not each.is_temporary)
    }
    :add_temporary(slot, scope) => {
      expect revise_temporarily("\{\"name\":\"{name}\",\"pages\":{page_json(slot, scope)}}")
          .status()
        == 201
      @model.file(Sheet { slot, revision: name, is_temporary: true, scope })
    }
    :cancel(scope, n) => {
      named = pick(temporary, n) else return
      @revise(
        name,
        `"cancels":` + page_json(named.slot, scope, ",\"revision\":\"{named.revision}\""),
      )
      @model.withdraw(scope, each => each == named)
    }
    :toggle_modification(tail) => {
      verb = if @model.modified.has(tail) { "remove" } else { "add" }
      body = "\{\"{verb}_modifications\":[\"SB-1\"]}"
      expect librarian().patch("/aircraft/{tail.registration}", body).status() == 200
      @model.modified = toggled(@model.modified, tail)
    }
    :update(device, tail) =>
      @check_in(device, Holder { tail, sheets: @model.binder(tail).filed, last_step: step })
    :move(device, tail) => {
      sheets = @model.holders.get(device)?.sheets else []
      @check_in(device, Holder { tail, sheets, last_step: step })
    }
    :toggle_page(device, tail, n) => {
      sheets =
        toggled(@model.holders.get(device)?.sheets else [], pick(@model.issued, n) else return)
      @check_in(device, Holder { tail, sheets, last_step: step })
    }
    :retire_b => {
      expect librarian().delete("/tablets/b").status() == 204
      @tablets.swap_remove(:b)
      @model.holders.swap_remove(:b)
    }
    :crash => {
      kill()
      start([])
    }
  }
}

fn toggled<T: Equal + Copy + Owned>(items: [T], item: T) -> List<T> {
  if items.has(item) { items.filter(each => each != item) } else { copy items + [item] }
}

test "the server agrees with a shelf of binders" (actions: Actions) with scenarios {
  set_time_limit(5m)
  with_server(() => {
    set_up_manual()
    var run = Run {
      model: Model(),
      tablets: Map.of(Device.all, each => (each, new_tablet(each.name))),
    }

    move_clock(30m)
    opening: List<Action> = [:update(:a, :pre), :update(:b, :post)]
    for step, action in opening + actions[..] {
      run.act(action, step)
      run.model.look_in()
      for device, holder in run.model.holders {
        expect verdicts_in(inspector().get("/tablets/{device.name}"))
          == run.model.verdicts(holder, step)
      }

      move_clock(1m * step_minutes)
    }

    last_day = (first_minute + run.model.seen.size * step_minutes) / 1440
    for day in 0..=last_day { expect findings_on(day) == run.model.findings(day) }
  })
}
