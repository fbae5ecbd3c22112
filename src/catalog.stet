// The routes for the lists of manuals and modifications. Other requests may name only what's listed
// here, so that a misspelled name is refused instead of silently keeping a page from an aircraft.
import json { Json }
import server/http { Created, Reply, Request, Response }
import server/verbs { Verbs }
import ./access { Librarian, Staff }
import ./names { Name }
import ./paging { Listing, Wanted }
import ./refusals
import ./state { database, Manual, Modification, snapshot, State, Title }
import ./timing

pub fn add_routes(edit router: http.Router<Text>) {
  router.write("POST /manuals", add_manual)
  router.read("GET /manuals", list_manuals)
  router.write("POST /modifications", add_modification)
  router.read("GET /modifications", list_modifications)
}

data Entry is Json { name: Name, title: Title }

fn add_manual(librarian: Librarian, request: Request, new: Entry) -> Response {
  database.write(request, librarian.caller, (state, _) => {
    if state.manuals.has(new.name) { fail refusals.name_taken() }
    state.manuals.insert(new.name, Manual { title: new.title })
    Created(new).respond()
  })
}

data ManualBody { name: Name, title: Title, latest_regular_revision: Name? }
ManualBody is Json { writes_null = true }

fn list_manuals(_: Staff, request: Request, wanted: Wanted) -> Listing<ManualBody> {
  state = snapshot()
  request.compute(() => {
    paging.listing(state.manuals.all().page(wanted.from, wanted.limit, (name, manual) => {
      some(ManualBody {
        name,
        title: manual.title,
        latest_regular_revision: timing.latest_regular(state.value, name, manual),
      })
    }))
  })
}

fn add_modification(librarian: Librarian, request: Request, new: Entry) -> Response {
  database.write(request, librarian.caller, (state, _) => {
    if state.modifications.has(new.name) { fail refusals.name_taken() }
    state.modifications.insert(new.name, Modification { title: new.title })
    Created(new).respond()
  })
}

fn list_modifications(_: Staff, request: Request, wanted: Wanted) -> Listing<Entry> {
  database.read(request, state => {
    paging.listing(
      state.modifications.all().page(wanted.from, wanted.limit, (name, modification) => {
        some(Entry { name, title: modification.title })
      })
    )
  })
}

pub fn check_manuals(state: State, names: [Name], field: Str) {
  if names.find_where(name => not state.manuals.has(name)) is some(at) {
    fail refusals.unknown("{field}[{at}]", "there's no such manual")
  }
}

pub fn check_modifications(state: State, names: [Name], field: Str) {
  if names.find_where(name => not state.modifications.has(name)) is some(at) {
    fail refusals.unknown("{field}[{at}]", "there's no such modification")
  }
}
