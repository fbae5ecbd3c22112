// The routes for aircraft: which manuals each one uses, and which modifications it has.
import error
import json { Json }
import server/http { Created, Reply, Request, Response }
import server/verbs { Verbs }
import ./access { Librarian, Staff }
import ./catalog
import ./names { Name }
import ./paging { Listing, Wanted }
import ./refusals
import ./state { Configuration, database, State }
import ./timeline { Dated }

pub fn add_routes(edit router: http.Router<Text>) {
  router.write("POST /aircraft", add)
  router.read("GET /aircraft", list)
  router.read("GET /aircraft/:registration", show)
  router.write("PATCH /aircraft/:registration", reconfigure)
}

// `modifications` has no default, since leaving it out by mistake would select the wrong pages.
data AircraftBody is Json { registration: Name, manuals: List<Name>, modifications: List<Name> }

fn body_of(registration: Name, configuration: Configuration) -> AircraftBody {
  AircraftBody {
    registration,
    manuals: configuration.manuals.keys().sorted(),
    modifications: configuration.modifications.keys().sorted(),
  }
}

fn add(librarian: Librarian, request: Request, new: AircraftBody) -> Response {
  database.write(request, librarian.caller, (state, tx) => {
    if state.aircraft.has(new.registration) { fail refusals.name_taken() }
    catalog.check_manuals(state, new.manuals, "manuals")
    catalog.check_modifications(state, new.modifications, "modifications")
    configuration = Configuration {
      manuals: Set.of(new.manuals),
      modifications: Set.of(new.modifications),
    }

    save(edit state, new.registration, configuration, tx.now)
    Created(body_of(new.registration, configuration)).respond()
  })
}

fn list(_: Staff, request: Request, wanted: Wanted) -> Listing<AircraftBody> {
  database.read(request, state => {
    paging.listing(
      state.aircraft.all().page(wanted.from, wanted.limit, (registration, configuration) => {
        some(body_of(registration, configuration))
      })
    )
  })
}

fn show(_: Staff, request: Request, registration: Name) -> AircraftBody {
  database.read(
    request,
    state => body_of(registration, error.found(state.aircraft.get(registration))),
  )
}

// This lists only what changes, so that two librarians can't undo each other's work.
data Reconfiguration is Json {
  add_manuals: List<Name> = [],
  remove_manuals: List<Name> = [],
  add_modifications: List<Name> = [],
  remove_modifications: List<Name> = [],
}

fn reconfigure(
  librarian: Librarian,
  request: Request,
  registration: Name,
  sent: Reconfiguration,
) -> Response {
  database.write(request, librarian.caller, (state, tx) => {
    was = error.found(state.aircraft.get(registration))
    catalog.check_manuals(state, sent.add_manuals, "add_manuals")
    catalog.check_manuals(state, sent.remove_manuals, "remove_manuals")
    catalog.check_modifications(state, sent.add_modifications, "add_modifications")
    catalog.check_modifications(state, sent.remove_modifications, "remove_modifications")
    configuration = Configuration {
      manuals: edited(was.manuals, sent.add_manuals, sent.remove_manuals, "remove_manuals"),
      modifications: edited(
        was.modifications,
        sent.add_modifications,
        sent.remove_modifications,
        "remove_modifications",
      ),
    }

    if configuration != was { save(edit state, registration, configuration, tx.now) }
    http.json_of(200, body_of(registration, configuration))
  })
}

fn edited(names: Set<Name>, to_add: [Name], to_remove: [Name], field: Str) -> Set<Name> {
  (added, removed) = (Set.of(to_add), Set.of(to_remove))
  if added.has_any(removed) {
    fail refusals.inconsistent(field, "a name is both added and removed")
  }

  names.difference(removed).union(added)
}

pub fn save(edit state: State, registration: Name, configuration: Configuration, reading: Moment) {
  now = state.clock.advance(reading)
  state.aircraft.put(registration, configuration)
  position = state.configuration_log.count_under(registration)
  state.configuration_log.insert((registration, position), Dated { at: now, value: configuration })
}
