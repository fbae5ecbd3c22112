// The routes by which librarians enroll and retire tablets.
import codec
import error
import json { Json }
import server/auth
import server/http { Created, Reply, Request, Response }
import server/verbs { Verbs }
import ./access { Librarian }
import ./holdings
import ./names { Name }
import ./refusals
import ./state { database }

pub fn add_routes(edit router: http.Router<Text>) {
  router.write("POST /tablets", enroll)
  router.write("POST /tablets/:name/key", replace_key)
  router.write("DELETE /tablets/:name", retire)
}

data Named is Json { name: Name }

fn enroll(librarian: Librarian, request: Request, new: Named) -> Response {
  key = auth.new_token()
  database
    .write(request, librarian.caller, (state, _) => {
      if state.tablets.has(new.name) { fail refusals.name_taken() }
      state.tablets.insert(new.name, :active(codec.hex(key.hash)))
      Created(new).respond()
    })
    .with_token("key", key)
}

fn replace_key(librarian: Librarian, request: Request, name: Name) -> Response {
  key = auth.new_token()
  database
    .write(request, librarian.caller, (state, _) => {
      if error.found(state.tablets.get(name)) is :retired {
        fail error.conflict("that tablet has been retired", code: "retired")
      }

      state.tablets.put(name, :active(codec.hex(key.hash)))
      http.json_of(200, Named { name })
    })
    .with_token("key", key)
}

// A retired tablet keeps its name, so that its history is never taken for another's.
fn retire(librarian: Librarian, request: Request, name: Name) -> Response {
  database.write(request, librarian.caller, (state, tx) => {
    if error.found(state.tablets.get(name)) is :active(_) {
      state.tablets.put(name, :retired)
      holdings.record_retirement(edit state, name, tx.now)
    }

    http.empty(204)
  })
}
