// The routes for the list of manuals.
import error
import json { Json }
import server/http { Created, Reply, Request, Response }
import server/verbs { Verbs }
import ./access { Librarian }
import ./names { Name }
import ./state { database, Manual, Title }

pub fn add_routes(edit router: http.Router<Text>) { router.write("POST /manuals", add_manual) }

data Entry is Json { name: Name, title: Title }

fn add_manual(librarian: Librarian, request: Request, new: Entry) -> Response {
  database.write(request, librarian.caller, (state, _) => {
    if state.manuals.has(new.name) { fail error.conflict(code: "name_taken") }
    state.manuals.insert(new.name, Manual { title: new.title })
    Created(new).respond()
  })
}
