// Keeps hangar tablets on the right manual pages for each aircraft. README.md describes the API,
// and NOTES.md lists the rules that must always hold.

import cores
import settings
import system
import server/config
import server/http
import server/saved_state
import ./access
import ./catalog
import ./check_ins
import ./effective_lists
import ./fleet
import ./histories
import ./inspection
import ./manuals
import ./outlook
import ./questions
import ./state { database }
import ./tablets

// **No writer waits while a manual is gone through.** That's done only in a long read, which a
// change can't make.
claim before effective_lists.effective_list(_, _, _) inside http.Request.compute,
    saved_state.Database.read {
  true
}

claim before histories.pages_dated_ahead(_, _) inside http.Request.compute,
    saved_state.Database.read {
  true
}

claim before outlook.find_page(_, _, _) inside http.Request.compute { true }
claim before questions.all_chapters(_) inside http.Request.compute { true }
claim before questions.has_issued(_, _, _, _) inside http.Request.compute { true }

fn add_routes(edit router: http.Router<Text>) {
  catalog.add_routes(edit router)
  fleet.add_routes(edit router)
  manuals.add_routes(edit router)
  tablets.add_routes(edit router)
  check_ins.add_routes(edit router)
  inspection.add_routes(edit router)
  router.health("/healthz", () => true)
}

pub fn main() {
  system.private_file_modes()  // so that this machine's other users can't read what it saves
  host = settings.host("HOST") else "127.0.0.1"
  port = settings.port("PORT") else 8080
  staff = access.StaffTokens.from_settings()
  policy = check_ins.Policy.from_settings()

  // The store keeps a reserve for this role, so a revision gets in even if tablets have filled it.
  http_config = http.Config { max_body: 65_536, staff_role: access.librarian_role }

  // Check the settings first, since opening the data may upgrade it, and that can't be undone.
  http_config.validate(host)
  with saved_state.Store = database.open(), settings.Given = settings.give(policy) {
    cores.each(config.core_count(port), _ => {
      http.serve(
        host,
        port,
        http_config,
        request => access.sign_in(staff, request),
        http.coded_errors,
        add_routes,
        store: database.upkeep(),
      )
    })
  }
}
