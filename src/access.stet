// Who may call what. A handler's first parameter is one of the callers declared here.
import codec
import error
import server/auth
import server/config
import server/http
import server/verbs
import ./names { Name }
import ./state { database }

// Librarians may do all that inspectors may, but neither may do what a tablet does.
pub const tablet_role = 0
const inspector_role = 1
pub const librarian_role = 2

pub type Librarian = verbs.HasRole<Text, librarian_role>
pub type Staff = verbs.HasRole<Text, inspector_role>  // an inspector or a librarian

pub check Tablet { pub caller: http.SignedIn<Text>, pub name: Name }

pub Tablet is verbs.Caller<Text> {
  checks = ["tablet"]
  fn admit(take by: http.SignedIn<Text>, _given: (), edit _tx: verbs.NoDatabase) -> Tablet {
    if by.role != tablet_role { fail error.forbidden("only a tablet can check in") }
    name = Name.of(by.id.trim_prefix(tablet_prefix)) else panic("a tablet's id ends with its name")
    Tablet { caller: by, name }
  }
}

// This keeps a tablet's id apart from those of staff.
const tablet_prefix = "tablet:"

pub fn tablet_id(name: Name) -> Text { "{tablet_prefix}{name}" }

pub type StaffTokens { librarians: config.Tokens, inspectors: config.Tokens }

pub fn StaffTokens.from_settings() -> StaffTokens {
  StaffTokens {
    librarians: config.tokens_from_env("LIBRARIAN_TOKENS"),
    inspectors: config.tokens_from_env("INSPECTOR_TOKENS"),
  }
}

pub fn sign_in(staff: StaffTokens, request: http.SignInRequest) -> auth.SignIn<Text> {
  // Inspectors come first, so that a token which is in both lists by mistake can't write.
  if auth.verify_token(request.bearer(), staff.inspectors) is some(proof) {
    return auth.by_proof(proof, inspector_role)
  }

  if auth.verify_token(request.bearer(), staff.librarians) is some(proof) {
    return auth.by_proof(proof, librarian_role)
  }

  auth.by_hash(request.bearer(), hash => {
    name = database.state().tablet_with_key(codec.hex(hash)) else return :unknown
    :found(tablet_id(name), tablet_role)
  })
}
