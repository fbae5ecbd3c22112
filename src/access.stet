// Who may call what. A handler's first parameter is one of the callers declared here.
import server/auth
import server/config
import server/http
import server/verbs

// Librarians may do all that inspectors may.
const inspector_role = 1
pub const librarian_role = 2

pub type Librarian = verbs.HasRole<Text, librarian_role>
pub type Staff = verbs.HasRole<Text, inspector_role>  // an inspector or a librarian

pub type StaffTokens { librarians: config.Tokens, inspectors: config.Tokens }

pub fn StaffTokens.from_settings() -> StaffTokens {
  StaffTokens {
    librarians: config.tokens_from_env("LIBRARIAN_TOKENS"),
    inspectors: config.tokens_from_env("INSPECTOR_TOKENS"),
  }
}

pub fn sign_in(staff: StaffTokens, request: http.SignInRequest) -> auth.SignIn<Text> {
  // Inspectors come first, so that a token which is in both lists by mistake can't write.
  if auth.verify_token(request.bearer(), staff.inspectors) is some(proof) {
    return auth.by_proof(proof, inspector_role)
  }

  auth.by_proof(auth.verify_token(request.bearer(), staff.librarians), librarian_role)
}
