// How the scripts start the built server and call it.
import exec
import settings
import web

pub const librarian_token: Literal = "token-of-lena-for-the-script"

// Starts the server, and waits until it says that it's ready.
pub fn start(more_settings: List<exec.EnvVar> = [], folder: Path? = none) -> exec.Child {
  program = settings.program("PROGRAM") else panic("PROGRAM isn't set")
  options = exec.Start {
    output: :pipe,
    error: :inherit,
    folder,
    overrides: exec.any_environment(),
    settings: [
      exec.EnvVar { name: "LIBRARIAN_TOKENS", value: "lena:{librarian_token}" },
      exec.EnvVar { name: "INSPECTOR_TOKENS", value: "ivan:token-of-ivan-for-the-script" },
    ] + more_settings,
  }

  :started(server) = exec.start(program, options) else panic("the server didn't start")
  if Exec.stream(server, :output)?.next() is none { panic("the server didn't start") }
  server
}

pub fn client(token: Text) -> web.Client {
  url = settings.url("URL") else panic("URL isn't set")
  web.Client { site: web.site(url), auth: web.bearer_from_secret(copy token, url), timeout: 60s }
}
