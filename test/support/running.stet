// How the scripts start and stop the built server.
import exec
import io
import settings

pub const librarian_token: Literal = "token-of-lena-for-the-script"

// Starts the server, and waits until it says that it's ready.
pub fn start(more_settings: List<exec.EnvVar> = [], folder: Path? = none) -> exec.Child {
  program = settings.program("PROGRAM") else panic("PROGRAM isn't set")
  options = exec.Start {
    output: :pipe,
    error: :inherit,
    folder,
    overrides: exec.any_environment(),
    settings: [
      exec.EnvVar { name: "LIBRARIAN_TOKENS", value: "lena:{librarian_token}" },
      exec.EnvVar { name: "INSPECTOR_TOKENS", value: "ivan:token-of-ivan-for-the-script" },
    ] + more_settings,
  }

  :started(server) = exec.start(program, options) else panic("the server didn't start")
  if Exec.stream(server, :output)?.next() is none { panic("the server didn't start") }
  server
}

pub fn stop(server: exec.Child) {
  if exec.stop(server, :term, 30s) is not :exited(0) { panic("the server didn't stop cleanly") }
}

pub fn with_server<E>(folder: Path, scene: fn() fails E) {
  server = start(folder: folder)
  scene()
  stop(server)
}

pub fn with_new_server<E>(scene: fn() fails E) {
  io.with_temp_folder(folder => with_server(folder, scene))
}
