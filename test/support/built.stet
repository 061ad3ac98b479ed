// Runs the built server for the scripts in test/.
//
// A script is run in an empty folder, with the program's path in PROGRAM, a free port in PORT, and
// that port's address in URL.
import exec
import settings
import web

const token: Literal = "a-token-for-this-test-only"

// Starts the server with this memory limit, and waits until it says that it's ready.
pub fn start(memory: Setting) -> exec.Child {
  program = settings.program("PROGRAM") else panic("PROGRAM isn't set")
  options = exec.Start {
    output: :pipe,
    error: :inherit,
    overrides: exec.any_environment(),
    settings: [
      exec.EnvVar { name: "STAFF_TOKENS", value: "ann:{token}" },
      exec.EnvVar { name: "STET_MEMORY", value: memory },
    ],
  }

  :started(server) = exec.start(program, options) else panic("the server didn't start")
  if Exec.stream(server, :output)?.next() is none { panic("the server didn't start") }
  server
}

// Stops the server as an operator would, and expects it to end cleanly.
pub fn stop(server: exec.Child) {
  if exec.stop(server, :term, 10s) is not :exited(0) { panic("the server didn't stop cleanly") }
}

pub fn kill(server: exec.Child) { _ = exec.stop(server, :kill, 0s) }

pub fn reader() -> web.Client { web.Client { site: web.site(address()) } }

pub fn archivist() -> web.Client {
  web.Client { site: web.site(address()), auth: web.bearer_from_secret(copy token, address()) }
}

fn address() -> Url { settings.url("URL") else panic("URL isn't set") }
