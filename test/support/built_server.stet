// What the scripts share.
import exec
import settings

// Every manager has this password.
pub const password = "a long password"

// Starts the server with this person as a manager and this value for SMTP, and waits until it says
// that it's ready.
pub fn start(manager: Str, relay: Str) -> exec.Child {
  program = settings.program("PROGRAM") else panic("PROGRAM isn't set")
  options = exec.Start {
    output: :pipe,
    overrides: exec.any_environment(),
    env: [
      exec.Variable { name: "MANAGER_EMAIL", value: "{manager}@example.com" },
      exec.Variable { name: "MANAGER_PASSWORD", value: password },
      exec.Variable { name: "MAIL_FROM", value: "restock@example.com" },
      exec.Variable { name: "SMTP", value: relay },
    ],
  }

  :started(server) = exec.start(program, options) else panic("the server didn't start")
  if Exec.stream(server, :output)?.next() is none { panic("the server didn't start") }
  server
}
