// Checks that the built server starts, keeps its data through a kill, and stops cleanly.
import exec
import json { Json }
import settings
import unix
import web

data Login is Json { name: Text, password: Text }
data Member is Json { id: Text }

// Starts the server, and waits until it says that it's ready.
fn start() -> exec.Child {
  program = settings.program("PROGRAM") else panic("PROGRAM isn't set")
  options = exec.Start { output: :pipe, error: :inherit, overrides: exec.any_environment() }
  :started(server) = exec.start(program, options) else panic("the server didn't start")
  if Exec.stream(server, :output)?.next() is none { panic("the server didn't start") }
  server
}

fn main() {
  url = settings.url("URL") else panic("URL isn't set")
  api = web.Client { site: web.site(url) }
  var server = start()
  login = json.encode(Login { name: "ann", password: "a long password" })
  joined = api.post_json<Member>("/join", login)

  _ = exec.stop(server, :kill, 0s)
  server = start()
  if api.post_json<Member>("/login", login) != joined { panic("the account is lost") }

  // On Windows, :term is a kill.
  stopped = exec.stop(server, :term, 10s)
  if stopped is not :exited(0) and Process.system() is not :windows {
    panic("the server didn't stop cleanly")
  }
}
