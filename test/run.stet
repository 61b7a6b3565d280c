// Runs the built server, with real sockets and files. It starts in an empty folder, with the
// program's path in PROGRAM, a free port in PORT, and its address in URL.
import exec
import json { Json }
import settings
import web

const organizer_token: Literal = "a-long-token-for-the-tests"

data AddedJudge is Json { id: Text, token: Text }

// Starts the server, and waits until it says that it's ready.
fn start() -> exec.Child {
  program = settings.program("PROGRAM") else panic("PROGRAM isn't set")
  options = exec.Start {
    output: :pipe,
    error: :inherit,
    overrides: exec.any_environment(),
    settings: [exec.EnvVar { name: "ORGANIZER_TOKENS", value: "olga:{organizer_token}" }],
  }

  :started(server) = exec.start(program, options) else panic("the server didn't start")
  if Exec.stream(server, :output)?.next() is none { panic("the server didn't start") }
  server
}

fn client(token: Str) -> web.Client {
  url = settings.url("URL") else panic("URL isn't set")
  web.Client { site: web.site(url), auth: web.bearer_from_secret(copy token, url) }
}

fn main() {
  server = start()
  _ = client(organizer_token).post_json<AddedJudge>("/judges", `{"name":"Ann"}`)
  if exec.stop(server, :term, 10s) is not :exited(0) { panic("the server didn't stop cleanly") }
}
