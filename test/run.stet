// Judges the largest heat that the limits allow on the built server, with real sockets and files.
// It starts in an empty folder, with the program's path in PROGRAM, a free port in PORT, and its
// address in URL.
import exec
import json { Json }
import settings
import tasks
import web

const organizer_token: Literal = "a-long-token-for-the-tests"

const max_rides = 300
const max_flags_per_judge = 20

data AddedJudge is Json { id: Text, token: Text }
data Added is Json { id: Text }
data Qualifier is Json { heat: Text, place: Int }
data Heat is Json { surfers: List<Text> }

type Points = Decimal(2)
data Standing { incidents: Int, total: Points, needs_to_lead: Points }
data Result is Json { status: Text, standings: List<Standing> }
data Ride { score: Points, void_reason: Text? }
data Rides is Json { rides: List<Ride> }
data Flags is Json { flags: List<json.RawJson> }

// Starts the server, and waits until it says that it's ready.
fn start() -> exec.Child {
  program = settings.program("PROGRAM") else panic("PROGRAM isn't set")
  options = exec.Start {
    output: :pipe,
    error: :inherit,
    overrides: exec.any_environment(),
    settings: [exec.EnvVar { name: "ORGANIZER_TOKENS", value: "olga:{organizer_token}" }],
  }

  :started(server) = exec.start(program, options) else panic("the server didn't start")
  if Exec.stream(server, :output)?.next() is none { panic("the server didn't start") }
  server
}

fn client(token: Str) -> web.Client {
  url = settings.url("URL") else panic("URL isn't set")
  web.Client { site: web.site(url), auth: web.bearer_from_secret(copy token, url) }
}

// Fails unless the server answers with a 2xx status.
fn send(api: web.Client, method: Literal, path: Url, body: Str) {
  _ = api.request(path, web.Request { method, body: :bytes("application/json", body) })
}

fn check(holds: Bool, what: Literal) {
  if not holds { panic("it isn't so that {what}") }
}

fn plan(judges: [AddedJudge], surfers: [Text], qualifiers: [Qualifier]) -> Text {
  json.object()
    .put("name", "Final")
    .put("surfers", surfers)
    .put("qualifiers", qualifiers)
    .put("panel", judges[..9].map(judge => judge.id))
    .put("head_judge", judges[9].id)
    .put("minutes", 240)
    .put("penalty_percent", 100)
    .finish()
}

// Gives the surfer as many rides and flags as a heat can have.
fn fill_heat(id: Str, surfer: Str, clients: [web.Client]) {
  (panel, head) = (clients[..9], clients[9])

  // The panel's marks are 1 to 9, so each ride scores 5.
  ride = json.object().put("surfer", surfer).put("another_wave", true).finish()
  for number in 1..=max_rides {
    send(head, "POST", "/heats/{id}/rides", ride)
    _ = tasks.map_index(
      panel.size,
      seat => send(panel[seat], "PUT", "/heats/{id}/rides/{number}/mark", "\{\"mark\":{seat + 1}}"),
    )
  }

  extra = head.send("/heats/{id}/rides", web.Request {
    method: "POST",
    body: :bytes("application/json", ride),
  })

  check(extra is :response(refused) and refused.status == 409, "one more ride is refused")

  flag = json.object().put("surfer", surfer).put("note", "🌊".repeat(200)).finish()
  for judge in clients {
    for _ in 0..max_flags_per_judge { send(judge, "POST", "/heats/{id}/flags", flag) }
  }
}

fn main() {
  var server = start()
  organizer = client(organizer_token)
  judges = List.filled_by(10, _ => organizer.post_json<AddedJudge>("/judges", `{"name":"Ann"}`))
  clients = judges.map(judge => client(judge.token))
  head = clients[9]
  surfers = List.filled_by(8, at => "{at}{"🏄".repeat(79)}")
  id = organizer.post_json<Added>("/heats", plan(judges, surfers, [])).id
  send(head, "POST", "/heats/{id}/start", "")
  fill_heat(id, surfers[0], clients)

  flag_count = clients.size * max_flags_per_judge
  for number in 1..=flag_count {
    ruling = json.object().put("ruling", "upheld").put("incident", number).finish()
    send(head, "PUT", "/heats/{id}/flags/{number}/ruling", ruling)
  }

  for action in ["stop", "resume", "stop"] { send(head, "POST", "/heats/{id}/{action}", "") }
  reset = head.send("/heats/{id}/reset", web.Request { method: "POST" })
  check(reset is :response(refused) and refused.status == 409, "a full heat can't be reset")

  every_place = List.filled_by(surfers.size, at => Qualifier { heat: id, place: at + 1 })
  next_id = organizer.post_json<Added>("/heats", plan(judges, [], every_place)).id
  send(head, "PUT", "/heats/{id}/tiebreak", json.object().put("order", surfers.reversed()).finish())
  send(head, "POST", "/heats/{id}/finalize", "")

  // It's all really on the disk.
  _ = exec.stop(server, :kill, 0s)
  server = start()
  result = head.get_json<Result>("/heats/{id}/standings")
  check(result.status == "final" and result.standings[0].total == 5, "the result is kept")
  check(result.standings[0].incidents == flag_count, "the incidents are kept")
  check(
    head.get_json<Rides>("/heats/{id}/rides").rides.count(kept => kept.score == 5) == max_rides,
    "the rides are kept",
  )
  check(head.get_json<Flags>("/heats/{id}/flags").flags.size == flag_count, "the flags are kept")
  check(result.standings[1].needs_to_lead == 5.01, "the others need more than the leader's 5")

  for action in ["start", "reset", "start"] { send(head, "POST", "/heats/{next_id}/{action}", "") }
  advanced = head.get_json<Heat>("/heats/{next_id}").surfers
  check(
    advanced == surfers[..1] + surfers[1..].reversed(),
    "all advance, in the order of their places",
  )

  // The next heat is as large, and then has every ride voided with the longest reason.
  fill_heat(next_id, surfers[0], clients)
  reason = "🦈".repeat(200)
  void = json.object().put("reason", reason).finish()
  for number in 1..=max_rides {
    send(head, "POST", "/heats/{next_id}/rides/{number}/void", void)
  }

  // That leaves all eight level, which is the most ties that an order can be saved with.
  send(head, "POST", "/heats/{next_id}/stop", "")
  send(head, "PUT", "/heats/{next_id}/tiebreak", json.object().put("order", surfers).finish())

  _ = exec.stop(server, :kill, 0s)
  server = start()
  voided = head.get_json<Rides>("/heats/{next_id}/rides").rides
  check(
    voided.count(kept => kept.score == 5 and kept.void_reason == reason) == max_rides,
    "the void rides are kept",
  )
  check(
    head.get_json<Result>("/heats/{next_id}/standings").standings[0].total == 0,
    "the void rides count for nothing",
  )
  check(exec.stop(server, :term, 10s) is :exited(0), "the server stops cleanly")
}
