// Adding and listing judges, and their tokens.
import tasks
import server/scenarios { TestClient, anonymous, as_user, kill, start, wait }
import ./contest { new_judge, organizer, refusal, running_heat, with_server }

with scenarios

test "only an organizer adds judges, and a judge's token outlasts a crash" {
  with_server(() => {
    ann = new_judge("Ann")
    kill()
    start([])
    body = `{"name":"Bo"}`
    expect ann.client.post("/judges", body).status() == 403
    expect anonymous().post("/judges", body).status() == 401
    expect anonymous().with_header("authorization", "Bearer guess").post("/judges", body).status()
      == 401
  })
}

test "a judge needs a name" {
  with_server(() => {
    for name in ["", " ", "a".repeat(81)] {
      expect organizer().post("/judges", "\{\"name\":\"{name}\"}").status() == 400
    }
  })
}

test "judges are listed in pages, without their tokens" {
  with_server(() => {
    (ann, bo) = (new_judge("Ann"), new_judge("Bo"))
    first = bo.client.get("/judges?limit=1")
    expect first.json_at("judges") == `[{"id":"ID","name":"Ann"}]`.replace("ID", ann.id)
    expect bo.client.get("/judges?from={first.text_at("next")}").text_at("judges.0.id") == bo.id
  })
}

test "a page has 50 judges, unless its limit asks for 1 to 200" {
  with_server(() => {
    for number in 1..=51 { _ = new_judge("Judge {number}") }
    first = organizer().get("/judges")
    expect first.int_at("judges.size") == 50
    last = organizer().get("/judges?from={first.text_at("next")}")
    expect last.int_at("judges.size") == 1 and last.text_at("judges.0.name") == "Judge 51"
    expect not last.body.contains(`"next"`)

    expect organizer().get("/judges?limit=200").int_at("judges.size") == 51
    for limit in [0, 201] {
      expect organizer().get("/judges?limit={limit}").status() == 400
    }
  })
}

test "a replaced token stops working" {
  with_server(() => {
    (ann, bo) = (new_judge("Ann"), new_judge("Bo"))
    expect bo.client.post("/judges/{ann.id}/token", "").status() == 403
    expect organizer().post("/judges/nobody/token", "").status() == 404
    renewed = as_user("Ann").with_login(organizer().post("/judges/{ann.id}/token", ""))
    expect ann.client.get("/judges").status() == 401
    expect renewed.get("/judges").status() == 200
  })
}

test "a mark that's on its way when its judge's token is replaced isn't saved" {
  // The store's `check_caller` refuses a quick one. The library gives up on a slow one before its
  // handler runs, and has the client try again.
  (sending, expected) = each((200ms, "401 token_replaced"), (5s, "503 unavailable"))
  with_server(() => {
    heat = running_heat()
    (ride, judge) = (heat.ride("Kai"), heat.panel[0])
    (marked, _) = tasks.all(
      () => judge.client.with_slow_body(sending).put("{ride}/mark", `{"mark":5}`),
      () => {
        wait(50ms)
        organizer().post("/judges/{judge.id}/token", "")
      },
    )

    expect refusal(marked) == expected
    expect organizer().get(ride).int_at("awaiting.size") == 3
  })
}

// Sends the request twice with one key, and returns a client with the token from the first reply.
fn token_of_retried(path: Str, body: Str, key: Str, status: Int) -> TestClient {
  client = organizer().with_header("idempotency-key", key)
  first = client.post(path, body)
  expect first.status() == status

  again = client.post(path, body)
  expect refusal(again) == "409 already_done"
  expect not again.contains(first.text_at("token")) and not again.body.contains(`"token"`)
  as_user("Ann").with_login(first)
}

test "a retry of adding a judge or replacing a token gets no token, and changes nothing" {
  with_server(() => {
    ann = token_of_retried("/judges", `{"name":"Ann"}`, key: "add-ann", status: 201)
    listed = ann.get("/judges")
    expect listed.int_at("judges.size") == 1

    path = "/judges/{listed.text_at("judges.0.id")}/token"
    renewed = token_of_retried(path, "", key: "renew-ann", status: 200)
    expect renewed.get("/judges").status() == 200
  })
}
