import server/scenarios { anonymous, kill, start }
import ./contest { new_judge, organizer, with_server }

with scenarios

test "only an organizer adds judges, and a judge's token outlasts a crash" {
  with_server(() => {
    ann = new_judge("Ann")
    kill()
    start([])
    body = `{"name":"Bo"}`
    expect ann.client.post("/judges", body).status() == 403
    expect anonymous().post("/judges", body).status() == 401
    expect anonymous().with_header("authorization", "Bearer guess").post("/judges", body).status()
      == 401
  })
}

test "a judge needs a name" {
  with_server(() => {
    for name in ["", " ", "a".repeat(81)] {
      expect organizer().post("/judges", "\{\"name\":\"{name}\"}").status() == 400
    }
  })
}
