import server/scenarios { anonymous, as_user, kill, start }
import ./contest { new_judge, organizer, with_server }

with scenarios

test "only an organizer adds judges, and a judge's token outlasts a crash" {
  with_server(() => {
    ann = new_judge("Ann")
    kill()
    start([])
    body = `{"name":"Bo"}`
    expect ann.client.post("/judges", body).status() == 403
    expect anonymous().post("/judges", body).status() == 401
    expect anonymous().with_header("authorization", "Bearer guess").post("/judges", body).status()
      == 401
  })
}

test "a judge needs a name" {
  with_server(() => {
    for name in ["", " ", "a".repeat(81)] {
      expect organizer().post("/judges", "\{\"name\":\"{name}\"}").status() == 400
    }
  })
}

test "judges are listed in pages, without their tokens" {
  with_server(() => {
    (ann, bo) = (new_judge("Ann"), new_judge("Bo"))
    first = bo.client.get("/judges?limit=1")
    expect first.json_at("judges") == `[{"id":"ID","name":"Ann"}]`.replace("ID", ann.id)
    expect bo.client.get("/judges?from={first.text_at("next")}").text_at("judges.0.id") == bo.id
  })
}

test "a replaced token stops working" {
  with_server(() => {
    (ann, bo) = (new_judge("Ann"), new_judge("Bo"))
    expect bo.client.post("/judges/{ann.id}/token", "").status() == 403
    expect organizer().post("/judges/nobody/token", "").status() == 404
    renewed = as_user("Ann").with_login(organizer().post("/judges/{ann.id}/token", ""))
    expect ann.client.get("/judges").status() == 401
    expect renewed.get("/judges").status() == 200
  })
}
