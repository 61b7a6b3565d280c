// Starts the server on test/data_v1, which was saved by the last build before incidents had
// numbers. In both of its heats Kai has 8 and 6, logged a second apart, and Leo has 5 and 4.
import server/scenarios { as_user, kill, start }
import ./contest { Judge, TestHeat, organizer, refusal, with_server }

with scenarios

const old_data = embed "../test/data_v1/"

fn with_old_data(scene: fn()) {
  paths = old_data.map(((name, _)) => "data/{name}")
  with_server(scene, files: List.filled_by(paths.size, at => (paths[at][..], old_data[at].1)))
}

// Its head judge gets a new token, since the old one wasn't kept.
fn saved_heat(at: Int) -> TestHeat {
  heats = organizer().get("/heats")
  id = heats.text_at("heats.{at}.head_judge")
  client = as_user("Hal").with_login(organizer().post("/judges/{id}/token", ""))
  TestHeat {
    path: "/heats/{heats.text_at("heats.{at}.id")}",
    panel: [],
    head: Judge { id, client },
  }
}

// At 50%, with three flags against Kai.
test "an old final heat keeps its result, and each flag that was upheld is an incident" {
  with_old_data(() => {
    heat = saved_heat(0)
    expect heat.rulings() == "upheld 1, dismissed null, upheld 2"
    expect heat.penalties() == "Leo 0 0.00, Kai 2 6.00"
    expect heat.standings() == "1 Leo 9.00, 2 Kai 8.00"
    expect refusal(heat.head.uphold("{heat.path}/flags/3", "1")) == "409 heat_final"
  })
}

// At 25%. The second flag is against Leo, and the other three are against Kai.
test "an old heat's incidents are numbered for each surfer, and its judging can be finished" {
  with_old_data(() => {
    heat = saved_heat(1)
    flags = "{heat.path}/flags"
    expect heat.rulings() == "upheld 1, upheld 1, pending null, upheld 2"
    expect heat.standings() == "1 Kai 11.00, 2 Leo 8.00"
    expect refusal(heat.head.rule("{flags}/3", "upheld")) == "409 incident_needed"

    // The numbers are given once, so they don't close up when a flag is dismissed.
    expect heat.head.rule("{flags}/1", "dismissed").status() == 200
    expect heat.head.uphold("{flags}/3", "2").status() == 200
    kill()
    start([])
    expect heat.rulings() == "dismissed null, upheld 1, upheld 2, upheld 2"
    expect heat.finalize().status() == 200
    expect heat.standings() == "1 Kai 12.50, 2 Leo 8.00"
  })
}
