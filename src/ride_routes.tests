import time
import server/scenarios { Reply, wait }
import ./contest { TestHeat, organizer, planned_heat, refusal, running_heat, with_server }

with scenarios

test "an official logs a ride, which then awaits the whole panel" {
  with_server(() => {
    TestHeat { path, panel, head } = running_heat()
    kai = `{"surfer":"Kai"}`
    expect refusal(panel[0].client.post("{path}/rides", kai)) == "403 not_allowed"
    expect refusal(head.client.post("{path}/rides", `{"surfer":"Max"}`)) == "400 unknown_surfer"
    expect head.client.post("{path}/rides", kai).int_at("number") == 1
    second = organizer().post("{path}/rides", `{"surfer":"Leo"}`)
    expect second.json_at("awaiting") == json.encode(panel.map(judge => judge.id))
    expect head.client.get("{path}/rides/2").body == second.body
    expect head.client.get("{path}/rides").json_at("rides.1") == second.body
    for number in [Int.min_value(), 0, 3] {
      expect head.client.get("{path}/rides/{number}").status() == 404
    }
  })
}

fn log_at(heat: TestHeat, caught_at: Moment) -> Reply {
  organizer().post(
    "{heat.path}/rides",
    json.object().put("surfer", "Kai").put("caught_at", caught_at).finish(),
  )
}

test "only a wave that was caught during the heat counts, but it can be logged afterward" {
  with_server(() => {
    heat = planned_heat()
    expect refusal(log_at(heat, Clock.now())) == "409 not_started"
    started = time.parse(organizer().post("{heat.path}/start", "").text_at("started_at"))
      else panic("that's a time")
    expect refusal(log_at(heat, started + 1m)) == "409 outside_heat"
    wait(21m)
    expect refusal(organizer().post("{heat.path}/rides", `{"surfer":"Kai"}`)) == "409 outside_heat"
    for offset in [-1ms, 20m] {
      expect refusal(log_at(heat, started + offset)) == "409 outside_heat"
    }

    for offset in [0s, 20m - 1ms] { expect log_at(heat, started + offset).status() == 201 }
  })
}
