// Taking back a stop that was made by mistake.
import tasks
import server/scenarios { kill, move_clock, start, wait }
import ./contest {
  TestHeat, log_at, organizer, plan, planned_heat, refusal, running_heat, time_at, with_server,
}

with scenarios

test "a resume undoes a stop and withdraws the order, and a wave from in between can be logged" {
  with_server(() => {
    heat = planned_heat()
    expect refusal(heat.resume()) == "409 not_stopped"
    started = heat.send_start()
    expect refusal(heat.resume()) == "409 not_stopped"
    heat.score("Kai", ["5"])
    heat.stop()
    expect heat.break_ties(["Kai", "Leo"]).status() == 200
    wait(10s)
    missed = Clock.now()
    wait(10s)
    expect refusal(log_at(heat, missed, "Leo")) == "409 outside_heat"

    resumed = heat.resume()
    expect resumed.status() == 200 and resumed.body == started.body
    expect resumed.text_at("status") == "running" and resumed.json_at("tiebreak") == "null"
    expect time_at(resumed, "ends_at") == time_at(started, "started_at") + 20m
    kill()
    start([])
    expect refusal(heat.resume()) == "409 not_stopped"
    expect log_at(heat, missed, "Leo").status() == 201
    for judge in heat.panel {
      expect judge.mark("{heat.path}/rides/2", "6").status() == 200
    }

    heat.stop()
    expect heat.finalize().status() == 200
    expect heat.standings() == "1 Leo 6.00, 2 Kai 5.00"
    expect refusal(heat.resume()) == "409 heat_final"
  })
}

test "a heat that's resumed after its time has passed has ended, at its original end" {
  with_server(() => {
    judges = planned_heat()
    body = plan(judges.panel, judges.head).replace(`"minutes":20`, `"minutes":1`)
    heat = TestHeat { ..judges, path: "/heats/{organizer().post("/heats", body).text_at("id")}" }
    started_at = time_at(heat.send_start(), "started_at")
    wait(5s)
    heat.stop()
    wait(65s)

    resumed = heat.resume()
    expect resumed.text_at("status") == "ended" and time_at(resumed, "ends_at") == started_at + 60s
    expect log_at(heat, started_at + 30s).status() == 201
    expect refusal(log_at(heat, started_at + 60s)) == "409 outside_heat"
    expect refusal(heat.resume()) == "409 not_stopped"
  })
}

test "a heat whose time ran out has no stop to undo, and keeps its order" {
  with_server(() => {
    heat = running_heat()
    wait(20m)
    ordered = heat.break_ties(["Leo", "Kai"])
    expect refusal(heat.resume()) == "409 not_stopped"
    expect organizer().get(heat.path).body == ordered.body
    expect heat.finalize().status() == 200
    expect refusal(heat.resume()) == "409 heat_final"
  })
}

test "a stop can be undone after the server's clock is set back" {
  with_server(() => {
    heat = planned_heat()
    started = heat.send_start()
    wait(10m)
    heat.stop()
    move_clock(-1h)
    expect heat.resume().body == started.body
  })
}

test "only the head judge can resume a heat, and that refusal comes before its being final" {
  is_final = each(false, true)
  with_server(() => {
    heat = running_heat()
    heat.score("Kai", ["5"])
    heat.stop()
    if is_final { expect heat.finalize().status() == 200 }
    for client in [organizer(), heat.panel[0].client] {
      expect client.post("/heats/missing/resume", "").status() == 404
      expect refusal(client.post("{heat.path}/resume", "")) == "403 not_allowed"
    }
  })
}

test "when a resume races with making the heat final, only one of them happens" {
  with_server(() => {
    heat = running_heat()
    heat.score("Kai", ["5"])
    heat.stop()
    (resumed, finalized) =
      simulate(only: [], () => tasks.all(() => heat.resume(), () => heat.finalize()))
    expect (resumed.status(), finalized.status(), heat.shown("status")) is (200, 409, `"running"`)
      | (409, 200, `"final"`)
  })
}

test "a resume loses no ride, mark or flag that's sent with it" {
  with_server(() => {
    heat = running_heat()
    ride = heat.ride("Kai")
    caught_at = time_at(organizer().get(ride), "caught_at")
    heat.stop()
    replies = simulate(only: [], () => tasks.map_index(4, at => match at {
      0 => heat.resume()
      1 => log_at(heat, caught_at, "Leo")
      2 => heat.panel[0].mark(ride, "7")
      else => heat.panel[1].client.post("{heat.path}/flags", `{"surfer":"Leo"}`)
    }))

    expect replies.map(reply => reply.status()) == [200, 201, 200, 201]
    expect heat.shown("status") == `"running"` and heat.rulings() == "pending null"
    expect organizer().get("{heat.path}/rides").int_at("rides.size") == 2
    expect organizer().get(ride).int_at("awaiting.size") == 2
    expect heat.panel[0].client.get("{ride}/mark").json_at("mark") == "7.00"
  })
}
