// Taking back a stop or a start that was made by mistake.
import tasks
import server/scenarios { Reply, TestClient, kill, move_clock, start, wait }
import ./contest {
  Draft, TestHeat, new_judge, new_judges, organizer, planned_heat, refusal, running_heat, time_at,
  with_server,
}

with scenarios

test "a resume undoes a stop and withdraws the tiebreak, and a wave from in between can be logged" {
  with_server(() => {
    heat = planned_heat()
    expect refusal(heat.send_resume()) == "409 not_stopped"
    started = heat.send_start()
    expect refusal(heat.send_resume()) == "409 not_stopped"
    heat.score("Kai", ["5"])
    heat.stop()
    heat.break_ties(["Kai", "Leo"])
    wait(10s)
    missed = Clock.now()
    wait(10s)
    expect refusal(heat.send_ride("Leo", missed)) == "409 outside_heat"

    resumed = heat.send_resume()
    expect resumed.status() == 200 and resumed.body == started.body
    expect resumed.text_at("status") == "running" and resumed.json_at("tiebreak") == "null"
    expect time_at(resumed, "ends_at") == time_at(started, "started_at") + 20m
    kill()
    start([])
    expect refusal(heat.send_resume()) == "409 not_stopped"
    expect heat.send_ride("Leo", missed).status() == 201
    heat.mark_all(heat.ride_path(2), "6")

    heat.stop()
    heat.finalize()
    expect heat.standings() == "1 Leo 6.00, 2 Kai 5.00"
    expect refusal(heat.send_resume()) == "409 heat_final"
  })
}

test "a heat that's resumed after its time has passed has ended, at its original end" {
  with_server(() => {
    heat = planned_heat(Draft(minutes: 1))
    started_at = time_at(heat.send_start(), "started_at")
    wait(5s)
    heat.stop()
    wait(65s)

    resumed = heat.send_resume()
    expect resumed.text_at("status") == "ended" and time_at(resumed, "ends_at") == started_at + 60s
    expect heat.send_ride("Kai", started_at + 30s).status() == 201
    expect refusal(heat.send_ride("Kai", started_at + 60s)) == "409 outside_heat"
    expect refusal(heat.send_resume()) == "409 not_stopped"
  })
}

test "a heat whose time ran out has no stop to undo, and keeps its tiebreak" {
  with_server(() => {
    heat = running_heat()
    wait(20m)
    ordered = heat.send_tiebreak(["Leo", "Kai"])
    expect refusal(heat.send_resume()) == "409 not_stopped"
    expect organizer().get(heat.path).body == ordered.body
    heat.finalize()
    expect refusal(heat.send_resume()) == "409 heat_final"
  })
}

test "a stop can be undone after the server's clock is set back" {
  with_server(() => {
    heat = planned_heat()
    started = heat.send_start()
    wait(10m)
    heat.stop()
    move_clock(-1h)
    expect heat.send_resume().body == started.body
  })
}

test "a retry of a stop that has since been undone doesn't stop the heat again" {
  with_server(() => {
    heat = running_heat()
    keyed = heat.head.client.with_header("idempotency-key", "first-stop")
    stopped = heat.send_stop(by: keyed)
    expect stopped.text_at("status") == "ended"
    heat.resume()

    again = heat.send_stop(by: keyed)
    expect again.status() == 200 and again.body == stopped.body
    expect heat.shown("status") == `"running"`
    heat.stop(by: heat.head.client)
    expect heat.shown("status") == `"ended"`
  })
}

fn send_undo(heat: TestHeat, is_reset: Bool, by: TestClient) -> Reply {
  if is_reset { heat.send_reset(by) } else { heat.send_resume(by) }
}

test "only the head judge can resume or reset a heat, and not once it's final" {
  (is_reset, is_final) = (each(false, true), each(false, true))
  with_server(() => {
    heat = new_judges().won_heat()
    if is_final {
      heat.finalize()
      expect refusal(send_undo(heat, is_reset, by: heat.head.client)) == "409 heat_final"
    }

    missing = TestHeat { ..heat, path: "/heats/missing" }
    for client in [organizer(), heat.panel[0].client] {
      expect refusal(send_undo(missing, is_reset, by: client)) == "404 not_found"
      expect refusal(send_undo(heat, is_reset, by: client)) == "403 not_allowed"
    }
  })
}

test "when a resume races with making the heat final, only one of them happens" {
  with_server(() => {
    heat = new_judges().won_heat()
    (resumed, finalized) =
      simulate(only: [], () => tasks.all(() => heat.send_resume(), () => heat.send_finalize()))
    status = organizer().get(heat.path).text_at("status")
    expect (resumed.status(), status, finalized.status()) is (200, "running", 409)
      | (409, "final", 200)
  })
}

test "a resume loses no ride, mark or flag that's sent with it" {
  with_server(() => {
    heat = running_heat()
    ride = heat.ride("Kai")
    caught_at = time_at(organizer().get(ride), "caught_at")
    heat.stop()
    replies = simulate(only: [], () => tasks.map_index(4, at => match at {
      0 => heat.send_resume()
      1 => heat.send_ride("Leo", caught_at)
      2 => heat.panel[0].send_mark(ride, "7")
      else => heat.send_flag("Leo", by: heat.panel[1].client)
    }))

    expect replies.map(reply => reply.status()) == [200, 201, 200, 201]
    expect heat.shown("status") == `"running"` and heat.rulings() == "pending null"
    expect organizer().get("{heat.path}/rides").int_at("rides.size") == 2
    expect organizer().get(ride).int_at("awaiting.size") == 2
    expect heat.panel[0].client.get("{ride}/mark").json_at("mark") == "7.00"
  })
}

test "a reset makes a heat planned again, and it keeps its place in the draw" {
  with_server(() => {
    a = new_judges().won_heat()
    a.finalize()
    b = a.judges().plan(Draft(["Zed"], [a.place(1)]))
    c = a.judges().plan(Draft(["Ana"], [b.place(1)]))
    planned = organizer().get(b.path)
    b.start()
    b.stop()
    b.break_ties(["Kai", "Zed"])

    reset = b.send_reset()
    expect reset.status() == 200 and reset.body == planned.body
    expect reset.text_at("status") == "planned" and reset.json_at("surfers") == `["Zed"]`
    for field in ["started_at", "ends_at", "tiebreak"] { expect reset.json_at(field) == "null" }
    kill()
    start([])
    expect b.qualifiers() == "Kai" and b.standings() == "1 Zed 0.00"
    expect refusal(b.send_reset()) == "409 not_started"
    expect refusal(a.judges().send_plan(Draft(["Ana"], [a.place(1)]))) == "409 place_taken"
    expect refusal(b.send_remove()) == "409 heat_in_use"

    wait(1h)
    started = b.send_start()
    expect started.json_at("surfers") == `["Zed","Kai"]` and started.is_time_near("ends_at", 20m)
    b.score("Zed", ["4"])
    b.stop()
    expect b.send_finalize().status() == 200 and c.qualifiers() == "Zed"
  })
}

test "removing a heat that was reset frees the place that it took" {
  with_server(() => {
    a = new_judges().won_heat()
    a.finalize()
    b = a.judges().plan(Draft(["Zed"], [a.place(1)]))
    b.start()
    b.reset()
    b.remove()

    added = a.judges().send_plan(Draft(["Ana"], [a.place(1)]))
    expect added.status() == 201 and added.text_at("qualifiers.0.surfer") == "Kai"
  })
}

test "a heat that's reset while it runs keeps its present judges, and can then be removed" {
  with_server(() => {
    heat = running_heat()
    (spare, next) = (new_judge("Spare"), new_judge("Next"))
    heat.substitute(heat.panel[0], spare)
    heat.set_head_judge(next)
    expect refusal(heat.send_reset()) == "403 not_allowed"

    reset = heat.send_reset(by: next.client)
    expect reset.text_at("panel.0") == spare.id and reset.text_at("head_judge") == next.id
    heat.remove()
  })
}

test "a reset withdraws a tiebreak, even if the clock was set back and the heat runs again" {
  (step, status) = each((0m, "ended"), (5m, "running"))
  with_server(() => {
    heat = running_heat()
    wait(21m)
    heat.break_ties(["Leo", "Kai"])
    move_clock(-step)
    expect organizer().get(heat.path).text_at("status") == status
    expect heat.send_reset().json_at("tiebreak") == "null"
  })
}

test "a heat that has a ride or a flag can't be reset, even if that counts for nothing" {
  with_server(() => {
    (ridden, flagged) = (running_heat(), running_heat())
    (ride, flag) = (ridden.ride("Kai"), flagged.flag("Kai"))
    for heat in [ridden, flagged] { expect refusal(heat.send_reset()) == "409 not_empty" }
    ridden.void(ride)
    flagged.rule(flag, "dismissed")
    for heat in [ridden, flagged] {
      expect refusal(heat.send_reset()) == "409 not_empty" and heat.shown("status") == `"running"`
    }
  })
}

test "when a reset races with a heat's first ride or flag, only one of them happens" {
  kind = each("rides", "flags")
  with_server(() => {
    heat = running_heat()
    head = heat.head.client
    (reset, added) = simulate(
      only: [],
      () => tasks.all(
        () => heat.send_reset(),
        () => if kind == "rides" {
          heat.send_ride("Kai", by: head)
        } else {
          heat.send_flag("Kai", by: head)
        },
      ),
    )

    kept = organizer().get("{heat.path}/{kind}").int_at("{kind}.size")
    expect (reset.status(), added.status(), kept) is (200, 409, 0) | (409, 201, 1)
  })
}

test "when a reset races with making the heat final, only one of them happens" {
  with_server(() => {
    heat = running_heat()
    heat.stop()
    heat.break_ties(["Leo", "Kai"])
    (reset, finalized) =
      simulate(only: [], () => tasks.all(() => heat.send_reset(), () => heat.send_finalize()))
    status = organizer().get(heat.path).text_at("status")
    expect (reset.status(), finalized.status(), status) is (200, 409, "planned")
      | (409, 200, "final")
  })
}
