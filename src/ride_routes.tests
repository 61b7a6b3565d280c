import tasks
import server/scenarios { Reply, move_clock, wait }
import ./contest {
  Judge, TestHeat, new_judge, organizer, planned_heat, refusal, running_heat, time_at, with_server,
}

with scenarios

test "an official logs a ride, which then awaits the whole panel" {
  with_server(() => {
    heat = running_heat()
    expect refusal(heat.send_ride("Kai", by: heat.panel[0].client)) == "403 not_allowed"
    expect refusal(heat.send_ride("Max", by: heat.head.client)) == "400 unknown_surfer"
    expect heat.send_ride("Kai", by: heat.head.client).int_at("number") == 1
    wait(5m)
    second = heat.send_ride("Leo")
    expect second.is_time_near("caught_at", 0s)
    expect second.json_at("awaiting") == json.encode(heat.panel.map(judge => judge.id))
    expect heat.head.client.get(heat.ride_path(2)).body == second.body
    expect heat.head.client.get("{heat.path}/rides").json_at("rides.1") == second.body
    for number in [Int.min_value(), 0, 3] {
      expect heat.head.client.get(heat.ride_path(number)).status() == 404
    }
  })
}

test "only a wave that was caught during the heat counts, but it can be logged afterward" {
  with_server(() => {
    heat = planned_heat()
    expect refusal(heat.send_ride("Kai", Clock.now())) == "409 not_started"
    started = time_at(heat.send_start(), "started_at")
    expect refusal(heat.send_ride("Kai", started + 1m)) == "409 outside_heat"
    wait(21m)
    expect refusal(heat.send_ride("Kai")) == "409 outside_heat"
    for offset in [-1ms, 20m] {
      expect refusal(heat.send_ride("Kai", started + offset)) == "409 outside_heat"
    }

    for offset in [0s, 20m - 1ms] {
      logged = heat.send_ride("Kai", started + offset)
      expect logged.status() == 201 and time_at(logged, "caught_at") == started + offset
    }
  })
}

// A correction needs this: the head judge voids the ride, and its wave is logged again.
fn expect_can_log_again(heat: TestHeat, logged: Reply) {
  heat.void(heat.ride_path(logged.int_at("number")))
  expect heat.send_ride("Kai", time_at(logged, "caught_at")).status() == 201
}

fn expect_already_logged(reply: Reply, number: Int) {
  expect refusal(reply) == "409 already_logged"
  expect reply.text_at("message") == "That wave is already logged as ride {number}."
}

test "a ride under 10 seconds from the same surfer's is refused, unless it's another wave" {
  with_server(() => {
    heat = running_heat()
    started = time_at(organizer().get(heat.path), "started_at")
    wait(2m)
    expect heat.send_ride("Kai", started + 60s).int_at("number") == 1
    for offset in [60s, 69.999s, 50.001s, 70s - 1us, 50s + 1us] {
      expect_already_logged(heat.send_ride("Kai", started + offset), 1)
    }

    expect heat.send_ride("Leo", started + 60s).int_at("number") == 2
    expect heat.send_ride("Kai", started + 70s).int_at("number") == 3
    expect heat.send_ride("Kai", started + 50s).int_at("number") == 4

    // The lowest number is named, and not the nearest ride or the earliest.
    for offset in [65s, 69s, 51s] {
      expect_already_logged(heat.send_ride("Kai", started + offset), 1)
    }

    expect_already_logged(heat.send_ride("Kai", started + 75s), 3)

    expect_already_logged(heat.send_ride("Kai", started + 65s, another_wave: false), 1)
    expect heat.send_ride("Kai", started + 65s, another_wave: true).int_at("number") == 5

    // A ride that's scored still stands in the way, but one that's void doesn't.
    heat.mark_all(heat.ride_path(1), "9")

    expect_already_logged(heat.send_ride("Kai", started + 60s), 1)
    heat.void(heat.ride_path(1))
    expect_already_logged(heat.send_ride("Kai", started + 60s), 5)
  })
}

test "when two officials log a wave at once, it's one ride" {
  with_server(() => {
    heat = running_heat()
    officials = [organizer(), heat.head.client]
    replies = simulate(
      only: [],
      () => tasks.map_index(2, at => heat.send_ride("Kai", by: officials[at])),
    ).sorted_by(reply => reply.status())

    expect replies[0].status() == 201
    expect_already_logged(replies[1], 1)
    expect organizer().get("{heat.path}/rides").int_at("rides.size") == 1
    expect_can_log_again(heat, replies[0])
  })
}

test "any other reason to refuse a ride comes before its wave being logged already" {
  with_server(() => {
    heat = running_heat()
    caught_at = time_at(organizer().get(heat.scored_ride("Kai", "9")), "caught_at")
    expect refusal(heat.send_ride("Kai", by: heat.panel[0].client)) == "403 not_allowed"
    expect refusal(heat.send_ride("Kai", caught_at + 5s)) == "409 outside_heat"
    heat.stop()
    expect refusal(heat.send_ride("Kai")) == "409 outside_heat"
    expect_already_logged(heat.send_ride("Kai", caught_at), 1)
    heat.finalize()
    expect refusal(heat.send_ride("Kai", caught_at)) == "409 heat_final"
  })
}

test "a ride that's logged as the heat is stopped is either refused or inside the heat" {
  with_server(() => {
    heat = running_heat()
    wait(1m)
    (logged, stopped) = simulate(
      only: [],
      () => tasks.all(() => heat.send_ride("Kai"), () => heat.send_stop(by: heat.head.client)),
    )

    if logged.status() == 201 {
      expect time_at(logged, "caught_at") < time_at(stopped, "ends_at")
      expect_can_log_again(heat, logged)
    } else {
      expect refusal(logged) == "409 outside_heat"
    }
  })
}

test "a stop leaves every ride inside the heat, even if the clock has been set back" {
  step = each(30s, 5m, 1h)
  with_server(() => {
    (heat, empty) = (running_heat(), running_heat())
    wait(10m)
    logged = heat.send_ride("Kai")
    move_clock(-step)
    stopped = heat.send_stop(by: heat.head.client)
    expect time_at(logged, "caught_at") < time_at(stopped, "ends_at")
    expect_can_log_again(heat, logged)

    unridden = empty.send_stop(by: empty.head.client)
    expect time_at(unridden, "started_at") <= time_at(unridden, "ends_at")
  })
}

test "marks are shown, and the ride is scored, only once the last is in" {
  with_server(() => {
    heat = running_heat(panel_size: 5)
    ride = heat.ride("Kai")
    for seat, mark in ["8.5", "8.5", "6", "7.25"] { heat.panel[seat].mark(ride, mark) }

    last = heat.panel[4]
    for client in [last.client, heat.panel[0].client, heat.head.client, organizer()] {
      shown = client.get(ride)
      expect shown.json_at("marks") == "null" and shown.json_at("score") == "null"
      expect shown.json_at("awaiting") == json.encode([last.id])
    }

    expect heat.panel[3].client.get("{ride}/mark").body == `{"mark":7.25}`
    expect last.client.get("{ride}/mark").status() == 404

    expect last.send_mark(ride, "6").json_at("score") == "7.25"
    shown = heat.head.client.get(ride)
    expect shown.int_at("awaiting.size") == 0
    for seat, mark in ["8.50", "8.50", "6.00", "7.25", "6.00"] {
      expect shown.text_at("marks.{seat}.judge") == heat.panel[seat].id
      expect shown.json_at("marks.{seat}.mark") == mark
    }
  })
}

test "a judge can correct their mark until the last is in" {
  with_server(() => {
    heat = running_heat()
    ride = heat.ride("Kai")
    for mark in ["0.6", "9", "6"] {
      expect heat.panel[0].send_mark(ride, mark).int_at("awaiting.size") == 2
    }

    heat.panel[1].mark(ride, "0")
    expect heat.panel[2].send_mark(ride, "10").json_at("score") == "6.00"
    for judge in heat.panel {
      expect refusal(judge.send_mark(ride, "7")) == "409 already_scored"
    }

    expect heat.panel[0].client.get("{ride}/mark").body == `{"mark":6.00}`
  })
}

test "only the panel marks a ride, from 0 to 10 in hundredths" {
  with_server(() => {
    heat = running_heat()
    ride = heat.ride("Kai")
    for outsider in [heat.head, new_judge("Other"), Judge { id: "", client: organizer() }] {
      expect refusal(outsider.send_mark(ride, "5")) == "403 not_allowed"
    }

    for mark in ["-0.01", "10.01", "5.005", "null", "1e99"] {
      expect heat.panel[0].send_mark(ride, mark).status() == 400
    }

    expect heat.panel[0].send_mark(heat.ride_path(2), "5").status() == 404
    expect organizer().get(ride).int_at("awaiting.size") == 3
  })
}

test "when the panel marks at once, no mark is lost and only the last judge is shown them" {
  with_server(() => {
    heat = running_heat()
    ride = heat.ride("Kai")
    replies = simulate(
      only: [],
      () => tasks.map_index(3, seat => heat.panel[seat].send_mark(ride, "{seat + 4}")),
    )
    expect replies.all(reply => reply.status() == 200)
    expect replies.count(reply => reply.json_at("marks") != "null") == 1
    expect organizer().get(ride).json_at("score") == "5.00"
  })
}

test "a ride that the head judge voids counts for nothing, and its sealed marks stay sealed" {
  with_server(() => {
    heat = running_heat()
    (scored, open) = (heat.scored_ride("Kai", "9"), heat.ride("Leo"))
    for judge in heat.panel[..2] {
      expect judge.send_mark(open, "7").text_at("status") == "open"
    }

    for client in [organizer(), heat.panel[0].client] {
      expect refusal(heat.send_void(scored, by: client)) == "403 not_allowed"
    }

    for ride in [scored, open] {
      voided = heat.send_void(ride)
      expect voided.text_at("status") == "void"
      expect (voided.json_at("marks") == "null") == (ride == open)
      expect voided.json_at("score") == if ride == open { "null" } else { "9.00" }
    }

    expect refusal(heat.panel[2].send_mark(open, "7")) == "409 ride_void"
    expect heat.standings() == "1 Kai 0.00, 1 Leo 0.00"
    wait(20m)
    heat.break_ties(["Kai", "Leo"])
    heat.finalize()
  })
}

test "a mark that's on its way when its judge's token is replaced isn't saved" {
  // The store's `check_caller` refuses a quick one. The library gives up on a slow one before its
  // handler runs, and has the client try again.
  (sending, expected) = each((200ms, "401 token_replaced"), (5s, "503 unavailable"))
  with_server(() => {
    heat = running_heat()
    (ride, judge) = (heat.ride("Kai"), heat.panel[0])
    (marked, _) = tasks.all(
      () => judge.client.with_slow_body(sending).put("{ride}/mark", `{"mark":5}`),
      () => {
        wait(50ms)
        organizer().post("/judges/{judge.id}/token", "")
      },
    )

    expect refusal(marked) == expected
    expect organizer().get(ride).int_at("awaiting.size") == 3
  })
}
