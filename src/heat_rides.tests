// Logging rides. marking.tests and voiding.tests have what happens to them next.
import tasks
import server/scenarios { Reply, move_clock, wait }
import ./contest { TestHeat, organizer, planned_heat, refusal, running_heat, time_at, with_server }

with scenarios

test "an official logs a ride, which then awaits the whole panel" {
  with_server(() => {
    heat = running_heat()
    expect refusal(heat.send_ride("Kai", by: heat.panel[0].client)) == "403 not_allowed"
    expect refusal(heat.send_ride("Max", by: heat.head.client)) == "400 unknown_surfer"
    expect heat.send_ride("Kai", by: heat.head.client).int_at("number") == 1
    wait(5m)
    second = heat.send_ride("Leo")
    expect second.is_time_near("caught_at", 0s)
    expect second.json_at("awaiting") == json.encode(heat.panel.map(judge => judge.id))
    expect heat.head.client.get(heat.ride_path(2)).body == second.body
    expect heat.head.client.get("{heat.path}/rides").json_at("rides.1") == second.body
    for number in [Int.min_value(), 0, 3] {
      expect heat.head.client.get(heat.ride_path(number)).status() == 404
    }
  })
}

test "only a wave that was caught during the heat counts, but it can be logged afterward" {
  with_server(() => {
    heat = planned_heat()
    expect refusal(heat.send_ride("Kai", Clock.now())) == "409 not_started"
    started = time_at(heat.send_start(), "started_at")
    expect refusal(heat.send_ride("Kai", started + 1m)) == "409 outside_heat"
    wait(21m)
    expect refusal(heat.send_ride("Kai")) == "409 outside_heat"
    for offset in [-1ms, 20m] {
      expect refusal(heat.send_ride("Kai", started + offset)) == "409 outside_heat"
    }

    for offset in [0s, 20m - 1ms] {
      logged = heat.send_ride("Kai", started + offset)
      expect logged.status() == 201 and time_at(logged, "caught_at") == started + offset
    }
  })
}

// A correction needs this: the head judge voids the ride, and its wave is logged again.
fn expect_can_log_again(heat: TestHeat, logged: Reply) {
  heat.void(heat.ride_path(logged.int_at("number")))
  expect heat.send_ride("Kai", time_at(logged, "caught_at")).status() == 201
}

fn expect_already_logged(reply: Reply, number: Int) {
  expect refusal(reply) == "409 already_logged"
  expect reply.text_at("message") == "That wave is already logged as ride {number}."
}

test "a ride under 10 seconds from the same surfer's is refused, unless it's another wave" {
  with_server(() => {
    heat = running_heat()
    started = time_at(organizer().get(heat.path), "started_at")
    wait(2m)
    expect heat.send_ride("Kai", started + 60s).int_at("number") == 1
    for offset in [60s, 69.999s, 50.001s, 70s - 1us, 50s + 1us] {
      expect_already_logged(heat.send_ride("Kai", started + offset), 1)
    }

    expect heat.send_ride("Leo", started + 60s).int_at("number") == 2
    expect heat.send_ride("Kai", started + 70s).int_at("number") == 3
    expect heat.send_ride("Kai", started + 50s).int_at("number") == 4

    // The lowest number is named, and not the nearest ride or the earliest.
    for offset in [65s, 69s, 51s] {
      expect_already_logged(heat.send_ride("Kai", started + offset), 1)
    }

    expect_already_logged(heat.send_ride("Kai", started + 75s), 3)

    expect_already_logged(heat.send_ride("Kai", started + 65s, another_wave: false), 1)
    expect heat.send_ride("Kai", started + 65s, another_wave: true).int_at("number") == 5

    // A ride that's scored still stands in the way, but one that's void doesn't.
    heat.mark_all(heat.ride_path(1), "9")

    expect_already_logged(heat.send_ride("Kai", started + 60s), 1)
    heat.void(heat.ride_path(1))
    expect_already_logged(heat.send_ride("Kai", started + 60s), 5)
  })
}

test "when two officials log a wave at once, it's one ride" {
  with_server(() => {
    heat = running_heat()
    officials = [organizer(), heat.head.client]
    replies = simulate(
      only: [],
      () => tasks.map_index(2, at => heat.send_ride("Kai", by: officials[at])),
    ).sorted_by(reply => reply.status())

    expect replies[0].status() == 201
    expect_already_logged(replies[1], 1)
    expect organizer().get("{heat.path}/rides").int_at("rides.size") == 1
    expect_can_log_again(heat, replies[0])
  })
}

test "any other reason to refuse a ride comes before its wave being logged already" {
  with_server(() => {
    heat = running_heat()
    caught_at = time_at(organizer().get(heat.scored_ride("Kai", "9")), "caught_at")
    expect refusal(heat.send_ride("Kai", by: heat.panel[0].client)) == "403 not_allowed"
    expect refusal(heat.send_ride("Kai", caught_at + 5s)) == "409 outside_heat"
    heat.stop()
    expect refusal(heat.send_ride("Kai")) == "409 outside_heat"
    expect_already_logged(heat.send_ride("Kai", caught_at), 1)
    heat.finalize()
    expect refusal(heat.send_ride("Kai", caught_at)) == "409 heat_final"
  })
}

test "a ride that's logged as the heat is stopped is either refused or inside the heat" {
  with_server(() => {
    heat = running_heat()
    wait(1m)
    (logged, stopped) = simulate(
      only: [],
      () => tasks.all(() => heat.send_ride("Kai"), () => heat.send_stop(by: heat.head.client)),
    )

    if logged.status() == 201 {
      expect time_at(logged, "caught_at") < time_at(stopped, "ends_at")
      expect_can_log_again(heat, logged)
    } else {
      expect refusal(logged) == "409 outside_heat"
    }
  })
}

test "a stop leaves every ride inside the heat, even if the clock has been set back" {
  step = each(30s, 5m, 1h)
  with_server(() => {
    (heat, empty) = (running_heat(), running_heat())
    wait(10m)
    logged = heat.send_ride("Kai")
    move_clock(-step)
    stopped = heat.send_stop(by: heat.head.client)
    expect time_at(logged, "caught_at") < time_at(stopped, "ends_at")
    expect_can_log_again(heat, logged)

    unridden = empty.send_stop(by: empty.head.client)
    expect time_at(unridden, "started_at") <= time_at(unridden, "ends_at")
  })
}

// The store gives the time of a change in whole milliseconds, and many clients send microseconds.
test "a wave can be logged in the millisecond that it was caught, but no sooner" {
  now = Moment.epoch()
  var heat = started_heat(now - 1m)
  heat.add_ride("Kai", now + each(0us, 1us, 999us), now)
  expect heat.add_ride("Leo", now + 1ms, now) fails error.Error { status: 409, .. }
  expect heat.rides.size == 1
}

test "a full heat says that it's full, even of a wave that's already logged" {
  now = Moment.epoch()
  var heat = started_heat(now - 1m)
  for _ in 0..max_rides { heat.add_ride("Kai", none, now, is_another_wave: true) }
  expect heat.add_ride("Kai", none, now, is_another_wave: each(false, true)) fails error.Error {
    code: "too_many_rides",
    ..,
  }
}
