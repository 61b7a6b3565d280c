// Voiding a ride: who may, what the ride then shows, and that it counts for nothing.
import tasks
import server/scenarios { Reply, kill, start, wait }
import ./contest { TestHeat, new_judge, organizer, refusal, running_heat, time_at, with_server }

with scenarios

fn mark_in_order(heat: TestHeat, ride: Str, marks: [Str]) {
  for seat, mark in marks { heat.panel[seat].mark(ride, mark) }
}

// Kai has 7 and 4, and Leo has 5. Returns the rides' paths too.
fn heat_of_three_rides() -> (TestHeat, List<Text>) {
  heat = running_heat()
  waves = [("Kai", ["6.5", "9", "7"]), ("Kai", ["4", "4", "4"]), ("Leo", ["5", "5", "5"])]
  rides = waves.map(((surfer, marks)) => {
    ride = heat.ride(surfer)
    mark_in_order(heat, ride, marks)
    wait(20s)
    ride
  })

  expect heat.standings() == "1 Kai 11.00, 2 Leo 5.00"
  (heat, rides)
}

// Expects this reply, the ride and the list all to show ride 1 as void, with its marks and score.
fn expect_first_is_struck_out(heat: TestHeat, reply: Reply, reason: Str) {
  expect reply.status() == 200 and reply.text_at("status") == "void"
  expect reply.json_at("awaiting") == "[]" and reply.json_at("score") == "7.00"
  expect reply.text_at("void_reason") == reason
  expect reply.int_at("marks.size") == 3
  for seat, mark in ["6.50", "9.00", "7.00"] {
    expect reply.text_at("marks.{seat}.judge") == heat.panel[seat].id
    expect reply.json_at("marks.{seat}.mark") == mark
  }

  expect organizer().get(heat.ride_path(1)).body == reply.body
  expect organizer().get("{heat.path}/rides").json_at("rides.0") == reply.body
}

test "a ride that the head judge voids counts for nothing, and its sealed marks stay sealed" {
  with_server(() => {
    heat = running_heat()
    (scored, open) = (heat.scored_ride("Kai", "9"), heat.ride("Leo"))
    for judge in heat.panel[..2] {
      expect judge.send_mark(open, "7").text_at("status") == "open"
    }

    for client in [organizer(), heat.panel[0].client] {
      expect refusal(heat.send_void(scored, by: client)) == "403 not_allowed"
    }

    for ride in [scored, open] {
      voided = heat.send_void(ride)
      expect voided.text_at("status") == "void"
      expect (voided.json_at("marks") == "null") == (ride == open)
      expect voided.json_at("score") == if ride == open { "null" } else { "9.00" }
    }

    expect refusal(heat.panel[2].send_mark(open, "7")) == "409 ride_void"
    expect heat.standings() == "1 Kai 0.00, 1 Leo 0.00"
    wait(20m)
    heat.break_ties(["Kai", "Leo"])
    heat.finalize()
  })
}

test "a void ride shows its marks, its score and its reason, and counts for nothing" {
  with_server(() => {
    (heat, rides) = heat_of_three_rides()
    reason = "Outside the contest area"
    expect_first_is_struck_out(heat, heat.send_void(rides[0], reason), reason)
    for ride in rides[1..] {
      expect organizer().get(ride).json_at("void_reason") == "null"
    }

    expect heat.standings() == "1 Leo 5.00, 2 Kai 4.00"
    expect heat.needs() == "Leo 0.00 0.00, Kai 1.01 1.01"
  })
}

test "a void ride shows the same once its wave is marked again and the heat is final" {
  with_server(() => {
    (heat, rides) = heat_of_three_rides()
    voided = heat.send_void(rides[0], "A mark was mistyped")
    expect refusal(heat.panel[1].send_mark(rides[0], "6.5")) == "409 ride_void"

    expect heat.send_ride("Kai", time_at(voided, "caught_at")).int_at("number") == 4
    mark_in_order(heat, heat.ride_path(4), ["6", "6.5", "7"])
    expect heat.standings() == "1 Kai 10.50, 2 Leo 5.00"
    expect heat.needs() == "Kai 0.00 0.00, Leo 5.51 5.51"

    heat.substitute(heat.panel[0], new_judge("Spare"))
    heat.stop()
    heat.finalize()
    kill()
    start([])
    expect_first_is_struck_out(heat, voided, "A mark was mistyped")
    for ride in rides { expect refusal(heat.send_void(ride)) == "409 heat_final" }
  })
}

test "a void ride's score doesn't break a tie" {
  with_server(() => {
    heat = running_heat()
    for surfer in ["Kai", "Leo"] { heat.score(surfer, ["6", "5"]) }
    third = heat.scored_ride("Kai", "3")
    expect heat.standings() == "1 Kai 11.00, 2 Leo 11.00"
    expect heat.send_void(third).json_at("score") == "3.00"
    expect heat.standings() == "1 Kai 11.00, 1 Leo 11.00"
    expect heat.needs() == "Kai 0.01 0.01, Leo 0.01 0.01"
  })
}

test "a ride can be voided with no body, no reason or a null one" {
  with_server(() => {
    (heat, rides) = heat_of_three_rides()
    for at, (body, score) in [("", "7.00"), (`{}`, "4.00"), (`{"reason":null}`, "5.00")] {
      marks = organizer().get(rides[at]).json_at("marks")
      voided = heat.head.client.post("{rides[at]}/void", body)
      expect voided.status() == 200 and voided.json_at("void_reason") == "null"
      expect voided.json_at("marks") == marks and voided.json_at("score") == score
    }

    expect heat.standings() == "1 Kai 0.00, 1 Leo 0.00"
  })
}

test "a reason is text of up to 200 characters, and only the head judge can give one" {
  with_server(() => {
    (heat, rides) = heat_of_three_rides()
    expect heat.send_void(rides[0], "x".repeat(201)).status() == 400
    for body in [`{"reason":5}`, `{"reason":["Late"]}`, `{"raeson":"Late"}`, "Late"] {
      expect heat.head.client.post("{rides[0]}/void", body).status() == 400
      expect organizer().post("/heats/missing/rides/1/void", body).status() == 400
    }

    for outsider in [organizer(), heat.panel[0].client] {
      expect refusal(heat.send_void(rides[0], "Wrong surfer", by: outsider)) == "403 not_allowed"
    }

    expect heat.standings() == "1 Kai 11.00, 2 Leo 5.00"
    longest = "é".repeat(200)
    expect_first_is_struck_out(heat, heat.send_void(rides[0], longest), longest)
  })
}

test "a reason is shown as it was sent" {
  reason = each("", " ", " \"Late\"\n<b>\\ ")
  with_server(() => {
    (heat, rides) = heat_of_three_rides()
    expect_first_is_struck_out(heat, heat.send_void(rides[0], reason), reason)
  })
}

test "voiding a ride again neither changes its reason nor gives it one" {
  with_server(() => {
    (heat, rides) = heat_of_three_rides()
    for reason in ["Wrong surfer", "Logged twice"] {
      expect_first_is_struck_out(heat, heat.send_void(rides[0], reason), "Wrong surfer")
    }

    expect_first_is_struck_out(heat, heat.send_void(rides[0]), "Wrong surfer")
    for reply in [heat.send_void(rides[1]), heat.send_void(rides[1], "Logged twice")] {
      expect reply.status() == 200 and reply.json_at("void_reason") == "null"
    }
  })
}

test "a ride that's voided while it's open shows its reason, and each judge only their own mark" {
  with_server(() => {
    heat = running_heat()
    ride = heat.ride("Kai")
    mark_in_order(heat, ride, ["6.5", "9"])
    voided = heat.send_void(ride, "Wrong surfer")
    expect voided.text_at("void_reason") == "Wrong surfer" and voided.json_at("awaiting") == "[]"
    expect voided.json_at("marks") == "null" and voided.json_at("score") == "null"

    heat.stop()
    heat.break_ties(["Kai", "Leo"])
    heat.finalize()
    for judge in heat.panel { expect judge.client.get(ride).body == voided.body }
    expect heat.panel[0].client.get("{ride}/mark").body == `{"mark":6.50}`
  })
}

test "when two voids race with the last mark, both show the same, with marks just if it got in" {
  with_server(() => {
    heat = running_heat()
    ride = heat.ride("Kai")
    mark_in_order(heat, ride, ["6.5", "9"])
    replies = simulate(only: [], () => tasks.map_index(3, at => {
      if at == 0 { heat.panel[2].send_mark(ride, "7") } else { heat.send_void(ride, "Reason {at}") }
    }))

    shown = organizer().get(ride)
    for voided in replies[1..] { expect voided.body == shown.body }
    expect shown.text_at("void_reason") is "Reason 1" | "Reason 2"
    if replies[0].status() == 200 {
      expect_first_is_struck_out(heat, shown, shown.text_at("void_reason"))
    } else {
      expect refusal(replies[0]) == "409 ride_void"
      expect shown.json_at("marks") == "null" and shown.json_at("score") == "null"
    }

    expect heat.standings() == "1 Kai 0.00, 1 Leo 0.00"
  })
}
