// What a void ride shows, and that it counts for nothing.
import json
import server/scenarios { Reply, kill, start, wait }
import ./contest { TestHeat, organizer, refusal, running_heat, with_server }

with scenarios

fn mark_in_order(heat: TestHeat, ride: Str, marks: [Str]) {
  for seat, mark in marks { expect heat.panel[seat].mark(ride, mark).status() == 200 }
}

// Kai has 7 and 4, and Leo has 5. Returns the rides' paths too.
fn heat_of_three_rides() -> (TestHeat, List<Text>) {
  heat = running_heat()
  waves = [("Kai", ["6.5", "9", "7"]), ("Kai", ["4", "4", "4"]), ("Leo", ["5", "5", "5"])]
  rides = waves.map(((surfer, marks)) => {
    ride = heat.ride(surfer)
    mark_in_order(heat, ride, marks)
    wait(20s)
    ride
  })

  expect heat.standings() == "1 Kai 11.00, 2 Leo 5.00"
  (heat, rides)
}

// Expects this reply, the ride and the list all to show ride 1 as void, with its marks and score.
fn expect_first_is_struck_out(heat: TestHeat, reply: Reply) {
  expect reply.status() == 200 and reply.text_at("status") == "void"
  expect reply.json_at("awaiting") == "[]" and reply.json_at("score") == "7.00"
  expect reply.int_at("marks.size") == 3
  for seat, mark in ["6.50", "9.00", "7.00"] {
    expect reply.text_at("marks.{seat}.judge") == heat.panel[seat].id
    expect reply.json_at("marks.{seat}.mark") == mark
  }

  expect organizer().get("{heat.path}/rides/1").body == reply.body
  expect organizer().get("{heat.path}/rides").json_at("rides.0") == reply.body
}

test "a void ride shows its marks and its score, and counts for nothing" {
  with_server(() => {
    (heat, rides) = heat_of_three_rides()
    expect_first_is_struck_out(heat, heat.head.client.post("{rides[0]}/void", ""))
    expect heat.standings() == "1 Leo 5.00, 2 Kai 4.00"
    expect heat.needs() == "Leo 0.00 0.00, Kai 1.01 1.01"
  })
}

test "a void ride shows the same once its wave is marked again and the heat is final" {
  with_server(() => {
    (heat, rides) = heat_of_three_rides()
    voided = heat.head.client.post("{rides[0]}/void", "")
    expect refusal(heat.panel[1].mark(rides[0], "6.5")) == "409 ride_void"

    again = json.object().put("surfer", "Kai").put("caught_at", voided.text_at("caught_at"))
    expect organizer().post("{heat.path}/rides", again.finish()).int_at("number") == 4
    mark_in_order(heat, "{heat.path}/rides/4", ["6", "6.5", "7"])
    expect heat.standings() == "1 Kai 10.50, 2 Leo 5.00"
    expect heat.needs() == "Kai 0.00 0.00, Leo 5.51 5.51"

    heat.stop()
    expect heat.finalize().status() == 200
    kill()
    start([])
    expect_first_is_struck_out(heat, voided)
    for ride in rides {
      expect refusal(heat.head.client.post("{ride}/void", "")) == "409 heat_final"
    }
  })
}

test "a void ride's score doesn't break a tie" {
  with_server(() => {
    heat = running_heat()
    for surfer in ["Kai", "Leo"] { heat.score(surfer, ["6", "5"]) }
    third = heat.scored_ride("Kai", "3")
    expect heat.standings() == "1 Kai 11.00, 2 Leo 11.00"
    expect heat.head.client.post("{third}/void", "").json_at("score") == "3.00"
    expect heat.standings() == "1 Kai 11.00, 1 Leo 11.00"
    expect heat.needs() == "Kai 0.01 0.01, Leo 0.01 0.01"
  })
}
