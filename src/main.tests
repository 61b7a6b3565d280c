// Tests of the whole server: faults, who may call each route, and a search for bad requests.
import tasks
import server/access_test { Customer }
import server/request_search
import server/scenarios
import ./contest { Draft, Judges, new_judge, organizer, running_heat, with_server }

with scenarios

// Each run has a different fault inside `simulate`: a crash, a power loss, a full disk or a failed
// sync.
test "whatever fails, an acknowledged mark is kept, and the ride can still be scored" {
  with_server(() => {
    heat = running_heat()
    ride = heat.ride("Kai")
    marks = ["4.00", "5.50", "9.00"]
    replies =
      simulate(() => tasks.map_index(3, seat => heat.panel[seat].send_mark(ride, marks[seat])))

    for seat, judge in heat.panel {
      saved = judge.client.get("{ride}/mark")
      if replies[seat].end is :status(200) or saved.status() != 404 {
        expect saved.json_at("mark") == marks[seat]
      } else {
        judge.mark(ride, marks[seat])
      }
    }

    expect heat.standings() == "1 Kai 5.50, 2 Leo 0.00"
  })
}

test "whatever fails, a ride that's sent again with its idempotency key is logged once" {
  with_server(() => {
    heat = running_heat()
    client = organizer().with_header("idempotency-key", "first-wave")
    _ = simulate(() => heat.send_ride("Kai", by: client))
    expect heat.send_ride("Kai", by: client).int_at("number") == 1
    expect organizer().get("{heat.path}/rides").int_at("rides.size") == 1
  })
}

// Leaves a heat at each stage, so that every route has something to work on.
fn set_up(name: Str) -> Customer {
  panel = List.filled_by(3, seat => new_judge("{name} {seat}"))
  (head, spare, leaver) =
    (new_judge("{name} head"), new_judge("{name} spare"), new_judge("{name} leaver"))
  judges = Judges { panel, head }
  (_planned, finished, running) = (judges.plan(), judges.plan(), judges.plan())
  running.start(by: head.client)
  running.reset()
  for heat in [finished, running] { heat.start() }

  finished.score("Kai", ["6"])
  finished.void(finished.ride("Leo"))
  finished.void(finished.scored_ride("Leo", "8"), "Wrong surfer")
  finished.rule(finished.flag("Kai"), "upheld")
  finished.substitute(panel[2], spare)
  finished.set_head_judge(head)
  finished.stop()
  finished.resume()
  finished.stop()
  finished.break_ties(["Leo", "Kai"])
  drawn = judges.plan(Draft(["Zed"], [finished.place(1)]))
  finished.finalize(by: finished.head.client)
  drawn.start()
  _ = judges.plan(Draft([], [finished.place(2), running.place(1)]))

  panel[0].mark(running.ride("Leo"), "7")
  _ = running.flag("Leo")
  _ = judges.won_heat()

  expect organizer().post("/judges/{leaver.id}/token", "").status() == 200

  organizers_only = "/judges/:id/token /heats/:id/substitutions /heats/:id/head-judge"
  Customer {
    people: [organizer(), head.client, panel[0].client, spare.client],
    refused: [
      (head.client, "POST /judges /heats"),
      (head.client, "DELETE /heats/:id"),
      (head.client, "POST PUT {organizers_only}"),
      (head.client, "PUT /heats/:id/rides/:ride/mark"),
      (panel[0].client, "POST PUT DELETE /* except /heats/:id/rides/:ride/mark /heats/:id/flags"),
      (organizer(), "POST PUT /heats/:id/rides/:ride/* /heats/:id/flags/* /heats/:id/tiebreak"),
      (organizer(), "POST /heats/:id/resume /heats/:id/reset"),
      (leaver.client, "/heats/*"),
      (leaver.client, "/judges/*"),
    ],
  }
}

// A server holds one contest, so all of its users share it.
test "each route refuses strangers, and the roles that may not use it" {
  set_time_limit(5m)
  access_test.run(with_server, set_up, [:shared("/*")])
}

// This fails if a generated request breaks a rule in state.stet, causes a panic or gets a 500.
test "no sequence of requests breaks a rule" (seed: request_search.Seed) {
  set_time_limit(5m)
  request_search.run(with_server, seed, set_up)
}
