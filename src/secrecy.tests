// Each `two_worlds` scene runs twice, with a different mark from one judge. Then the outsiders try
// every route, and have to be sent the same in both.
import tasks
import server/scenarios { TestClient, power_loss, start }
import server/two_worlds { Worlds }
import ./contest {
  Judge, TestHeat, new_judge, organizer, planned_heat, refusal, running_heat, with_server,
}

with scenarios

fn mark_secretly(edit worlds: Worlds, judge: Judge, ride: Str, outsiders: [TestClient]) {
  _ = worlds.secretly_either(
    owner: judge.client,
    outsiders,
    () => judge.send_mark(ride, "1"),
    () => judge.send_mark(ride, "9"),
  )
}

// A head judge who is an outsider only tries a route that the scene has shown to work.
fn restarted_heat() -> TestHeat {
  heat = running_heat()
  heat.reset()
  heat.start(by: heat.head.client)
  heat
}

// The fifth judge's mark is still to come, so no one request can complete the ride.
test "nobody can tell a low mark from a high one while the ride is open" {
  set_time_limit(5m)
  two_worlds.run(with_server, worlds => {
    heat = running_heat(panel_size: 5)
    heat.score("Leo", ["5"])
    (ride, judge) = (heat.ride("Kai"), heat.panel[0])
    heat.panel[1].mark(ride, "5")
    outsiders = [heat.panel[1].client, heat.panel[3].client, heat.head.client, organizer()]
    mark_secretly(edit worlds, judge, ride, outsiders)
    heat.panel[2].mark(ride, "6")
    heat.rule(heat.flag("Kai"), "upheld")
    heat.stop()
    for client in outsiders { expect heat.send_finalize(by: client).status() is 403 | 409 }

    worlds.also_get([ride, "{ride}/mark", "{heat.path}/standings"])
  })
}

// Nothing follows the secret here, since a later mark could overwrite a leak of it.
test "the latest mark is hidden, whether it's a judge's first or a correction" {
  set_time_limit(5m)
  is_correction = each(false, true)
  two_worlds.run(with_server, worlds => {
    heat = running_heat(panel_size: 4)
    (ride, judge, colleague) = (heat.ride("Kai"), heat.panel[0], heat.panel[1])
    colleague.mark(ride, "5")
    if is_correction { judge.mark(ride, "1") }
    mark_secretly(edit worlds, judge, ride, [colleague.client, heat.panel[2].client])
    worlds.also_get([ride, "{ride}/mark", "{heat.path}/standings"])
  })
}

// The last judge's mark is meant to show the others, so that route is only called in the scene.
test "a mark is still hidden when only one more is to come" {
  set_time_limit(5m)
  two_worlds.run(
    with_server,
    worlds => {
      // The search only tries the writes that it has seen to work.
      spare = planned_heat()
      spare.judges().won_heat().finalize()
      spare.remove()

      heat = running_heat()
      (ride, other_ride) = (heat.ride("Kai"), heat.ride("Kai"))
      (colleague, last) = (heat.panel[1], heat.panel[2])
      mark_secretly(edit worlds, heat.panel[0], ride, [colleague.client, last.client, organizer()])

      // A colleague probes with marks below, at, between and above the two.
      for mark in ["0", "1", "9", "10", "5"] {
        expect colleague.send_mark(ride, mark).int_at("awaiting.size") == 1
        expect colleague.client.get("{heat.path}/standings").status() == 200
      }

      expect last.send_mark(ride, "10.01").status() == 400
      last.mark(other_ride, "5")
      heat.stop()
      expect refusal(heat.send_finalize()) == "409 marks_outstanding"
      worlds.also_get([ride, "{ride}/mark", "{other_ride}/mark", "{heat.path}/standings"])
    },
    except: ["PUT /heats/:id/rides/:ride/mark"],
  )
}

test "a mark is hidden from the substitute in its judge's seat, and from a judge who has left" {
  set_time_limit(5m)
  two_worlds.run(with_server, worlds => {
    heat = running_heat(panel_size: 4)
    (judge, leaver) = (heat.panel[0], heat.panel[1])
    (heir, spare) = (new_judge("Heir"), new_judge("Spare"))
    ride = heat.ride("Kai")
    mark_secretly(edit worlds, judge, ride, [heir.client, leaver.client])
    leaver.mark(ride, "5")
    heat.substitute(judge, heir)
    heat.substitute(leaver, spare)
    expect refusal(heir.send_mark(ride, "5")) == "409 not_your_ride"
    expect refusal(leaver.send_mark(ride, "6")) == "403 not_allowed"
    worlds.also_get([ride, "{ride}/mark", "{heat.path}/standings"])
  })
}

test "a mark is hidden from a head judge who is on the panel" {
  set_time_limit(5m)
  two_worlds.run(with_server, worlds => {
    heat = restarted_heat()
    head = heat.head
    heat.substitute(heat.panel[1], head)
    ride = heat.ride("Kai")
    mark_secretly(edit worlds, heat.panel[0], ride, [head.client])
    expect head.send_mark(ride, "5").int_at("awaiting.size") == 1
    heat.rule(heat.flag("Kai"), "upheld")
    heat.stop(by: head.client)
    heat.break_ties(["Leo", "Kai"])
    expect refusal(heat.send_finalize(by: heat.head.client)) == "409 marks_outstanding"
    worlds.also_get([ride, "{ride}/mark", "{heat.path}/standings"])
  })
}

test "a mark for a ride that was voided while open is hidden even once the heat is final" {
  set_time_limit(5m)
  two_worlds.run(with_server, worlds => {
    heat = restarted_heat()
    (ride, last) = (heat.ride("Kai"), heat.panel[2])
    mark_secretly(edit worlds, heat.panel[0], ride, [last.client, heat.head.client])
    heat.panel[1].mark(ride, "5")
    heat.void(ride)
    expect refusal(last.send_mark(ride, "5")) == "409 ride_void"
    heat.rule(heat.flag("Kai"), "upheld")
    heat.stop()
    heat.resume()
    expect refusal(heat.send_reset()) == "409 not_empty"
    again = heat.scored_ride("Kai", "6")
    heat.stop(by: heat.head.client)
    heat.break_ties(["Leo", "Kai"])
    heat.finalize(by: heat.head.client)
    worlds.also_get([ride, "{ride}/mark", again, "{heat.path}/standings"])
  })
}

// Otherwise the ride would be open again, and a judge who had seen the marks could change theirs.
test "whatever fails, nobody is shown the marks unless the last one is saved" {
  with_server(() => {
    heat = running_heat()
    ride = heat.ride("Kai")
    for judge in heat.panel[..2] { judge.mark(ride, "7.77") }
    (marked, shown) = simulate(
      () => tasks.all(
        () => heat.panel[2].send_mark(ride, "5"),
        () => List.filled_by(4, _ => heat.panel[0].client.get(ride)),
      )
    )

    power_loss()
    start([])
    is_scored = organizer().get(ride).text_at("status") == "scored"
    for reply in shown + [marked] { expect is_scored or not reply.body.contains("7.77") }
  })
}
