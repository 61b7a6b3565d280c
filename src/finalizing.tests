// When a heat can be made final, and that it then never changes. tiebreak.tests has the refusal of
// a tiebreak that's outdated.
import tasks
import server/scenarios { wait }
import ./contest { Draft, new_judges, planned_heat, refusal, running_heat, with_server }

with scenarios

test "a heat can't be final until it has ended and every mark and ruling is in" {
  with_server(() => {
    expect refusal(planned_heat().send_finalize()) == "409 not_ended"
    heat = running_heat()
    expect refusal(heat.send_finalize()) == "409 not_ended"
    (ride, flag) = (heat.ride("Leo"), heat.flag("Kai"))
    wait(20m)
    for judge in heat.panel {
      expect refusal(heat.send_finalize()) == "409 marks_outstanding"
      judge.mark(ride, "4")
    }

    expect refusal(heat.send_finalize()) == "409 rulings_outstanding"
    heat.rule(flag, "dismissed")
    expect refusal(heat.send_finalize(by: heat.panel[0].client)) == "403 not_allowed"
    result = heat.send_finalize(by: heat.head.client)
    expect result.text_at("status") == "final" and result.text_at("standings.0.surfer") == "Leo"
  })
}

test "a final heat refuses every change" {
  with_server(() => {
    heat = running_heat()
    (ride, flag) = (heat.scored_ride("Kai", "5"), heat.flag("Kai"))
    heat.rule(flag, "upheld")
    wait(20m)
    heat.finalize()
    replies = [
      heat.send_ride("Kai", by: heat.head.client),
      heat.send_flag("Kai", by: heat.head.client),
      heat.send_stop(by: heat.head.client),
      heat.send_resume(),
      heat.send_reset(),
      heat.send_void(ride),
      heat.send_ruling(flag, "dismissed"),
      heat.panel[0].send_mark(ride, "6"),
      heat.send_substitution(heat.panel[0], heat.head),
      heat.send_head_judge(heat.panel[0]),
      heat.send_tiebreak(["Kai", "Leo"]),
      heat.send_tiebreak([]),
      heat.send_finalize(),
    ]

    for reply in replies { expect refusal(reply) == "409 heat_final" }
  })
}

test "when a flag races with making the heat final, only one of them happens" {
  with_server(() => {
    heat = running_heat()
    wait(20m)
    heat.break_ties(["Kai", "Leo"])
    (flagged, finalized) =
      simulate(only: [], () => tasks.all(() => heat.send_flag("Kai"), () => heat.send_finalize()))
    expect (flagged.status(), finalized.status()) is (201, 409) | (409, 200)
  })
}

// ## Shared places

test "a heat can't be final with a tie for first, even if no later heat draws from it" {
  advancing = each(1, 2)
  with_server(() => {
    judges = new_judges()
    heat = judges.plan(Draft(["Kai", "Leo", "Mia", "Noa"], advancing: advancing))
    heat.run([("Kai", "5"), ("Leo", "5")])
    expect refusal(heat.send_finalize()) == "409 tie_unresolved"
      and heat.shown("status") == `"ended"`
    heat.break_ties(["Leo", "Kai", "Mia", "Noa"])
    heat.finalize()
    expect judges.plan(Draft(["Zed"], [heat.place(1)])).qualifiers() == "Leo"
  })
}

test "a tie for second holds up a heat just if second advances" {
  with_server(() => {
    judges = new_judges()
    two_advance = judges.plan(Draft(["Kai", "Leo", "Mia", "Noa"], advancing: 2))
    one_advances = judges.plan(Draft(["Kai", "Leo", "Mia", "Noa"]))
    for heat in [two_advance, one_advances] { heat.run([("Kai", "8"), ("Leo", "5"), ("Mia", "5")]) }

    expect refusal(two_advance.send_finalize()) == "409 tie_unresolved"
    one_advances.finalize()
    expect one_advances.standings() == "1 Kai 8.00, 2 Leo 5.00, 2 Mia 5.00, 4 Noa 0.00"
  })
}

test "a shared place covers just the places that are skipped after it" {
  place = each(1..5)
  with_server(() => {
    judges = new_judges()
    a = judges.plan(Draft(["Kai", "Leo", "Mia", "Noa"], advancing: 1))
    _ = judges.plan(Draft(["Zed"], [a.place(place)]))
    a.run([("Kai", "8"), ("Leo", "5"), ("Mia", "5")])
    flag = a.flag("Kai")
    expect refusal(a.send_finalize()) == "409 rulings_outstanding"
    a.rule(flag, "dismissed")
    expect a.send_finalize().status() == if place is 2 | 3 { 409 } else { 200 }
  })
}

test "when a plan for a tied place races with making its heat final, only one of them happens" {
  with_server(() => {
    judges = new_judges()
    a = judges.plan(Draft(["Kai", "Leo", "Mia", "Noa"], advancing: 2))
    a.run([("Kai", "8"), ("Leo", "5")])
    (planned, finalized) = simulate(
      only: [],
      () => tasks.all(
        () => judges.send_plan(Draft(["Zed"], [a.place(3)])),
        () => a.send_finalize(),
      ),
    )
    expect (planned.status(), finalized.status()) is (201, 409) | (409, 200)
  })
}
