// Taking places from earlier heats, and who advances by them.
import tasks
import server/scenarios { kill, start }
import ./contest { Draft, Judges, Place, TestHeat, new_judges, organizer, refusal, with_server }

with scenarios

// Runs a scene in which two heats have been planned.
fn with_first_round(scene: fn(Judges, TestHeat, TestHeat)) {
  with_server(() => {
    judges = new_judges()
    scene(
      judges,
      judges.plan(Draft(["Kai", "Leo", "Mia", "Noa"], advancing: 2)),
      judges.plan(Draft(["Pia", "Rui"])),
    )
  })
}

test "surfers advance through a draw as its heats are made final" {
  with_first_round((judges, a, b) => {
    c = judges.plan(Draft(["Zed"], [a.place(2), b.place(1)]))
    final = judges.plan(Draft([], [a.place(1), c.place(1)]))
    expect final.standings() == ""
    a.run([("Kai", "8"), ("Leo", "7"), ("Mia", "6")])
    expect c.qualifiers() == "null, null"

    a.finalize()
    expect c.qualifiers() == "Leo, null" and final.qualifiers() == "Kai, null"
    expect c.shown("qualifiers.0") == "\{\"heat\":{a.shown("id")},\"place\":2,\"surfer\":\"Leo\"}"
    expect organizer().get("/heats").json_at("heats.2") == organizer().get(c.path).body
    expect refusal(c.send_start()) == "409 awaiting_qualifiers"
    expect refusal(c.send_start(by: c.panel[0].client)) == "403 not_allowed"

    b.run([("Rui", "5")])
    b.finalize()
    expect c.shown("surfers") == `["Zed"]` and c.standings() == "1 Zed 0.00"
    expect c.needs() == "Zed 0.00 0.00"
    c.run([("Rui", "5")])
    expect c.shown("surfers") == `["Zed","Leo","Rui"]` and c.qualifiers() == "Leo, Rui"
    expect c.standings() == "1 Rui 5.00, 2 Zed 0.00, 2 Leo 0.00"
    expect refusal(c.send_start()) == "409 already_started"
    c.finalize()

    kill()
    start([])
    expect final.send_start().json_at("surfers") == `["Kai","Rui"]`
  })
}

test "a plan can take only a place that exists and is free" {
  with_first_round((judges, a, _) => {
    c = judges.plan(Draft([], [a.place(1), a.place(2)]))
    expect refusal(judges.send_plan(Draft(["Zed"], [Place { heat: "none", place: 1 }])))
      == "400 unknown_heat"
    for wanted in [a.place(-1), a.place(0), a.place(5), c.place(3), a.place(Int.max_value())] {
      expect refusal(judges.send_plan(Draft(["Zed"], [wanted]))) == "400 bad_place"
    }

    expect refusal(judges.send_plan(Draft(["Zed"], [a.place(2)]))) == "409 place_taken"
    expect refusal(judges.send_plan(Draft([], [a.place(3), a.place(3)]))) == "409 place_taken"
    expect judges.send_plan(Draft([], [a.place(3), a.place(4), c.place(2)])).status() == 201
  })
}

test "qualifiers count toward a heat's size" {
  with_first_round((judges, a, _) => {
    seven: List<Text> = ["S", "T", "U", "V", "W", "X", "Y"]
    expect judges.send_plan(Draft([], [a.place(3)])).body
      == `{"error":"bad_request","message":"surfers: must have 2 to 8 surfers","field":"surfers"}`
    expect refusal(judges.send_plan(Draft(seven, [a.place(3), a.place(4)]))) == "400 bad_request"
    for advancing in [0, 2] {
      expect refusal(judges.send_plan(Draft(["Zed"], [a.place(3)], advancing)))
        == "400 bad_advancing"
    }

    expect judges.send_plan(Draft(seven[..6], [a.place(3), a.place(4)], advancing: 7)).status()
      == 201
  })
}

test "a plan's refusals come in order, whichever qualifier they're about" {
  with_first_round((judges, a, _) => {
    _ = judges.plan(Draft(["Zed"], [a.place(1)]))
    wanted = [a.place(2), a.place(1), a.place(5), Place { heat: "x".repeat(40_000), place: 1 }]
    expect refusal(judges.send_plan(Draft(["Zed", "zed"], wanted, advancing: 0)))
      == "400 repeated_surfer"
    refusals = List.filled_by(
      wanted.size,
      at => refusal(judges.send_plan(Draft(["Zed"], wanted[..at + 1], advancing: 0))),
    )
    expect refusals == ["400 bad_advancing", "409 place_taken", "400 bad_place", "400 unknown_heat"]
  })
}

test "a heat that's drawn from can't be removed, and removing the later heat frees its places" {
  with_first_round((judges, a, b) => {
    c = judges.plan(Draft([], [a.place(1), b.place(each(1, 2))]))
    for heat in [a, b] { expect refusal(heat.send_remove()) == "409 heat_in_use" }

    for heat in [c, b] { heat.remove() }
    expect judges.send_plan(Draft(["Zed"], [a.place(1)])).status() == 201
    a.start()
    expect refusal(a.send_remove()) == "409 already_started"
  })
}

test "a heat can't start if a qualifier has the name of another of its surfers" {
  with_first_round((judges, a, _) => {
    other = judges.plan(Draft(["LEO ", "Zed"]))
    (named, drawn) = (
      judges.plan(Draft(["kai"], [a.place(1)])),
      judges.plan(Draft([], [a.place(2), other.place(1)])),
    )
    waiting = judges.plan(Draft(["Mia"], [a.place(3), named.place(1)]))
    a.run([("Kai", "8"), ("Leo", "7"), ("Mia", "6")])
    a.finalize()
    other.run([("LEO ", "1")])
    other.finalize()
    expect refusal(waiting.send_start()) == "409 awaiting_qualifiers"
    waiting.remove()
    for heat in [named, drawn] {
      expect refusal(heat.send_start()) == "409 repeated_surfer"
      expect heat.shown("status") == `"planned"`
      heat.remove()
    }
  })
}

test "of two plans that take a place at once, one gets it" {
  with_first_round((judges, a, _) => {
    replies = simulate(
      only: [],
      () => tasks.map_index(2, _ => judges.send_plan(Draft(["Zed"], [a.place(3)]))),
    )
    [won, lost] = replies.sorted_by(reply => reply.status()) else panic("there are two")
    expect won.status() == 201 and refusal(lost) == "409 place_taken"
  })
}

test "when a plan races with removing the heat that it draws from, only one of them happens" {
  with_first_round((judges, a, _) => {
    (planned, removed) = simulate(
      only: [],
      () => tasks.all(() => judges.send_plan(Draft(["Zed"], [a.place(1)])), () => a.send_remove()),
    )
    expect (planned.status(), removed.status()) is (201, 409) | (400, 204)
  })
}

test "other ties stay shared, and their places can't be taken later" {
  with_first_round((judges, a, _) => {
    _ = judges.plan(Draft([], [a.place(1), a.place(2)]))
    a.run([("Kai", "8"), ("Leo", "5")])
    a.finalize()
    expect a.standings() == "1 Kai 8.00, 2 Leo 5.00, 3 Mia 0.00, 3 Noa 0.00"
    for place in [3, 4] {
      expect refusal(judges.send_plan(Draft(["Zed"], [a.place(place)]))) == "409 tie_unresolved"
    }

    expect refusal(judges.send_plan(Draft([], [a.place(3), a.place(1)]))) == "409 place_taken"
    expect refusal(judges.send_plan(Draft(["Zed"], [a.place(3)], advancing: 0)))
      == "409 tie_unresolved"
  })
}
