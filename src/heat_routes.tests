import tasks
import server/scenarios { move_clock, wait }
import ./contest {
  Draft, Judge, Judges, eight_surfers, new_judge, new_judges, organizer, planned_heat, refusal,
  running_heat, with_server,
}

with scenarios

test "an organizer plans a heat, and any judge can read it" {
  with_server(() => {
    heat = planned_heat()
    shown = heat.panel[0].client.get(heat.path)
    expect shown.text_at("name") == "Final" and shown.int_at("minutes") == 20
    expect shown.json_at("panel") == json.encode(heat.panel.map(judge => judge.id))
    expect shown.json_at("surfers") == `["Kai","Leo"]`
    expect shown.text_at("head_judge") == heat.head.id and shown.int_at("penalty_percent") == 50
    expect heat.head.client.get("/heats").json_at("heats.0") == shown.body
    expect heat.head.client.get("/heats/none").status() == 404
    expect heat.judges().send_plan(by: heat.head.client).status() == 403
  })
}

test "heats are listed in pages" {
  with_server(() => {
    (first, second) = (planned_heat(), planned_heat())
    page = organizer().get("/heats?limit=1")
    expect page.json_at("heats") == "[{organizer().get(first.path).body}]"
    rest = organizer().get("/heats?from={page.text_at("next")}")
    expect rest.json_at("heats") == "[{organizer().get(second.path).body}]"
  })
}

test "a plan that can't be judged is refused" {
  with_server(() => {
    judges = new_judges()
    (panel, nobody) = (judges.panel, Judge { ..judges.head, id: "nobody" })
    expect refusal(Judges { ..judges, panel: panel + [panel[0]] }.send_plan())
      == "400 repeated_judge"
    expect refusal(Judges { ..judges, panel: [panel[0], nobody, panel[2]] }.send_plan())
      == "400 unknown_judge"
    expect refusal(Judges { ..judges, head: nobody }.send_plan()) == "400 unknown_judge"
    expect refusal(judges.send_plan(Draft(["Kai", "kai "]))) == "400 repeated_surfer"
    expect Judges { ..judges, panel: panel[..2] }.send_plan().text_at("field") == "panel"
    expect judges.send_plan(Draft(["Kai"])).text_at("field") == "surfers"
    for percent in [-1, 101] {
      expect judges.send_plan(Draft(penalty_percent: percent)).text_at("field") == "penalty_percent"
    }

    for advancing in [-1, 0, 2] {
      expect refusal(judges.send_plan(Draft(advancing: advancing))) == "400 bad_advancing"
    }

    expect organizer().get("/heats").int_at("heats.size") == 0
  })
}

test "a heat has 1 to 240 minutes, and a name of up to 80 characters" {
  with_server(() => {
    judges = new_judges()
    for minutes in [1, 240] {
      expect judges.send_plan(Draft(minutes: minutes)).status() == 201
    }

    for minutes in [0, 241] {
      refused = judges.send_plan(Draft(minutes: minutes))
      expect refused.status() == 400 and refused.text_at("field") == "minutes"
    }

    expect judges.send_plan(Draft(name: "é".repeat(80))).status() == 201
    too_long = judges.send_plan(Draft(name: "é".repeat(81)))
    expect too_long.status() == 400 and too_long.text_at("field") == "name"
  })
}

test "a heat has no qualifiers and one surfer advances, unless the plan says more" {
  with_server(() => {
    judges = new_judges()
    expect judges.plan(Draft(eight_surfers, advancing: 7)).shown("advancing") == "7"
    plain = judges.plan(Draft(qualifiers: none, advancing: none))
    expect plain.shown("qualifiers") == "[]" and plain.shown("advancing") == "1"
  })
}

// A heat and its standings each have the status.
fn expect_status(path: Str, status: Str) {
  expect organizer().get(path).text_at("status") == status
  expect organizer().get("{path}/standings").text_at("status") == status
}

test "a heat runs for its minutes from when an official starts it" {
  with_server(() => {
    heat = planned_heat()
    wait(1h)
    expect_status(heat.path, "planned")
    expect refusal(heat.send_start(by: heat.panel[0].client)) == "403 not_allowed"
    expect heat.send_start(by: heat.head.client).is_time_near("ends_at", 20m)
    wait(19m + 59s)
    expect_status(heat.path, "running")
    wait(1s)
    expect_status(heat.path, "ended")
    expect refusal(heat.send_start()) == "409 already_started"
    expect refusal(heat.send_stop()) == "409 already_ended"
  })
}

test "an official can stop a heat early" {
  with_server(() => {
    heat = planned_heat()
    expect refusal(heat.send_stop(by: heat.head.client)) == "409 not_started"
    heat.start()
    expect refusal(heat.send_stop(by: heat.panel[0].client)) == "403 not_allowed"
    expect heat.send_stop(by: heat.head.client).text_at("status") == "ended"
  })
}

test "a heat that was stopped stays ended when the server's clock is set back" {
  step = each(30s, 5m, 1h)
  with_server(() => {
    heat = running_heat()
    wait(10m)
    missed = Clock.now()
    wait(1s)
    stopped = heat.send_stop(by: heat.head.client)
    move_clock(-step)

    expect heat.head.client.get(heat.path).text_at("status") == "ended"
    expect refusal(heat.send_ride("Kai", by: heat.head.client)) == "409 outside_heat"
    expect refusal(heat.send_stop(by: heat.head.client)) == "409 already_ended"
    expect heat.head.client.get(heat.path).body == stopped.body

    // Its judging can still be finished.
    expect heat.send_ride("Kai", missed, by: heat.head.client).status() == 201
    heat.mark_all(heat.ride_path(1), "5")

    heat.finalize()
  })
}

// Nothing is saved as a heat's time runs out, so only the clock says that it has.
test "a heat whose time ran out goes by the server's clock, until it's final" {
  with_server(() => {
    (ended, final) = (running_heat(), running_heat())
    for heat in [ended, final] { heat.score("Kai", ["5"]) }
    wait(21m)
    final.finalize()
    move_clock(-5m)
    expect_status(ended.path, "running")
    expect_status(final.path, "final")

    ended.stop()
    ended.finalize()
  })
}

test "an organizer can remove a heat until it starts" {
  with_server(() => {
    (unwanted, started) = (planned_heat(), planned_heat())
    expect unwanted.send_remove(by: unwanted.head.client).status() == 403
    unwanted.remove()
    expect organizer().get(unwanted.path).status() == 404
    started.start()
    expect refusal(started.send_remove()) == "409 already_started"
  })
}

test "the standings count each surfer's best two scored waves" {
  with_server(() => {
    heat = running_heat()
    expect heat.standings() == "1 Kai 0.00, 1 Leo 0.00"
    heat.score("Kai", ["3", "6.5", "4"])
    heat.score("Leo", ["8"])
    ride = heat.ride("Leo")
    for judge in heat.panel {
      expect heat.standings() == "1 Kai 10.50, 2 Leo 8.00"
      judge.mark(ride, "2.5")
    }

    expect heat.standings() == "1 Leo 10.50, 2 Kai 10.50"
  })
}

test "each surfer is shown what they need to lead and to advance" {
  with_server(() => {
    heat = running_heat(Draft(["Kai", "Leo", "Zoe", "Ana"], advancing: 2))
    heat.score("Kai", ["8", "6"])
    heat.score("Leo", ["7", "5"])
    heat.score("Zoe", ["6", "2"])
    heat.score("Ana", ["1"])

    // An 8 puts Zoe ahead of Kai on her third wave.
    needs = "Kai 0.00 0.00, Leo 7.01 0.00, Zoe 8.00 6.01, Ana null null"
    expect heat.needs() == needs
    flag = heat.flag("Zoe")
    heat.panel[0].mark(heat.ride("Zoe"), "10")
    expect heat.needs() == needs
    heat.rule(flag, "upheld")
    expect heat.needs() == "Kai 0.00 0.00, Leo 7.01 0.00, Zoe null 9.00, Ana null null"
  })
}

test "a needed score does it and a hundredth less doesn't, though a penalty is rounded" {
  with_server(() => {
    heat = running_heat()
    expect heat.needs() == "Kai 0.01 0.01, Leo 0.01 0.01"
    heat.score("Kai", ["8", "4"])
    heat.rule(heat.flag("Kai"), "upheld")
    heat.score("Leo", ["6", "5"])
    expect heat.standings() == "1 Leo 11.00, 2 Kai 10.00"
    expect heat.needs() == "Leo 0.00 0.00, Kai 5.99 5.99"

    heat.score("Kai", ["5.98"])
    expect heat.standings() == "1 Leo 11.00, 2 Kai 10.99"
    expect heat.needs() == "Leo 0.00 0.00, Kai 5.99 5.99"

    heat.score("Kai", ["5.99"])
    expect heat.standings() == "1 Kai 11.00, 2 Leo 11.00"
    expect heat.needs() == "Kai 0.00 0.00, Leo 5.01 5.01"
  })
}

test "a surfer can need a 10, and no more" {
  with_server(() => {
    heat = running_heat()
    heat.score("Kai", ["9.99", "0.01"])
    expect heat.needs() == "Kai 0.00 0.00, Leo 10.00 10.00"
    heat.score("Kai", ["0.02"])
    expect heat.needs() == "Kai 0.00 0.00, Leo null null"
  })
}

test "a substitute owes the marks that an absent judge hadn't given, and can't see the others" {
  with_server(() => {
    heat = running_heat()
    (absent, spare) = (heat.panel[0], new_judge("Spare"))
    (marked, owed) = (heat.ride("Kai"), heat.ride("Leo"))
    absent.mark(marked, "5")
    expect heat.send_substitution(absent, spare).text_at("panel.0") == spare.id

    expect refusal(absent.send_mark(owed, "1")) == "403 not_allowed"
    expect refusal(spare.send_mark(marked, "1")) == "409 not_your_ride"
    expect spare.client.get("{marked}/mark").status() == 404
    for ride in [marked, owed] {
      heat.panel[1].mark(ride, "2")
      heat.panel[2].mark(ride, "9")
    }

    expect spare.send_mark(owed, "6").text_at("marks.0.judge") == spare.id
    expect spare.client.get(marked).text_at("marks.0.judge") == absent.id
    expect heat.standings() == "1 Leo 6.00, 2 Kai 5.00"
  })
}

test "when a judge's last mark races with their substitution, the seat gives just one mark" {
  with_server(() => {
    heat = running_heat()
    (ride, leaver, spare) = (heat.ride("Kai"), heat.panel[2], new_judge("Spare"))
    heat.panel[0].mark(ride, "0")
    heat.panel[1].mark(ride, "10")
    (marked, replaced) = simulate(
      only: [],
      () => tasks.all(
        () => leaver.send_mark(ride, "4"),
        () => heat.send_substitution(leaver, spare),
      ),
    )

    expect replaced.status() == 200
    late = spare.send_mark(ride, "6")
    expect (marked.status(), late.status(), organizer().get(ride).json_at("score")) is (
      200,
      409,
      "4.00",
    ) | (403, 200, "6.00")
  })
}

test "no substitution gives a judge two marks on one ride" {
  with_server(() => {
    heat = running_heat()
    (ann, bo) = (heat.panel[0], heat.panel[1])
    expect refusal(heat.send_substitution(ann, bo)) == "409 already_on_panel"
    expect refusal(heat.send_substitution(heat.head, new_judge("Spare"))) == "409 not_on_panel"
    expect refusal(heat.send_substitution(ann, Judge { ..bo, id: "nobody" })) == "400 unknown_judge"

    ann.mark(heat.ride("Kai"), "5")
    heat.substitute(ann, heat.head)
    expect refusal(heat.send_substitution(bo, ann)) == "409 would_mark_twice"
    heat.substitute(heat.head, ann)
  })
}

test "a new head judge takes over the rulings" {
  with_server(() => {
    heat = running_heat()
    (flag, next) = (heat.flag("Kai"), heat.panel[1])
    expect refusal(heat.send_head_judge(Judge { ..next, id: "nobody" })) == "400 unknown_judge"
    expect heat.send_head_judge(next).text_at("head_judge") == next.id
    expect refusal(heat.send_ruling(flag, "upheld", by: heat.head.client)) == "403 not_allowed"
    expect heat.send_ruling(flag, "upheld", by: next.client).status() == 200
  })
}

test "a heat's judges can be changed before it starts" {
  with_server(() => {
    heat = planned_heat()
    (spare, next) = (new_judge("Spare"), new_judge("Next"))
    heat.substitute(heat.panel[1], spare)
    heat.set_head_judge(next)
    expect refusal(heat.send_start(by: heat.head.client)) == "403 not_allowed"
    heat.start(by: next.client)
    expect organizer().get(heat.ride("Kai")).json_at("awaiting")
      == json.encode([heat.panel[0].id, spare.id, heat.panel[2].id])
  })
}

test "a judge who is substituted can't flag, but the flag that they raised stands" {
  with_server(() => {
    heat = running_heat()
    heat.score("Kai", ["8", "6"])
    judge = heat.panel[0]
    too_long = heat.send_flag("Kai", "x".repeat(201), by: judge.client)
    expect too_long.status() == 400 and too_long.text_at("field") == "note"
    expect heat.send_flag("Kai", "é".repeat(200), by: judge.client).status() == 201

    heat.substitute(judge, new_judge("Spare"))
    expect refusal(heat.send_flag("Kai", by: judge.client)) == "403 not_allowed"
    upheld = heat.send_ruling(heat.flag_path(1), "upheld")
    expect upheld.status() == 200 and upheld.text_at("raised_by") == judge.id
    expect heat.standings() == "1 Kai 11.00, 2 Leo 0.00"
  })
}
