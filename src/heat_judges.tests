// Substitutes on the panel, and a new head judge.
import tasks
import server/scenarios
import ./contest { Judge, new_judge, organizer, planned_heat, refusal, running_heat, with_server }

with scenarios

test "a substitute owes the marks that an absent judge hadn't given, and can't see the others" {
  with_server(() => {
    heat = running_heat()
    (absent, spare) = (heat.panel[0], new_judge("Spare"))
    (marked, owed) = (heat.ride("Kai"), heat.ride("Leo"))
    absent.mark(marked, "5")
    expect heat.send_substitution(absent, spare).text_at("panel.0") == spare.id

    expect refusal(absent.send_mark(owed, "1")) == "403 not_allowed"
    expect refusal(spare.send_mark(marked, "1")) == "409 not_your_ride"
    expect spare.client.get("{marked}/mark").status() == 404
    for ride in [marked, owed] {
      heat.panel[1].mark(ride, "2")
      heat.panel[2].mark(ride, "9")
    }

    expect spare.send_mark(owed, "6").text_at("marks.0.judge") == spare.id
    expect spare.client.get(marked).text_at("marks.0.judge") == absent.id
    expect heat.standings() == "1 Leo 6.00, 2 Kai 5.00"
  })
}

test "when a judge's last mark races with their substitution, the seat gives just one mark" {
  with_server(() => {
    heat = running_heat()
    (ride, leaver, spare) = (heat.ride("Kai"), heat.panel[2], new_judge("Spare"))
    heat.panel[0].mark(ride, "0")
    heat.panel[1].mark(ride, "10")
    (marked, replaced) = simulate(
      only: [],
      () => tasks.all(
        () => leaver.send_mark(ride, "4"),
        () => heat.send_substitution(leaver, spare),
      ),
    )

    expect replaced.status() == 200
    late = spare.send_mark(ride, "6")
    expect (marked.status(), late.status(), organizer().get(ride).json_at("score")) is (
      200,
      409,
      "4.00",
    ) | (403, 200, "6.00")
  })
}

test "no substitution gives a judge two marks on one ride" {
  with_server(() => {
    heat = running_heat()
    (ann, bo) = (heat.panel[0], heat.panel[1])
    expect refusal(heat.send_substitution(ann, bo)) == "409 already_on_panel"
    expect refusal(heat.send_substitution(heat.head, new_judge("Spare"))) == "409 not_on_panel"
    expect refusal(heat.send_substitution(ann, Judge { ..bo, id: "nobody" })) == "400 unknown_judge"

    ann.mark(heat.ride("Kai"), "5")
    heat.substitute(ann, heat.head)
    expect refusal(heat.send_substitution(bo, ann)) == "409 would_mark_twice"
    heat.substitute(heat.head, ann)
  })
}

test "a judge who is substituted can't flag, but the flag that they raised stands" {
  with_server(() => {
    heat = running_heat()
    heat.score("Kai", ["8", "6"])
    judge = heat.panel[0]
    too_long = heat.send_flag("Kai", "x".repeat(201), by: judge.client)
    expect too_long.status() == 400 and too_long.text_at("field") == "note"
    expect heat.send_flag("Kai", "é".repeat(200), by: judge.client).status() == 201

    heat.substitute(judge, new_judge("Spare"))
    expect refusal(heat.send_flag("Kai", by: judge.client)) == "403 not_allowed"
    upheld = heat.send_ruling(heat.flag_path(1), "upheld")
    expect upheld.status() == 200 and upheld.text_at("raised_by") == judge.id
    expect heat.standings() == "1 Kai 11.00, 2 Leo 0.00"
  })
}

test "a new head judge takes over the rulings" {
  with_server(() => {
    heat = running_heat()
    (flag, next) = (heat.flag("Kai"), heat.panel[1])
    expect refusal(heat.send_head_judge(Judge { ..next, id: "nobody" })) == "400 unknown_judge"
    expect heat.send_head_judge(next).text_at("head_judge") == next.id
    expect refusal(heat.send_ruling(flag, "upheld", by: heat.head.client)) == "403 not_allowed"
    expect heat.send_ruling(flag, "upheld", by: next.client).status() == 200
  })
}

test "a heat's judges can be changed before it starts" {
  with_server(() => {
    heat = planned_heat()
    (spare, next) = (new_judge("Spare"), new_judge("Next"))
    heat.substitute(heat.panel[1], spare)
    heat.set_head_judge(next)
    expect refusal(heat.send_start(by: heat.head.client)) == "403 not_allowed"
    heat.start(by: next.client)
    expect organizer().get(heat.ride("Kai")).json_at("awaiting")
      == json.encode([heat.panel[0].id, spare.id, heat.panel[2].id])
  })
}
