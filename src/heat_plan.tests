// Planning, listing and removing heats. draw.tests has the plans that take places from other heats.
import server/scenarios
import ./contest {
  Draft, Judge, Judges, eight_surfers, new_judges, organizer, planned_heat, refusal, with_server,
}

with scenarios

test "an organizer plans a heat, and any judge can read it" {
  with_server(() => {
    heat = planned_heat()
    shown = heat.panel[0].client.get(heat.path)
    expect shown.text_at("name") == "Final" and shown.int_at("minutes") == 20
    expect shown.json_at("panel") == json.encode(heat.panel.map(judge => judge.id))
    expect shown.json_at("surfers") == `["Kai","Leo"]`
    expect shown.text_at("head_judge") == heat.head.id and shown.int_at("penalty_percent") == 50
    expect heat.head.client.get("/heats").json_at("heats.0") == shown.body
    expect heat.head.client.get("/heats/none").status() == 404
    expect heat.judges().send_plan(by: heat.head.client).status() == 403
  })
}

test "heats are listed in pages" {
  with_server(() => {
    (first, second) = (planned_heat(), planned_heat())
    page = organizer().get("/heats?limit=1")
    expect page.json_at("heats") == "[{organizer().get(first.path).body}]"
    rest = organizer().get("/heats?from={page.text_at("next")}")
    expect rest.json_at("heats") == "[{organizer().get(second.path).body}]"
  })
}

test "a plan that can't be judged is refused" {
  with_server(() => {
    judges = new_judges()
    (panel, nobody) = (judges.panel, Judge { ..judges.head, id: "nobody" })
    expect refusal(Judges { ..judges, panel: panel + [panel[0]] }.send_plan())
      == "400 repeated_judge"
    expect refusal(Judges { ..judges, panel: [panel[0], nobody, panel[2]] }.send_plan())
      == "400 unknown_judge"
    expect refusal(Judges { ..judges, head: nobody }.send_plan()) == "400 unknown_judge"
    expect refusal(judges.send_plan(Draft(["Kai", "kai "]))) == "400 repeated_surfer"
    expect Judges { ..judges, panel: panel[..2] }.send_plan().text_at("field") == "panel"
    expect judges.send_plan(Draft(["Kai"])).text_at("field") == "surfers"
    for percent in [-1, 101] {
      expect judges.send_plan(Draft(penalty_percent: percent)).text_at("field") == "penalty_percent"
    }

    for advancing in [-1, 0, 2] {
      expect refusal(judges.send_plan(Draft(advancing: advancing))) == "400 bad_advancing"
    }

    expect organizer().get("/heats").int_at("heats.size") == 0
  })
}

test "a heat has 1 to 240 minutes, and a name of up to 80 characters" {
  with_server(() => {
    judges = new_judges()
    for minutes in [1, 240] {
      expect judges.send_plan(Draft(minutes: minutes)).status() == 201
    }

    for minutes in [0, 241] {
      refused = judges.send_plan(Draft(minutes: minutes))
      expect refused.status() == 400 and refused.text_at("field") == "minutes"
    }

    expect judges.send_plan(Draft(name: "é".repeat(80))).status() == 201
    too_long = judges.send_plan(Draft(name: "é".repeat(81)))
    expect too_long.status() == 400 and too_long.text_at("field") == "name"
  })
}

test "a heat has no qualifiers and one surfer advances, unless the plan says more" {
  with_server(() => {
    judges = new_judges()
    expect judges.plan(Draft(eight_surfers, advancing: 7)).shown("advancing") == "7"
    plain = judges.plan(Draft(qualifiers: none, advancing: none))
    expect plain.shown("qualifiers") == "[]" and plain.shown("advancing") == "1"
  })
}

test "an organizer can remove a heat until it starts" {
  with_server(() => {
    (unwanted, started) = (planned_heat(), planned_heat())
    expect unwanted.send_remove(by: unwanted.head.client).status() == 403
    unwanted.remove()
    expect organizer().get(unwanted.path).status() == 404
    started.start()
    expect refusal(started.send_remove()) == "409 already_started"
  })
}
