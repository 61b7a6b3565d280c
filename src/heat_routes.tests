import server/scenarios { Reply }
import ./contest { TestHeat, organizer, plan, planned_heat, refusal, with_server }

with scenarios

test "an organizer plans a heat, and any judge can read it" {
  with_server(() => {
    heat = planned_heat()
    shown = heat.panel[0].client.get(heat.path)
    expect shown.json_at("surfers") == `["Kai","Leo"]`
    expect shown.text_at("head_judge") == heat.head.id and shown.int_at("penalty_percent") == 50
    expect heat.head.client.get("/heats").json_at("heats.0") == shown.body
    expect heat.head.client.get("/heats/none").status() == 404
    expect heat.head.client.post("/heats", plan(heat.panel, heat.head)).status() == 403
  })
}

test "a plan that can't be judged is refused" {
  with_server(() => {
    TestHeat { panel, head, .. } = planned_heat()
    good = plan(panel, head)
    expect refusal(post_plan(plan(panel + [panel[0]], head))) == "400 repeated_judge"
    expect refusal(post_plan(good.replace(panel[1].id, "nobody"))) == "400 unknown_judge"
    expect refusal(post_plan(good.replace(head.id, "nobody"))) == "400 unknown_judge"
    expect refusal(post_plan(good.replace("Leo", "kai "))) == "400 repeated_surfer"
    expect post_plan(plan(panel[..2], head)).text_at("field") == "panel"
    expect post_plan(good.replace(`,"Leo"`, "")).text_at("field") == "surfers"
    for percent in [-1, 101] {
      expect post_plan(plan(panel, head, percent)).text_at("field") == "penalty_percent"
    }

    expect organizer().get("/heats").int_at("heats.size") == 1
  })
}

fn post_plan(body: Str) -> Reply { organizer().post("/heats", body) }
