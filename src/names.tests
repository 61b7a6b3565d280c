// Which spellings are one surfer's name.
import server/scenarios { Reply }
import ./contest { organizer, plan, planned_heat, refusal, with_server }

// `surfers` is JSON.
fn post_plan_for(surfers: Str) -> Reply {
  judges = planned_heat()
  organizer().post("/heats", plan(judges.panel, judges.head).replace(`["Kai","Leo"]`, surfers))
}

test "a plan can't have one name twice, with another i or an invisible character" with scenarios {
  surfers = each(
    `["Işık", "IŞIK"]`,
    `["İpek", "ipek"]`,
    `["Kai", "Kai\u200b"]`,
    `["Kai", "kai \u200b"]`,
    `["Kai", "K\u00adai"]`,
  )

  with_server(() => {
    expect refusal(post_plan_for(surfers)) == "400 repeated_surfer"
  })
}

test "other accents tell two names apart, and names are shown as they were sent" with scenarios {
  (one, other) = each(("Işık", "Isik"), ("José", "Jose"), ("Żak", "Zak"), ("Ka\u{200b}İ", "Leo"))
  with_server(() => {
    added = post_plan_for("[\"{one}\",\"{other}\"]")
    expect added.status() == 201
    expect added.text_at("surfers.0") == one and added.text_at("surfers.1") == other
  })
}

test "a heat can't start if its qualifier is one of its surfers, with another i" with scenarios {
  with_server(() => {
    a = planned_heat().plan(["Işık", "Leo"], [])
    expect a.send_start().status() == 200
    a.score("Işık", ["5"])
    expect refusal(organizer().post("{a.path}/rides", `{"surfer":"IŞIK"}`)) == "400 unknown_surfer"
    a.stop()
    expect a.finalize().status() == 200
    expect refusal(a.plan(["IŞIK"], [a.place(1)]).send_start()) == "409 repeated_surfer"
  })
}
