// Flagging interference, ruling on it, and what it costs.
import tasks
import server/scenarios
import ./contest {
  Draft, TestHeat, new_judge, organizer, planned_heat, refusal, running_heat, with_server,
}

with scenarios

test "any of a heat's judges can flag one of its surfers, once it has started" {
  with_server(() => {
    heat = planned_heat()
    note = "Dropped in on Leo"
    expect refusal(heat.send_flag("Kai", note, by: heat.head.client)) == "409 not_started"
    heat.start()
    for outsider in [organizer(), new_judge("Other").client] {
      expect refusal(heat.send_flag("Kai", note, by: outsider)) == "403 not_allowed"
    }

    expect refusal(heat.send_flag("Max", by: heat.head.client)) == "400 unknown_surfer"
    for at, judge in heat.panel + [heat.head] {
      added = heat.send_flag("Kai", note, by: judge.client)
      expect added.int_at("number") == at + 1 and added.text_at("raised_by") == judge.id
      expect added.text_at("note") == note and added.text_at("ruling") == "pending"
      expect added.text_at("surfer") == "Kai" and added.is_time_near("raised_at", 0s)
      expect organizer().get("{heat.path}/flags").json_at("flags.{at}") == added.body
    }
  })
}

test "a judge who uses up their flags doesn't silence the others" {
  with_server(() => {
    heat = running_heat()
    for _ in 0..20 { _ = heat.flag("Kai") }
    expect refusal(heat.send_flag("Kai", by: heat.panel[0].client)) == "409 too_many_flags"
    expect heat.send_flag("Kai", by: heat.panel[1].client).status() == 201
  })
}

test "a flag costs the organizer's share of the second wave, only while it's upheld" {
  with_server(() => {
    heat = running_heat(Draft(penalty_percent: 75))
    heat.score("Kai", ["8", "6"])
    heat.score("Leo", ["5", "5"])
    standings = "{heat.path}/standings"
    clean = organizer().get(standings).body
    flag = heat.flag("Kai")
    expect organizer().get(standings).body == clean

    expect heat.send_ruling(flag, "upheld").text_at("ruling") == "upheld"
    expect heat.standings() == "1 Leo 10.00, 2 Kai 9.50"
    expect organizer().get(standings).json_at("standings.1")
      == `{"place":2,"surfer":"Kai","best":8.00,"second":6.00,"incidents":1,`
        + `"penalty":4.50,"total":9.50,"needs_to_lead":7.97,"needs_to_advance":7.97}`

    // The same ruling again isn't a second penalty, and the penalty follows the second-best wave.
    heat.rule(flag, "upheld")
    heat.score("Kai", ["9"])
    expect heat.standings() == "1 Kai 11.00, 2 Leo 10.00"

    expect heat.send_ruling(flag, "dismissed").text_at("ruling") == "dismissed"
    expect heat.standings() == "1 Kai 17.00, 2 Leo 10.00"
  })
}

test "only the heat's own head judge rules" {
  with_server(() => {
    heat = running_heat()
    flag = heat.flag("Kai")
    for outsider in [heat.panel[0].client, planned_heat().head.client, organizer()] {
      expect refusal(heat.send_ruling(flag, "upheld", by: outsider)) == "403 not_allowed"
    }

    expect heat.send_ruling(flag, "pending").status() == 400
    expect heat.send_ruling(heat.flag_path(2), "upheld").status() == 404
  })
}

// Kai has 8 and 6, and Leo has 5 and 4. Also returns three flags against Kai, which await rulings.
fn flagged_heat(penalty_percent: Int = 50) -> (TestHeat, List<Text>) {
  heat = running_heat(Draft(penalty_percent: penalty_percent))
  heat.score("Kai", ["8", "6"])
  heat.score("Leo", ["5", "4"])
  (heat, List.filled_by(3, _ => heat.flag("Kai")))
}

test "an incident costs one penalty, for as long as any of its flags is upheld" {
  with_server(() => {
    (heat, flags) = flagged_heat()
    expect heat.send_ruling(flags[0], "upheld").int_at("incident") == 1
    expect heat.penalties() == "Kai 1 3.00, Leo 0 0.00"
    expect heat.standings() == "1 Kai 11.00, 2 Leo 9.00"
    expect refusal(heat.send_ruling(flags[1], "upheld")) == "409 incident_needed"
    expect heat.rulings() == "upheld 1, pending null, pending null"

    for flag in flags[1..] {
      expect heat.send_ruling(flag, "upheld", incident: "1").int_at("incident") == 1
    }

    for flag in flags {
      expect heat.penalties() == "Kai 1 3.00, Leo 0 0.00"
      expect heat.standings() == "1 Kai 11.00, 2 Leo 9.00"
      expect heat.send_ruling(flag, "dismissed").json_at("incident") == "null"
    }

    expect heat.penalties() == "Kai 0 0.00, Leo 0 0.00"
    expect heat.standings() == "1 Kai 14.00, 2 Leo 9.00"
  })
}

test "each of a surfer's incidents costs a penalty, and the head judge can renumber a flag" {
  with_server(() => {
    (heat, flags) = flagged_heat(penalty_percent: 40)
    for at, incident in ["1", "5", "5"] {
      expect heat.send_ruling(flags[at], "upheld", incident).json_at("incident") == incident
    }

    expect heat.penalties() == "Kai 2 4.80, Leo 0 0.00"
    expect heat.send_ruling(flags[2], "upheld").int_at("incident") == 5
    expect heat.standings() == "1 Kai 9.20, 2 Leo 9.00"

    expect heat.send_ruling(flags[2], "upheld", incident: "2").int_at("incident") == 2
    expect heat.penalties() == "Leo 0 0.00, Kai 3 6.00"
    expect heat.standings() == "1 Leo 9.00, 2 Kai 8.00"

    expect heat.send_ruling(heat.flag("Leo"), "upheld").int_at("incident") == 1
    expect heat.penalties() == "Kai 3 6.00, Leo 1 1.60"
    expect heat.standings() == "1 Kai 8.00, 2 Leo 7.40"
  })
}

test "a flag that was dismissed doesn't get its old number back" {
  with_server(() => {
    (heat, flags) = flagged_heat()
    for flag in flags[..2] { heat.rule(flag, "upheld", incident: "7") }
    heat.rule(flags[0], "dismissed")
    expect refusal(heat.send_ruling(flags[0], "upheld")) == "409 incident_needed"
    heat.rule(flags[1], "dismissed")
    heat.rule(flags[0], "upheld", incident: "null")
    expect heat.rulings() == "upheld 1, dismissed null, pending null"
  })
}

test "an incident is a whole number from 1 up, and a dismissal can't have one" {
  with_server(() => {
    (heat, flags) = flagged_heat()
    for incident in ["0", "-1", "1.5", `"1"`, "1e99"] {
      expect heat.send_ruling(flags[0], "upheld", incident).status() == 400
    }

    expect heat.send_ruling(flags[0], "dismissed", incident: "1").status() == 400
    expect heat.rulings() == "pending null, pending null, pending null"
    expect heat.send_ruling(flags[0], "upheld", incident: "{Int.max_value()}").int_at("incident")
      == Int.max_value()
  })
}

test "any other reason to refuse a ruling comes before its needing an incident" {
  with_server(() => {
    (heat, flags) = flagged_heat()
    heat.rule(flags[0], "upheld")
    expect refusal(heat.send_ruling(flags[1], "upheld", by: heat.panel[0].client))
      == "403 not_allowed"
    expect heat.send_ruling(heat.flag_path(4), "upheld").status() == 404

    for flag in flags[1..] { heat.rule(flag, "dismissed") }
    heat.stop()
    heat.finalize()
    expect refusal(heat.send_ruling(flags[1], "upheld")) == "409 heat_final"
    expect refusal(heat.send_ruling(flags[0], "upheld", incident: "2")) == "409 heat_final"
  })
}

test "when flags are upheld at once with no incident, only one of them gets a number" {
  with_server(() => {
    (heat, flags) = flagged_heat()
    replies =
      simulate(only: [], () => tasks.map_index(3, at => heat.send_ruling(flags[at], "upheld")))
    expect replies.map(reply => reply.status()).sorted() == [200, 409, 409]
    expect heat.penalties() == "Kai 1 3.00, Leo 0 0.00"
  })
}
