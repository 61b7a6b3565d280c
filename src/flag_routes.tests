import server/scenarios
import ./contest { Judge, new_judge, organizer, planned_heat, refusal, running_heat, with_server }

with scenarios

test "any of a heat's judges can flag one of its surfers, once it has started" {
  with_server(() => {
    heat = planned_heat()
    (flags, body) = ("{heat.path}/flags", `{"surfer":"Kai","note":"Dropped in on Leo"}`)
    expect refusal(heat.head.client.post(flags, body)) == "409 not_started"
    expect organizer().post("{heat.path}/start", "").status() == 200
    for outsider in [organizer(), new_judge("Other").client] {
      expect refusal(outsider.post(flags, body)) == "403 not_allowed"
    }

    expect refusal(heat.head.client.post(flags, `{"surfer":"Max"}`)) == "400 unknown_surfer"
    for at, judge in heat.panel + [heat.head] {
      added = judge.client.post(flags, body)
      expect added.int_at("number") == at + 1 and added.text_at("raised_by") == judge.id
      expect added.text_at("note") == "Dropped in on Leo" and added.text_at("ruling") == "pending"
      expect added.text_at("surfer") == "Kai" and added.is_time_near("raised_at", 0s)
      expect organizer().get(flags).json_at("flags.{at}") == added.body
    }
  })
}

test "a judge who uses up their flags doesn't silence the others" {
  with_server(() => {
    heat = running_heat()
    (flags, body) = ("{heat.path}/flags", `{"surfer":"Kai"}`)
    for _ in 0..20 {
      expect heat.panel[0].client.post(flags, body).status() == 201
    }

    expect refusal(heat.panel[0].client.post(flags, body)) == "409 too_many_flags"
    expect heat.panel[1].client.post(flags, body).status() == 201
  })
}

test "a flag costs the organizer's share of the second wave, only while it's upheld" {
  with_server(() => {
    heat = running_heat(penalty_percent: 75)
    for (surfer, mark) in [("Kai", "8"), ("Kai", "6"), ("Leo", "5"), ("Leo", "5")] {
      _ = heat.scored_ride(surfer, mark)
    }

    standings = "{heat.path}/standings"
    clean = organizer().get(standings).body
    flag = heat.flag("Kai")
    expect organizer().get(standings).body == clean

    expect heat.head.rule(flag, "upheld").text_at("ruling") == "upheld"
    expect heat.standings() == "1 Leo 10.00, 2 Kai 9.50"
    expect organizer().get(standings).json_at("standings.1")
      == `{"place":2,"surfer":"Kai","best":8.00,"second":6.00,"penalty":4.50,"total":9.50}`

    // The same ruling again isn't a second penalty, and the penalty follows the second-best wave.
    expect heat.head.rule(flag, "upheld").status() == 200
    _ = heat.scored_ride("Kai", "9")
    expect heat.standings() == "1 Kai 11.00, 2 Leo 10.00"

    expect heat.head.rule(flag, "dismissed").text_at("ruling") == "dismissed"
    expect heat.standings() == "1 Kai 17.00, 2 Leo 10.00"
  })
}

test "only the heat's own head judge rules" {
  with_server(() => {
    heat = running_heat()
    flag = heat.flag("Kai")
    for outsider in [heat.panel[0], planned_heat().head, Judge { id: "", client: organizer() }] {
      expect refusal(outsider.rule(flag, "upheld")) == "403 not_allowed"
    }

    expect heat.head.rule(flag, "pending").status() == 400
    expect heat.head.rule("{heat.path}/flags/2", "upheld").status() == 404
  })
}
