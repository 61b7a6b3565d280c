import server/scenarios
import ./contest { new_judge, organizer, planned_heat, refusal, running_heat, with_server }

with scenarios

test "any of a heat's judges can flag one of its surfers, once it has started" {
  with_server(() => {
    heat = planned_heat()
    (flags, body) = ("{heat.path}/flags", `{"surfer":"Kai","note":"Dropped in on Leo"}`)
    expect refusal(heat.head.client.post(flags, body)) == "409 not_started"
    expect organizer().post("{heat.path}/start", "").status() == 200
    for outsider in [organizer(), new_judge("Other").client] {
      expect refusal(outsider.post(flags, body)) == "403 not_allowed"
    }

    expect refusal(heat.head.client.post(flags, `{"surfer":"Max"}`)) == "400 unknown_surfer"
    for at, judge in heat.panel + [heat.head] {
      added = judge.client.post(flags, body)
      expect added.int_at("number") == at + 1 and added.text_at("raised_by") == judge.id
      expect added.text_at("note") == "Dropped in on Leo" and added.text_at("ruling") == "pending"
      expect organizer().get(flags).json_at("flags.{at}") == added.body
    }
  })
}

test "a judge who uses up their flags doesn't silence the others" {
  with_server(() => {
    heat = running_heat()
    (flags, body) = ("{heat.path}/flags", `{"surfer":"Kai"}`)
    for _ in 0..20 {
      expect heat.panel[0].client.post(flags, body).status() == 201
    }

    expect refusal(heat.panel[0].client.post(flags, body)) == "409 too_many_flags"
    expect heat.panel[1].client.post(flags, body).status() == 201
  })
}
